// Works out what a sheet's rows and formulas yield in a mixture.
//
// Whatever is read is worked out on demand, and kept for all the mixtures that agree on the causes
// that it depends on. So reading it again costs one lookup.

import hint
import ./offers { Offer }
import ./regions
import ./rules { Flaw, Formula, NoAmount, Requirement }
import ./shapley { Mixture }
import ./sheets { Sheet }

// What a part yields when these are the ones that have happened, of the causes that it depends on.
data Kept { causes: Int, amount: Int }

const nothing_kept = Kept { causes: -1, amount: 0 }

pub type Workings {
  pub readonly sheet: read Sheet,
  kept: List<List<Kept>>,  // By part.

  // The parts that are being worked out, each for the one before it.
  path: List<Size>,
  is_on_path: List<Bool>,
}

pub fn Workings.new(sheet: Sheet) -> Workings {
  Workings {
    sheet,
    kept: List.filled(sheet.parts.size, List<Kept>()),
    path: [],
    is_on_path: List.filled(sheet.parts.size, false),
  }
}

// Returns what the first matching row of the part at this place yields, or none if no row matches.
pub fn Workings.first_match(edit self, mixture: Mixture, place: Size) -> Int? fails NoAmount {
  require place < @sheet.parts.size

  sheet = @sheet
  for offer in sheet.parts.value_at(place).offers {
    if not offer.region.includes(mixture) { continue }
    if @try_offer(mixture, place, offer) is some(amount) { return amount }
  }

  none
}

// Returns what a row of the part at this place yields, or none if it doesn't match.
pub fn Workings.try_offer(edit self, mixture: Mixture, place: Size, offer: Offer) -> Int?
    fails NoAmount {
  require place < @sheet.parts.size

  {
    if not @sheet.passes(mixture, offer) { return none }
    for requirement in offer.row.requires {
      if not @meets(mixture, requirement) { return none }
    }

    @value_of(mixture, offer.row.amount)
  } catch Flaw(flaw) {
    fail :flawed_row(@sheet.parts.key_at(place), offer.row.name, flaw)
  }
}

pub fn Workings.meets(edit self, mixture: Mixture, requirement: Requirement) -> Bool
    fails Flaw | NoAmount {
  left = @value_of(mixture, requirement.left)
  requirement.relation.holds(left, @value_of(mixture, requirement.right))
}

// Fails with a `Flaw` for the formula's own fault, and with `NoAmount` for that of what it reads.
fn Workings.value_of(edit self, mixture: Mixture, formula: Formula) -> Int fails Flaw | NoAmount {
  amount: Int? = match formula {
    :fixed(number) => number
    :fact(name) => rules.number_of(name, @sheet.fact_in(mixture, name))
    :amount_of(name) => @amount_of(mixture, name)
    :plus(a, b) => @value_of(mixture, a).checked_add(@value_of(mixture, b))
    :minus(a, b) => @value_of(mixture, a).checked_sub(@value_of(mixture, b))
    :times(a, b) => @value_of(mixture, a).checked_mul(@value_of(mixture, b))
    :divided(a, b, rounding) => {
      dividend = @value_of(mixture, a)
      divisor = @value_of(mixture, b)
      if divisor == 0 { fail Flaw.division_by_zero }
      dividend.mul_div(1, divisor, rounding)
    }
    :lesser(a, b) => min(@value_of(mixture, a), @value_of(mixture, b))
    :greater(a, b) => max(@value_of(mixture, a), @value_of(mixture, b))
  }

  amount else fail Flaw.overflow
}

// Reads the section or figure with this name.
fn Workings.amount_of(edit self, mixture: Mixture, name: Text) -> Int fails Flaw | NoAmount {
  hint.no_inline()  // Or else each level of a formula would take the stack that this needs.

  sheet = @sheet
  place = sheet.parts.position(name) else fail Flaw.unknown_name(name)
  part = sheet.parts.value_at(place)
  causes = mixture & part.depends_on
  slot = if part.keeps_only_the_last { 0 } else { regions.rank(mixture, part.depends_on) }
  if @kept[place].get(slot) is some(kept) and kept.causes == causes { return kept.amount }
  if @is_on_path[place] { fail NoAmount.circle(@circle_from(place)) }

  @path.push(place)
  @is_on_path[place] = true
  found = @first_match(mixture, place)
  @is_on_path[place] = false
  _ = @path.pop()

  if found is none and part.is_figure { fail NoAmount.no_matching_row(name) }
  amount = found else 0
  @kept[place].grow_to(slot + 1, nothing_kept)
  @kept[place][slot] = Kept { causes, amount }
  amount
}

// Names the parts on the path from this one on. It starts with the one that the sheet lists first,
// so that a circle reads the same wherever it was entered.
fn Workings.circle_from(self, place: Size) -> List<Text> {
  members = @path[(@path.find(place) else never)..]
  first = members.find_min_by(member => member) else never
  (members[first..] + members[..first]).map(member => Text(@sheet.parts.key_at(member)))
}
