// Works out what a sheet's rows and formulas yield in a mixture.
//
// Whatever is read is worked out on demand, and remembered for all the mixtures that agree on the
// causes that it depends on. So reading it again costs one lookup.

part proofs/workings

import ./matching
import ./meaning { Known, Verdict }
import ./memos { Memo, Slot }
import ./offers { Offer }
import ./rules { Flaw, Formula, NoAmount, Requirement }
import ./shapley { Mixture }
import ./sheets { Sheet }

pub type Workings {
  pub readonly sheet: read Sheet,
  amounts: List<Memo<Int>>,  // By part.

  // The parts that are being worked out, each for the one before it.
  path: List<Size>,
  is_on_path: List<Bool>,
}
  claim @amounts.size == @sheet.parts.size and @is_on_path.size == @sheet.parts.size
  claim every place in @path { place < @sheet.parts.size }
  claim every place, is_on in @is_on_path { is_on == @path.has(place) }

  // What's remembered is never wrong.
  claim every place, memo in @amounts {
    every entry in memo.entries {
      if entry.is_filled() {
        @sheet.known_in(entry.happened).get(@sheet.name_at(place)) == entry.value
      }
    }
  }

// Nothing is being worked out.
pub spec fn Workings.is_idle(self) -> Bool { @path.size == 0 }

// The names of the parts that aren't on the path.
pub spec fn free(sheet: Sheet, path: [Size]) -> [Text] {
  last = path.last() else return sheets.names_of(sheet.parts)
  meaning.without(free(sheet, path[..path.size - 1]), sheet.name_at(last))
}

// What the parts yield if those on the path can't be read. The methods below return only what the
// table really yields, and fail only where there's no amount without those parts.
pub spec fn known_off(sheet: Sheet, path: [Size], mixture: Int) -> Known {
  sheet.source.table_in(mixture).known_among(free(sheet, path))
}

pub spec fn verdict_for(amount: Int?) -> Verdict {
  if amount is some(found) { :yields(found) } else { :no_match }
}

pub fn Workings.new(sheet: Sheet) -> Workings {
  claim identical(result.sheet, sheet) and result.is_idle()

  Workings {
    sheet,
    amounts: List.filled(sheet.parts.size, Memo<Int>.new()),
    path: [],
    is_on_path: List.filled(sheet.parts.size, false),
  }
}

// Goes on with other offers for the same table, and all that's been remembered so far.
internal fn Workings.moved_to(take self, sheet: Sheet) -> Workings {
  from sheet
  proved require @is_idle(), sheet.has_the_parts_of(@sheet)
  claim identical(result.sheet, sheet) and result.is_idle()

  Workings { sheet, amounts: @amounts, path: @path, is_on_path: @is_on_path }
}

// Returns what the first matching row of the part at this place yields, or none if no row matches.
fn Workings.first_match(edit self, mixture: Mixture, place: Size) -> Int? fails NoAmount {
  spec facts = (old @sheet).facts_in(mixture)
  spec known = (old @sheet).known_in(mixture)
  spec apart = known_off(old @sheet, old @path, mixture)
  spec rows = (old @sheet).source.table_in(mixture).rows_of((old @sheet).name_at(place))
  require place < @sheet.parts.size
  decreases (free(@sheet, @path).size, 4, 0)
  claim terminates
  claim identical(@sheet, old @sheet)
  claim if succeeds {
    @path == old @path and meaning.verdict(rows, facts, known) == verdict_for(result)
  }

  claim if fails { meaning.verdict(rows, facts, apart) is :flawed }

  sheet = @sheet
  offered = sheet.parts.value_at(place).offers
  proof sheets.parts_have_their_places(sheet, place, mixture)
  proof less_is_known(sheet, @path, mixture)
  for at, offer in offered {
    invariant identical(@sheet, sheet) and @path == old @path
    invariant offers.verdict(offered[..at], mixture, facts, known) is :no_match
    invariant offers.verdict(offered[..at], mixture, facts, apart) is :no_match | :flawed

    proof offers.offers_stop(offered, at + 1, mixture, facts, known)
    proof offers.offers_stop(offered, at + 1, mixture, facts, apart)
    proof offers.offers_stay(offer, facts, apart, known)
    if not offer.region.includes(mixture) { continue }

    // allow(deep-input): it goes as deep as the caller's table does, which README.md warns of.
    if @try_offer(mixture, place, offer) is some(amount) { return amount }
  }

  none
}

// Returns what a row of the part at this place yields, or none if it doesn't match.
pub fn Workings.try_offer(edit self, mixture: Mixture, place: Size, offer: Offer) -> Int?
    fails NoAmount {
  spec facts = (old @sheet).facts_in(mixture)
  spec known = (old @sheet).known_in(mixture)
  spec apart = known_off(old @sheet, old @path, mixture)
  require place < @sheet.parts.size
  decreases (free(@sheet, @path).size, 3, 0)
  claim identical(@sheet, old @sheet)
  claim if succeeds {
    @path == old @path and offer.verdict(facts, known) == verdict_for(result)
  }

  claim if fails { offer.verdict(facts, apart) is :flawed }
  claim if fails and (old self).is_idle() { offer.verdict(facts, known) is :flawed }

  spec requires = offer.row.requires
  proof less_is_known(@sheet, @path, mixture)
  {
    if not @sheet.passes(mixture, offer) { return none }
    for at, requirement in offer.row.requires {
      invariant meaning.all_are_met(requires[..at], facts, known) == true

      proof meaning.requirements_stay(requires[..at], facts, apart, known)
      proof meaning.requirements_stop(requires, at + 1, facts, known)
      proof meaning.requirements_stop(requires, at + 1, facts, apart)
      if not @meets(mixture, requirement) { return none }
    }

    proof meaning.requirements_stay(requires, facts, apart, known)
    @value_of(mixture, offer.row.amount)
  } catch Flaw(flaw) {
    fail :flawed_row(@sheet.parts.key_at(place), offer.row.name, flaw)
  }
}

pub fn Workings.meets(edit self, mixture: Mixture, requirement: Requirement) -> Bool
    fails Flaw | NoAmount {
  spec facts = (old @sheet).facts_in(mixture)
  spec known = (old @sheet).known_in(mixture)
  spec apart = known_off(old @sheet, old @path, mixture)
  decreases (free(@sheet, @path).size, 2, 0)
  claim identical(@sheet, old @sheet)
  claim if succeeds {
    @path == old @path and meaning.is_met(requirement, facts, known) == result
  }

  claim if fails { meaning.is_met(requirement, facts, apart) is none }
  claim if fails and (old self).is_idle() { meaning.is_met(requirement, facts, known) is none }

  left = @value_of(mixture, requirement.left)
  matching.compare(left, requirement.relation, @value_of(mixture, requirement.right))
}

// Returns none if the formula has no value in this mixture, which may be one that never gets to it.
internal fn Workings.try_formula(edit self, mixture: Mixture, formula: Formula) -> Int? {
  proved require @is_idle()
  claim @is_idle() and identical(@sheet, old @sheet)
  claim result == @sheet.value_in(mixture, formula)

  @value_of(mixture, formula) catch _ {
    while @path.pop() is some(place) {
      invariant every other, is_on in @is_on_path { not is_on or @path.has(other) }

      @is_on_path[place] = false
    }

    return none
  }
}

// Fails with a `Flaw` for the formula's own fault, and with `NoAmount` for that of what it reads.
fn Workings.value_of(edit self, mixture: Mixture, formula: Formula) -> Int fails Flaw | NoAmount {
  spec facts = (old @sheet).facts_in(mixture)
  spec known = (old @sheet).known_in(mixture)
  spec apart = known_off(old @sheet, old @path, mixture)
  decreases (free(@sheet, @path).size, 1, size_of(formula))
  claim identical(@sheet, old @sheet)
  claim if succeeds {
    @path == old @path and meaning.value_of(formula, facts, known) == result
  }

  claim if fails { meaning.value_of(formula, facts, apart) is none }

  proof less_is_known(@sheet, @path, mixture)
  proof meaning.value_stays(formula, facts, apart, known)
  amount: Int? = match formula {
    :fixed(number) => number
    :fact(name) => matching.number_of(name, @sheet.fact_in(mixture, name))
    :amount_of(name) => {
      proof sheets.names_have_one_place(@sheet, name)
      @amount_of(mixture, @sheet.parts.position(name) else fail Flaw.unknown_name(name))
    }
    :plus(a, b) => @value_of(mixture, a).checked_add(@value_of(mixture, b))
    :minus(a, b) => @value_of(mixture, a).checked_sub(@value_of(mixture, b))
    :times(a, b) => @value_of(mixture, a).checked_mul(@value_of(mixture, b))
    :divided(a, b, rounding) => {
      dividend = @value_of(mixture, a)
      divisor = @value_of(mixture, b)
      if divisor == 0 { fail Flaw.division_by_zero }
      dividend.mul_div(1, divisor, rounding)
    }
    :lesser(a, b) => min(@value_of(mixture, a), @value_of(mixture, b))
    :greater(a, b) => max(@value_of(mixture, a), @value_of(mixture, b))
  }

  amount else fail Flaw.overflow
}

// Returns what the section or figure at this place yields.
pub fn Workings.amount_of(edit self, mixture: Mixture, place: Size) -> Int fails NoAmount {
  spec name = (old @sheet).name_at(place)
  require place < @sheet.parts.size
  decreases (free(@sheet, @path).size, 0, 0)
  claim identical(@sheet, old @sheet)
  claim if succeeds {
    @path == old @path and @sheet.known_in(mixture).get(name) == result
  }

  claim if fails { known_off(old @sheet, old @path, mixture).get(name) is none }
  claim if fails and (old self).is_idle() { @sheet.known_in(mixture).get(name) is none }

  sheet = @sheet
  proof paths_are_not_free(sheet, @path, name)
  proof less_is_known(sheet, @path, mixture)
  proof meaning.one_is_worked_out(sheet.source.table_in(mixture), free(sheet, @path), name)
  part = sheet.parts.value_at(place)
  proof sheets.parts_have_their_places(sheet, place, mixture)
  slot = if part.remembers_only_the_last {
    Slot.only(mixture, part.depends_on)
  } else {
    Slot.of(mixture, part.depends_on)
  }

  if @amounts[place].get(slot) is some(amount) { return amount }
  if @is_on_path[place] { fail NoAmount.circle(@circle_from(place)) }

  @path.push(place)
  @is_on_path[place] = true
  found = @first_match(mixture, place)
  @is_on_path[place] = false
  _ = @path.pop()

  if found is none and part.is_figure { fail NoAmount.no_matching_row(sheet.parts.key_at(place)) }
  amount = found else 0
  @amounts[place].put(slot, amount)
  amount
}

// Names the parts on the path from this one on. It starts with the one that the sheet lists first,
// so that a circle reads the same wherever it was entered.
fn Workings.circle_from(self, place: Size) -> List<Text> {
  proved require @path.has(place)

  members = @path[(@path.find(place) else never)..]
  first = members.find_min_by(member => member) else never
  (members[first..] + members[..first]).map(member => Text(@sheet.parts.key_at(member)))
}
