// Works out what a sheet's rows and formulas yield in a mixture.

import ./offers { Offer }
import ./rules { Flaw, Formula, NoAmount, Requirement }
import ./shapley { Mixture }
import ./sheets { Sheet }

pub type Workings { pub readonly sheet: read Sheet }

pub fn Workings.new(sheet: Sheet) -> Workings { Workings { sheet } }

// Returns what the first matching row of the part at this place yields, or none if no row matches.
pub fn Workings.first_match(self, mixture: Mixture, place: Size) -> Int? fails NoAmount {
  require place < @sheet.parts.size

  for offer in @sheet.parts.value_at(place).offers {
    if not offer.region.includes(mixture) { continue }
    if @try_offer(mixture, place, offer) is some(amount) { return amount }
  }

  none
}

// Returns what a row of the part at this place yields, or none if it doesn't match.
pub fn Workings.try_offer(self, mixture: Mixture, place: Size, offer: Offer) -> Int?
    fails NoAmount {
  require place < @sheet.parts.size

  {
    if not @sheet.passes(mixture, offer) { return none }
    for requirement in offer.row.requires {
      if not @meets(mixture, requirement) { return none }
    }

    @value_of(mixture, offer.row.amount)
  } catch flaw {
    fail :flawed_row(@sheet.parts.key_at(place), offer.row.name, flaw)
  }
}

fn Workings.meets(self, mixture: Mixture, requirement: Requirement) -> Bool fails Flaw {
  left = @value_of(mixture, requirement.left)
  requirement.relation.holds(left, @value_of(mixture, requirement.right))
}

fn Workings.value_of(self, mixture: Mixture, formula: Formula) -> Int fails Flaw {
  amount: Int? = match formula {
    :fixed(number) => number
    :fact(name) => rules.number_of(name, @sheet.fact_in(mixture, name))
    :plus(a, b) => @value_of(mixture, a).checked_add(@value_of(mixture, b))
    :minus(a, b) => @value_of(mixture, a).checked_sub(@value_of(mixture, b))
    :times(a, b) => @value_of(mixture, a).checked_mul(@value_of(mixture, b))
    :divided(a, b, rounding) => {
      dividend = @value_of(mixture, a)
      divisor = @value_of(mixture, b)
      if divisor == 0 { fail :division_by_zero }
      dividend.mul_div(1, divisor, rounding)
    }
    :lesser(a, b) => min(@value_of(mixture, a), @value_of(mixture, b))
    :greater(a, b) => max(@value_of(mixture, a), @value_of(mixture, b))
  }

  amount else fail :overflow
}
