// Tries requirements ahead of the mixtures that may get to them.
//
// One with many causes can still be settled for all mixtures at once, where the least and greatest
// values of its sides decide it. Most of a tax table's bands are far from any mixture's income.

import ./matching
import ./meaning
import ./regions { Region }
import ./rules { Formula, Relation, Requirement }
import ./shapley { Mixture }
import ./sheets { Sheet }
import ./workings { Workings }

// A formula with up to this many causes has few enough mixtures to try them all, which is a
// thousand.
pub const few_causes = 10

data Span { low: Int, high: Int }

// The formula has a value in every mixture, and that's within the span.
spec fn is_span_of(span: Span?, sheet: Sheet, formula: Formula) -> Bool {
  found = span else return true
  every m: Mixture {
    sheet.value_in(m, formula) is some(value) and found.low <= value <= found.high
  }
}

// A formula with many causes is only measured once a second row compares it, and then only once.
pub type Trials {
  pub readonly sheet: read Sheet,
  work: Workings,
  asked: Set<Formula>,
  measured: Map<Formula, Span?>,
}
  claim @work.is_idle() and identical(@work.sheet, @sheet)
  claim every formula, span in @measured { is_span_of(span, @sheet, formula) }

pub fn Trials.new(sheet: Sheet) -> Trials {
  claim identical(result.sheet, sheet)

  Trials { sheet, work: Workings(sheet), asked: Set(), measured: Map() }
}

// What's been worked out for the trials needn't be worked out again.
internal fn Trials.into_workings(take self, sheet: Sheet) -> Workings {
  from sheet
  proved require sheet.has_the_parts_of(@sheet)
  claim identical(result.sheet, sheet) and result.is_idle()

  @work.moved_to(sheet)
}

// Says whether the requirement is met in this mixture, or returns none if it can't be evaluated.
pub fn Trials.is_met(edit self, mixture: Mixture, requirement: Requirement) -> Bool? {
  claim identical(@sheet, old @sheet) and result == @sheet.is_met_in(mixture, requirement)

  left = try @work.try_formula(mixture, requirement.left)
  matching.compare(left, requirement.relation, try @work.try_formula(mixture, requirement.right))
}

// Says whether the requirement is met, if that's found to be the same in every mixture.
pub fn Trials.settle(edit self, requirement: Requirement) -> Bool? {
  claim identical(@sheet, old @sheet)
  claim result is none or every m: Mixture { @sheet.is_met_in(m, requirement) == result }

  left = try @span_of(requirement.left)
  holds_throughout(left, requirement.relation, try @span_of(requirement.right))
}

fn Trials.span_of(edit self, formula: Formula) -> Span? {
  claim identical(@sheet, old @sheet) and is_span_of(result, @sheet, formula)

  if @sheet.causes_of(formula).count_ones() <= few_causes { return measure(edit @work, formula) }
  if @measured.get(formula) is some(span) { return span }
  if @asked.add(formula) { return none }

  span = measure(edit @work, formula)
  @measured[formula] = span
  span
}

// Returns none if the formula has no value in some mixture.
fn measure(edit work: Workings, formula: Formula) -> Span? {
  spec sheet = (old work).sheet
  proved require work.is_idle()
  claim work.is_idle() and identical(work.sheet, sheet)
  claim is_span_of(result, sheet, formula)

  causes = work.sheet.causes_of(formula)
  var span = Span { low: Int.max_value(), high: Int.min_value() }
  for mixture in Region.over(causes).mixtures() {
    invariant every m: Mixture {
      _rest.has(m & causes)
        or (sheet.value_in(m & causes, formula) is some(value) and span.low <= value <= span.high)
    }

    value = try work.try_formula(mixture, formula)
    span = Span { low: min(span.low, value), high: max(span.high, value) }
  }

  prove every m: Mixture {
    sheet.value_in(m, formula) == sheet.value_in(m & causes, formula)
  }

  span
}

// Returns none if the relation may hold for some values in the spans, and not for others.
fn holds_throughout(left: Span, relation: Relation, right: Span) -> Bool? {
  claim result is none or every a in left.low..=left.high {
    every b in right.low..=right.high { meaning.are_related(a, relation, b) == result }
  }

  holds = matching.compare(left.low, relation, right.high)
  are_apart = left.high < right.low or right.high < left.low
  if holds != matching.compare(left.high, relation, right.low) { return none }
  if relation is :equal and not holds and not are_apart { return none }
  holds
}
