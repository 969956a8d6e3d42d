// What a table yields, said plainly for the claims to use. None of this is run, and it calls none
// of the code that it judges. Throughout, none means that there's no answer.

part proofs/meaning

import ./rules { Check, Condition, Formula, Relation, Requirement, Row, Section, Value, Version }

pub type Facts = SpecMap<Text, Value>

pub spec fn number(value: Value?) -> Int? {
  if value is some(:number(found)) { found } else { none }
}

spec fn kind(value: Value) -> Int {
  match value {
    :number(_) => 0
    :text(_) => 1
    :flag(_) => 2
  }
}

pub spec fn is_one_of(value: Value?, choices: [Value]) -> Bool? {
  found = try value
  if every choice in choices { kind(choice) == kind(found) } { choices.has(found) } else { none }
}

pub spec fn passes(value: Value?, check: Check) -> Bool? {
  match check {
    :equals(wanted) => is_one_of(value, [wanted])
    :one_of(wanted) => is_one_of(value, wanted)
    :none_of(unwanted) => not (try is_one_of(value, unwanted))
    :below(limit) => (try number(value)) < limit
    :at_most(limit) => (try number(value)) <= limit
    :at_least(limit) => (try number(value)) >= limit
    :above(limit) => (try number(value)) > limit
    :given => value is not none
    :missing => value is none
  }
}

// The conditions are tried in order, until one doesn't hold.
pub spec fn all_hold(when: [Condition], facts: Facts) -> Bool? {
  last = when.last() else return true
  earlier = all_hold(when[..when.size - 1], facts)
  if earlier == true { passes(facts.get(last.fact), last.check) } else { earlier }
}

pub spec fn fitting(exact: Int) -> Int? {
  if Int.min_value() <= exact <= Int.max_value() { exact } else { none }
}

pub spec fn value_of(formula: Formula, facts: Facts) -> Int? {
  claim if result is some(found) { Int.min_value() <= found <= Int.max_value() }

  match formula {
    :fixed(amount) => amount
    :fact(name) => number(facts.get(name))
    :plus(a, b) => fitting((try value_of(a, facts)) + (try value_of(b, facts)))
    :minus(a, b) => fitting((try value_of(a, facts)) - (try value_of(b, facts)))
    :times(a, b) => fitting((try value_of(a, facts)) * (try value_of(b, facts)))
    :divided(a, b, rounding) =>
      (try value_of(a, facts)).mul_div(1, try value_of(b, facts), rounding)
    :lesser(a, b) => min(try value_of(a, facts), try value_of(b, facts))
    :greater(a, b) => max(try value_of(a, facts), try value_of(b, facts))
  }
}

pub spec fn are_related(left: Int, relation: Relation, right: Int) -> Bool {
  if left < right { return relation is :below | :at_most }
  if left > right { return relation is :above | :at_least }
  relation is :at_most | :equal | :at_least
}

pub spec fn is_met(requirement: Requirement, facts: Facts) -> Bool? {
  left = try value_of(requirement.left, facts)
  are_related(left, requirement.relation, try value_of(requirement.right, facts))
}

// The requirements are tried in order, until one isn't met.
pub spec fn all_are_met(requires: [Requirement], facts: Facts) -> Bool? {
  last = requires.last() else return true
  earlier = all_are_met(requires[..requires.size - 1], facts)
  if earlier == true { is_met(last, facts) } else { earlier }
}

pub type Verdict = no_match | yields(Int) | flawed

pub spec fn row_verdict(row: Row, facts: Facts) -> Verdict {
  matches = all_hold(row.when, facts) else return :flawed
  if matches { checked_verdict(row, facts) } else { :no_match }
}

// The same, for a row whose conditions hold.
pub spec fn checked_verdict(row: Row, facts: Facts) -> Verdict {
  matches = all_are_met(row.requires, facts) else return :flawed
  if not matches { return :no_match }
  if value_of(row.amount, facts) is some(found) { :yields(found) } else { :flawed }
}

// The rows are tried in order, until one matches or can't be evaluated.
pub spec fn verdict(rows: [Row], facts: Facts) -> Verdict {
  last = rows.last() else return :no_match
  earlier = verdict(rows[..rows.size - 1], facts)
  if earlier is :no_match { row_verdict(last, facts) } else { earlier }
}

pub spec fn Verdict.amount(self) -> Int {
  if self is :yields(amount) { amount } else { 0 }
}

// What sections with these verdicts add up to.
pub spec fn total(verdicts: [Verdict]) -> Int? {
  if verdicts.has(:flawed) { none } else { fitting(verdicts.sum(each_one => each_one.amount())) }
}

pub spec fn has_unique_names(version: Version) -> Bool {
  version.sections.all_distinct(section => section.name)
    and every section in version.sections { section.rows.all_distinct(row => row.name) }
}

pub spec fn amount(version: Version) -> Int? {
  if not has_unique_names(version) { return none }
  total(version.sections.map(section => verdict(section.rows, SpecMap.of(version.facts))))
}

// Whether the row names this fact, in a condition, a requirement or its amount.
pub spec fn reads(row: Row, fact: Text) -> Bool {
  uses_fact(row.amount, fact)
    or (any condition in row.when { condition.fact == fact })
    or any required in row.requires {
      uses_fact(required.left, fact) or uses_fact(required.right, fact)
    }
}

pub spec fn uses_fact(formula: Formula, fact: Text) -> Bool {
  match formula {
    :fixed(_) => false
    :fact(name) => name == fact
    :plus(a, b)
      | :minus(a, b)
      | :times(a, b)
      | :divided(a, b, _)
      | :lesser(a, b)
      | :greater(a, b) => uses_fact(a, fact) or uses_fact(b, fact)
  }
}
