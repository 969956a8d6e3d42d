// Decides whether one condition or comparison holds, given the values that it's about.

import ./meaning
import ./rules { Condition, Flaw, Relation, Value }

// Says whether the condition holds when its fact has this value, or none.
internal fn holds(condition: Condition, value: read Value?) -> Bool fails Flaw {
  claim meaning.passes(value, condition.check) == if succeeds { result } else { none }

  match condition.check {
    :equals(wanted) => is_among(condition.fact, value, [wanted])
    :one_of(wanted) => is_among(condition.fact, value, wanted)
    :none_of(unwanted) => not is_among(condition.fact, value, unwanted)
    :below(limit) => number_of(condition.fact, value) < limit
    :at_most(limit) => number_of(condition.fact, value) <= limit
    :at_least(limit) => number_of(condition.fact, value) >= limit
    :above(limit) => number_of(condition.fact, value) > limit
    :given => value is not none
    :missing => value is none
  }
}

// Comparing different kinds is refused, or the text "3" would quietly fail to match the number 3.
fn is_among(fact: Str, value: read Value?, choices: [Value]) -> Bool fails Flaw {
  claim meaning.is_one_of(value, choices) == if succeeds { result } else { none }

  found = value else fail Flaw.missing_fact(fact)
  if choices.any(choice => not is_same_kind(choice, found)) { fail Flaw.wrong_kind(fact) }
  choices.has(found)
}

fn is_same_kind(a: Value, b: Value) -> Bool {
  (a, b) is (:number(_), :number(_)) | (:text(_), :text(_)) | (:flag(_), :flag(_))
}

internal fn number_of(fact: Str, value: read Value?) -> Int fails Flaw {
  found = value else fail Flaw.missing_fact(fact)
  :number(number) = found else fail Flaw.wrong_kind(fact)
  number
}

// Says whether the two numbers stand in this relation.
internal fn compare(left: Int, relation: Relation, right: Int) -> Bool {
  claim result == meaning.are_related(left, relation, right)

  match relation {
    :below => left < right
    :at_most => left <= right
    :equal => left == right
    :at_least => left >= right
    :above => left > right
  }
}
