// A row that keeps its contents under another name.

import why_changed { Condition, Row, explain }
import ./helpers { row, summary, version }

fn flat(name: Str, amount: Int) -> Row { row(name, [], :fixed(amount)) }

fn senior(name: Str) -> Row {
  Row { name, when: [Condition { fact: "age", check: :at_least(65) }], amount: :fixed(10) }
}

test "a rename is one change, and gets zero" {
  explanation = explain(version([], [flat("standard", 5000)]), version([], [flat("basic", 5000)]))
  expect explanation.old_amount == 5000 and explanation.new_amount == 5000
  expect summary(explanation) == ["row 'standard' of 'fee' renamed 'basic': 0"]
  expect explanation.shares[0].switches == [] and explanation.together().count() == 0
}

test "two renames each get zero" {
  before = version([("age", 70)], [senior("senior"), flat("other", 1000)])
  after = version([("age", 70)], [senior("pensioner"), flat("adult", 1000)])
  expect summary(explain(before, after))
    == ["row 'senior' of 'fee' renamed 'pensioner': 0", "row 'other' of 'fee' renamed 'adult': 0"]
}
