import ./absences
import ./rules { Check, Condition, Row, Section }
import ./tests/helpers { flat, version }

fn only_if(fact: Str, check: Check, row: Row) -> Row {
  Row { ..row, when: [Condition { fact, check }] }
}

// Makes each change a cause of its own, so the facts have the lowest bits.
fn all_amounts(before: Version, after: Version) -> List<Int> {
  pairs = changes.paired(before, after)
  causes: List<List<Change>> = changes.between(before, after, pairs).map(change => [change])
  kept = absences.kept_facts(before, after)
  evaluate(before, after, pairs, kept, causes).amounts
}

test "facts and rows are mixed" {
  before = version([("km", 10)], [Row { name: "rate", amount: :times(:fact("km"), :fixed(2)) }])
  after = version([("km", 11)], [Row { name: "rate", amount: :times(:fact("km"), :fixed(3)) }])
  expect all_amounts(before, after) == [20, 22, 30, 33]
}

test "a row is added, and another is removed" {
  before = version([], [flat("gone", 5)])
  after = version([], [flat("come", 7)])
  expect all_amounts(before, after) == [5, 0, 7, 7]
}

test "a new order only matters where both rows match" {
  young = only_if("age", :below(18), flat("young", 1))
  before = version([("age", 30)], [young, flat("anyone", 9)])
  after = version([("age", 12)], [flat("anyone", 9), young])
  expect all_amounts(before, after) == [9, 1, 9, 9]
}

test "a new row can read a new fact in every mixture" {
  row = each(only_if("pets", :above(0), flat("pets", 4)), Row {
    name: "pets",
    amount: :fact("pets"),
  })

  amount = if row.when.is_empty() { 2 } else { 4 }
  expect all_amounts(version([], []), version([("pets", 2)], [row])) == [0, 0, amount, amount]
}

test "a row that no mixture reaches may lack its facts" {
  rows = [only_if("pets", :missing, flat("none", 1)), only_if("pets", :above(0), flat("some", 4))]
  expect all_amounts(version([], rows), version([("pets", 2)], rows)) == [1, 4]
}

test "a sum that only overflows in a mixture is refused" {
  sections = ["a", "b"].map(name => Section { name, rows: [Row { name, amount: :fact(name) }] })
  before = Version { ..version([("a", Int.max_value()), ("b", 0)], []), sections }
  after = Version { ..version([("a", 0), ("b", 1)], []), sections }
  expect all_amounts(before, after) fails Undefined { mixture: 0b10, reason: :total_overflow }
}
