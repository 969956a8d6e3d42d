import why_changed { Cause, Row, Together, explain }
import ./helpers { row, version }

const a = Cause.change(:fact("a"))
const b = Cause.change(:fact("b"))
const c = Cause.change(:fact("c"))

// The facts a, b and c each go from 0 to 1.
fn together(rows: [Row]) -> List<Together> {
  before = version([("a", 0), ("b", 0), ("c", 0)], rows)
  explain(before, version([("a", 1), ("b", 1), ("c", 1)], rows)).together().list()
}

test "two changes that do nothing alone are listed, without an idle third" {
  expect together([row("both", ["a", "b"], :fixed(-7))])
    == [Together { causes: [a, b], dependents: [a, b], effect: -7 }]
}

test "one change can depend on another that also matters alone" {
  expect together([row("gold", ["a", "b"], :fixed(9)), row("silver", ["a"], :fixed(5))])
    == [Together { causes: [a, b], dependents: [b], effect: 4 }]
}

test "each way for a change to matter is listed" {
  expect together([row("ab", ["a", "b"], :fixed(1)), row("ac", ["a", "c"], :fixed(2))]) == [
    Together { causes: [a, b], dependents: [a, b], effect: 1 },
    Together { causes: [a, c], dependents: [a, c], effect: 2 },
  ]
}

test "changes that each matter alone aren't listed, even if they interact" {
  expect together([row("either", [], :greater(:fact("a"), :fact("b")))]) == []
}

test "a pair is listed even if a third change undoes what it does" {
  expect together([row("veto", ["c"], :fixed(0)), row("both", ["a", "b"], :fixed(6))]) == [
    Together { causes: [a, b], dependents: [a, b], effect: 6 },
    Together { causes: [a, b, c], dependents: [c], effect: -6 },
  ]
}
