// Rows that compare two formulas.

import why_changed { Formula, Fraction, Relation, Requirement, Row, Section, Switch, explain }
import ./helpers { bill, of, refusal, row, summary, version }

fn compared(fact: Str, relation: Relation, right: Formula) -> Requirement {
  Requirement { left: :fact(fact), relation, right }
}

fn requiring(name: Str, requires: [Requirement]) -> Row {
  Row { name, requires: copy requires, amount: :fixed(1) }
}

// Whether 1, 2 and 3 each stand in this relation to 2.
fn matches(relation: Relation) -> List<Int> {
  [1, 2, 3].map(
    x => version([("x", x)], [requiring("r", [compared("x", relation, :fixed(2))])]).amount()
  )
}

test matches {
  :below    => [1, 0, 0]
  :at_most  => [1, 1, 0]
  :equal    => [0, 1, 0]
  :at_least => [0, 1, 1]
  :above    => [0, 0, 1]
}

test "requirements are tried in order, after the conditions, until one isn't met" {
  is_positive = compared("x", :above, :fixed(0))
  divides = compared("x", :below, :divided(:fixed(9), :fact("x"), :down))
  expect version([("x", 0)], [requiring("r", [is_positive, divides])]).amount() == 0
  expect version([("x", 0)], [Row { ..row("r", ["x"], :fixed(1)), requires: [divides] }]).amount()
    == 0
  expect version([("x", 0)], [requiring("r", [divides, is_positive])]).amount() fails :flawed_row(
    "fee",
    "r",
    :division_by_zero,
  )
}

test "a fact that only a requirement names counts" {
  rows = [requiring("r", [compared("x", :below, :fact("y"))])]
  expect summary(explain(version([("x", 1), ("y", 1)], rows), version([("x", 0), ("y", 2)], rows)))
    == ["fact 'x': 1/2", "fact 'y': 1/2"]
}

test "editing a requirement edits the row, and a rename needs the same ones" {
  low = compared("x", :below, :fixed(5))
  high = compared("x", :below, :fixed(9))
  before = version([("x", 7)], [requiring("a", [low, high])])
  expect summary(explain(before, version([("x", 7)], [requiring("a", [high])])))
    == ["row 'a' of 'fee': 1"]
  expect summary(explain(before, version([("x", 7)], [requiring("b", [low, high])])))
    == ["row 'a' of 'fee' renamed 'b': 0"]
  expect summary(explain(before, version([("x", 7)], [requiring("b", [high, low])])))
    == ["row 'a' of 'fee': 0", "row 'b' of 'fee': 0"]
}

test "a figure switches even if it's only read by requirements that are never met" {
  limit = Section {
    name: "limit",
    rows: [row("high", ["x"], :fixed(9)), row("low", [], :fixed(5))],
  }

  never_met = Requirement { left: of("limit"), relation: :above, right: :fixed(100) }
  rows = [
    Row { ..row("a", ["y"], :fixed(1)), requires: [never_met] },
    requiring("b", [compared("z", :above, :fixed(0)), never_met]),
    requiring("c", [compared("z", :above, :fixed(0)), never_met]),
    row("else", [], :fact("n")),
  ]

  versions = [0, 1].map(now => {
    bill([("x", now), ("y", now), ("z", now), ("n", now)], [Section { name: "fee", rows }], [limit])
  })

  // It's read once either y or z has changed.
  expect explain(versions[0], versions[1]).shares[0].switches
    == [Switch { section: "limit", from: "low", to: "high", how_often: Fraction(2, 3) }]
}

test "a requirement that can't be evaluated only fails a mixture that gets to it" {
  divides = compared("y", :below, :divided(:fixed(9), :minus(:fact("x"), :fact("y")), :down))
  rows = [row("first", ["stop"], :fact("n")), requiring("r", [divides])]
  stop = each(0, 1)
  before = version([("x", 1), ("y", 2), ("n", 0), ("stop", stop)], rows)
  after = version([("x", 2), ("y", 3), ("n", 1), ("stop", stop)], rows)
  expect refusal(before, after)
    == if stop == 1 {
      "not refused"
    } else {
      "after changing only fact 'x', row 'r' of 'fee' divides by zero"
    }
}
