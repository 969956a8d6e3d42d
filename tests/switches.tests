import why_changed { Figure, Requirement, Row, Section, Version, explain }
import ./helpers { bill, just, of, row, version }

// For each cause, its switches.
fn switches(before: Version, after: Version) -> List<Text> {
  explain(before, after).shares.map(share => {
    share.switches
      .map(one => "{one.from else "-"} to {one.to else "-"} in {one.how_often}")
      .join(", ")
  })
}

test "a switch depends on what has already happened" {
  rows = [row("gold", ["a", "b"], :fixed(9)), row("silver", ["a"], :fixed(5))]
  expect switches(version([("a", 0), ("b", 0)], rows), version([("a", 1), ("b", 1)], rows))
    == ["- to silver in 1/2, - to gold in 1/2", "silver to gold in 1/2"]
}

test "a switch between rows that yield the same is still listed" {
  rows = [row("member", ["a"], :fixed(5)), row("guest", [], :fixed(5))]
  expect switches(version([("a", 1)], rows), version([("a", 0)], rows)) == ["member to guest in 1"]
}

test "a new amount for the same row isn't a switch, and removing the row is" {
  before = version([], [row("flat", [], :fixed(5))])
  expect switches(before, version([], [row("flat", [], :fixed(6))])) == [""]
  expect switches(before, version([], [])) == ["flat to - in 1"]
}

fn band() -> Figure {
  Figure { name: "band", rows: [row("high", ["a"], :fixed(2)), row("low", [], :fixed(1))] }
}

// The facts a and b both go from 0 to 1.
fn switches_with_band(rows: [Row], others: [Figure] = []) -> List<Text> {
  versions = [0, 1].map(now => {
    bill([("a", now), ("b", now)], [Section { name: "fee", rows: copy rows }], others + [band()])
  })

  switches(versions[0], versions[1])
}

test "a figure only switches where it's read both before and after" {
  expect switches_with_band([row("banded", ["b"], of("band"))])
    == ["low to high in 1/2", "- to banded in 1"]
  expect switches_with_band([row("banded", ["a"], of("band"))]) == ["- to banded in 1", ""]
  expect switches_with_band([row("flat", [], :fixed(1))]) == ["", ""]
}

test "it's read through a figure that was already worked out for another mixture" {
  rows = [row("second", ["b"], of("via")), row("first", [], of("via"))]
  expect switches_with_band(rows, [just("via", of("band"))])
    == ["low to high in 1", "first to second in 1"]
}

test "it's read by a requirement that isn't met, but not by one that comes after that" {
  unmet = Requirement { left: of("band"), relation: :above, right: :fixed(9) }
  flat = row("flat", [], :fixed(1))
  expect switches_with_band([Row { ..flat, requires: [unmet] }]) == ["low to high in 1", ""]

  first = Requirement { left: :fact("b"), relation: :above, right: :fixed(0) }
  expect switches_with_band([Row { ..flat, requires: [first, unmet] }])
    == ["low to high in 1/2", ""]
}

test "a cause's switches list the figures before the sections" {
  rows = [row("new", ["a"], of("band")), row("old", [], of("band"))]
  expect switches_with_band(rows) == ["low to high in 1, old to new in 1", ""]
}
