import why_changed { Version, explain }
import ./helpers { row, version }

// For each cause, its switches.
fn switches(before: Version, after: Version) -> List<Text> {
  explain(before, after).shares.map(share => {
    share.switches
      .map(one => "{one.from else "-"} to {one.to else "-"} in {one.how_often}")
      .join(", ")
  })
}

test "a switch depends on what has already happened" {
  rows = [row("gold", ["a", "b"], :fixed(9)), row("silver", ["a"], :fixed(5))]
  expect switches(version([("a", 0), ("b", 0)], rows), version([("a", 1), ("b", 1)], rows))
    == ["- to silver in 1/2, - to gold in 1/2", "silver to gold in 1/2"]
}

test "a switch between rows that yield the same is still listed" {
  rows = [row("member", ["a"], :fixed(5)), row("guest", [], :fixed(5))]
  expect switches(version([("a", 1)], rows), version([("a", 0)], rows)) == ["member to guest in 1"]
}

test "a new amount for the same row isn't a switch, and removing the row is" {
  before = version([], [row("flat", [], :fixed(5))])
  expect switches(before, version([], [row("flat", [], :fixed(6))])) == [""]
  expect switches(before, version([], [])) == ["flat to - in 1"]
}
