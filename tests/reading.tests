// Sections that read each other.

import why_changed { Group, Requirement, Row, Section, explain }
import ./helpers { bill, just, of, percent, refusal, row, summary }

test "a section reads another wherever that's listed, and one with no matching row yields 0" {
  vat = just("vat", percent(:fixed(20), :plus(of("energy"), of("extra"))))
  extra = Section { name: "extra", rows: [row("night", ["nights"], :fixed(500))] }
  expect bill([("nights", 0)], [vat, just("energy", :fixed(2000)), extra]).amount() == 2400
}

test "facts have names of their own" {
  expect bill([("a", 1)], [just("a", :fixed(10)), just("b", :plus(of("a"), :fact("a")))]).amount()
    == 21
  expect bill([("a", 1)], [just("b", of("a"))]).amount() fails :flawed_row(
    "b",
    "all",
    :unknown_name("a"),
  )
}

test "a section that only one version has can be read in every mixture" {
  energy = just("energy", :fixed(2000))
  before = bill([], [energy, just("vat", percent(:fixed(10), of("energy")))])
  vat = just("vat", percent(:fixed(10), :plus(of("energy"), of("levy"))))
  explanation = explain(before, bill([], [energy, vat, just("levy", :fixed(500))]))
  expect explanation.old_amount == 2200 and explanation.new_amount == 2750
  expect summary(explanation) == ["row 'all' of 'vat': 25", "row 'all' of 'levy': 525"]
}

test "a version by itself can't read what only the other has" {
  vat = just("vat", of("levy"))
  expect refusal(bill([], [vat]), bill([], [vat, just("levy", :fixed(500))]))
    == "in the old version, row 'all' of 'vat' reads 'levy', which is an unknown name"
}

test "a circle that only a mixture has is refused, unless a group keeps it from happening" {
  fee = just("fee", :fixed(1000))
  before = bill(
    [],
    [
      fee,
      just("tax", percent(:fixed(10), of("fee"))),
      just("discount", percent(:fixed(-20), :plus(of("fee"), of("tax")))),
    ],
  )

  after = bill(
    [],
    [
      fee,
      just("discount", percent(:fixed(-20), of("fee"))),
      just("tax", percent(:fixed(10), :plus(of("fee"), of("discount")))),
    ],
  )

  expect before.amount() == 880 and after.amount() == 880
  expect refusal(before, after)
    == "after changing only row 'all' of 'tax', 'tax' and 'discount' need each other"

  both = Group { name: "both", changes: [:row("tax", "all"), :row("discount", "all")] }
  expect summary(explain(before, after, [both])) == ["group 'both': 0"]
}

test "a circle's refusal has its members, and not what leads into it" {
  sections = [just("in", of("c")), just("a", of("c")), just("b", of("a")), just("c", of("b"))]
  expect bill([], sections).amount() fails :circle(members) and members == ["a", "c", "b"]
  expect refusal(bill([], [just("a", :times(:fixed(0), of("a")))]), bill([], []))
    == "in the old version, 'a' needs itself"
}

test "a row only needs its own section if it gets that far" {
  requires = [Requirement { left: of("a"), relation: :above, right: of("nowhere") }]
  rows = [Row { ..row("own", ["x"], of("a")), requires }, row("flat", [], :fixed(3))]
  sections = [Section { name: "a", rows }]
  expect bill([("x", 0)], sections).amount() == 3
  expect bill([("x", 1)], sections).amount() fails :circle(members) and members == ["a"]
}

test "rows may read each other both ways, if no mixture takes both" {
  a = Section { name: "a", rows: [row("reads", ["x"], of("b")), row("flat", [], :fixed(1))] }
  b = Section { name: "b", rows: [row("flat", ["x"], :fact("y")), row("reads", [], of("a"))] }
  expect summary(explain(bill([("x", 0), ("y", 5)], [a, b]), bill([("x", 1), ("y", 8)], [a, b])))
    == ["fact 'x': 11", "fact 'y': 3"]
}
