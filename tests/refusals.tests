import why_changed { Formula, Section, Version, explain }
import ./helpers { bill, flat, just, of, refusal, row, sum_of_facts, version }

test "21 changes are too many" {
  expect explain(sum_of_facts(21, 0), sum_of_facts(21, 1)) fails :too_many_causes(_)
}

test "a refusal says which version or mixture has no amount, and why" {
  good = version([("a", 1), ("b", 0)], [row("ratio", [], :divided(:fixed(6), :fact("a"), :down))])
  bad = version([], good.sections[0].rows)
  other = version([("a", 0), ("b", 1)], [row("ratio", [], :divided(:fixed(6), :fact("b"), :down))])
  expect refusal(bad, good)
    == "in the old version, row 'ratio' of 'fee' needs the fact 'a', which is missing"
  expect refusal(good, bad)
    == "in the new version, row 'ratio' of 'fee' needs the fact 'a', which is missing"
  expect refusal(good, other)
    == "after changing only fact 'a', row 'ratio' of 'fee' divides by zero"
}

test "a flaw in a version is put into words" {
  good = version([], [])
  one = flat("flat", 1)
  expect refusal(good, version([], [one, one]))
    == "in the new version, two rows of 'fee' are named 'flat'"
  expect refusal(Version { ..good, sections: good.sections + good.sections }, good)
    == "in the old version, two sections are named 'fee'"
  expect refusal(good, sum_of_facts(2, Int.max_value()))
    == "in the new version, the sum of the sections doesn't fit in an Int"

  var wordy = version([], [row("rate", [], :fact("km"))])
  wordy.facts["km"] = :text("ten")
  expect refusal(good, wordy)
    == "in the new version, row 'rate' of 'fee' needs another kind of value for the fact 'km'"
}

test "a mixture that overflows is named by its causes" {
  one = flat("flat", 1)
  square = row("square", [], :times(:fact("side"), :fact("side")))
  before = version([("side", 1 << 40)], [one, square])
  after = version([("side", 2)], [square, one])
  expect refusal(before, after)
    == "after changing only order of 'fee', row 'square' of 'fee' works out a number that doesn't fit in an Int"
}

test "a circle starts with the member that its version lists first, or a mixture's changes would" {
  (a, b) = (just("a", :fixed(1)), just("b", :fixed(1)))
  (a_reads_b, b_reads_a) = (just("a", of("b")), just("b", of("a")))
  (plain, circular) = (bill([], [a, b]), bill([], [b_reads_a, a_reads_b]))
  expect refusal(plain, circular) == "in the new version, 'b' and 'a' need each other"
  expect refusal(circular, plain) == "in the old version, 'b' and 'a' need each other"
  expect refusal(bill([], [a_reads_b, b]), bill([], [b_reads_a, a]))
    == "after changing only row 'all' of 'b', 'a' and 'b' need each other"

  // A version's figures come before its sections.
  expect refusal(bill([], [a_reads_b], [b_reads_a]), plain)
    == "in the old version, 'b' and 'a' need each other"
}

test "of two names that change kind, the old version's figure is given, even without rows" {
  (x, y) = (Section { name: "x", rows: [] }, Section { name: "y", rows: [] })
  (before, after) = (bill([], [x], [y]), bill([], [y], [x]))
  expect refusal(before, after) == "'y' is a section in one version and a figure in the other"
  expect refusal(after, before) == "'x' is a section in one version and a figure in the other"
}

test "a mixture's refusal names each cause that had happened" {
  divisor = Formula.minus(:plus(:fact("a"), :fact("b")), :plus(:fixed(2), :fact("c")))
  rows = [row("all", [], :divided(:fixed(6), divisor, :down))]
  versions = [0, 1].map(now => version([("a", now), ("b", now), ("c", now)], rows))
  expect refusal(versions[0], versions[1])
    == "after changing only fact 'a' and fact 'b', row 'all' of 'fee' divides by zero"
}
