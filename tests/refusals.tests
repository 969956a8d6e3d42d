import why_changed { Version }
import ./helpers { refusal, row, sum_of_facts, version }

test "a flaw in a version is put into words" {
  good = version([], [])
  flat = row("flat", [], :fixed(1))
  expect refusal(good, version([], [flat, flat]))
    == "in the new version, two rows of 'fee' are named 'flat'"
  expect refusal(Version { ..good, sections: good.sections + good.sections }, good)
    == "in the old version, two sections are named 'fee'"
  expect refusal(good, sum_of_facts(2, Int.max_value()))
    == "in the new version, the sum of the sections doesn't fit in an Int"

  var wordy = version([], [row("rate", [], :fact("km"))])
  wordy.facts["km"] = :text("ten")
  expect refusal(good, wordy)
    == "in the new version, row 'rate' of 'fee' needs another kind of value for the fact 'km'"
}

test "a mixture that overflows is named by its causes" {
  flat = row("flat", [], :fixed(1))
  square = row("square", [], :times(:fact("side"), :fact("side")))
  before = version([("side", 1 << 40)], [flat, square])
  after = version([("side", 2)], [square, flat])
  expect refusal(before, after)
    == "after changing only order of 'fee', row 'square' of 'fee' works out a number that doesn't fit in an Int"
}
