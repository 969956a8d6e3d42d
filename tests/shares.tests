import why_changed { Condition, Fraction, Row, explain }
import ./helpers { row, sum_of_facts, summary, version }

test "a distance and a rate split what they add together" {
  before = version([("km", 10)], [row("rate", [], :times(:fact("km"), :fixed(2)))])
  after = version([("km", 13)], [row("rate", [], :times(:fact("km"), :fixed(3)))])
  explanation = explain(before, after)
  expect explanation.old_amount == 20 and explanation.new_amount == 39
  expect summary(explanation) == ["fact 'km': 15/2", "row 'rate' of 'fee': 23/2"]
  expect explanation.share_of(:change(:fact("km")))?.exact == Fraction(15, 2)
  expect explanation.share_of(:change(:fact("miles"))) is none
}

test "interchangeable changes get equal shares, and an idle one gets zero" {
  rows = [row("bonus", ["a", "b", "c"], :fixed(100))]
  before = version([("a", 0), ("b", 0), ("idle", 0), ("c", 0)], rows)
  after = version([("a", 1), ("b", 2), ("idle", 3), ("c", 4)], rows)
  expect summary(explain(before, after))
    == ["fact 'a': 100/3", "fact 'b': 100/3", "fact 'idle': 0", "fact 'c': 100/3"]
  expect explain(before, after).shares.map(share => share.rounded) == [34, 33, 0, 33]
}

test "a fact that neither version has is missing in every mixture" {
  default = Row {
    name: "default",
    when: [Condition { fact: "plan", check: :missing }],
    amount: :fact("km"),
  }

  expect summary(explain(version([("km", 1)], [default]), version([("km", 4)], [default])))
    == ["fact 'km': 3"]
}

test "changes that cancel still get their shares" {
  rows = [row("net", [], :minus(:fact("in"), :fact("out")))]
  before = version([("in", 5), ("out", 1)], rows)
  after = version([("in", 9), ("out", 5)], rows)
  expect summary(explain(before, after)) == ["fact 'in': 4", "fact 'out': -4"]
}

test "with no changes, there's nothing to share" {
  explanation = explain(sum_of_facts(30, 2), sum_of_facts(30, 2))
  expect explanation.old_amount == 60 and explanation.new_amount == 60
  expect explanation.shares == []
}

test "the amounts can be as far apart as Ints go" {
  rows = [row("high", ["a", "b"], :fixed(Int.max_value())), row("low", [], :fixed(Int.min_value()))]
  explanation = explain(version([("a", 1), ("b", 1)], rows), version([("a", 0), ("b", 0)], rows))
  swing: i128 = -18_446_744_073_709_551_615
  expect explanation.difference() == swing
  expect explanation.shares.all(share => share.exact == Fraction(swing, 2))
  expect explanation.shares.map(share => share.rounded) == [swing / 2, swing / 2 - 1]
}
