import why_changed { Condition, Figure, Group, Row, Version, explain }
import ./helpers { always, bill, facts, just, of, refusal, row, sum_of_facts, summary, version }

test "too many changes are refused until they're grouped" {
  before = sum_of_facts(100, 0)
  after = sum_of_facts(100, 1)
  expect refusal(before, after, [Group { name: "most", changes: facts(0, 80) }])
    == "21 causes are too many to weigh exactly, so group them into at most 20"

  groups = [
    Group { name: "high", changes: facts(41, 100) },
    Group { name: "low", changes: facts(0, 40) },
  ]
  expect summary(explain(before, after, groups))
    == ["group 'low': 40", "fact 'f40': 1", "group 'high': 59"]
}

test "a group counts as one cause, however many changes it has" {
  rows = [row("bonus", ["f0", "f1", "c"], :fixed(90))]
  before = version([("f0", 0), ("f1", 0), ("c", 0)], rows)
  after = version([("f0", 1), ("f1", 1), ("c", 1)], rows)
  expect summary(explain(before, after, [Group { name: "pair", changes: facts(0, 2) }]))
    == ["group 'pair': 45", "fact 'c': 45"]
}

test "a group keeps a new row with the changed fact that it needs" {
  var before = version([], [])
  before.facts["pets"] = :text("no")
  after = version([("pets", 2)], [row("pets", [], :fact("pets"))])
  expect explain(before, after) fails :mixture([:change(:row("fee", "pets"))], _)

  group = Group { name: "pet fee", changes: [:fact("pets"), :row("fee", "pets")] }
  expect summary(explain(before, after, [group])) == ["group 'pet fee': 2"]
}

test "a group may list changes that didn't happen, or list one twice" {
  groups = [
    Group { name: "some", changes: facts(1, 5) + facts(1, 2) },
    Group { name: "quiet", changes: facts(5, 9) },
  ]

  explanation = explain(sum_of_facts(3, 0), sum_of_facts(3, 1), groups)
  expect explanation.shares.map(share => share.changes) == [facts(0, 1), facts(1, 3)]
}

test "groups can't overlap or share a name" {
  same = sum_of_facts(3, 0)
  first = Group { name: "a", changes: facts(0, 2) }
  expect refusal(same, same, [first, Group { name: "b", changes: facts(1, 3) }])
    == "fact 'f1' is in two groups"
  expect refusal(same, same, [first, Group { name: "a", changes: facts(2, 3) }])
    == "two groups are named 'a'"
}

// The fee is kwh times a price that has these rows.
fn priced(kwh: Int, rows: [Row]) -> Version {
  fee = just("fee", :times(:fact("kwh"), of("price")))
  bill([("kwh", kwh)], [fee], [Figure { name: "price", rows: copy rows }])
}

test "a figure's replaced row is refused until it's grouped with the new one" {
  before = priced(100, [row("2026", [], :fixed(20))])
  after = priced(100, [row("2027", [], :fixed(30))])
  expect refusal(before, after)
    == "after changing only row '2026' of 'price', no row of 'price' matches"

  group = Group { name: "new year", changes: [:row("price", "2026"), :row("price", "2027")] }
  explanation = explain(before, after, [group])
  expect explanation.old_amount == 2000 and explanation.new_amount == 3000
  expect summary(explanation) == ["group 'new year': 1000"]
  expect explanation.shares[0].switches == [always("price", "2026", "2027")]
}

fn with_threshold(limit: Int) -> Version {
  low = Condition { fact: "kwh", check: :below(limit) }
  high = Condition { fact: "kwh", check: :at_least(limit) }
  priced(110, [
    Row { name: "low", when: [low], amount: :fixed(20) },
    Row { name: "high", when: [high], amount: :fixed(30) },
  ])
}

test "so is a threshold that two of its rows both state" {
  (before, after) = (with_threshold(100), with_threshold(120))
  expect refusal(before, after)
    == "after changing only row 'high' of 'price', no row of 'price' matches"

  group = Group { name: "threshold", changes: [:row("price", "low"), :row("price", "high")] }
  explanation = explain(before, after, [group])
  expect explanation.old_amount == 3300 and explanation.new_amount == 2200
  expect summary(explanation) == ["group 'threshold': -1100"]
  expect explanation.shares[0].switches == [always("price", "high", "low")]
}
