// Which causes count toward the limit.

import why_changed {
  Cause, Change, Condition, Formula, Group, Row, Section, Value, Version, explain,
}
import ./helpers { bill, facts, just, of, refusal, row, sum_of_facts, summary, ungrouped, version }

test "a thousand facts that no row names are listed in their places, with zero" {
  versions = [(100, 20, 0), (110, 25, 1)].map(((kwh, rate, other)) => {
    var values = Map.of_pairs([(Text("kwh"), Value.number(kwh))])
    for at in 0..1000 { values["f{at}"] = :number(other) }
    rows: List<Row> = [row("rate", [], :times(:fact("kwh"), :fixed(rate)))]
    Version { facts: values, sections: [Section { name: "energy", rows }] }
  })

  explanation = explain(versions[0], versions[1])
  expect explanation.old_amount == 2000 and explanation.new_amount == 2750
  expect summary(explanation)
    == [Text("fact 'kwh': 225")]
      + List.filled_by(1000, at => "fact 'f{at}': 0")
      + ["row 'rate' of 'energy': 525"]
  expect explanation.orders == 2
}

// The facts "unread", f0, f1 and so on all have this value, and one row adds up all but the first.
fn one_sum(count: Size, value: Int, row_name: Str) -> Version {
  var amount = Formula.fixed(0)
  var table = version([("unread", value)], [])
  for at in 0..count {
    amount = :plus(amount, :fact("f{at}"))
    table.facts["f{at}"] = :number(value)
  }

  table.sections[0].rows.push(row(row_name, [], amount))
  table
}

test "twenty causes leave room for a rename and an unread fact" {
  set_time_limit(120s)
  expect summary(explain(one_sum(20, 0, "sum"), one_sum(20, 1, "total")))
    == [Text("fact 'unread': 0")]
      + List.filled_by(20, at => "fact 'f{at}': 1")
      + ["row 'sum' of 'fee' renamed 'total': 0"]
}

test "a refusal counts and lists only the causes that count" {
  before = one_sum(21, 0, "sum")
  after = one_sum(21, 1, "total")
  expect explain(before, after) fails :too_many_causes(listed) and listed == ungrouped(facts(0, 21))
  expect refusal(before, after)
    == "21 causes are too many to weigh exactly, so group them into at most 20"
}

test "a group counts only if one of its changes that happened does" {
  before = one_sum(22, 0, "sum")
  var after = one_sum(22, 1, "total")
  after.facts["f21"] = :number(0)

  idle: List<Change> = [:fact("unread"), :row("fee", "sum"), :fact("f21"), :order("fee")]
  expect explain(before, after, [Group { name: "g", changes: idle }]) fails :too_many_causes(listed)
    and listed == ungrouped(facts(0, 21))
  expect explain(before, after, [
    Group { name: "g", changes: idle + [:fact("f20")] },
  ]) fails :too_many_causes(listed) and listed == [Cause.group("g")] + ungrouped(facts(0, 20))
}

test "a fact counts if either version names it, even in a row that's never reached" {
  var before = sum_of_facts(19, 0), after = sum_of_facts(19, 1)
  before.facts["late"] = :number(0)
  after.facts["late"] = :number(1)
  edit owner = if each(true, false) { before } else { after }
  owner.sections[0].rows.push(row("unreached", ["late"], :fixed(1)))
  expect explain(before, after) fails :too_many_causes(listed) and listed.size == 21
}

test "a mixture's refusal names the right causes when others come before them" {
  rows = [row("ratio", [], :divided(:fixed(6), :minus(:fact("a"), :fact("b")), :down))]
  before = version([("unread", 0), ("a", 1), ("b", 0)], rows)
  after = version([("unread", 1), ("a", 0), ("b", 1)], rows)
  expect refusal(before, after)
    == "after changing only fact 'a', row 'ratio' of 'fee' divides by zero"
}

test "a figure counts if only a mixture leads to it" {
  before = bill([], [just("fee", of("a"))], [just("a", :fixed(10)), just("b", :fixed(40))])
  after = bill([], [just("fee", :fixed(100))], [just("a", of("b")), just("b", :fixed(70))])
  explanation = explain(before, after)
  expect explanation.old_amount == 10 and explanation.new_amount == 100
  expect summary(explanation)
    == ["row 'all' of 'a': 20", "row 'all' of 'b': 5", "row 'all' of 'fee': 65"]
}

test "a whole rate card can change, if the sections read little of it" {
  cards = [1, 2].map(price => {
    bill([], [just("fee", of("p0"))], List.filled_by(1000, at => just("p{at}", :fixed(price))))
  })

  expect summary(explain(cards[0], cards[1]))
    == List.filled_by(1000, at => "row 'all' of 'p{at}': {if at == 0 { 1 } else { 0 }}")
}

test "a refusal leaves out unread figures, their facts, and the rows of a figure that's new" {
  var before = one_sum(19, 0, "sum"), after = one_sum(19, 1, "sum")
  (a, b) = (row("a", [], :fact("unread")), row("b", [], of("idle")))
  before.figures = [Section { name: "idle", rows: [a, b] }]
  after.figures = [Section { name: "idle", rows: [b, a] }, just("new", :fact("late"))]
  before.facts["late"] = :number(0)
  after.facts["late"] = :number(1)
  after.sections.push(just("extra", of("new")))
  expect explain(before, after) fails :too_many_causes(listed)
    and listed == ungrouped(facts(0, 19)) + [:change(:fact("late")), :change(:row("extra", "all"))]
}

test "the price of a product that isn't chosen still counts, until it's grouped" {
  rows = List.filled_by(21, at => {
    when = [Condition { fact: "product", check: :equals(:number(at)) }]
    Row { name: "r{at}", when, amount: of("p{at}") }
  })

  cards = [1, 2].map(price => {
    figures = List.filled_by(21, at => just("p{at}", :fixed(price)))
    bill([("product", 7)], [Section { name: "fee", rows }], figures)
  })

  expect refusal(cards[0], cards[1])
    == "21 causes are too many to weigh exactly, so group them into at most 20"

  var changes = List.filled_by(21, at => Change.row("p{at}", "all"))
  changes.retain(change => change != :row("p7", "all"))
  explanation = explain(cards[0], cards[1], [Group { name: "others", changes }])
  expect explanation.old_amount == 1 and explanation.new_amount == 2
  expect summary(explanation) == ["group 'others': 0", "row 'all' of 'p7': 1"]
}
