// Prices, limits and worked-out quantities that are read by name.

import why_changed { Condition, Figure, Formula, Group, Requirement, Row, Section }
import why_changed { Version, explain }
import ./helpers { always, bill, just, of, percent, refusal, row, summary }

fn energy() -> Section { just("energy", :times(:fact("kwh"), of("price"))) }

fn taxed(kwh: Int, price: Int, rate: Int) -> Version {
  sections = [just("vat", percent(of("rate"), of("energy"))), energy()]
  bill([("kwh", kwh)], sections, [just("price", :fixed(price)), just("rate", :fixed(rate))])
}

test "a new price gets all of its effect, tax included" {
  explanation = explain(taxed(100, 20, 20), taxed(100, 30, 20))
  expect explanation.old_amount == 2400 and explanation.new_amount == 3600
  expect summary(explanation) == ["row 'all' of 'price': 1200"]
}

test "a fact and two figures share their joint effect" {
  explanation = explain(taxed(100, 20, 20), taxed(110, 30, 25))
  expect explanation.new_amount == 4125
  expect summary(explanation)
    == ["fact 'kwh': 920/3", "row 'all' of 'price': 3860/3", "row 'all' of 'rate': 395/3"]
  expect explanation.shares.map(share => share.rounded) == [307, 1287, 131]
}

fn aid(limit: Int) -> Version {
  below = Requirement { left: :fact("income"), relation: :below, right: of("limit") }
  rows = [
    Row { name: "low", requires: [below], amount: :fixed(300) },
    Row {
      name: "mid",
      requires: [Requirement { ..below, relation: :at_least }],
      amount: :fixed(200),
    },
  ]

  bill([("income", 2100)], [Section { name: "aid", rows }], [just("limit", :fixed(limit))])
}

test "a limit that two bands share is one change" {
  explanation = explain(aid(2000), aid(2200))
  expect explanation.old_amount == 200 and explanation.new_amount == 300
  expect summary(explanation) == ["row 'all' of 'limit': 100"]
  expect explanation.shares[0].switches == [always("aid", "mid", "low")]
}

fn unnamed_price() -> Version {
  bill([("kwh", 100)], [just("energy", :times(:fact("kwh"), :fixed(20)))])
}

test "a figure with rows in only one version always has them, and its reader gets the share" {
  var before = unnamed_price()
  if each(false, true) { before.figures.push(Figure { name: "price", rows: [] }) }
  after = bill([("kwh", 110)], [energy()], [just("price", :fixed(25))])
  explanation = explain(before, after)
  expect explanation.old_amount == 2000 and explanation.new_amount == 2750
  expect summary(explanation)
    == ["fact 'kwh': 225", "row 'all' of 'price': 0", "row 'all' of 'energy': 525"]
  expect summary(explain(after, before))
    == ["fact 'kwh': -225", "row 'all' of 'price': 0", "row 'all' of 'energy': -525"]

  group = Group { name: "g", changes: [:fact("kwh"), :row("price", "all")] }
  expect summary(explain(before, after, [group]))
    == ["group 'g': 225", "row 'all' of 'energy': 525"]
}

test "a section can't become a figure, or a figure a section" {
  after = bill([("kwh", 110)], [just("fee", of("energy"))], [energy(), just("price", :fixed(25))])
  expect explain(unnamed_price(), after) fails :changed_kind("energy")
  expect refusal(after, unnamed_price())
    == "'energy' is a section in one version and a figure in the other"

  // That's checked after the versions, and before the groups.
  twice = [Group { name: "g", changes: [] }, Group { name: "g", changes: [] }]
  expect explain(unnamed_price(), after, twice) fails :changed_kind("energy")
  expect explain(unnamed_price(), Version { ..after, facts: Map() }) fails :new_version(_)
}

fn zoned(zone: Str, prices: [(Str, Int)]) -> Version {
  rows = prices.map(((name, price)) => {
    Row {
      name,
      when: [Condition { fact: "zone", check: :equals(:text(name)) }],
      amount: :fixed(price),
    }
  })

  var version = bill([("kwh", 100)], [energy()], [Figure { name: "price", rows }])
  version.facts["zone"] = :text(zone)
  version
}

test "a figure's switches are listed like a section's" {
  prices = [("A", 20), ("B", 30)]
  explanation = explain(zoned("A", prices), zoned("B", prices))
  expect summary(explanation) == ["fact 'zone': 1000"]
  expect explanation.shares[0].switches == [always("price", "A", "B")]
}

test "a figure that's read needs a matching row, in each version and mixture" {
  before = zoned("A", [("A", 20), ("B", 30)])
  expect refusal(before, zoned("C", [("A", 20), ("B", 30), ("C", 40)]))
    == "after changing only fact 'zone', no row of 'price' matches"
  expect zoned("C", [("A", 20)]).amount() fails :no_matching_row("price")
  expect zoned("A", []).amount() fails :no_matching_row("price")
}

test "a move to a new zone is explained once it's grouped with that zone's price" {
  group = Group { name: "new zone", changes: [:fact("zone"), :row("price", "C")] }
  expect summary(explain(zoned("A", [("A", 20)]), zoned("C", [("A", 20), ("C", 40)]), [group]))
    == ["group 'new zone': 2000"]
}

test "a figure that isn't read is neither added nor worked out" {
  figures = [
    just("flat", :fixed(7)),
    just("lacking", :fact("absent")),
    just("lost", of("nowhere")),
    just("own", of("own")),
    Figure { name: "empty", rows: [] },
  ]

  rows = [row("never", ["x"], of("own")), row("flat", [], :fixed(1))]
  expect bill([("x", 0)], [Section { name: "fee", rows }], figures).amount() == 1
}

test "a flaw is reported in the figure that has it" {
  expect refusal(bill([], [just("fee", of("a"))], [just("a", :fact("x"))]), bill([], []))
    == "in the old version, row 'all' of 'a' needs the fact 'x', which is missing"
}

test "sections and figures share one set of names" {
  a = just("a", :fixed(1))
  expect bill([], [a], [a]).amount() fails :duplicate_name("a")
  expect refusal(bill([], [], [a, a]), bill([], []))
    == "in the old version, a figure and another figure or section are named 'a'"
  expect bill([], [], [Figure { ..a, rows: a.rows + a.rows }]).amount() fails :duplicate_row(
    "a",
    "all",
  )
}

test "a figure's rows change as a section's do, and are listed between the facts and the sections" {
  (low, high) = (row("low", ["x"], :fixed(1)), row("high", [], :fixed(5)))
  other = just("other", :fixed(0))
  before = bill(
    [("x", 1), ("y", 0)],
    [just("fee", of("price"))],
    [Figure { name: "price", rows: [low, high] }, other],
  )

  after = bill(
    [("x", 1), ("y", 1)],
    [just("fee", :plus(of("price"), :fixed(10)))],
    [other, Figure { name: "price", rows: [Row { ..high, name: "top" }, low] }],
  )

  expect summary(explain(before, after)) == [
    "fact 'y': 0",
    "row 'high' of 'price' renamed 'top': 0",
    "order of 'price': 4",
    "row 'all' of 'fee': 10",
  ]
}

fn doubled_sixty_times(x: Int) -> Version {
  figures = List.filled_by(61, at => {
    just("d{at}", if at == 0 { :fact("x") } else { Formula.plus(of("d{at - 1}"), of("d{at - 1}")) })
  })

  bill([("x", x)], [just("fee", of("d60"))], figures)
}

test "reading a figure many times doesn't multiply the work" {
  expect summary(explain(doubled_sixty_times(0), doubled_sixty_times(1)))
    == ["fact 'x': 1152921504606846976"]
}
