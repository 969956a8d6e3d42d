// Facts that only one version has.

import why_changed { Condition, Formula, Group, Row, Section, Value, Version }
import why_changed { Check, Requirement, explain }
import ./helpers { always, bill, just, of, refusal, row, summary }

fn flat_rate() -> Section { just("energy", :times(:fact("kwh"), :fixed(20))) }

fn charging() -> Section { just("charging", :times(:fact("car"), :fixed(9))) }

fn without_car() -> Version { bill([("kwh", 100)], [flat_rate()]) }

fn with_car() -> Version { bill([("kwh", 110), ("car", 40)], [flat_rate(), charging()]) }

test "a new charge on a new fact gets the share" {
  explanation = explain(without_car(), with_car())
  expect explanation.old_amount == 2000 and explanation.new_amount == 2560
  expect summary(explanation)
    == ["fact 'kwh': 200", "fact 'car': 0", "row 'all' of 'charging': 360"]
  expect explanation.together().count() == 0
  expect explanation.shares[1].switches == [] and explanation.orders == 2
}

test "so does a charge that's dropped along with its fact" {
  explanation = explain(with_car(), without_car())
  expect explanation.old_amount == 2560 and explanation.new_amount == 2000
  expect summary(explanation)
    == ["fact 'kwh': -200", "fact 'car': 0", "row 'all' of 'charging': -360"]
}

test "a new fact may still be put in a group" {
  group = Group { name: "the car", changes: [:fact("car"), :row("charging", "all")] }
  explanation = explain(without_car(), with_car(), [group])
  expect summary(explanation) == ["fact 'kwh': 200", "group 'the car': 360"]
  expect explanation.shares[1].changes == group.changes
}

test "it keeps its value in a group that its reader isn't in" {
  group = Group { name: "use", changes: [:fact("kwh"), :fact("car")] }
  expect summary(explain(without_car(), with_car(), [group]))
    == ["group 'use': 200", "row 'all' of 'charging': 360"]
}

fn equals(fact: Str, text: Str) -> Condition { Condition { fact, check: :equals(:text(text)) } }

fn on_plan(plan: Str, price: Int) -> Version {
  amount = Formula.times(:fact("car"), of("price"))
  night = Row { name: "night", when: [equals("plan", "car")], amount }
  var found =
    bill([], [Section { name: "charging", rows: [night] }], [just("price", :fixed(price))])
  found.facts["plan"] = :text(plan)
  found
}

test "the share goes to the fact that starts its being read" {
  var after = on_plan("car", 11)
  after.facts["car"] = :number(40)
  explanation = explain(on_plan("basic", 9), after)
  expect explanation.old_amount == 0 and explanation.new_amount == 440
  expect summary(explanation) == ["fact 'plan': 400", "fact 'car': 0", "row 'all' of 'price': 40"]
  expect explanation.shares[0].switches == [always("charging", none, "night")]
}

test "a row may go from a fact that's removed to one that's added" {
  before = bill([("rooms", 4)], [just("water", :times(:fact("rooms"), :fixed(500)))])
  after = bill([("litres", 1300)], [just("water", :times(:fact("litres"), :fixed(2)))])
  explanation = explain(before, after)
  expect explanation.old_amount == 2000 and explanation.new_amount == 2600
  expect summary(explanation)
    == ["fact 'rooms': 0", "fact 'litres': 0", "row 'all' of 'water': 600"]
}

test "new facts don't count toward the limit" {
  var after = bill([], []), sum = Formula.fixed(0)
  for at in 1..=30 {
    after.facts["f{at}"] = :number(1)
    sum = :plus(sum, :fact("f{at}"))
  }

  after.sections.push(just("fee", sum))
  expect summary(explain(bill([], []), after))
    == List.filled_by(30, at => "fact 'f{at + 1}': 0") + ["row 'all' of 'fee': 30"]
}

test "a text or a flag is kept as a number is" {
  value = each(Value.text("A"), Value.flag(false))
  when = [Condition { fact: "zone", check: :equals(value) }]
  var zoned =
    bill([], [Section { name: "fee", rows: [Row { name: "a", when, amount: :fixed(7) }] }])
  zoned.facts["zone"] = value
  expect summary(explain(bill([], []), zoned)) == ["fact 'zone': 0", "row 'a' of 'fee': 7"]
  expect summary(explain(zoned, bill([], []))) == ["fact 'zone': 0", "row 'a' of 'fee': -7"]
}

test "a version that needs a fact that it lacks is still refused" {
  (lacking, having) = (bill([], [charging()]), bill([("car", 40)], [charging()]))
  reason = "row 'all' of 'charging' needs the fact 'car', which is missing"
  expect refusal(lacking, having) == "in the old version, {reason}"
  expect refusal(having, lacking) == "in the new version, {reason}"
}

test "so is a mixture that needs a fact that neither version has" {
  when = [equals("plan", "car"), equals("zone", "A")]
  night = Row { name: "night", when, amount: :times(:fact("car"), :fixed(9)) }
  versions = [("basic", "A"), ("car", "B")].map(((plan, zone)) => Version {
    facts: Map.of_pairs([("plan", :text(plan)), ("zone", :text(zone))]),
    sections: [Section { name: "charging", rows: [night] }],
  })

  expect refusal(versions[0], versions[1])
    == "after changing only fact 'plan', row 'night' of 'charging' needs the fact 'car', which is missing"

  // Each piece of README.md's advice gets it explained.
  move = Group { name: "move", changes: [:fact("plan"), :fact("zone")] }
  expect refusal(versions[0], versions[1], [move]) == "not refused"

  var supplied = copy versions, guarded = copy versions
  supplied[each(0, 1)].facts["car"] = :number(40)
  expect refusal(supplied[0], supplied[1]) == "not refused"

  for edit version in guarded {
    version.sections[0].rows[0].when.insert(0, Condition { fact: "car", check: :given })
  }

  expect refusal(guarded[0], guarded[1]) == "not refused"
}

// A section that yields the amount if the fact passes the check.
fn if_so(name: Str, fact: Str, check: Check, amount: Formula) -> Section {
  Section { name, rows: [Row { name: "so", when: [Condition { fact, check }], amount }] }
}

fn fine() -> Section { if_so("fine", "permit", :missing, :fixed(50)) }

test "a fact whose absence is charged for gets its share, so that the shares add up" {
  (lacking, having) = (bill([], [fine()]), bill([("permit", 1)], [fine()]))
  explanation = explain(lacking, having)
  expect explanation.old_amount == 50 and explanation.new_amount == 0
  expect summary(explanation) == ["fact 'permit': -50"]
  expect explanation.shares[0].switches == [always("fine", "so", none)]
  expect summary(explain(having, lacking)) == ["fact 'permit': 50"]
}

test "so does one that a figure checks for" {
  var price = if_so("price", "offer", :given, :fact("offer"))
  price.rows.push(row("else", [], :fixed(20)))
  sections = [just("fee", of("price"))]
  expect summary(explain(bill([], sections, [price]), bill([("offer", 15)], sections, [price])))
    == ["fact 'offer': -5"]
}

test "the other new facts are still kept, even if an unread figure checks for them" {
  figures = [if_so("unread", "car", :given, :fixed(1))]
  before = bill([], [fine()], figures)
  after = bill([("permit", 1), ("car", 40)], [fine(), charging()], figures)
  expect summary(explain(before, after))
    == ["fact 'permit': -50", "fact 'car': 0", "row 'all' of 'charging': 360"]
}

test "a fact is kept if only the version that has it checks for it" {
  guarded = if_so("charging", "car", :given, :fact("car"))
  (lacking, having) = (bill([], [fine()]), bill([("permit", 1), ("car", 40)], [fine(), guarded]))
  expect summary(explain(lacking, having))
    == ["fact 'permit': -50", "fact 'car': 0", "row 'so' of 'charging': 40"]
  expect summary(explain(having, lacking))
    == ["fact 'permit': 50", "fact 'car': 0", "row 'so' of 'charging': -40"]
}

test "a fact is kept if the version that lacks it never comes to its check" {
  var before = on_plan("basic", 9), after = on_plan("car", 11)
  before.sections[0].rows[0].when.push(Condition { fact: "car", check: :given })
  after.sections = before.sections
  after.facts["car"] = :number(40)
  expect summary(explain(before, after))
    == ["fact 'plan': 400", "fact 'car': 0", "row 'all' of 'price': 40"]
  expect summary(explain(after, before))
    == ["fact 'plan': -400", "fact 'car': 0", "row 'all' of 'price': -40"]

  before.sections[0].rows[0].when.reverse()
  after.sections = before.sections
  expect summary(explain(before, after))
    == ["fact 'plan': 620/3", "fact 'car': 620/3", "row 'all' of 'price': 80/3"]
  expect summary(explain(after, before))
    == ["fact 'plan': -620/3", "fact 'car': -620/3", "row 'all' of 'price': -80/3"]
}

test "each version is judged by itself" {
  pets = if_so("pets", "pets", :given, :fact("pets"))
  (before, after) = (bill([("pets", 0)], [fine(), pets]), bill([("permit", 1)], [fine()]))
  explanation = explain(before, after)
  expect summary(explanation) == ["fact 'pets': 0", "fact 'permit': -50", "row 'so' of 'pets': 0"]
  expect explanation.shares[0].switches == [] and explanation.orders == 2

  checked = explain(before, Version { ..after, sections: before.sections })
  expect summary(checked) == ["fact 'pets': 0", "fact 'permit': -50"]
  expect checked.shares[0].switches == [always("pets", "so", none)] and checked.orders == 2
}

test "of two facts that a row checks for, only the one that's come to gets the share" {
  var both = if_so("bonus", "a", :given, :fixed(10))
  both.rows[0].when.push(Condition { fact: "b", check: :given })
  (before, after) = (bill([], [both]), bill([("a", 1), ("b", 1)], [both]))
  expect summary(explain(before, after)) == ["fact 'a': 10", "fact 'b': 0"]

  group = Group { name: "both", changes: [:fact("a"), :fact("b")] }
  expect summary(explain(before, after, [group])) == ["group 'both': 10"]
}

test "if another row comes to the second, they share it evenly" {
  var both = if_so("bonus", "a", :given, :fixed(10))
  both.rows[0].when.push(Condition { fact: "b", check: :given })
  sections = [both, if_so("other", "b", :missing, :fixed(0))]
  expect summary(explain(bill([], sections), bill([("a", 1), ("b", 1)], sections)))
    == ["fact 'a': 5", "fact 'b': 5"]
}

test "a mixture that only has no amount once a fact is given is refused" {
  before = bill([], [if_so("fee", "n", :given, :divided(:fixed(6), :fact("n"), :down))])
  after = bill([("n", 0)], [if_so("fee", "n", :given, :fixed(4))])
  expect refusal(before, after) == "after changing only fact 'n', row 'so' of 'fee' divides by zero"

  group = Group { name: "both", changes: [:fact("n"), :row("fee", "so")] }
  expect summary(explain(before, after, [group])) == ["group 'both': 4"]
}

test "a permit gets its share, even if the old amount happened not to need it" {
  var parking = if_so("parking", "permit", :given, :fact("hours"))
  parking.rows.push(row("visitor", [], :times(:fact("hours"), :fixed(3))))
  lacking = bill([("hours", 0)], [parking])
  having = bill([("hours", 100), ("permit", 1)], [parking])
  explanation = explain(lacking, having)
  expect explanation.old_amount == 0 and explanation.new_amount == 100
  expect summary(explanation) == ["fact 'hours': 200", "fact 'permit': -100"]
  expect explanation.shares[1].switches == [always("parking", "visitor", "so")]
  expect summary(explain(having, lacking)) == ["fact 'hours': -200", "fact 'permit': 100"]
}

test "so do facts whose checks cancel out" {
  sections = [fine(), if_so("dog", "dog", :given, :fixed(50))]
  explanation = explain(bill([], sections), bill([("permit", 1), ("dog", 1)], sections))
  expect explanation.old_amount == 50 and explanation.new_amount == 50
  expect summary(explanation) == ["fact 'permit': -50", "fact 'dog': 50"]
  expect explanation.shares.map(share => share.switches)
    == [[always("fine", "so", none)], [always("dog", none, "so")]]
}

test "a fine doesn't get an unrelated new charge refused" {
  var rebate = if_so("rebate", "car", :given, :fixed(-100))
  is_checked_first = each(false, true)
  rebate.rows[0].when.insert(if is_checked_first { 1 } else { 0 }, equals("plan", "green"))
  var before = bill([], [fine(), rebate])
  var after = bill([("permit", 1), ("car", 40)], [fine(), rebate, charging()])
  before.facts["plan"] = :text("basic")
  after.facts["plan"] = :text("basic")

  explanation = explain(before, after)
  expect explanation.old_amount == 50 and explanation.new_amount == 360
  expect summary(explanation)
    == ["fact 'permit': -50", "fact 'car': 0", "row 'all' of 'charging': 360"]
  expect explanation.orders == if is_checked_first { 6 } else { 2 }
}

test "a formula or another check reads a fact's one value, even where it isn't given" {
  var parking = Row { name: "p", when: [equals("zone", "A")], amount: :fact("permit") }
  if each(false, true) {
    parking.when.push(Condition { fact: "permit", check: :at_least(5) })
  }

  sections = [fine(), Section { name: "parking", rows: [parking] }]
  var before = bill([], sections), after = bill([("permit", 5)], sections)
  before.facts["zone"] = :text("B")
  after.facts["zone"] = :text("A")

  explanation = explain(before, after)
  expect explanation.old_amount == 50 and explanation.new_amount == 5
  expect summary(explanation) == ["fact 'zone': 5", "fact 'permit': -50"]
  expect summary(explain(after, before)) == ["fact 'permit': 50", "fact 'zone': -5"]
}

test "a check is only come to in a figure that's read, above the row that matches" {
  var price = if_so("price", "offer", :given, :fixed(1))
  price.rows.push(row("else", [], :fixed(20)))
  price.rows.insert(0, row("flat", ["flat"], :fixed(9)))
  (reads, is_flat) = (each(0, 1), each(0, 1))
  requires = [Requirement { left: of("price"), relation: :above, right: :fixed(50) }]
  sections = [Section { name: "fee", rows: [Row { ..row("r", ["reads"], :fixed(0)), requires }] }]
  facts: List<(Str, Int)> = [("reads", reads), ("flat", is_flat)]
  before = bill(facts + [("n", 1)], sections + [just("n", :fact("n"))], [price])
  after = bill(facts + [("n", 2), ("offer", 1)], before.sections, [price])
  expect explain(before, after).orders == if reads == 1 and is_flat == 0 { 2 } else { 1 }
}
