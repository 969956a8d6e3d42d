fn visitor() -> Map<Text, Value> {
  Map.of_pairs([("age", Value.number(30)), ("city", :text("Oslo")), ("member", :flag(true))])
}

fn with_row(when: [Condition], amount: Formula) -> Version {
  rows: List<Row> = [Row { name: "only", when: copy when, amount }]
  Version { facts: visitor(), sections: [Section { name: "fee", rows }] }
}

fn matches(fact: Str, check: Check) -> Bool {
  with_row([Condition { fact, check }], :fixed(1)).amount() == 1
}

test matches {
  "age", :below(30)                                => false
  "age", :below(31)                                => true
  "age", :at_most(29)                              => false
  "age", :at_most(30)                              => true
  "age", :at_least(30)                             => true
  "age", :at_least(31)                             => false
  "age", :above(29)                                => true
  "age", :above(30)                                => false
  "member", :equals(:flag(true))                   => true
  "member", :equals(:flag(false))                  => false
  "city", :equals(:text("oslo"))                   => false
  "city", :one_of([:text("Rome"), :text("Oslo")])  => true
  "city", :one_of([])                              => false
  "city", :none_of([:text("Rome"), :text("Oslo")]) => false
  "city", :none_of([:text("Rome")])                => true
  "city", :given                                   => true
  "city", :missing                                 => false
  "pet", :given                                    => false
  "pet", :missing                                  => true
}

fn yields(formula: Formula) -> Int { with_row([], formula).amount() }

test yields {
  :plus(:fact("age"), :fixed(5))              => 35
  :minus(:fixed(5), :fact("age"))             => -25
  :times(:fact("age"), :fixed(-2))            => -60
  :divided(:fact("age"), :fixed(4), :half_up) => 8
  :divided(:fact("age"), :fixed(4), :down)    => 7
  :divided(:fact("age"), :fixed(-4), :floor)  => -8
  :lesser(:fact("age"), :fixed(12))           => 12
  :greater(:fact("age"), :fixed(12))          => 30
}

test "the first row that matches is used in each section, and the sections add up" {
  young = Condition { fact: "age", check: :below(18) }
  member = Condition { fact: "member", check: :equals(:flag(true)) }
  ticket: List<Row> = [
    Row { name: "young member", when: [member, young], amount: :fixed(1) },
    Row { name: "member", when: [member], amount: :fixed(20) },
    Row { name: "anyone", amount: :fixed(300) },
  ]

  sections: List<Section> = [
    Section { name: "ticket", rows: ticket },
    Section { name: "discount", rows: [Row { name: "young", when: [young], amount: :fixed(-9) }] },
    Section { name: "booking", rows: [Row { name: "anyone", amount: :fixed(4000) }] },
  ]

  expect Version { facts: visitor(), sections }.amount() == 4020
  expect Version { facts: visitor(), sections: [] }.amount() == 0
}

test "a missing fact is refused, unless an earlier condition has ruled the row out" {
  expect yields(:fact("pets")) fails :flawed_row("fee", "only", :missing_fact("pets"))
  expect matches("pets", each(Check.above(0), :equals(:number(1)), :none_of([]))) fails :flawed_row(
    "fee",
    "only",
    :missing_fact("pets"),
  )

  when = [Condition { fact: "pets", check: :given }, Condition { fact: "pets", check: :above(0) }]
  expect with_row(when, :fact("pets")).amount() == 0
}

test "a fact of the wrong kind is refused" {
  expect yields(:fact("city")) fails :flawed_row(_, _, :wrong_kind("city"))
  expect matches("member", :above(0)) fails :flawed_row(_, _, :wrong_kind("member"))
  expect matches("age", :equals(:text("30"))) fails :flawed_row(_, _, :wrong_kind("age"))
  expect matches("age", :one_of([:number(30), :flag(true)])) fails :flawed_row(
    _,
    _,
    :wrong_kind("age"),
  )
}

test "arithmetic that has no answer is refused" {
  most = Formula.fixed(Int.max_value())
  least = Formula.fixed(Int.min_value())
  overflowing = each(
    Formula.plus(most, :fixed(1)),
    :minus(least, :fixed(1)),
    :times(most, :fixed(2)),
    :divided(least, :fixed(-1), :down),
  )

  expect yields(overflowing) fails :flawed_row(_, _, :overflow)
  expect yields(:divided(most, :fixed(0), :down)) fails :flawed_row(_, _, :division_by_zero)
}

fn total_of(amounts: [Int]) -> Int {
  sections = List.filled_by(amounts.size, at => {
    Section { name: "s{at}", rows: [Row { name: "r", amount: :fixed(amounts[at]) }] }
  })

  Version { facts: Map(), sections }.amount()
}

test "only the whole sum of the sections has to fit" {
  expect total_of([Int.max_value(), 1, -1]) == Int.max_value()
  expect total_of([Int.max_value(), 1]) fails :total_overflow
}

test "a name that's used twice is refused" {
  row = Row { name: "flat", amount: :fixed(1) }
  section = Section { name: "fee", rows: [row] }
  expect Version { facts: Map(), sections: [section, section] }.amount() fails :duplicate_section(
    "fee"
  )
  expect Version {
    facts: Map(),
    sections: [Section { name: "fee", rows: [row, row] }],
  }.amount() fails :duplicate_row("fee", "flat")
}
