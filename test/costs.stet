// Checks that a large table costs no more than a few small ones with as many causes.

import unix { Process }
import why_changed { Explanation, Figure, Formula, Fraction, Relation, Requirement, Row, Section }
import why_changed { Condition, Switch, Value, Version }

data Wrong { check: Text }

fn confirm(check: Str, holds: Bool) {
  if not holds { fail Wrong { check } }
}

// A fact that goes from one number to another.
data Move { fact: Text, from: Int, to: Int }

// Two versions with the same rows.
data Tariff { facts: List<Move>, sections: List<Section>, figures: List<Figure> = [] }

fn Tariff.version(self, is_new: Bool) -> Version {
  facts =
    Map.of(@facts, move => (move.fact, Value.number(if is_new { move.to } else { move.from })))
  Version { facts, sections: @sections, figures: @figures }
}

// This leaves out the time that other programs take, such as the other scripts.
fn processor_time() -> Duration {
  :ok(user, system, _) = Process.resource_usage() else panic("the usage can be read")
  Duration.from_ms((user + system) / 1000)
}

fn Tariff.timed(self) -> (Explanation, Duration) {
  (before, after) = (@version(is_new: false), @version(is_new: true))
  start = processor_time()
  explanation = why_changed.explain(before, after)
  (explanation, processor_time() - start)
}

fn Tariff.explain_within(self, shape: Str, limit: Duration) -> Explanation {
  (explanation, time) = @timed()
  Console.print("{shape}: {time}")
  confirm("{shape} takes under {limit}", time < limit)
  explanation
}

fn just(name: Str, amount: Formula) -> Section {
  Section { name, rows: [Row { name: "all", amount }] }
}

fn doubling(count: Size) -> List<Move> {
  List.filled_by(count, at => Move { fact: "f{at}", from: 1, to: 2 })
}

fn sum_of(prefix: Str, count: Size) -> Formula {
  var sum = Formula.fact("{prefix}0")
  for at in 1..count { sum = :plus(sum, :fact("{prefix}{at}")) }
  sum
}

// Twenty times what it takes on this machine to explain one row that adds up this many causes.
fn time_limit(causes: Size) -> Duration {
  Tariff { facts: doubling(causes), sections: [just("fee", sum_of("f", causes))] }.timed().1 * 20
}

fn band(at: Int, left: Formula, relation: Relation, limit: Int, amount: Formula) -> Row {
  Row { name: "r{at}", requires: [Requirement { left, relation, right: :fixed(limit) }], amount }
}

fn confirm_amounts(shape: Str, explanation: Explanation, from: Int, to: Int) {
  confirm("{shape}: the amounts", (explanation.old_amount, explanation.new_amount) == (from, to))
}

fn confirm_shares(shape: Str, explanation: Explanation, shares: [Fraction]) {
  confirm("{shape}: the shares", explanation.shares.map(share => share.exact) == shares)
}

// The first cause makes this switch in every order, and no other.
fn confirm_switch(shape: Str, explanation: Explanation, section: Text, from: Text, to: Text) {
  switch = Switch { section, from, to, how_often: Fraction(1) }
  confirm("{shape}: the switch", explanation.shares[0].switches == [switch])
}

fn weight_bands(limit: Duration) {
  shape = "5,000 weight bands"
  rows = List.filled_by(5000, at => {
    band(at + 1, :fact("weight"), :at_most, at + 1, :times(sum_of("f", 20), :fixed(at + 1)))
  })

  facts = doubling(20) + [Move { fact: "weight", from: 5000, to: 5000 }]
  explanation =
    Tariff { facts, sections: [Section { name: "fee", rows }] }.explain_within(shape, limit)
  confirm_amounts(shape, explanation, 100_000, 200_000)
  confirm_shares(shape, explanation, List.filled(20, Fraction(5000)))
}

fn tax_table(limit: Duration) {
  shape = "a tax table of 2,000 rows"
  rows = List.filled_by(2000, at => {
    band(at + 1, :amount_of("income"), :below, 50 * (at + 1), :fixed(10 * (at + 1)))
  })

  var tariff = Tariff {
    facts: List.filled_by(20, at => Move { fact: "f{at}", from: 4000, to: 4001 + at }),
    sections: [Section { name: "tax", rows }],
    figures: [just("income", sum_of("f", 20))],
  }

  explanation = tariff.explain_within(shape, limit)
  confirm_amounts(shape, explanation, 16_010, 16_050)
  tariff.sections[0].rows = rows[1589..1610]
  confirm("{shape} is explained as its rows 1,590 to 1,610 are", explanation == tariff.timed().0)
}

// "h0" goes from 0 to 1 and the other readings stay 1. The fee is the price times nineteen facts.
fn priced(readings: Size, figures: [Figure]) -> Tariff {
  Tariff {
    facts: List.filled_by(readings, at => Move { fact: "h{at}", from: min(at, 1), to: 1 })
      + doubling(19),
    sections: [just("fee", :times(:amount_of("price"), sum_of("f", 19)))],
    figures: copy figures,
  }
}

fn two_rows(name: Str, fact: Text, above: Int, high: Formula, low: Formula) -> Figure {
  when = [Condition { fact, check: :above(above) }]
  Figure {
    name,
    rows: [Row { name: "high", when, amount: high }, Row { name: "low", amount: low }],
  }
}

fn band_on_readings(limit: Duration) {
  shape = "a price band on a year's readings"
  rows = [
    band(0, :amount_of("use"), :at_least, 8760, :fixed(30)),
    Row { name: "low", amount: :fixed(20) },
  ]
  figures = [just("use", sum_of("h", 8760)), Figure { name: "price", rows }]
  explanation = priced(8760, figures).explain_within(shape, limit)
  confirm_amounts(shape, explanation, 380, 1140)
  confirm_shares(shape, explanation, [Fraction(285)] + List.filled(19, Fraction(25)))
  confirm_switch(shape, explanation, "price", "low", "r0")
}

fn price_with_many_rows(limit: Duration) {
  shape = "a price with 10,000 rows"
  rows = List.filled_by(
    10_000,
    at => band(at, :plus(:fact("h0"), :fixed(9998)), :at_most, at, :fixed(at)),
  )
  explanation = priced(8760, [Figure { name: "price", rows }]).explain_within(shape, limit)
  confirm_amounts(shape, explanation, 189_962, 379_962)
  confirm_shares(shape, explanation, [Fraction(57, 2)] + List.filled(19, Fraction(19_997, 2)))
  confirm_switch(shape, explanation, "price", "r9998", "r9999")
}

fn price_with_long_rows(limit: Duration) {
  shape = "a price whose rows add up a year's readings"
  price = two_rows("price", "h0", 0, sum_of("h", 8760), sum_of("h", 8760))
  explanation = priced(8760, [price]).explain_within(shape, limit)
  confirm_amounts(shape, explanation, 166_421, 332_880)
  confirm_shares(shape, explanation, [Fraction(57, 2)] + List.filled(19, Fraction(17_519, 2)))
  confirm_switch(shape, explanation, "price", "low", "high")
}

fn prices_for_many_sections(limit: Duration) {
  shape = "950 sections that read twenty prices"
  figures = List.filled_by(20, at => two_rows("p{at}", "f0", 1, :fixed(3), :fixed(2)))
  sections = List.filled_by(950, at => {
    var amount = Formula.fact("f{at % 20}")
    for figure in figures { amount = :plus(amount, :amount_of(figure.name)) }
    just("s{at}", amount)
  })

  explanation = Tariff { facts: doubling(20), sections, figures }.explain_within(shape, limit)
  confirm_amounts(shape, explanation, 38_950, 58_900)
  shares = [Fraction(19_048)] + List.filled(9, Fraction(48)) + List.filled(10, Fraction(47))
  confirm_shares(shape, explanation, shares)
  confirm("{shape}: each price switches", explanation.shares[0].switches.size == 20)
}

// Each limit is read, and so has a switch, even where its band is never used.
fn limits_that_switch(limit: Duration) {
  shape = "1,000 bands whose limits switch"
  rows = List.filled_by(1000, at => {
    requires = [Requirement { left: :fixed(900), relation: :at_most, right: :amount_of("p{at}") }]
    Row { name: "r{at}", requires, amount: sum_of("f", 20) }
  })

  figures = List.filled_by(1000, at => two_rows("p{at}", "f0", 1, :fixed(at + 1), :fixed(at)))
  tariff = Tariff { facts: doubling(20), sections: [Section { name: "fee", rows }], figures }
  explanation = tariff.explain_within(shape, limit)
  confirm_shares(shape, explanation, List.filled(20, Fraction(1)))
  switched = List.filled_by(900, at => "p{at}") + ["fee"]
  confirm(
    "{shape}: the switches",
    explanation.shares[0].switches.map(switch => switch.section) == switched,
  )
}

// What the bands compare with their limits. Each is between 2,000 and about 2,500.
type Subject = fixed_fact | changed_fact | three_facts | figure | switching_figure | every_cause

// What else the rows have.
type Extra = nothing | conditions | lower_limit | later_requirement | earlier_row | switching_price

fn is_changed(fact: Text) -> Condition { Condition { fact, check: :above(1) } }

fn banded(subject: Subject, extra: Extra, is_figure: Bool, causes: Size) -> Tariff {
  weight = Formula.plus(:times(:fact("f0"), :fixed(500)), :fixed(1500))
  left: Formula = match subject {
    :fixed_fact => :fact("fixed")
    :changed_fact => copy weight
    :three_facts => :plus(:times(sum_of("f", 3), :fixed(170)), :fixed(1490))
    :figure => :amount_of("weight")
    :switching_figure => :amount_of("switching")
    :every_cause => :plus(:amount_of("sum"), :fixed(2000))
  }

  is_large = Requirement { left: :amount_of("sum"), relation: :above, right: :fixed(causes + 2) }
  var rows = List.filled_by(4000, at => {
    var row = band(at, left, :at_most, at, :times(:amount_of("sum"), :fixed(at)))
    match extra {
      :nothing | :earlier_row => {}
      :conditions => row.when.push(is_changed("f{at % 4}"))
      :lower_limit =>
        row.requires.insert(0, Requirement { left, relation: :at_least, right: :fixed(at) })
      :later_requirement => if at % 10 != 0 { row.requires.push(is_large) }
      :switching_price => row.amount = :plus(row.amount, :amount_of("switching"))
    }

    row
  })

  if extra is :earlier_row {
    rows.insert(0, Row { name: "large", requires: [is_large], amount: :fixed(1) })
  }

  rows.push(Row { name: "else", amount: :fixed(0) })
  bands = Section { name: "bands", rows }
  figures: List<Figure> = [
    just("sum", sum_of("f", causes)),
    just("weight", weight),
    two_rows("switching", "f1", 1, :fixed(2500), :fixed(2000)),
  ]

  Tariff {
    facts: doubling(causes) + [Move { fact: "fixed", from: 2000, to: 2000 }],
    sections: [if is_figure { just("fee", :amount_of("bands")) } else { bands }],
    figures: if is_figure { figures + [bands] } else { figures },
  }
}

// Rows that no mixture uses cost next to nothing, however the bands are written.
fn every_kind_of_band(causes: Size) {
  limit = time_limit(causes)
  for subject in Subject.all {
    for extra in Extra.all {
      for is_figure in [false, true] {
        shape =
          "bands of {subject} with {extra}, in a {if is_figure { "figure" } else { "section" }}"
        _ = banded(subject, extra, is_figure, causes).explain_within(shape, limit)
      }
    }
  }
}

// What makes a price that depends on "f0" alone costly to work out.
type Price = many_rows | long_rows | long_requirement | reads_a_long_price

// What decides whether it's read.
type Reader = always | one_condition | every_cause | many_sections | another_figure

fn read_by(price: Price, reader: Reader, causes: Size) -> Tariff {
  long = sum_of("h", 5000)
  (high, low) = (Formula.fixed(30), Row { name: "low", amount: :fixed(20) })
  var figures: List<Figure> = match price {
    :many_rows => {
      rows =
        List.filled_by(5000, at => band(at, :plus(:fact("f0"), :fixed(4990)), :at_most, at, high))
      [Figure { name: "price", rows }]
    }
    :long_rows => [two_rows("price", "f0", 1, long, long)]
    :long_requirement => [
      just("use", :plus(long, :fact("f0"))),
      Figure { name: "price", rows: [band(0, :amount_of("use"), :above, 5001, high), low] },
    ]
    :reads_a_long_price => [
      just("price", :amount_of("base")),
      two_rows("base", "f0", 1, long, long),
    ]
  }

  sum = sum_of("f", causes)
  fee = Row { name: "fee", amount: :times(:amount_of("price"), sum) }
  only_large = band(0, sum, :above, causes + 3, fee.amount)
  sections: List<Section> = match reader {
    :always => [Section { name: "fee", rows: [fee] }]
    :one_condition => [Section { name: "fee", rows: [Row { ..fee, when: [is_changed("f1")] }] }]
    :every_cause => [Section { name: "fee", rows: [only_large] }]
    :many_sections => List.filled_by(300, at => {
      when = [is_changed("f{at % causes}"), is_changed("f{at / causes % causes}")]
      Section { name: "s{at}", rows: [Row { name: "used", when, amount: :amount_of("price") }] }
    })
    :another_figure => {
      figures.push(Figure { name: "charge", rows: [only_large, low] })
      [just("fee", :amount_of("charge"))]
    }
  }

  facts = doubling(causes) + List.filled_by(5000, at => Move { fact: "h{at}", from: 1, to: 1 })
  Tariff { facts, sections, figures }
}

// A figure is worked out once for each mixture of its own causes, whatever reads it.
fn every_kind_of_reading(causes: Size) {
  limit = time_limit(causes)
  for price in Price.all {
    for reader in Reader.all {
      shape = "a price with {price}, read by {reader}"
      explanation = read_by(price, reader, causes).explain_within(shape, limit)
      switches = explanation.shares[0].switches
      confirm(
        "{shape} switches",
        switches.any(switch => switch.section == "price" or switch.section == "base"),
      )
    }
  }
}

fn peak_megabytes() -> Int {
  :ok(_, _, bytes) = Process.resource_usage() else panic("the usage can be read")
  bytes / 1_000_000
}

// "price" reads the figure "p{i}" when the product is i, and the product is 7.
fn rate_card(price: fn(Text) -> Figure) -> Tariff {
  rows = List.filled_by(10_000, at => {
    when = [Condition { fact: "product", check: :equals(:number(at)) }]
    Row { name: "r{at}", when, amount: :amount_of("p{at}") }
  })

  var tariff =
    priced(1, [Figure { name: "price", rows }] + List.filled_by(10_000, at => price("p{at}")))
  tariff.facts.push(Move { fact: "product", from: 7, to: 7 })
  tariff
}

fn unread_prices() {
  shape = "10,000 prices of two rows"
  explanation = rate_card(name => two_rows(name, "h0", 0, :fixed(30), :fixed(20))).timed().0
  Console.print("{shape}: {peak_megabytes()} MB")
  confirm("{shape} take under 100 MB", peak_megabytes() < 100)
  confirm_amounts(shape, explanation, 380, 1140)
  confirm_shares(shape, explanation, [Fraction(285)] + List.filled(19, Fraction(25)))
  confirm_switch(shape, explanation, "p7", "low", "high")
}

// What an unread price would depend on, or lead to, if it were read.
type Unread = requirement | every_cause | another_price | many_bands

// A price that's never read takes only the room for its rows, whatever is in them and whatever else
// decides the row of its reader.
fn every_kind_of_unread_price() {
  for unread in Unread.all {
    var tariff = rate_card(name => just(name, :fixed(20)))
    sum = Formula.amount_of("sum")
    low = Row { name: "low", amount: :fixed(20) }
    for number, edit figure in tariff.figures[100..] {
      figure.rows = match unread {
        :requirement => [band(0, :fact("h0"), :above, 0, :fixed(30)), low]
        :every_cause => [band(0, :amount_of("sum"), :above, 30, :amount_of("sum")), low]
        :another_price => [Row { name: "all", amount: :amount_of("base") }]
        :many_bands => if number % 100 == 0 {
          List.filled_by(
            50,
            at => band(at, :plus(copy sum, :fixed(number)), :below, at, :fixed(at)),
          )
        } else {
          [low]
        }
      }
    }

    tariff.figures[0].rows.insert(0, band(-1, sum, :above, 30, :fixed(25)))
    tariff.figures.push(just("sum", :plus(:fact("h0"), sum_of("f", 19))))
    tariff.figures.push(two_rows("base", "h0", 0, :fixed(30), :fixed(20)))
    _ = tariff.timed()
    Console.print("unread prices with {unread}: {peak_megabytes()} MB")
    confirm("unread prices with {unread} take under 200 MB", peak_megabytes() < 200)
  }
}

fn main() {
  // Only the peak of the whole run can be read, so these have to come first.
  unread_prices()
  every_kind_of_unread_price()
  every_kind_of_reading(17)
  every_kind_of_band(17)
  limit = time_limit(20)
  weight_bands(limit)
  tax_table(limit)
  band_on_readings(limit)
  price_with_many_rows(limit)
  price_with_long_rows(limit)
  prices_for_many_sections(limit)
  limits_that_switch(limit)
}
