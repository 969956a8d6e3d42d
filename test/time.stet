// Checks that a large table takes no longer than a few small ones with as many causes.
// support/checks.stet says which script a new case belongs in.

import why_changed { Condition, Explanation, Figure, Formula, Fraction, Requirement, Row, Section }
import ./support/checks { confirm, confirm_amounts, confirm_shares, confirm_switch }
import ./support/tables { Move, Tariff, band, doubling, just, priced, sum_of, two_rows }

fn explain_within(shape: Str, limit: Duration, tariff: Tariff) -> Explanation {
  (explanation, time) = tariff.timed(shape)
  confirm("{shape} takes under {limit}", time < limit)
  explanation
}

// Twenty times what it takes on this machine to explain one row that adds up this many causes.
fn time_limit(causes: Size) -> Duration {
  tariff = Tariff { facts: doubling(causes), sections: [just("fee", sum_of("f", causes))] }
  tariff.timed("one row of {causes} causes").1 * 20
}

fn weight_bands(limit: Duration) {
  shape = "5,000 weight bands"
  rows = List.filled_by(5000, at => {
    band(at + 1, :fact("weight"), :at_most, at + 1, :times(sum_of("f", 20), :fixed(at + 1)))
  })

  facts = doubling(20) + [Move { fact: "weight", from: 5000, to: 5000 }]
  tariff = Tariff { facts, sections: [Section { name: "fee", rows }] }
  explanation = explain_within(shape, limit, tariff)
  confirm_amounts(shape, explanation, 100_000, 200_000)
  confirm_shares(shape, explanation, List.filled(20, Fraction(5000)))
}

fn tax_table(limit: Duration) {
  shape = "a tax table of 2,000 rows"
  rows = List.filled_by(2000, at => {
    band(at + 1, :amount_of("income"), :below, 50 * (at + 1), :fixed(10 * (at + 1)))
  })

  var tariff = Tariff {
    facts: List.filled_by(20, at => Move { fact: "f{at}", from: 4000, to: 4001 + at }),
    sections: [Section { name: "tax", rows }],
    figures: [just("income", sum_of("f", 20))],
  }

  explanation = explain_within(shape, limit, tariff)
  confirm_amounts(shape, explanation, 16_010, 16_050)
  tariff.sections[0].rows = rows[1589..1610]
  (of_few_rows, _) = tariff.timed("its rows 1,590 to 1,610")
  confirm("{shape} is explained as its rows 1,590 to 1,610 are", explanation == of_few_rows)
}

fn band_on_readings(limit: Duration) {
  shape = "a price band on a year's readings"
  rows = [
    band(0, :amount_of("use"), :at_least, 8760, :fixed(30)),
    Row { name: "low", amount: :fixed(20) },
  ]
  figures = [just("use", sum_of("h", 8760)), Figure { name: "price", rows }]
  explanation = explain_within(shape, limit, priced(8760, figures))
  confirm_amounts(shape, explanation, 380, 1140)
  confirm_shares(shape, explanation, [Fraction(285)] + List.filled(19, Fraction(25)))
  confirm_switch(shape, explanation, "price", "low", "r0")
}

fn price_with_many_rows(limit: Duration) {
  shape = "a price with 10,000 rows"
  rows = List.filled_by(
    10_000,
    at => band(at, :plus(:fact("h0"), :fixed(9998)), :at_most, at, :fixed(at)),
  )
  explanation = explain_within(shape, limit, priced(8760, [Figure { name: "price", rows }]))
  confirm_amounts(shape, explanation, 189_962, 379_962)
  confirm_shares(shape, explanation, [Fraction(57, 2)] + List.filled(19, Fraction(19_997, 2)))
  confirm_switch(shape, explanation, "price", "r9998", "r9999")
}

fn price_with_long_rows(limit: Duration) {
  shape = "a price whose rows add up a year's readings"
  price = two_rows("price", "h0", 0, sum_of("h", 8760), sum_of("h", 8760))
  explanation = explain_within(shape, limit, priced(8760, [price]))
  confirm_amounts(shape, explanation, 166_421, 332_880)
  confirm_shares(shape, explanation, [Fraction(57, 2)] + List.filled(19, Fraction(17_519, 2)))
  confirm_switch(shape, explanation, "price", "low", "high")
}

fn prices_for_many_sections(limit: Duration) {
  shape = "950 sections that read twenty prices"
  figures = List.filled_by(20, at => two_rows("p{at}", "f0", 1, :fixed(3), :fixed(2)))
  sections = List.filled_by(950, at => {
    var amount = Formula.fact("f{at % 20}")
    for figure in figures { amount = :plus(amount, :amount_of(figure.name)) }
    just("s{at}", amount)
  })

  explanation = explain_within(shape, limit, Tariff { facts: doubling(20), sections, figures })
  confirm_amounts(shape, explanation, 38_950, 58_900)
  shares = [Fraction(19_048)] + List.filled(9, Fraction(48)) + List.filled(10, Fraction(47))
  confirm_shares(shape, explanation, shares)
  confirm("{shape}: each price switches", explanation.shares[0].switches.size == 20)
}

// Each limit is read, and so has a switch, even where its band is never used.
fn limits_that_switch(limit: Duration) {
  shape = "1,000 bands whose limits switch"
  rows = List.filled_by(1000, at => {
    requires = [Requirement { left: :fixed(900), relation: :at_most, right: :amount_of("p{at}") }]
    Row { name: "r{at}", requires, amount: sum_of("f", 20) }
  })

  figures = List.filled_by(1000, at => two_rows("p{at}", "f0", 1, :fixed(at + 1), :fixed(at)))
  tariff = Tariff { facts: doubling(20), sections: [Section { name: "fee", rows }], figures }
  explanation = explain_within(shape, limit, tariff)
  confirm_shares(shape, explanation, List.filled(20, Fraction(1)))
  switched = List.filled_by(900, at => "p{at}") + ["fee"]
  confirm(
    "{shape}: the switches",
    explanation.shares[0].switches.map(switch => switch.section) == switched,
  )
}

// What the bands compare with their limits. Each is between 2,000 and about 2,500.
type Subject = fixed_fact | changed_fact | three_facts | figure | switching_figure | every_cause

// What else the rows have.
type Extra = nothing | conditions | lower_limit | later_requirement | earlier_row | switching_price

fn is_changed(fact: Text) -> Condition { Condition { fact, check: :above(1) } }

fn banded(subject: Subject, extra: Extra, is_figure: Bool, causes: Size) -> Tariff {
  weight = Formula.plus(:times(:fact("f0"), :fixed(500)), :fixed(1500))
  left: Formula = match subject {
    :fixed_fact => :fact("fixed")
    :changed_fact => copy weight
    :three_facts => :plus(:times(sum_of("f", 3), :fixed(170)), :fixed(1490))
    :figure => :amount_of("weight")
    :switching_figure => :amount_of("switching")
    :every_cause => :plus(:amount_of("sum"), :fixed(2000))
  }

  is_large = Requirement { left: :amount_of("sum"), relation: :above, right: :fixed(causes + 2) }
  var rows = List.filled_by(4000, at => {
    var row = band(at, left, :at_most, at, :times(:amount_of("sum"), :fixed(at)))
    match extra {
      :nothing | :earlier_row => {}
      :conditions => row.when.push(is_changed("f{at % 4}"))
      :lower_limit =>
        row.requires.insert(0, Requirement { left, relation: :at_least, right: :fixed(at) })
      :later_requirement => if at % 10 != 0 { row.requires.push(is_large) }
      :switching_price => row.amount = :plus(row.amount, :amount_of("switching"))
    }

    row
  })

  if extra is :earlier_row {
    rows.insert(0, Row { name: "large", requires: [is_large], amount: :fixed(1) })
  }

  rows.push(Row { name: "else", amount: :fixed(0) })
  bands = Section { name: "bands", rows }
  figures: List<Figure> = [
    just("sum", sum_of("f", causes)),
    just("weight", weight),
    two_rows("switching", "f1", 1, :fixed(2500), :fixed(2000)),
  ]

  Tariff {
    facts: doubling(causes) + [Move { fact: "fixed", from: 2000, to: 2000 }],
    sections: [if is_figure { just("fee", :amount_of("bands")) } else { bands }],
    figures: if is_figure { figures + [bands] } else { figures },
  }
}

// Bands that no mixture uses cost next to nothing, however their requirements are written.
fn every_kind_of_band(causes: Size) {
  limit = time_limit(causes)
  for subject in Subject.all {
    for extra in Extra.all {
      for is_figure in [false, true] {
        shape =
          "bands of {subject} with {extra}, in a {if is_figure { "figure" } else { "section" }}"
        _ = explain_within(shape, limit, banded(subject, extra, is_figure, causes))
      }
    }
  }
}

// What makes a price that depends on "f0" alone costly to work out.
type Price = many_rows | long_rows | long_requirement | reads_a_long_price

// What decides whether it's read.
type Reader = always | one_condition | every_cause | many_sections | another_figure

fn read_by(price: Price, reader: Reader, causes: Size) -> Tariff {
  long = sum_of("h", 5000)
  (high, low) = (Formula.fixed(30), Row { name: "low", amount: :fixed(20) })
  var figures: List<Figure> = match price {
    :many_rows => {
      rows =
        List.filled_by(5000, at => band(at, :plus(:fact("f0"), :fixed(4990)), :at_most, at, high))
      [Figure { name: "price", rows }]
    }
    :long_rows => [two_rows("price", "f0", 1, long, long)]
    :long_requirement => [
      just("use", :plus(long, :fact("f0"))),
      Figure { name: "price", rows: [band(0, :amount_of("use"), :above, 5001, high), low] },
    ]
    :reads_a_long_price => [
      just("price", :amount_of("base")),
      two_rows("base", "f0", 1, long, long),
    ]
  }

  sum = sum_of("f", causes)
  fee = Row { name: "fee", amount: :times(:amount_of("price"), sum) }
  only_large = band(0, sum, :above, causes + 3, fee.amount)
  sections: List<Section> = match reader {
    :always => [Section { name: "fee", rows: [fee] }]
    :one_condition => [Section { name: "fee", rows: [Row { ..fee, when: [is_changed("f1")] }] }]
    :every_cause => [Section { name: "fee", rows: [only_large] }]
    :many_sections => List.filled_by(300, at => {
      when = [is_changed("f{at % causes}"), is_changed("f{at / causes % causes}")]
      Section { name: "s{at}", rows: [Row { name: "used", when, amount: :amount_of("price") }] }
    })
    :another_figure => {
      figures.push(Figure { name: "charge", rows: [only_large, low] })
      [just("fee", :amount_of("charge"))]
    }
  }

  facts = doubling(causes) + List.filled_by(5000, at => Move { fact: "h{at}", from: 1, to: 1 })
  Tariff { facts, sections, figures }
}

// A figure is worked out once for each mixture of its own causes, whatever reads it.
fn every_kind_of_reading(causes: Size) {
  limit = time_limit(causes)
  for price in Price.all {
    for reader in Reader.all {
      shape = "a price with {price}, read by {reader}"
      explanation = explain_within(shape, limit, read_by(price, reader, causes))
      switches = explanation.shares[0].switches
      confirm(
        "{shape} switches",
        switches.any(switch => switch.section == "price" or switch.section == "base"),
      )
    }
  }
}

fn main() {
  every_kind_of_reading(17)
  every_kind_of_band(17)
  limit = time_limit(20)
  weight_bands(limit)
  tax_table(limit)
  band_on_readings(limit)
  price_with_many_rows(limit)
  price_with_long_rows(limit)
  prices_for_many_sections(limit)
  limits_that_switch(limit)
}
