// Explains tables whose figures are costly in different ways: many, deep, or read from everywhere.

import why_changed { Condition, Explanation, Figure, Formula, Fraction, Row, Section, Switch }
import why_changed { Requirement, Value, Version, max_causes }

data Wrong { check: Text }

fn confirm(check: Str, holds: Bool) {
  if not holds { fail Wrong { check } }
}

fn just(name: Str, amount: Formula) -> Section {
  Section { name, rows: [Row { name: "all", amount }] }
}

fn fact(at: Int) -> Formula { :fact("f{at % max_causes}") }

fn is_set(at: Int) -> Condition { Condition { fact: "f{at % max_causes}", check: :above(0) } }

fn sum_of_facts() -> Formula {
  var sum = fact(0)
  for at in 1..max_causes { sum = :plus(sum, fact(at)) }
  sum
}

fn with_facts(value: Int, sections: [Section], figures: [Figure]) -> Version {
  facts = Map.of_pairs(List.filled_by(max_causes, at => ("f{at}", Value.number(value))))
  Version { facts, sections: copy sections, figures: copy figures }
}

fn timed(shape: Str, before: Version, after: Version) -> Explanation {
  start = Clock.monotonic()
  explanation = why_changed.explain(before, after)
  Console.print("{shape}: {Clock.monotonic() - start}")
  explanation
}

// Every fact goes from 0 to 1.
fn explain_all(shape: Str, sections: [Section], figures: [Figure]) -> Explanation {
  timed(shape, with_facts(0, sections, figures), with_facts(1, sections, figures))
}

// Each section reads the price once its own fact is set, and f0 takes the price from 2 to 4.
fn one_price_for_many_sections() {
  rows = [
    Row { name: "new", when: [is_set(0)], amount: :fixed(4) },
    Row { name: "old", amount: :fixed(2) },
  ]
  sections = List.filled_by(950, at => {
    row = Row { name: "used", when: [is_set(1 + at % 19)], amount: :amount_of("price") }
    Section { name: "s{at}", rows: [row] }
  })

  shares =
    explain_all("950 sections read one price", sections, [Figure { name: "price", rows }]).shares
  confirm("the price's fact gets 950", shares[0].exact == Fraction(950))
  confirm("the others get 150", shares[1..].all(share => share.exact == Fraction(150)))

  // Nothing reads the price before f0 if that comes first.
  switch = Switch { section: "price", from: "old", to: "new", how_often: Fraction(19, 20) }
  confirm("the price switches in all other orders", shares[0].switches == [switch])
}

// The rows of the figure are those of "1,000 rows" in largest.stet.
fn figure_with_many_rows() {
  rows = List.filled_by(1000, at => {
    when = [is_set(at), is_set(at + 1 + at / 20 % 7), is_set(at + 8 + at / 140)]
    Row { name: "r{at}", when, amount: :fixed(at + 20) }
  }) + [Row { name: "else", amount: :fixed(0) }]

  plain = explain_all("1,001 rows of a section", [Section { name: "s", rows }], [])
  named = explain_all(
    "1,001 rows of a figure",
    [just("fee", :amount_of("s"))],
    [Figure { name: "s", rows }],
  )
  confirm("a figure has the shares and switches that a section would", named == plain)
}

// Each figure depends on all twenty facts, and is the one before it twice over.
fn doubled_forty_times() {
  figures = [just("d0", sum_of_facts())] + List.filled_by(40, at => {
    just("d{at + 1}", :plus(:amount_of("d{at}"), :amount_of("d{at}")))
  })

  shares =
    explain_all("40 doublings of twenty facts", [just("fee", :amount_of("d40"))], figures).shares
  confirm("each fact gets 2^40", shares.all(share => share.exact == Fraction(1 << 40)))
}

// Each band compares the same sum with its own limit, and the first twenty never match.
fn one_sum_for_many_bands() {
  rows = List.filled_by(41, at => {
    band = Requirement { left: :amount_of("sum"), relation: :at_least, right: :fixed(40 - at) }
    Row { name: "b{at}", requires: [band], amount: :fixed(40 - at) }
  })

  sections = [Section { name: "s", rows }]
  shares = explain_all("41 bands of one sum", sections, [just("sum", sum_of_facts())]).shares
  confirm("each fact gets 1", shares.all(share => share.exact == Fraction(1)))
  confirm("each fact can enter any band", shares.all(share => share.switches.size == max_causes))
}

// Every price changes, and the sections read twenty of them.
fn whole_rate_card() {
  sections = List.filled_by(max_causes, at => just("s{at}", :amount_of("p{at * 5000}")))
  cards = [1, 2].map(price => {
    with_facts(0, sections, List.filled_by(100_000, at => just("p{at}", :fixed(price))))
  })

  shares = timed("100,000 changed prices", cards[0], cards[1]).shares
  confirm("each price is listed", shares.size == 100_000)
  for at, share in shares {
    confirm("each price has its place", share.cause == :change(:row("p{at}", "all")))
    confirm(
      "only one that's read gets 1",
      share.exact == Fraction(if at % 5000 == 0 { 1 } else { 0 }),
    )
  }
}

// Each figure reads the next, which takes stack, and the last one switches or closes a circle.
fn long_chain(size: Size) {
  var figures = List.filled_by(size, at => just("c{at}", :plus(:amount_of("c{at + 1}"), :fixed(1))))
  rows = [
    Row { name: "round", when: [is_set(1)], amount: :amount_of("c0") },
    Row { name: "high", when: [is_set(0)], amount: :fixed(7) },
    Row { name: "low", amount: :fixed(0) },
  ]

  figures.push(Figure { name: "c{size}", rows })
  before = with_facts(0, [just("fee", :amount_of("c0"))], figures)
  var after = copy before
  after.facts["f0"] = :number(1)
  explanation = timed("a chain of {size.with_commas()} figures", before, after)
  confirm("the chain adds up", explanation.new_amount == size + 7)
  confirm("its end switches", explanation.shares[0].switches.map(one => one.section) == ["c{size}"])

  after.facts["f1"] = :number(1)
  _ = after.amount() catch :circle(members) {
    return confirm("the whole chain is in the circle", members.size == size + 1)
  }

  confirm("a circle is refused", false)
}

fn main() {
  one_price_for_many_sections()
  figure_with_many_rows()
  doubled_forty_times()
  one_sum_for_many_bands()
  whole_rate_card()
  long_chain(30_000)
}
