// Checks the answers for the largest tables: those with as many causes as are allowed, in shapes
// that are costly in different ways, and those that are deep.
// support/checks.stet says which script a new case belongs in.

import arrays
import why_changed { Cause, Change, Condition, Explanation, Figure, Formula, Fraction, Group, Row }
import why_changed { Section, Switch, Value, Version, max_causes }
import ./support/checks { confirm, confirm_shares, timed }
import ./support/tables { Tariff, band, just, moving, sum_of }

// Twenty facts each go from 0 to 1.
fn all_set(sections: [Section], figures: [Figure] = []) -> Tariff {
  Tariff { facts: moving(max_causes, 0, 1), sections: copy sections, figures: copy figures }
}

fn explain_all(shape: Str, sections: [Section], figures: [Figure] = []) -> Explanation {
  (explanation, _) = all_set(sections, figures).timed(shape)
  confirm("{shape} has a share for each fact", explanation.shares.size == max_causes)
  explanation
}

fn has(mixture: Int, cause: Int) -> Bool { (mixture >> cause) & 1 == 1 }

// Works out the shares from the amount for each mixture, in which bit 0 stands for the first cause.
// A cause is as likely to have one number of others before it as another, so its share is the mean
// of its mean effects after each number.
fn shares_from(amount_in: fn(Int) -> Int) -> List<Fraction> {
  amounts = List.filled_by(1 << max_causes, mixture => amount_in(mixture))
  shares = List.filled_by(max_causes, cause => {
    var effects = [i128(0); max_causes], sets = [0; max_causes]
    for earlier, amount in amounts {
      if has(earlier, cause) { continue }
      effects[earlier.count_ones()] += amounts[earlier + (1 << cause)] - amount
      sets[earlier.count_ones()] += 1
    }

    common = 232_792_560  // This is a multiple of 20 times each of `sets`.
    var total = i128(0)
    for size in 0..max_causes { total += effects[size] * (common / max_causes / sets[size]) }
    Fraction(total, common)
  })

  distinct = Set.of(shares.map(share => "{share}"))
  confirm("no two shares could be swapped unnoticed", distinct.size == max_causes)
  shares
}

fn is_set(fact: Int) -> Condition { Condition { fact: "f{fact % max_causes}", check: :above(0) } }

// Each section pays 3 for a run of three facts.
fn many_sections() {
  sections = List.filled_by(1000, at => {
    row = Row { name: "run", when: [is_set(at), is_set(at + 1), is_set(at + 2)], amount: :fixed(3) }
    Section { name: "s{at}", rows: [row] }
  })

  explanation = explain_all("1,000 sections", sections)
  confirm("each fact gets 150", explanation.shares.all(share => share.exact == Fraction(150)))
  confirm("each run matters only together", explanation.together().count() == max_causes)
}

// Each of 1,000 rows needs three facts. Every row matches somewhere, and every fact is needed.
const needs: List<[Int; 3]> =
  List.filled_by(1000, at => [at, at + 1 + at / 20 % 7, at + 8 + at / 140])

fn thousand_rows() -> List<Row> {
  List.filled_by(needs.size, at => {
    Row { name: "r{at}", when: needs[at].map(is_set), amount: :fixed(at + 20) }
  })
}

fn many_rows() {
  explanation = explain_all("1,000 rows", [Section { name: "s", rows: thousand_rows() }])
  confirm("the first row is used at last", explanation.shares.sum(share => share.rounded) == 20)
  shares = shares_from(mixture => {
    row = needs.find_where(facts => facts.all(fact => has(mixture, fact % max_causes)))
    if row is some(at) { at + 20 } else { 0 }
  })

  confirm_shares("1,000 rows", explanation, shares)
}

// Any ten of the facts are needed, which makes a great many sets that matter only together.
fn any_half() {
  count = Formula.plus(:fixed(-9), sum_of("f", max_causes))
  row = Row { name: "half", amount: :lesser(:greater(count, :fixed(0)), :fixed(1)) }

  explanation = explain_all("any ten of twenty", [Section { name: "s", rows: [row] }])
  confirm("each fact gets 1/20", explanation.shares.all(share => share.exact == Fraction(1, 20)))
  confirm("every ten are listed", explanation.together().count() == 184_756)
}

// Six facts, a group of two more, ten edited rates, a removed row, an added one and a new order.
fn every_kind() {
  [before, after] = arrays.map([0, 1], now => {
    facts = Map.of_pairs(List.filled_by(8, at => ("f{at}", Value.number(now * (at + 1)))))
    rates = List.filled_by(10, at => {
      amount = Formula.times(:fact("f{at % 8}"), :fixed(3 + now * (at + 1) * (at + 1)))
      Section { name: "s{at}", rows: [Row { name: "rate", amount }] }
    })

    high = Row { name: "high", when: [is_set(0)], amount: :fixed(7000) }
    low = Row { name: "low", when: [is_set(7)], amount: :fixed(300) }
    gone = Row { name: "gone", amount: :fixed(50) }
    come = Row { name: "come", when: [is_set(3)], amount: :fixed(900) }
    rows: List<Row> = if now == 0 { [high, low, gone] } else { [come, low, high] }
    Version { facts, sections: rates + [Section { name: "bonus", rows }] }
  })

  pair = Group { name: "pair", changes: [:fact("f7"), :fact("f6")] }
  explanation = why_changed.explain(before, after, [pair])
  causes = List.filled_by(6, at => Cause.change(:fact("f{at}")))
    + [Cause.group("pair")]
    + List.filled_by(10, at => Cause.change(:row("s{at}", "rate")))
    + [Change.row("bonus", "gone"), :row("bonus", "come"), :order("bonus")].map(Cause.change)
  confirm("the causes are in order", explanation.shares.map(share => share.cause) == causes)

  shares = shares_from(mixture => {
    var total = 0
    for at in 0..10 {
      fact = if has(mixture, min(at % 8, 6)) { at % 8 + 1 } else { 0 }
      total += fact * if has(mixture, 7 + at) { 3 + (at + 1) * (at + 1) } else { 3 }
    }

    if has(mixture, 18) and has(mixture, 3) { return total + 900 }

    if has(mixture, 19) and has(mixture, 6) { return total + 300 }
    if has(mixture, 0) { return total + 7000 }
    if has(mixture, 6) { return total + 300 }
    if has(mixture, 17) { total } else { total + 50 }
  })

  confirm_shares("every kind of cause", explanation, shares)

  // The new order puts "low" in place of "high" if it comes after f0 and the pair, and not after
  // both f3 and the added row (1/3 - 1/5). It never brings in "gone", which stays below them both.
  switches = [Switch { section: "bonus", from: "high", to: "low", how_often: Fraction(2, 15) }]
  confirm("the last cause has its own switches", explanation.shares[19].switches == switches)
}

// Twenty causes that count, among a great many that don't. The renamed rows are all alike.
fn many_that_cannot_matter() {
  [before, after] = arrays.map([0, 1], now => {
    facts = Map.of_pairs(List.filled_by(100_000, at => ("f{at}", Value.number(now))))
    rates = List.filled_by(max_causes, at => {
      Section { name: "s{at}", rows: [Row { name: "rate", amount: :fact("f{at * 5000}") }] }
    })

    rows = List.filled_by(100_000, at => Row { name: "r{at} in {now}", amount: :fixed(7) })
    Version { facts, sections: rates + [Section { name: "flat", rows }] }
  })

  shares = timed("100,000 facts and 100,000 renames", before, after).0.shares
  confirm("each fact and rename is listed", shares.size == 200_000)
  for at in 0..100_000 {
    (fact, rename) = (shares[at], shares[100_000 + at])
    confirm("each fact has its place", fact.cause == :change(:fact("f{at}")))
    confirm("only a named fact gets 1", fact.exact == Fraction(if at % 5000 == 0 { 1 } else { 0 }))
    confirm(
      "rows are paired in order",
      rename.changes == [:rename("flat", "r{at} in 0", "r{at} in 1")],
    )
    confirm("a rename gets zero", rename.exact == Fraction(0))
  }
}

// Twenty causes that count, and a new charge on a great many new facts. The old version checks for
// each of those, in a row that it never reaches.
fn many_new_facts() {
  names = List.filled_by(100_000, at => "new{at}")
  [before, after] = arrays.map([0, 1], now => {
    var facts = Map.of_pairs(List.filled_by(max_causes - 1, at => ("f{at}", Value.number(now))))
    var sections = facts.keys().map(name => {
      Section { name, rows: [Row { name: "rate", amount: :fact(name) }] }
    })

    when = names.map(fact => Condition { fact, check: :given })
    unreached = Row { name: "unreached", when, amount: :fixed(1) }
    sections.push(Section {
      name: "idle",
      rows: [Row { name: "first", amount: :fixed(0) }, unreached],
    })

    if now == 1 {
      var amount = Formula.fixed(0)
      for name in names {
        facts[name] = :number(2)
        amount = :plus(amount, :fact(name))
      }

      sections.push(Section { name: "charge", rows: [Row { name: "sum", amount }] })
    }

    Version { facts, sections }
  })

  shares = timed("100,000 new facts", before, after).0.shares
  expected = List.filled(max_causes - 1, i128(1)) + List.filled(names.size, i128(0)) + [200_000]
  confirm("the charge gets what its facts add", shares.map(share => share.rounded) == expected)
}

// The stack is the one limit that no claim covers, and a long sum nests a level for each term.
fn long_formula() {
  [before, after] = arrays.map([1, 3], value => {
    var amount = Formula.fixed(0)
    for _ in 0..100_000 { amount = :plus(amount, :fact("f0")) }
    sections: List<Section> = [Section { name: "s", rows: [Row { name: "sum", amount }] }]
    Version { facts: Map.of_pairs([("f0", Value.number(value))]), sections }
  })

  shares = why_changed.explain(before, after).shares
  confirm("100,000 terms fit on the stack", shares.map(share => share.rounded) == [200_000])

  var renamed = copy after
  renamed.sections[0].rows[0].name = "total"
  rounded = why_changed.explain(before, renamed).shares.map(share => share.rounded)
  confirm("so they do in a renamed row", rounded == [200_000, 0])
}

// Each section reads the price once its own fact is set, and f0 takes the price from 2 to 4.
fn one_price_for_many_sections() {
  rows = [
    Row { name: "new", when: [is_set(0)], amount: :fixed(4) },
    Row { name: "old", amount: :fixed(2) },
  ]
  sections = List.filled_by(950, at => {
    row = Row { name: "used", when: [is_set(1 + at % 19)], amount: :amount_of("price") }
    Section { name: "s{at}", rows: [row] }
  })

  shares =
    explain_all("950 sections read one price", sections, [Figure { name: "price", rows }]).shares
  confirm("the price's fact gets 950", shares[0].exact == Fraction(950))
  confirm("the others get 150", shares[1..].all(share => share.exact == Fraction(150)))

  // Nothing reads the price before f0 if that comes first.
  switch = Switch { section: "price", from: "old", to: "new", how_often: Fraction(19, 20) }
  confirm("the price switches in all other orders", shares[0].switches == [switch])
}

fn figure_with_many_rows() {
  rows = thousand_rows() + [Row { name: "else", amount: :fixed(0) }]

  plain = explain_all("1,001 rows of a section", [Section { name: "s", rows }])
  named = explain_all(
    "1,001 rows of a figure",
    [just("fee", :amount_of("s"))],
    [Figure { name: "s", rows }],
  )
  confirm("a figure has the shares and switches that a section would", named == plain)
}

// Each figure depends on all twenty facts, and is the one before it twice over.
fn doubled_forty_times() {
  figures = [just("d0", sum_of("f", max_causes))] + List.filled_by(40, at => {
    just("d{at + 1}", :plus(:amount_of("d{at}"), :amount_of("d{at}")))
  })

  shares =
    explain_all("40 doublings of twenty facts", [just("fee", :amount_of("d40"))], figures).shares
  confirm("each fact gets 2^40", shares.all(share => share.exact == Fraction(1 << 40)))
}

// Each band compares the same sum with its own limit, and the first twenty never match.
fn one_sum_for_many_bands() {
  rows = List.filled_by(41, at => band(at, :amount_of("sum"), :at_least, 40 - at, :fixed(40 - at)))
  sections = [Section { name: "s", rows }]
  shares =
    explain_all("41 bands of one sum", sections, [just("sum", sum_of("f", max_causes))]).shares
  confirm("each fact gets 1", shares.all(share => share.exact == Fraction(1)))
  confirm("each fact can enter any band", shares.all(share => share.switches.size == max_causes))
}

// Every price changes, and the sections read twenty of them.
fn whole_rate_card() {
  sections = List.filled_by(max_causes, at => just("s{at}", :amount_of("p{at * 5000}")))
  cards = [1, 2].map(price => {
    figures = List.filled_by(100_000, at => just("p{at}", :fixed(price)))
    all_set(sections, figures).version(is_new: false)
  })

  shares = timed("100,000 changed prices", cards[0], cards[1]).0.shares
  confirm("each price is listed", shares.size == 100_000)
  for at, share in shares {
    confirm("each price has its place", share.cause == :change(:row("p{at}", "all")))
    confirm(
      "only one that's read gets 1",
      share.exact == Fraction(if at % 5000 == 0 { 1 } else { 0 }),
    )
  }
}

// Each figure reads the next, which takes stack, and the last one switches or closes a circle.
fn long_chain(size: Size) {
  var figures = List.filled_by(size, at => just("c{at}", :plus(:amount_of("c{at + 1}"), :fixed(1))))
  rows = [
    Row { name: "round", when: [is_set(1)], amount: :amount_of("c0") },
    Row { name: "high", when: [is_set(0)], amount: :fixed(7) },
    Row { name: "low", amount: :fixed(0) },
  ]

  figures.push(Figure { name: "c{size}", rows })
  before = all_set([just("fee", :amount_of("c0"))], figures).version(is_new: false)
  var after = copy before
  after.facts["f0"] = :number(1)
  (explanation, _) = timed("a chain of {size.with_commas()} figures", before, after)
  confirm("the chain adds up", explanation.new_amount == size + 7)
  confirm("its end switches", explanation.shares[0].switches.map(one => one.section) == ["c{size}"])

  after.facts["f1"] = :number(1)
  _ = after.amount() catch :circle(members) {
    return confirm("the whole chain is in the circle", members.size == size + 1)
  }

  confirm("a circle is refused", false)
}

fn main() {
  many_sections()
  many_rows()
  any_half()
  every_kind()
  many_that_cannot_matter()
  many_new_facts()
  long_formula()
  one_price_for_many_sections()
  figure_with_many_rows()
  doubled_forty_times()
  one_sum_for_many_bands()
  whole_rate_card()
  long_chain(30_000)
}
