// Explains as many causes as are allowed, in tables whose shapes are costly in different ways.

import arrays
import why_changed { Condition, Explanation, Formula, Fraction, Row, Section, Value, Version }
import why_changed { Cause, Change, Group, Switch, max_causes }

data Wrong { check: Text }

fn confirm(check: Str, holds: Bool) {
  if not holds { fail Wrong { check } }
}

// Every fact goes from 0 to 1.
fn explain_all(shape: Str, sections: [Section]) -> Explanation {
  [before, after] = arrays.map([0, 1], value => {
    facts = Map.of_pairs(List.filled_by(max_causes, at => ("f{at}", Value.number(value))))
    Version { facts, sections: copy sections }
  })

  start = Clock.monotonic()
  explanation = why_changed.explain(before, after)
  Console.print("{shape}: {Clock.monotonic() - start}")
  confirm("{shape} has a share for each fact", explanation.shares.size == max_causes)
  explanation
}

fn has(mixture: Int, cause: Int) -> Bool { (mixture >> cause) & 1 == 1 }

// Works out the shares from the amount for each mixture, in which bit 0 stands for the first cause.
// A cause is as likely to have one number of others before it as another, so its share is the mean
// of its mean effects after each number.
fn confirm_shares(shape: Str, explanation: Explanation, amount_in: fn(Int) -> Int) {
  amounts = List.filled_by(1 << max_causes, mixture => amount_in(mixture))
  for cause, share in explanation.shares {
    var effects = [i128(0); max_causes], sets = [0; max_causes]
    for earlier, amount in amounts {
      if has(earlier, cause) { continue }
      effects[earlier.count_ones()] += amounts[earlier + (1 << cause)] - amount
      sets[earlier.count_ones()] += 1
    }

    common = 232_792_560  // This is a multiple of 20 times each of `sets`.
    var total = i128(0)
    for size in 0..max_causes { total += effects[size] * (common / max_causes / sets[size]) }
    confirm("{shape}: {share.cause} has its own share", share.exact == Fraction(total, common))
  }

  shares = Set.of(explanation.shares.map(share => "{share.exact}"))
  confirm("{shape}: no two shares could be swapped unnoticed", shares.size == max_causes)
}

fn is_set(fact: Int) -> Condition { Condition { fact: "f{fact % max_causes}", check: :above(0) } }

// Each section pays 3 for a run of three facts.
fn many_sections() {
  sections = List.filled_by(1000, at => {
    row = Row { name: "run", when: [is_set(at), is_set(at + 1), is_set(at + 2)], amount: :fixed(3) }
    Section { name: "s{at}", rows: [row] }
  })

  explanation = explain_all("1,000 sections", sections)
  confirm("each fact gets 150", explanation.shares.all(share => share.exact == Fraction(150)))
  confirm("each run matters only together", explanation.together().count() == max_causes)
}

// Every row matches somewhere, and the section depends on every fact.
fn many_rows() {
  needs = List.filled_by(1000, at => [at, at + 1 + at / 20 % 7, at + 8 + at / 140])
  rows = List.filled_by(1000, at => {
    Row { name: "r{at}", when: needs[at].map(is_set), amount: :fixed(at + 20) }
  })

  explanation = explain_all("1,000 rows", [Section { name: "s", rows }])
  confirm("the first row is used at last", explanation.shares.sum(share => share.rounded) == 20)
  confirm_shares("1,000 rows", explanation, mixture => {
    row = needs.find_where(facts => facts.all(fact => has(mixture, fact % max_causes)))
    if row is some(at) { at + 20 } else { 0 }
  })
}

// Any ten of the facts are needed, which makes a great many sets that matter only together.
fn any_half() {
  var count = Formula.fixed(-9)
  for at in 0..max_causes { count = :plus(count, :fact("f{at}")) }
  row = Row { name: "half", amount: :lesser(:greater(count, :fixed(0)), :fixed(1)) }

  explanation = explain_all("any ten of twenty", [Section { name: "s", rows: [row] }])
  confirm("each fact gets 1/20", explanation.shares.all(share => share.exact == Fraction(1, 20)))
  confirm("every ten are listed", explanation.together().count() == 184_756)
}

// Six facts, a group of two more, ten edited rates, a removed row, an added one and a new order.
fn every_kind() {
  [before, after] = arrays.map([0, 1], now => {
    facts = Map.of_pairs(List.filled_by(8, at => ("f{at}", Value.number(now * (at + 1)))))
    rates = List.filled_by(10, at => {
      amount = Formula.times(:fact("f{at % 8}"), :fixed(3 + now * (at + 1) * (at + 1)))
      Section { name: "s{at}", rows: [Row { name: "rate", amount }] }
    })

    high = Row { name: "high", when: [is_set(0)], amount: :fixed(7000) }
    low = Row { name: "low", when: [is_set(7)], amount: :fixed(300) }
    gone = Row { name: "gone", amount: :fixed(50) }
    come = Row { name: "come", when: [is_set(3)], amount: :fixed(900) }
    rows: List<Row> = if now == 0 { [high, low, gone] } else { [come, low, high] }
    Version { facts, sections: rates + [Section { name: "bonus", rows }] }
  })

  pair = Group { name: "pair", changes: [:fact("f7"), :fact("f6")] }
  explanation = why_changed.explain(before, after, [pair])
  causes = List.filled_by(6, at => Cause.change(:fact("f{at}")))
    + [Cause.group("pair")]
    + List.filled_by(10, at => Cause.change(:row("s{at}", "rate")))
    + [Change.row("bonus", "gone"), :row("bonus", "come"), :order("bonus")].map(Cause.change)
  confirm("the causes are in order", explanation.shares.map(share => share.cause) == causes)

  confirm_shares("every kind of cause", explanation, mixture => {
    var total = 0
    for at in 0..10 {
      fact = if has(mixture, min(at % 8, 6)) { at % 8 + 1 } else { 0 }
      total += fact * if has(mixture, 7 + at) { 3 + (at + 1) * (at + 1) } else { 3 }
    }

    if has(mixture, 18) and has(mixture, 3) { return total + 900 }

    if has(mixture, 19) and has(mixture, 6) { return total + 300 }
    if has(mixture, 0) { return total + 7000 }
    if has(mixture, 6) { return total + 300 }
    if has(mixture, 17) { total } else { total + 50 }
  })

  // The new order puts "low" in place of "high" if it comes after f0 and the pair, and not after
  // both f3 and the added row (1/3 - 1/5). It never brings in "gone", which stays below them both.
  switches = [Switch { section: "bonus", from: "high", to: "low", how_often: Fraction(2, 15) }]
  confirm("the last cause has its own switches", explanation.shares[19].switches == switches)
}

// Twenty causes that count, among a great many that don't. The renamed rows are all alike.
fn many_that_cannot_matter() {
  [before, after] = arrays.map([0, 1], now => {
    facts = Map.of_pairs(List.filled_by(100_000, at => ("f{at}", Value.number(now))))
    rates = List.filled_by(max_causes, at => {
      Section { name: "s{at}", rows: [Row { name: "rate", amount: :fact("f{at * 5000}") }] }
    })

    rows = List.filled_by(100_000, at => Row { name: "r{at} in {now}", amount: :fixed(7) })
    Version { facts, sections: rates + [Section { name: "flat", rows }] }
  })

  start = Clock.monotonic()
  shares = why_changed.explain(before, after).shares
  Console.print("100,000 facts and 100,000 renames: {Clock.monotonic() - start}")
  confirm("each fact and rename is listed", shares.size == 200_000)
  for at in 0..100_000 {
    (fact, rename) = (shares[at], shares[100_000 + at])
    confirm("each fact has its place", fact.cause == :change(:fact("f{at}")))
    confirm("only a named fact gets 1", fact.exact == Fraction(if at % 5000 == 0 { 1 } else { 0 }))
    confirm(
      "rows are paired in order",
      rename.changes == [:rename("flat", "r{at} in 0", "r{at} in 1")],
    )
    confirm("a rename gets zero", rename.exact == Fraction(0))
  }
}

// Twenty causes that count, and a new charge on a great many new facts. The old version checks for
// each of those, in a row that it never reaches.
fn many_new_facts() {
  names = List.filled_by(100_000, at => "new{at}")
  [before, after] = arrays.map([0, 1], now => {
    var facts = Map.of_pairs(List.filled_by(max_causes - 1, at => ("f{at}", Value.number(now))))
    var sections = facts.keys().map(name => {
      Section { name, rows: [Row { name: "rate", amount: :fact(name) }] }
    })

    when = names.map(fact => Condition { fact, check: :given })
    unreached = Row { name: "unreached", when, amount: :fixed(1) }
    sections.push(Section {
      name: "idle",
      rows: [Row { name: "first", amount: :fixed(0) }, unreached],
    })

    if now == 1 {
      var amount = Formula.fixed(0)
      for name in names {
        facts[name] = :number(2)
        amount = :plus(amount, :fact(name))
      }

      sections.push(Section { name: "charge", rows: [Row { name: "sum", amount }] })
    }

    Version { facts, sections }
  })

  start = Clock.monotonic()
  shares = why_changed.explain(before, after).shares
  Console.print("100,000 new facts: {Clock.monotonic() - start}")
  expected = List.filled(max_causes - 1, i128(1)) + List.filled(names.size, i128(0)) + [200_000]
  confirm("the charge gets what its facts add", shares.map(share => share.rounded) == expected)
}

// The stack is the one limit that no claim covers, and a long sum nests a level for each term.
fn long_formula() {
  [before, after] = arrays.map([1, 3], value => {
    var amount = Formula.fixed(0)
    for _ in 0..100_000 { amount = :plus(amount, :fact("f0")) }
    sections: List<Section> = [Section { name: "s", rows: [Row { name: "sum", amount }] }]
    Version { facts: Map.of_pairs([("f0", Value.number(value))]), sections }
  })

  shares = why_changed.explain(before, after).shares
  confirm("100,000 terms fit on the stack", shares.map(share => share.rounded) == [200_000])

  var renamed = copy after
  renamed.sections[0].rows[0].name = "total"
  rounded = why_changed.explain(before, renamed).shares.map(share => share.rounded)
  confirm("so they do in a renamed row", rounded == [200_000, 0])
}

fn main() {
  many_sections()
  many_rows()
  any_half()
  every_kind()
  many_that_cannot_matter()
  many_new_facts()
  long_formula()
}
