// Explains as many causes as are allowed, in tables whose shapes are costly in different ways.

import arrays
import why_changed { Condition, Explanation, Formula, Fraction, Row, Section, Value, Version }
import why_changed { max_causes }

data Wrong { check: Text }

fn confirm(check: Str, holds: Bool) {
  if not holds { fail Wrong { check } }
}

// Every fact goes from 0 to 1.
fn explain_all(shape: Str, sections: [Section]) -> Explanation {
  [before, after] = arrays.map([0, 1], value => {
    facts = Map.of_pairs(List.filled_by(max_causes, at => ("f{at}", Value.number(value))))
    Version { facts, sections: copy sections }
  })

  start = Clock.monotonic()
  explanation = why_changed.explain(before, after)
  Console.print("{shape}: {Clock.monotonic() - start}")
  confirm("{shape} has a share for each fact", explanation.shares.size == max_causes)
  explanation
}

fn is_set(fact: Int) -> Condition { Condition { fact: "f{fact % max_causes}", check: :above(0) } }

// Each section pays 3 for a run of three facts.
fn many_sections() {
  sections = List.filled_by(1000, at => {
    row = Row { name: "run", when: [is_set(at), is_set(at + 1), is_set(at + 2)], amount: :fixed(3) }
    Section { name: "s{at}", rows: [row] }
  })

  explanation = explain_all("1,000 sections", sections)
  confirm("each fact gets 150", explanation.shares.all(share => share.exact == Fraction(150)))
  confirm("each run matters only together", explanation.together().count() == max_causes)
}

// Every row matches somewhere, and the section depends on every fact.
fn many_rows() {
  rows = List.filled_by(1000, at => {
    when = [is_set(at), is_set(at + 1 + at / 20 % 7), is_set(at + 8 + at / 140)]
    Row { name: "r{at}", when, amount: :fixed(at + 20) }
  })

  explanation = explain_all("1,000 rows", [Section { name: "s", rows }])
  confirm("the first row is used at last", explanation.shares.sum(share => share.rounded) == 20)
}

// Any ten of the facts are needed, which makes a great many sets that matter only together.
fn any_half() {
  var count = Formula.fixed(-9)
  for at in 0..max_causes { count = :plus(count, :fact("f{at}")) }
  row = Row { name: "half", amount: :lesser(:greater(count, :fixed(0)), :fixed(1)) }

  explanation = explain_all("any ten of twenty", [Section { name: "s", rows: [row] }])
  confirm("each fact gets 1/20", explanation.shares.all(share => share.exact == Fraction(1, 20)))
  confirm("every ten are listed", explanation.together().count() == 184_756)
}

fn main() {
  many_sections()
  many_rows()
  any_half()
}
