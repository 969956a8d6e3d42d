// Facts about what a table yields.

part of meaning

// Once a condition hasn't held, the later ones make no difference.
pub proof fn conditions_stop(when: [Condition], tried: Int, facts: Facts) {
  require 0 <= tried <= when.size
  claim if all_hold(when[..tried], facts) != true {
    all_hold(when, facts) == all_hold(when[..tried], facts)
  }
}

// Once a row has matched or failed, the later ones make no difference.
pub proof fn rows_stop(rows: [Row], tried: Int, facts: Facts, known: Known) {
  require 0 <= tried <= rows.size
  claim if verdict(rows[..tried], facts, known) is not :no_match {
    verdict(rows, facts, known) == verdict(rows[..tried], facts, known)
  }
}

// Rows depend on nothing but the facts that they name.
pub proof fn only_read_facts_matter(rows: [Row], one: Facts, other: Facts, known: Known) {
  require every row in rows {
    every fact: Text {
      if reads(row, fact) { one.get(fact) == other.get(fact) }
    }
  }

  claim verdict(rows, one, known) == verdict(rows, other, known)

  if rows.last() is some(last) {
    only_read_facts_matter(rows[..rows.size - 1], one, other, known)
    prove every condition in last.when { reads(last, condition.fact) }

    formulas_agree(last.amount, one, other, known)
  }
}

proof fn formulas_agree(formula: Formula, one: Facts, other: Facts, known: Known) {
  require every fact: Text {
    if uses_fact(formula, fact) { one.get(fact) == other.get(fact) }
  }

  claim value_of(formula, one, known) == value_of(formula, other, known)
}
