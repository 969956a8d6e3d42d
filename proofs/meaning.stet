// Facts about what a table yields.

part of meaning

// Once a condition hasn't held, the later ones make no difference.
pub proof fn conditions_stop(when: [Condition], tried: Int, facts: Facts) {
  require 0 <= tried <= when.size
  claim if all_hold(when[..tried], facts) != true {
    all_hold(when, facts) == all_hold(when[..tried], facts)
  }
}

// Once a row has matched or failed, the later ones make no difference.
pub proof fn rows_stop(rows: [Row], tried: Int, facts: Facts) {
  require 0 <= tried <= rows.size
  claim if verdict(rows[..tried], facts) is not :no_match {
    verdict(rows, facts) == verdict(rows[..tried], facts)
  }
}
