// How the picks and the totals follow what the table yields.

part of mixtures

// Each of these sections yields an amount in the mixture, and they add up to the total.
spec fn is_total_of(comparison: Comparison, sections: [Text], m: Int, total: Int) -> Bool {
  verdicts = sections.map(section => comparison.verdict_in(m, section))
  not verdicts.has(:flawed) and total == verdicts.sum(verdict => verdict.amount())
}

proof fn all_sections(comparison: Comparison, m: Int, total: Int) {
  require is_total_of(
    comparison,
    mixing.section_names(comparison.before, comparison.after),
    m,
    total,
  )
  claim mixing.amount_after(comparison.before, comparison.after, comparison.changes_in(m))
    == meaning.fitting(total)
}

proof fn one_flaw_is_enough(comparison: Comparison, m: Int, at: Int) {
  sections = mixing.section_names(comparison.before, comparison.after)

  require 0 <= at < sections.size, comparison.verdict_in(m, sections[at]) is :flawed

  claim mixing.amount_after(comparison.before, comparison.after, comparison.changes_in(m)) is none
}

proof fn totals_are_bounded(comparison: Comparison, sections: [Text], m: Int, total: Int) {
  require is_total_of(comparison, sections, m, total)
  claim sections.size * Int.min_value() <= total <= sections.size * Int.max_value()

  verdicts = sections.map(section => comparison.verdict_in(m, section))
  sum_bounds(verdicts, verdict => verdict.amount(), Int.min_value(), Int.max_value())
}
