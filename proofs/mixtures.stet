// How the picks and the totals follow what the table yields.

part of mixtures

spec fn MixedSection.agrees(self, pick: Pick?, verdict: Verdict) -> Bool {
  if pick is some(picked) {
    verdict == :yields(picked.amount) and 0 <= picked.row < @row_names.size
  } else {
    verdict is :no_match
  }
}

spec fn MixedSection.has_picked(self, picks: [Pick?]) -> Bool {
  every m, pick in picks {
    if Region.over(@depends_on).has(m) { @agrees(pick, @comparison.verdict_in(m, @name)) }
  }
}

// Each of these sections yields an amount in the mixture, and they add up to the total.
spec fn is_total_of(comparison: Comparison, sections: [Text], m: Int, total: Int) -> Bool {
  verdicts = sections.map(section => comparison.verdict_in(m, section))
  not verdicts.has(:flawed) and total == verdicts.sum(verdict => verdict.amount())
}

proof fn all_sections(comparison: Comparison, m: Int, total: Int) {
  require is_total_of(
    comparison,
    mixing.section_names(comparison.before, comparison.after),
    m,
    total,
  )
  claim mixing.amount_after(comparison.before, comparison.after, comparison.changes_in(m))
    == meaning.fitting(total)
}

proof fn one_flaw_is_enough(comparison: Comparison, m: Int, at: Int) {
  sections = mixing.section_names(comparison.before, comparison.after)

  require 0 <= at < sections.size, comparison.verdict_in(m, sections[at]) is :flawed

  claim mixing.amount_after(comparison.before, comparison.after, comparison.changes_in(m)) is none
}

proof fn totals_are_bounded(comparison: Comparison, sections: [Text], m: Int, total: Int) {
  require is_total_of(comparison, sections, m, total)
  claim sections.size * Int.min_value() <= total <= sections.size * Int.max_value()

  verdicts = sections.map(section => comparison.verdict_in(m, section))
  sum_bounds(verdicts, verdict => verdict.amount(), Int.min_value(), Int.max_value())
}
