// How the picks and the totals follow what the table yields.

part of mixtures

// The mixture is in the region, and no row has been picked for it yet.
spec fn is_open(region: Region, picks: [Pick?], mixture: Int) -> Bool {
  region.has(mixture) and mixture < picks.size and picks[mixture] is none
}

spec fn MixedSection.agrees(self, pick: Pick?, verdict: Verdict) -> Bool {
  if pick is some(picked) {
    verdict == :yields(picked.amount) and 0 <= picked.row < @row_names.size
  } else {
    verdict is :no_match
  }
}

spec fn MixedSection.has_picked(self, picks: [Pick?]) -> Bool {
  every m, pick in picks {
    if Region.over(@depends_on).has(m) { @agrees(pick, @comparison.verdict_in(m, @name)) }
  }
}

// What the mixture's version of one row makes of its facts.
spec fn MixedSection.row_verdict(self, name: Text, mixture: Int) -> Verdict {
  row = mixing.row_after(
    @comparison.before,
    @comparison.after,
    @comparison.changes_in(mixture),
    @name,
    name,
  )
  if row is some(version) {
    meaning.row_verdict(version, @comparison.facts_in(mixture))
  } else {
    :no_match
  }
}

// The same for the first of these rows that matches or can't be evaluated.
spec fn MixedSection.verdict_among(self, names: [Text], mixture: Int) -> Verdict {
  rows = mixing.rows_after(
    @comparison.before,
    @comparison.after,
    @comparison.changes_in(mixture),
    @name,
    names,
  )
  meaning.verdict(rows, @comparison.facts_in(mixture))
}

proof fn one_more_row(section: MixedSection, names: [Text], at: Int, m: Int) {
  require 0 <= at < names.size

  earlier = section.verdict_among(names[..at], m)
  claim section.verdict_among(names[..at + 1], m)
    == if earlier is :no_match { section.row_verdict(names[at], m) } else { earlier }
}

proof fn later_rows_are_ignored(section: MixedSection, names: [Text], tried: Int, m: Int) {
  require 0 <= tried <= names.size
  claim if section.verdict_among(names[..tried], m) is :flawed {
    section.verdict_among(names, m) is :flawed
  }

  if tried < names.size { later_rows_are_ignored(section, names, tried + 1, m) }
}

// Each of these sections yields an amount in the mixture, and they add up to the total.
spec fn is_total_of(comparison: Comparison, sections: [Text], m: Int, total: Int) -> Bool {
  verdicts = sections.map(section => comparison.verdict_in(m, section))
  not verdicts.has(:flawed) and total == verdicts.sum(verdict => verdict.amount())
}

proof fn all_sections(comparison: Comparison, m: Int, total: Int) {
  require is_total_of(
    comparison,
    mixing.section_names(comparison.before, comparison.after),
    m,
    total,
  )
  claim mixing.amount_after(comparison.before, comparison.after, comparison.changes_in(m))
    == meaning.fitting(total)
}

proof fn one_flaw_is_enough(comparison: Comparison, m: Int, at: Int) {
  sections = mixing.section_names(comparison.before, comparison.after)

  require 0 <= at < sections.size, comparison.verdict_in(m, sections[at]) is :flawed

  claim mixing.amount_after(comparison.before, comparison.after, comparison.changes_in(m)) is none
}

proof fn totals_are_bounded(comparison: Comparison, sections: [Text], m: Int, total: Int) {
  require is_total_of(comparison, sections, m, total)
  claim sections.size * Int.min_value() <= total <= sections.size * Int.max_value()

  verdicts = sections.map(section => comparison.verdict_in(m, section))
  sum_bounds(verdicts, verdict => verdict.amount(), Int.min_value(), Int.max_value())
}
