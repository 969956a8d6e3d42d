// Why a section can be run on just the mixtures of the causes that bear on it.

part of comparisons

proof fn all_are_possible(
  before: Version,
  after: Version,
  section: Text,
  rows: SectionPair,
  change: Change,
) {
  require rows.is_of(before, after, section),
    meaning.has_unique_names(before),
    meaning.has_unique_names(after)
  claim if mixing.bears_on(before, after, section, change) { rows.could_have(section, change) }

  mixing.new_names_are_distinct(mixing.rows_of(before, section), mixing.rows_of(after, section))
  prove every row in mixing.old_rows(before, after, section) { rows.before.get(row.name) == row }
  prove every row in mixing.rows_of(after, section) { rows.after.get(row.name) == row }
}

proof fn other_causes_are_ignored(
  comparison: Comparison,
  section: Text,
  causes: Mixture,
  m: Mixture,
) {
  require every change: Change {
    if mixing.bears_on(comparison.before, comparison.after, section, change)
        and comparison.positions.get(change) is some(at) {
      shapley.has(causes, at)
    }
  }

  claim comparison.verdict_in(m & causes, section) == comparison.verdict_in(m, section)

  mixing.sections_are_independent(
    comparison.before,
    comparison.after,
    section,
    comparison.changes_in(m & causes),
    comparison.changes_in(m),
  )
}
