// Why the first and last mixtures are the two versions.

part of mixing

spec fn own_verdict(version: Version, section: Text) -> Verdict {
  known = meaning.table_of(version).known()
  meaning.verdict(rows_of(version, section), SpecMap.of(version.facts), known)
}

proof fn section_is_old(before: Version, after: Version, happened: [Change], section: Text) {
  require meaning.has_unique_names(before),
    meaning.has_unique_names(after),
    has_none(before, after, happened)
  claim verdict_after(before, after, happened, section) == own_verdict(before, section)

  rows = old_rows(before, after, section)
  order = lineup_of(before, after, section, false)
  new_names_are_distinct(rows_of(before, section), rows_of(after, section))
  names_do_not_matter(
    rows,
    rows_of(before, section),
    SpecMap.of(before.facts),
    meaning.table_of(before).known(),
  )
  lineups_keep_each_order(names(rows), names(rows_of(after, section)))

  rows_come_from(before, after, happened, section, order, rows)
  rows_by_their_names(rows, rows.size)

  meaning.only_read_facts_matter(
    rows,
    facts_after(before, after, happened),
    SpecMap.of(before.facts),
    meaning.table_of(before).known(),
  )
}

proof fn section_is_new(before: Version, after: Version, happened: [Change], section: Text) {
  require meaning.has_unique_names(before),
    meaning.has_unique_names(after),
    has_all(before, after, happened)
  claim verdict_after(before, after, happened, section) == own_verdict(after, section)

  rows = rows_of(after, section)
  order = lineup_of(before, after, section, true)
  new_names_are_distinct(rows_of(before, section), rows)
  lineups_keep_each_order(names(old_rows(before, after, section)), names(rows))

  prove every name in order {
    row_after(before, after, happened, section, name) == named(rows, name)
  }

  rows_come_from(before, after, happened, section, order, rows)
  rows_by_their_names(rows, rows.size)

  meaning.only_read_facts_matter(
    rows,
    facts_after(before, after, happened),
    SpecMap.of(after.facts),
    meaning.table_of(after).known(),
  )
}

spec fn looked_up(rows: [Row], order: [Text]) -> [Row] {
  last = order.last() else return []
  earlier = looked_up(rows, order[..order.size - 1])
  if named(rows, last) is some(row) { earlier + [row] } else { earlier }
}

proof fn rows_come_from(
  before: Version,
  after: Version,
  happened: [Change],
  section: Text,
  order: [Text],
  rows: [Row],
) {
  require every name in order {
    row_after(before, after, happened, section, name) == named(rows, name)
  }

  claim rows_after(before, after, happened, section, order)
    == looked_up(rows, kept(order, names(rows)))

  if order.last() is some(last) {
    earlier = order[..order.size - 1]
    rows_come_from(before, after, happened, section, earlier, rows)
    prove names(rows).has(last) == (named(rows, last) is not none)
  }
}

proof fn rows_by_their_names(rows: [Row], end: Int) {
  require rows.all_distinct(row => row.name), 0 <= end <= rows.size
  claim looked_up(rows, names(rows)[..end]) == rows[..end]

  if end > 0 { rows_by_their_names(rows, end - 1) }
}

// A version's sections may come in another order, and among others that it has no rows in.
proof fn sections_add_up(before: Version, after: Version, happened: [Change], version: Version) {
  all = section_names(before, after)

  require meaning.has_unique_names(before), meaning.has_unique_names(after)
  require identical(version, before) or identical(version, after)
  require every section in all {
    verdict_after(before, after, happened, section) == own_verdict(version, section)
  }

  claim amount_after(before, after, happened) == meaning.amount(version)

  own = own_sections(version)
  plain = meaning.table_of(version).verdicts()
  prove plain == own.map(section => own_verdict(version, section))

  section_names_are_distinct(before, after)
  totals_agree(all, own, section => own_verdict(version, section))
}

proof fn section_names_are_distinct(before: Version, after: Version) {
  require meaning.has_unique_names(before), meaning.has_unique_names(after)
  claim section_names(before, after).all_distinct(name => name)
}

proof fn totals_agree(all: [Text], own: [Text], verdict: fn(Text) -> Verdict) {
  require all.all_distinct(name => name), own.all_distinct(name => name)
  require every name in own { all.has(name) }
  require every name in all { own.has(name) or verdict(name) is :no_match }
  claim meaning.total(all.map(verdict)) == meaning.total(own.map(verdict))

  sum_by_rows_or_columns(
    all,
    own,
    (a, b) => if a == b { verdict(a).amount() } else { 0 },
    a => verdict(a).amount(),
    b => verdict(b).amount(),
  )
}

proof fn same_rows(
  before: Version,
  after: Version,
  section: Text,
  one: [Change],
  other: [Change],
  order: [Text],
) {
  require every name in order {
    row_after(before, after, one, section, name) == row_after(before, after, other, section, name)
  }

  claim identical(
    rows_after(before, after, one, section, order),
    rows_after(before, after, other, section, order),
  )
  claim every row in rows_after(before, after, one, section, order) {
    (old_rows(before, after, section) + rows_of(after, section)).has(row)
  }

  if order.size > 0 {
    same_rows(before, after, section, one, other, order[..order.size - 1])
  }
}
