// Why the first and last mixtures are the two versions, and what a mixture's parts depend on.

part of mixing

// What a mixture's rows of a part make of its facts, and of these amounts.
pub spec fn mixed_verdict(
  before: Version,
  after: Version,
  happened: [Change],
  part: Text,
  known: Known,
) -> Verdict {
  rows = mixed_rows(before, after, happened, part)
  meaning.verdict(rows, facts_after(before, after, happened), known)
}

// The version's table, with the facts of the mixture at its end.
spec fn end_table(version: Version, other: Version) -> Table {
  Table { ..meaning.table_of(version), facts: facts_after(version, other, []) }
}

proof fn ends_keep_their_amount(version: Version, other: Version) {
  table = end_table(version, other)
  claim meaning.table_of(version).amount() is none
    or table.amount() == meaning.table_of(version).amount()
  claim table.names() == own_figures(version) + own_sections(version)
  claim table.sections.map(part => part.name) == own_sections(version)
  claim every name: Text { table.is_figure(name) == own_figures(version).has(name) }
  claim every name: Text { table.rows_of(name) == rows_of(version, name) }
  claim every name: Text { table.names().has(name) or rows_of(version, name) == [] }

  tables_have_their_parts(version)
  own = meaning.table_of(version)
  prove every fact: Text {
    if own.comes_to_a_check(fact) { own.facts.is_given(fact) == table.facts.is_given(fact) }
  } by {
    prove comes_to_a_check(version, fact)
  }

  meaning.more_facts_keep_the_amount(own, table.facts)
}

// The mixture has the part as that table does, unless that has it as a figure with no rows.
spec fn is_as_in(
  before: Version,
  after: Version,
  happened: [Change],
  part: Text,
  version: Version,
  other: Version,
) -> Bool {
  rows = rows_of(version, part)
  (figure_names(before, after).has(part) and rows.size == 0) or every known: Known {
    own = meaning.verdict(rows, end_table(version, other).facts, known)
    own is :flawed or own == mixed_verdict(before, after, happened, part, known)
  }
}

pub proof fn rows_have_unique_names(version: Version, part: Text) {
  require meaning.has_unique_names(version)
  claim rows_of(version, part).all_distinct(row => row.name)
}

proof fn part_is_old(before: Version, after: Version, happened: [Change], part: Text) {
  require meaning.has_unique_names(before), meaning.has_unique_names(after)
  require has_none(before, after, happened), led_to(before, after).has(part)
  claim is_as_in(before, after, happened, part, before, after)

  if figure_names(before, after).has(part) and rows_of(before, part).size == 0 { return }
  rows = old_rows(before, after, part)
  order = lineup_of(before, after, part, false)
  new_names_are_distinct(rows_of(before, part), rows_of(after, part))
  names_do_not_matter(rows, rows_of(before, part), facts_after(before, after, happened))
  lineups_keep_each_order(names(rows), names(rows_of(after, part)))

  rows_come_from(before, after, happened, part, order, rows)
  rows_by_their_names(rows, rows.size)

  (own, mixed) = (end_table(before, after).facts, facts_after(before, after, happened))
  prove every fact: Text { own.agree_on(mixed, fact) }

  facts_agree(rows_of(before, part), own, mixed)
}

proof fn part_is_new(before: Version, after: Version, happened: [Change], part: Text) {
  require meaning.has_unique_names(before), meaning.has_unique_names(after)
  require has_all(before, after, happened), led_to(before, after).has(part)
  claim is_as_in(before, after, happened, part, after, before)

  rows = rows_of(after, part)
  if figure_names(before, after).has(part) and rows.size == 0 { return }
  order = lineup_of(before, after, part, true)
  new_names_are_distinct(rows_of(before, part), rows)
  lineups_keep_each_order(names(old_rows(before, after, part)), names(rows))

  prove every name in order {
    row_after(before, after, happened, part, name) == named(rows, name)
  }

  rows_come_from(before, after, happened, part, order, rows)
  rows_by_their_names(rows, rows.size)
  one_sided_rows_have_one_order(before, after, part)
  (own, mixed) = (end_table(after, before).facts, facts_after(before, after, happened))
  prove every fact: Text {
    if names_fact(before, after, part, fact) { own.agree_on(mixed, fact) }
  } by {
    prove is_kept(after, before, fact) == is_kept(before, after, fact)
    prove is_kept(before, after, fact) or not cannot_matter(before, after, :fact(fact))
    prove differs(before, after, :fact(fact)) == (before.facts.get(fact) != after.facts.get(fact))
  }

  facts_agree(rows, own, mixed)
}

spec fn are_the_two(before: Version, after: Version, version: Version, other: Version) -> Bool {
  (identical(version, before) and identical(other, after))
    or (identical(version, after) and identical(other, before))
}

pub proof fn facts_agree(rows: [Row], one: Facts, other: Facts) {
  require every row in rows {
    every fact: Text {
      if meaning.names_fact(row, fact) { one.agree_on(other, fact) }
    }
  }

  claim every known: Known {
    meaning.verdict(rows, one, known) == meaning.verdict(rows, other, known)
  } by {
    meaning.only_read_facts_matter(rows, one, other, known)
  }
}

proof fn one_sided_rows_have_one_order(before: Version, after: Version, part: Text) {
  claim if is_one_sided(before, after, part) {
    lineup_of(before, after, part, true) == lineup_of(before, after, part, false)
  }
}

spec fn looked_up(rows: [Row], order: [Text]) -> [Row] {
  last = order.last() else return []
  earlier = looked_up(rows, order[..order.size - 1])
  if named(rows, last) is some(row) { earlier + [row] } else { earlier }
}

proof fn rows_come_from(
  before: Version,
  after: Version,
  happened: [Change],
  part: Text,
  order: [Text],
  rows: [Row],
) {
  require every name in order {
    row_after(before, after, happened, part, name) == named(rows, name)
  }

  claim rows_after(before, after, happened, part, order)
    == looked_up(rows, in_both(order, names(rows)))

  if order.last() is some(last) {
    earlier = order[..order.size - 1]
    rows_come_from(before, after, happened, part, earlier, rows)
    prove names(rows).has(last) == (named(rows, last) is not none)
  }
}

proof fn rows_by_their_names(rows: [Row], end: Int) {
  require rows.all_distinct(row => row.name), 0 <= end <= rows.size
  claim looked_up(rows, names(rows)[..end]) == rows[..end]

  if end > 0 { rows_by_their_names(rows, end - 1) }
}

pub proof fn tables_have_their_parts(version: Version) {
  table = meaning.table_of(version)
  claim table.names() == own_figures(version) + own_sections(version)
  claim table.sections.map(part => part.name) == own_sections(version)
  claim every name: Text { table.is_figure(name) == own_figures(version).has(name) }
  claim every name: Text { table.rows_of(name) == rows_of(version, name) }
  claim every name: Text { table.names().has(name) or rows_of(version, name) == [] }
}

pub proof fn sections_are_totaled(before: Version, after: Version, happened: [Change]) {
  table = table_after(before, after, happened)
  claim table.verdicts() == section_names(before, after).map(name => table.verdict_of(name))
}

// A version's sections may come in another order, and among others that it has no rows in.
proof fn sections_add_up(
  before: Version,
  after: Version,
  happened: [Change],
  version: Version,
  other: Version,
) {
  require are_comparable(before, after), are_the_two(before, after, version, other)
  require every part in led_to(before, after) {
    is_as_in(before, after, happened, part, version, other)
  }

  claim if meaning.amount(version) is some(amount) {
    amount_after(before, after, happened) == amount
  }

  if meaning.amount(version) is none { return }
  (all, own) = (section_names(before, after), own_sections(version))
  (plain, mixed) = (end_table(version, other), table_after(before, after, happened))
  ends_keep_their_amount(version, other)
  prove plain.verdicts() == own.map(section => plain.verdict_of(section))
  sections_carry_over(before, after, happened, version, other)

  part_names_are_distinct(before, after)
  totals_agree(all, own, section => mixed.verdict_of(section))
}

proof fn sections_carry_over(
  before: Version,
  after: Version,
  happened: [Change],
  version: Version,
  other: Version,
) {
  require are_comparable(before, after), are_the_two(before, after, version, other)
  require every part in led_to(before, after) {
    is_as_in(before, after, happened, part, version, other)
  }

  (plain, mixed) = (end_table(version, other), table_after(before, after, happened))
  claim every name in own_sections(version) {
    plain.verdict_of(name) is :flawed or plain.verdict_of(name) == mixed.verdict_of(name)
  }

  claim every name in section_names(before, after) {
    own_sections(version).has(name) or mixed.verdict_of(name) is :no_match
  }

  inside = led_to(before, after)
  ends_keep_their_amount(version, other)
  sections_lead_to_no_others(before, after)
  part_names_are_distinct(before, after)
  prove every name in plain.names() {
    part_names(before, after).has(name) and plain.is_figure(name) == mixed.is_figure(name)
  }

  prove every reader in inside {
    every row in plain.rows_of(reader) {
      every name: Text {
        if meaning.names_amount(row, name) { names_amount(before, after, reader, name) }
      }
    }
  }

  meaning.amounts_carry_over(plain, mixed, inside)
  prove every name in section_names(before, after) {
    own_sections(version).has(name) or mixed.verdict_of(name) is :no_match
  } by {
    prove not figure_names(before, after).has(name)
    if not own_sections(version).has(name) {
      prove rows_of(version, name) == []
      prove mixed_verdict(before, after, happened, name, mixed.known()) is :no_match
    }
  }
}

pub proof fn names_are_distinct(version: Version) {
  require meaning.has_unique_names(version)
  claim (own_figures(version) + own_sections(version)).all_distinct(name => name)
  claim own_figures(version).all_distinct(name => name),
    own_sections(version).all_distinct(name => name)
  claim every name in own_figures(version) { not own_sections(version).has(name) }
}

pub proof fn part_names_are_distinct(before: Version, after: Version) {
  require are_comparable(before, after)
  claim section_names(before, after).all_distinct(name => name)
  claim figure_names(before, after).all_distinct(name => name)
  claim every name in section_names(before, after) { not figure_names(before, after).has(name) }
  claim own_sections(before).all_distinct(name => name),
    own_sections(after).all_distinct(name => name)

  names_are_distinct(after)
}

proof fn totals_agree(all: [Text], own: [Text], verdict: fn(Text) -> Verdict) {
  require all.all_distinct(name => name), own.all_distinct(name => name)
  require every name in own { all.has(name) }
  require every name in all { own.has(name) or verdict(name) is :no_match }
  claim meaning.total(all.map(verdict)) == meaning.total(own.map(verdict))

  sum_by_rows_or_columns(
    all,
    own,
    (a, b) => if a == b { verdict(a).amount() } else { 0 },
    a => verdict(a).amount(),
    b => verdict(b).amount(),
  )
}

proof fn same_rows(
  before: Version,
  after: Version,
  part: Text,
  one: [Change],
  other: [Change],
  order: [Text],
) {
  require every name in order {
    row_after(before, after, one, part, name) == row_after(before, after, other, part, name)
  }

  claim identical(
    rows_after(before, after, one, part, order),
    rows_after(before, after, other, part, order),
  )
  claim every row in rows_after(before, after, one, part, order) {
    (old_rows(before, after, part) + rows_of(after, part)).has(row)
  }

  if order.size > 0 {
    same_rows(before, after, part, one, other, order[..order.size - 1])
  }
}

// A mixture's rows name nothing that neither version's do.
proof fn mixed_rows_name_no_more(before: Version, after: Version, happened: [Change], part: Text) {
  claim every row in mixed_rows(before, after, happened, part) {
    every name: Text {
      (not meaning.names_fact(row, name) or names_fact(before, after, part, name))
        and (not meaning.names_amount(row, name) or names_amount(before, after, part, name))
    }
  }

  order = lineup_of(before, after, part, has_new_order(happened, part))
  same_rows(before, after, part, happened, happened, order)
}

proof fn mixtures_read_no_others(
  before: Version,
  after: Version,
  happened: [Change],
  inside: [Text],
) {
  require read_no_others(before, after, inside)

  table = table_after(before, after, happened)
  claim table.is_closed(inside)

  prove every reader in inside {
    every row in table.rows_of(reader) {
      every name: Text {
        if meaning.names_amount(row, name) { names_amount(before, after, reader, name) }
      }
    }
  } by {
    mixed_rows_name_no_more(before, after, happened, reader)
  }
}

// Given the same amounts to read, a part depends on no changes but those that bear on it.
proof fn rows_are_independent(
  before: Version,
  after: Version,
  part: Text,
  one: [Change],
  other: [Change],
) {
  require every change: Change {
    if bears_on(before, after, part, change) { one.has(change) == other.has(change) }
  }

  claim every known: Known {
    mixed_verdict(before, after, one, part, known)
      == mixed_verdict(before, after, other, part, known)
  }

  order = lineup_of(before, after, part, has_new_order(one, part))
  rows = mixed_rows(before, after, one, part)
  one_sided_rows_have_one_order(before, after, part)
  same_rows(before, after, part, one, other, order)
  mixed_rows_name_no_more(before, after, one, part)

  facts_agree(rows, facts_after(before, after, one), facts_after(before, after, other))
}

// Following what the sections lead to.

spec fn led_to(before: Version, after: Version) -> [Text] {
  claim every name: Text {
    result.has(name) == (part_names(before, after).has(name) and is_led_to(before, after, name))
  }

  claim every name in result { name.size <= Size.max_items() }

  part_names(before, after).filter(name => is_led_to(before, after, name))
}

pub proof fn sections_are_led_to(before: Version, after: Version) {
  claim every name in section_names(before, after) { is_led_to(before, after, name) } by {
    prove leads_to(Route { names: [name] }, before, after, name)
  }
}

pub proof fn one_leads_to_the_next(before: Version, after: Version, reader: Text, name: Text) {
  require is_led_to(before, after, reader), names_amount(before, after, reader, name)
  require name.size <= Size.max_items()
  claim is_led_to(before, after, name)

  prove every route: Route {
    if leads_to(route, before, after, reader) { is_led_to(before, after, name) }
  } by {
    prove leads_to(Route { names: route.names + [name] }, before, after, name)
  }
}

proof fn sections_lead_to_no_others(before: Version, after: Version) {
  claim read_no_others(before, after, led_to(before, after))
  claim every name in section_names(before, after) { led_to(before, after).has(name) }

  sections_are_led_to(before, after)
  prove every reader in led_to(before, after) {
    every name in part_names(before, after) {
      if names_amount(before, after, reader, name) { is_led_to(before, after, name) }
    }
  } by {
    one_leads_to_the_next(before, after, reader, name)
  }
}

// A set has all that's led to, if it has the sections and whatever its members read.
pub proof fn no_route_leaves(before: Version, after: Version, is_found: fn(Text) -> Bool) {
  require every name in section_names(before, after) { is_found(name) }
  require every reader: Text {
    every name: Text {
      if is_found(reader) and names_amount(before, after, reader, name) { is_found(name) }
    }
  }

  claim every name: Text {
    if is_led_to(before, after, name) { is_found(name) }
  }

  // Each stop on a route is found, since the one before it is.
  prove every name: Text {
    every route: Route {
      if leads_to(route, before, after, name) { is_found(name) }
    }
  } by {
    prove every at in 0..route.names.size { is_found(route.names[at]) }
  }
}

// Whatever a version works out is led to, so a fact that it checks there is named.
proof fn checked_facts_are_named(before: Version, after: Version, version: Version, fact: Text) {
  require identical(version, before) or identical(version, after)
  claim if comes_to_a_check(version, fact) { is_named(before, after, fact) }

  table = meaning.table_of(version)
  tables_have_their_parts(version)
  sections_are_led_to(before, after)
  prove every reader: Text {
    every name: Text {
      if is_led_to(before, after, reader) and table.gets_to(reader, name) {
        is_led_to(before, after, name)
      }
    }
  } by {
    one_leads_to_the_next(before, after, reader, name)
  }

  meaning.no_more_is_worked_out(table, name => is_led_to(before, after, name))
  prove every name in table.names() {
    if table.checks_in(name, fact) {
      part_names(before, after).has(name) and names_fact(before, after, name, fact)
    }
  } by {
    prove every row in table.rows_of(name) {
      if meaning.come_to_a_check(row.when, fact, table.facts) { meaning.names_fact(row, fact) }
    } by {
      meaning.checks_are_named(row.when, fact, table.facts)
    }
  }
}

pub proof fn unchanged_rows_stay(before: Version, after: Version, happened: [Change], part: Text) {
  rows = rows_of(after, part)

  require old_rows(before, after, part) == rows, rows.all_distinct(row => row.name)

  claim mixed_rows(before, after, happened, part) == rows

  order = lineup_of(before, after, part, has_new_order(happened, part))
  lineups_keep_each_order(names(rows), names(rows))
  rows_come_from(before, after, happened, part, order, rows)
  rows_by_their_names(rows, rows.size)
}

// Two comparisons of the same facts mix them alike, if they keep the same ones.
pub proof fn kept_facts_decide(
  before: Version,
  after: Version,
  other_before: Version,
  other_after: Version,
  happened: [Change],
) {
  require identical(other_before.facts, before.facts), identical(other_after.facts, after.facts)
  require every fact: Text {
    is_kept(other_before, other_after, fact) == is_kept(before, after, fact)
  }

  claim identical(
    facts_after(other_before, other_after, happened),
    facts_after(before, after, happened),
  ) by {
    prove every fact: Text {
      is_given(other_before, other_after, happened, fact) == is_given(before, after, happened, fact)
    }

    prove withheld(other_before, other_after, happened) == withheld(before, after, happened)
  }
}
