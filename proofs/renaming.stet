// Why renamed rows pair off, and why their names make no difference to an amount.

part of mixing

pub proof fn rows_are_found_by_name(rows: [Row]) {
  require rows.all_distinct(row => row.name)
  claim every row in rows { named(rows, row.name) == row }
  claim every name: Text { names(rows).has(name) == (named(rows, name) is not none) }
}

pub proof fn unmatched_are_listed_once(own: [Row], other: [Row], like: Row) {
  require own.all_distinct(row => row.name)
  claim unmatched(own, other, like).all_distinct(name => name)
  claim every name: Text {
    unmatched(own, other, like).has(name)
      == (named(own, name) is some(row) and not names(other).has(name) and are_alike(row, like))
  }

  rows_are_found_by_name(own)
}

pub proof fn alike_rows_pair_in_order(own: [Row], other: [Row], like: Row) {
  require own.all_distinct(row => row.name)
  claim unmatched(own, other, like).all_distinct(name => name)
  claim every name: Text {
    rank = unmatched(own, other, like).find(name)
    if named(own, name) is some(row) and are_alike(row, like) {
      other_name(own, other, name) == unmatched(other, own, like).get(rank else -1)
    } else {
      rank is none
    }
  }
}

// A rename is between two rows that are alike, each in only one version, and reads the same
// backward.
pub proof fn renames_pair_off(own: [Row], other: [Row], from: Text) {
  require own.all_distinct(row => row.name), other.all_distinct(row => row.name)
  claim if other_name(own, other, from) is some(to) {
    other_name(other, own, to) == from
      and not names(other).has(from)
      and not names(own).has(to)
      and named(own, from) is some(a)
      and named(other, to) is some(b)
      and are_alike(a, b)
  }

  if other_name(own, other, from) is some(to) and named(own, from) is some(a) {
    unmatched_are_listed_once(other, own, a)
  }
}

pub proof fn renames_read_both_ways(was: [Row], now: [Row]) {
  require was.all_distinct(row => row.name), now.all_distinct(row => row.name)
  claim every from: Text {
    if other_name(was, now, from) is some(to) {
      other_name(now, was, to) == from and names(with_new_names(was, now)).has(to)
    }
  } by {
    renames_pair_off(was, now, from)
  }

  claim every to: Text {
    if other_name(now, was, to) is some(from) { other_name(was, now, from) == to }
  } by {
    renames_pair_off(now, was, to)
  }
}

pub proof fn new_names_are_distinct(was: [Row], now: [Row]) {
  require was.all_distinct(row => row.name), now.all_distinct(row => row.name)
  claim with_new_names(was, now).all_distinct(row => row.name)

  prove every row in was {
    if other_name(was, now, row.name) is some(to) {
      other_name(now, was, to) == row.name and not names(was).has(to)
    }
  } by {
    renames_pair_off(was, now, row.name)
  }
}

proof fn names_do_not_matter(one: [Row], other: [Row], facts: Facts) {
  require one.size == other.size, every at, row in one { are_alike(row, other[at]) }
  claim every known: Known {
    meaning.verdict(one, facts, known) == meaning.verdict(other, facts, known)
  }

  if one.size > 0 {
    names_do_not_matter(one[..one.size - 1], other[..one.size - 1], facts)
  }
}

// Giving a row an unused name is the same as swapping the two names everywhere.

// This isn't a spec function, since a row can't hold a proof's text, whose size has no limit.
fn swapped(name: Text, a: Text, b: Text) -> Text {
  if name == a { b } else if name == b { a } else { name }
}

spec fn swapped_names(all: [Text], a: Text, b: Text) -> [Text] {
  claim every name: Text { result.has(swapped(name, a, b)) == all.has(name) }

  all.map(name => swapped(name, a, b))
}

spec fn swapped_rows(rows: [Row], a: Text, b: Text) -> [Row] {
  rows.map(row => Row { ..row, name: swapped(row.name, a, b) })
}

proof fn names_of_swapped_rows(rows: [Row], a: Text, b: Text) {
  claim names(swapped_rows(rows, a, b)) == swapped_names(names(rows), a, b)
}

// The row is in both versions, is like no other, and `name` is in neither.
spec fn can_take(was: [Row], now: [Row], row: Row, name: Text) -> Bool {
  was.all_distinct(other => other.name)
    and now.all_distinct(other => other.name)
    and was.has(row)
    and now.has(row)
    and (every other in was {
      other.name != name and (other == row or not are_alike(other, row))
    })
    and every other in now {
      other.name != name and (other == row or not are_alike(other, row))
    }
}

proof fn renaming_swaps_two_names(was: [Row], now: [Row], renamed: [Row], row: Row, name: Text) {
  require can_take(was, now, row, name)
  require renamed == now.map(other => if other == row { Row { ..row, name } } else { other })
  claim renamed == swapped_rows(now, row.name, name)
  claim with_new_names(was, renamed) == swapped_rows(with_new_names(was, now), row.name, name)
  claim named(with_new_names(was, now), row.name) == named(now, row.name)
  claim named(with_new_names(was, now), name) == named(now, name)

  rows_are_found_by_name(was)
  rows_are_found_by_name(now)
  prove renamed == swapped_rows(now, row.name, name)
  prove every other in was {
    to = other_name(was, now, other.name) else other.name
    to != name
      and (to == row.name) == (other == row)
      and (other_name(was, renamed, other.name) else other.name) == swapped(to, row.name, name)
  } by {
    renames_pair_off(was, now, other.name)
    if other == row {
      the_rename_is_found(was, now, row, name)
    } else {
      other_renames_are_untouched(was, now, row, name, other)
    }
  }
}

proof fn the_rename_is_found(was: [Row], now: [Row], row: Row, name: Text) {
  require can_take(was, now, row, name)

  renamed = swapped_rows(now, row.name, name)
  claim other_name(was, renamed, row.name) == name

  rows_are_found_by_name(was)
  swapped_rows_are_found(now, row.name, name, name)
  unmatched_are_listed_once(renamed, was, row)
  removed = unmatched(was, renamed, row)
  added = unmatched(renamed, was, row)
  prove removed.has(row.name) and added.has(name)
  prove every other in removed { other == row.name }
  prove every other in added { other == name }
}

proof fn other_renames_are_untouched(was: [Row], now: [Row], row: Row, name: Text, like: Row) {
  require can_take(was, now, row, name), was.has(like), like != row

  renamed = swapped_rows(now, row.name, name)
  claim other_name(was, renamed, like.name) == other_name(was, now, like.name)

  unlike_names_are_ignored(was, renamed, now, like)
  unlike_rows_are_ignored(now, renamed, was, like)
}

proof fn unlike_names_are_ignored(own: [Row], one: [Row], other: [Row], like: Row) {
  require every row in own {
    if are_alike(row, like) { names(one).has(row.name) == names(other).has(row.name) }
  }

  claim unmatched(own, one, like) == unmatched(own, other, like)

  if own.last() is some(last) {
    unlike_names_are_ignored(own[..own.size - 1], one, other, like)
  }
}

proof fn unlike_rows_are_ignored(one: [Row], other: [Row], rest: [Row], like: Row) {
  require one.size == other.size
  require every at, row in one {
    row == other[at] or (not are_alike(row, like) and not are_alike(other[at], like))
  }

  claim unmatched(one, rest, like) == unmatched(other, rest, like)

  if one.size > 0 {
    end = one.size - 1
    unlike_rows_are_ignored(one[..end], other[..end], rest, like)
  }
}

proof fn swapped_rows_are_found(rows: [Row], a: Text, b: Text, name: Text) {
  found = named(swapped_rows(rows, a, b), swapped(name, a, b))
  claim if named(rows, name) is some(row) {
    found == Row { ..row, name: swapped(name, a, b) }
  } else {
    found is none
  }
}

proof fn swapping_in_both(leading: [Text], other: [Text], a: Text, b: Text) {
  claim in_both(swapped_names(leading, a, b), swapped_names(other, a, b))
    == swapped_names(in_both(leading, other), a, b)

  if leading.last() is some(last) {
    earlier = leading[..leading.size - 1]
    swapping_in_both(earlier, other, a, b)
  }
}

proof fn swapping_gaps(above: [Text], common: [Text], a: Text, b: Text) {
  claim gap_below(swapped_names(above, a, b), swapped_names(common, a, b))
    == gap_below(above, common)
}

proof fn swapping_fillers(own: [Text], common: [Text], gap: Int, a: Text, b: Text) {
  claim fillers(swapped_names(own, a, b), swapped_names(common, a, b), gap)
    == swapped_names(fillers(own, common, gap), a, b)

  if own.last() is some(last) {
    above = own[..own.size - 1]
    swapping_fillers(above, common, gap, a, b)
    swapping_gaps(above, common, a, b)
    prove swapped_names(own, a, b)[..own.size - 1] == swapped_names(above, a, b)
  }
}

proof fn swapping_woven(common: [Text], count: Int, was: [Text], now: [Text], a: Text, b: Text) {
  require 0 <= count <= common.size
  claim woven(
    swapped_names(common, a, b),
    count,
    swapped_names(was, a, b),
    swapped_names(now, a, b),
  ) == swapped_names(woven(common, count, was, now), a, b)

  swapping_fillers(was, common, count, a, b)
  swapping_fillers(now, common, count, a, b)
  if count > 0 { swapping_woven(common, count - 1, was, now, a, b) }
}

proof fn swapping_lineups(was: [Text], now: [Text], is_reordered: Bool, a: Text, b: Text) {
  claim lineup(swapped_names(was, a, b), swapped_names(now, a, b), is_reordered)
    == swapped_names(lineup(was, now, is_reordered), a, b)

  common = if is_reordered { in_both(now, was) } else { in_both(was, now) }
  swapping_in_both(was, now, a, b)
  swapping_in_both(now, was, a, b)
  swapping_woven(common, common.size, was, now, a, b)
}

// With `renamed` in place of `after`, the part has two names swapped, and neither is of an
// edited row.
spec fn is_swapped(
  before: Version,
  after: Version,
  renamed: Version,
  part: Text,
  a: Text,
  b: Text,
) -> Bool {
  was = old_rows(before, after, part)
  now = rows_of(after, part)
  figure_names(before, renamed) == figure_names(before, after)
    and old_rows(before, renamed, part) == swapped_rows(was, a, b)
    and rows_of(renamed, part) == swapped_rows(now, a, b)
    and (a == b or (named(was, a) == named(now, a) and named(was, b) == named(now, b)))
}

proof fn swapping_rows_after(
  before: Version,
  after: Version,
  renamed: Version,
  happened: [Change],
  part: Text,
  a: Text,
  b: Text,
  order: [Text],
) {
  require is_swapped(before, after, renamed, part, a, b)
  claim rows_after(before, renamed, happened, part, swapped_names(order, a, b))
    == swapped_rows(rows_after(before, after, happened, part, order), a, b)

  prove is_one_sided(before, renamed, part) == is_one_sided(before, after, part)

  if order.last() is some(last) {
    earlier = order[..order.size - 1]
    swapping_rows_after(before, after, renamed, happened, part, a, b, earlier)
    swapped_rows_are_found(old_rows(before, after, part), a, b, last)
    swapped_rows_are_found(rows_of(after, part), a, b, last)
    prove swapped_names(order, a, b)[..order.size - 1] == swapped_names(earlier, a, b)
  }
}

proof fn swapping_keeps_the_verdict(
  before: Version,
  after: Version,
  renamed: Version,
  happened: [Change],
  part: Text,
  a: Text,
  b: Text,
) {
  require is_swapped(before, after, renamed, part, a, b)
  require identical(facts_after(before, renamed, happened), facts_after(before, after, happened))
  claim every known: Known {
    mixed_verdict(before, renamed, happened, part, known)
      == mixed_verdict(before, after, happened, part, known)
  }

  was = names(old_rows(before, after, part))
  now = names(rows_of(after, part))
  is_reordered = has_new_order(happened, part)
  order = lineup(was, now, is_reordered)
  rows = rows_after(before, after, happened, part, order)
  names_of_swapped_rows(old_rows(before, after, part), a, b)
  names_of_swapped_rows(rows_of(after, part), a, b)
  swapping_lineups(was, now, is_reordered, a, b)
  swapping_rows_after(before, after, renamed, happened, part, a, b, order)
  names_do_not_matter(rows, swapped_rows(rows, a, b), facts_after(before, after, happened))
}

// Which facts are kept doesn't depend on the rows' names.

// The two versions differ in nothing but the names of their rows.
spec fn differ_in_names(renamed: Version, after: Version) -> Bool {
  identical(renamed.facts, after.facts)
    and own_sections(renamed) == own_sections(after)
    and own_figures(renamed) == own_figures(after)
    and every part: Text {
      (one, other) = (rows_of(renamed, part), rows_of(after, part))
      one.size == other.size and every at, row in one { are_alike(row, other[at]) }
    }
}

proof fn renaming_keeps_what_is_known(after: Version, renamed: Version) {
  require differ_in_names(renamed, after)

  (one, other) = (meaning.table_of(renamed), meaning.table_of(after))
  claim every name: Text { one.known().get(name) == other.known().get(name) }

  tables_have_their_parts(renamed)
  tables_have_their_parts(after)
  prove every name in one.names() { one.is_like(other, name) and other.is_like(one, name) } by {
    names_do_not_matter(rows_of(renamed, name), rows_of(after, name), one.facts)
  }

  meaning.amounts_carry_over(one, other, one.names())
  meaning.amounts_carry_over(other, one, one.names())
}

proof fn renamed_rows_get_as_far(after: Version, renamed: Version, name: Text) {
  require differ_in_names(renamed, after)

  (one, other) = (meaning.table_of(renamed), meaning.table_of(after))
  claim every next: Text { one.gets_to(name, next) == other.gets_to(name, next) }
  claim every fact: Text { one.checks_in(name, fact) == other.checks_in(name, fact) }

  tables_have_their_parts(renamed)
  tables_have_their_parts(after)
  renaming_keeps_what_is_known(after, renamed)
  (ours, theirs) = (one.rows_of(name), other.rows_of(name))
  prove ours.size == theirs.size and every at, row in ours { are_alike(row, theirs[at]) }
  prove every at, row in ours {
    one.tries(name, at) == other.tries(name, at) and every next: Text {
      meaning.gets_to(row, next, one.facts, one.known())
        == meaning.gets_to(theirs[at], next, other.facts, other.known())
    }
  } by {
    meaning.rows_get_as_far(theirs, at, one.facts, one.known(), other.known())
    names_do_not_matter(ours[..at], theirs[..at], one.facts)
  }
}

proof fn renaming_keeps_the_facts(
  before: Version,
  after: Version,
  renamed: Version,
  happened: [Change],
) {
  require differ_in_names(renamed, after)
  claim identical(facts_after(before, renamed, happened), facts_after(before, after, happened))

  (one, other) = (meaning.table_of(renamed), meaning.table_of(after))
  tables_have_their_parts(renamed)
  tables_have_their_parts(after)
  prove every name: Text {
    (every next: Text { one.gets_to(name, next) == other.gets_to(name, next) })
      and every fact: Text { one.checks_in(name, fact) == other.checks_in(name, fact) }
  } by {
    renamed_rows_get_as_far(after, renamed, name)
  }

  prove every name: Text { one.works_out(name) == other.works_out(name) } by {
    prove every route: Route { one.takes(route, name) == other.takes(route, name) }
  }

  prove every fact: Text {
    comes_to_a_check(renamed, fact) == comes_to_a_check(after, fact)
  } by {
    prove one.comes_to_a_check(fact) == other.comes_to_a_check(fact)
  }

  kept_facts_decide(before, after, before, renamed, happened)
}
