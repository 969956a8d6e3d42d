// What differs between two versions, and what a mixture of them yields, said plainly for the claims
// to use. None of this is run, and it calls none of the code that it judges. A `part` is the name
// of a figure or a section.

part proofs/lineups, proofs/mixing, proofs/renaming

import ./changes { Change }
import ./meaning { Facts, Known, Part, Route, Table, Verdict }
import ./rules { Row, Version }
import ./shapley

pub spec fn rows_of(version: Version, part: Text) -> [Row] {
  if meaning.parts_of(version).first_where(found => found.name == part) is some(found) {
    found.rows
  } else {
    []
  }
}

pub spec fn named(rows: [Row], name: Text) -> Row? { rows.first_where(row => row.name == name) }

pub spec fn names(rows: [Row]) -> [Text] {
  claim every name in result { name.size <= Size.max_items() }

  rows.map(row => row.name)
}

// The names that both lists have, in the order that `leading` has them.
pub spec fn in_both(leading: [Text], other: [Text]) -> [Text] {
  leading.filter(name => other.has(name))
}

// The two rows have the same formula, and the same conditions and requirements in the same order.
pub spec fn are_alike(a: Row, b: Row) -> Bool {
  a.when == b.when and a.requires == b.requires and a.amount == b.amount
}

// The names that only `own` has, of the rows that are just like this one.
pub spec fn unmatched(own: [Row], other: [Row], like: Row) -> [Text] {
  names(own.filter(row => not names(other).has(row.name) and are_alike(row, like)))
}

// What the other version calls a renamed row. Of the rows that are alike and that only one version
// has, the first in one is the first in the other, and so on.
pub spec fn other_name(own: [Row], other: [Row], name: Text) -> Text? {
  opaque

  row = try named(own, name)
  rank = try unmatched(own, other, row).find(name)
  unmatched(other, own, row).get(rank)
}

pub spec fn with_new_names(was: [Row], now: [Row]) -> [Row] {
  was.map(row => Row { ..row, name: other_name(was, now, row.name) else row.name })
}

// A part's old rows. A renamed one goes by its new name, and so both versions have it.
pub spec fn old_rows(before: Version, after: Version, part: Text) -> [Row] {
  with_new_names(rows_of(before, part), rows_of(after, part))
}

pub spec fn differs(before: Version, after: Version, change: Change) -> Bool {
  match change {
    :fact(name) => before.facts.get(name) != after.facts.get(name)
    :row(part, name) =>
      named(old_rows(before, after, part), name) != named(rows_of(after, part), name)
    :rename(part, from, to) => other_name(rows_of(before, part), rows_of(after, part), from) == to
    :order(part) => {
      was = names(old_rows(before, after, part))
      now = names(rows_of(after, part))
      in_both(was, now) != in_both(now, was)
    }
  }
}

pub spec fn own_sections(version: Version) -> [Text] {
  version.sections.map(section => section.name)
}

pub spec fn own_figures(version: Version) -> [Text] { version.figures.map(figure => figure.name) }

// The old names, and then those that are new.
pub spec fn united(was: [Text], now: [Text]) -> [Text] {
  was + now.filter(name => not was.has(name))
}

pub spec fn section_names(before: Version, after: Version) -> [Text] {
  united(own_sections(before), own_sections(after))
}

pub spec fn figure_names(before: Version, after: Version) -> [Text] {
  united(own_figures(before), own_figures(after))
}

pub spec fn part_names(before: Version, after: Version) -> [Text] {
  figure_names(before, after) + section_names(before, after)
}

// The name is a section's in one version, and a figure's in the other.
pub spec fn changes_kind(before: Version, after: Version, name: Text) -> Bool {
  (own_sections(before).has(name) and own_figures(after).has(name))
    or (own_figures(before).has(name) and own_sections(after).has(name))
}

pub spec fn are_comparable(before: Version, after: Version) -> Bool {
  meaning.has_unique_names(before)
    and meaning.has_unique_names(after)
    and every name: Text { not changes_kind(before, after, name) }
}

// A figure that lacks rows in one version has the other's in every mixture.
pub spec fn is_one_sided(before: Version, after: Version, name: Text) -> Bool {
  figure_names(before, after).has(name)
    and (rows_of(before, name).size == 0 or rows_of(after, name).size == 0)
}

// A fact that only one version has is kept, and so given in every mixture, unless working out the
// other version comes to a `given` or `missing` check on it.
pub spec fn is_kept(before: Version, after: Version, fact: Text) -> Bool {
  before.facts.has(fact) != after.facts.has(fact)
    and not comes_to_a_check(if before.facts.has(fact) { after } else { before }, fact)
}

pub spec fn comes_to_a_check(version: Version, fact: Text) -> Bool {
  opaque

  meaning.table_of(version).comes_to_a_check(fact)
}

// The order in which a mixture tries a part's rows, given their names in each version.
pub spec fn lineup(was: [Text], now: [Text], is_reordered: Bool) -> [Text] {
  common = if is_reordered { in_both(now, was) } else { in_both(was, now) }
  woven(common, common.size, was, now)
}

// The first `count` common rows, with the added rows and then the removed ones in each gap around
// them.
pub spec fn woven(common: [Text], count: Int, was: [Text], now: [Text]) -> [Text] {
  decreases count

  in_gap = fillers(now, common, count) + fillers(was, common, count)
  last = common.get(count - 1) else return in_gap
  woven(common, count - 1, was, now) + [last] + in_gap
}

// The names that aren't common, and that go in this gap. Gap 0 is before the first common name.
pub spec fn fillers(own: [Text], common: [Text], gap: Int) -> [Text] {
  claim every name in result { own.has(name) and not common.has(name) }

  last = own.last() else return []
  above = own[..own.size - 1]
  belongs = not common.has(last) and gap_below(above, common) == gap
  fillers(above, common, gap) + if belongs { [last] } else { [] }
}

// The first gap that comes after all of these names.
pub spec fn gap_below(above: [Text], common: [Text]) -> Int {
  (common.find_last_where(name => above.has(name)) else -1) + 1
}

// Whatever is done with added and removed rows, each version's own rows are all there, in its
// order.
pub proof fn lineups_keep_each_order(was: [Text], now: [Text]) {
  require was.all_distinct(name => name), now.all_distinct(name => name)
  claim in_both(lineup(was, now, false), was) == was
  claim in_both(lineup(was, now, true), now) == now

  weaving_keeps_both(in_both(was, now), in_both(was, now).size, was, now)
  weaving_keeps_both(in_both(now, was), in_both(now, was).size, was, now)
  rebuilding_restores(was, now, was.size)
  rebuilding_restores(now, was, now.size)  // The new order holds for the same reason as the old.
}

// No mixture tries an added or removed row before one that's above it in its own version. So a row
// that's held out of use by another can't slip past it.
pub proof fn no_row_overtakes(was: [Text], now: [Text], is_reordered: Bool) {
  require was.all_distinct(name => name), now.all_distinct(name => name)
  claim stay_below(lineup(was, now, is_reordered), now, was)
  claim stay_below(lineup(was, now, is_reordered), was, now)

  common = if is_reordered { in_both(now, was) } else { in_both(was, now) }
  weaving_keeps_below(common, common.size, was, now)
}

// In this order, each name that `other` lacks comes after all the names that are above it in `own`.
spec fn stay_below(order: [Text], own: [Text], other: [Text]) -> Bool {
  every at, name in own {
    every place, placed in order {
      if placed == name and not other.has(name) {
        every above in own[..at] { order[..place].has(above) }
      }
    }
  }
}

// What the table yields once just these changes have happened, or none if it yields no amount.
pub spec fn amount_after(before: Version, after: Version, happened: [Change]) -> Int? {
  table_after(before, after, happened).amount()
}

pub spec fn table_after(before: Version, after: Version, happened: [Change]) -> Table {
  opaque

  claim identical(result.facts, facts_after(before, after, happened))
  claim result.names() == part_names(before, after)
  claim result.sections.map(part => part.name) == section_names(before, after)
  claim every name: Text {
    result.is_figure(name) == figure_names(before, after).has(name)
  }

  claim every name in part_names(before, after) {
    result.rows_of(name) == mixed_rows(before, after, happened, name)
  }

  Table {
    facts: facts_after(before, after, happened),
    figures: figure_names(before, after).map(name => part_after(before, after, happened, name)),
    sections: section_names(before, after).map(name => part_after(before, after, happened, name)),
  }
}

spec fn part_after(before: Version, after: Version, happened: [Change], name: Text) -> Part {
  Part { name, rows: mixed_rows(before, after, happened, name) }
}

// A proof's text has no limit on its size, but a change's has.
pub spec fn is_edited(happened: [Change], part: Text, row: Text) -> Bool {
  max(part.size, row.size) <= Size.max_items() and happened.has(:row(part, row))
}

pub spec fn has_new_order(happened: [Change], part: Text) -> Bool {
  part.size <= Size.max_items() and happened.has(:order(part))
}

pub spec fn mixed_rows(before: Version, after: Version, happened: [Change], part: Text) -> [Row] {
  order = lineup_of(before, after, part, has_new_order(happened, part))
  rows_after(before, after, happened, part, order)
}

pub spec fn lineup_of(before: Version, after: Version, part: Text, is_reordered: Bool) -> [Text] {
  lineup(names(old_rows(before, after, part)), names(rows_of(after, part)), is_reordered)
}

// A fact that only one version has can always be read, whether or not it's given.
pub spec fn facts_after(before: Version, after: Version, happened: [Change]) -> Facts {
  opaque

  claim every name: Text {
    (was, now) = (before.facts.get(name), after.facts.get(name))
    result.get(name) == if happened.has(:fact(name)) { now else was } else { was else now }
  }

  claim every name: Text {
    result.is_given(name) == is_given(before, after, happened, name)
  }

  (was, now) = (SpecMap.of(before.facts), SpecMap.of(after.facts))
  values = now.union(was).union(now.filter((name, _) => happened.has(:fact(name))))
  Facts { values, withheld: withheld(before, after, happened) }
}

spec fn withheld(before: Version, after: Version, happened: [Change]) -> [Text] {
  all = SpecMap.of(before.facts).keys() + SpecMap.of(after.facts).keys()
  all.filter(name => not is_given(before, after, happened, name))
}

// Whether a `given` check finds the fact in a mixture.
pub spec fn is_given(before: Version, after: Version, happened: [Change], fact: Text) -> Bool {
  is_kept(before, after, fact)
    or if happened.has(:fact(fact)) { after.facts.has(fact) } else { before.facts.has(fact) }
}

// A mixture makes up no value, and has each fact that both versions have as its change says. It
// only has no value to read if neither version has one.
pub proof fn mixtures_have_their_facts(
  before: Version,
  after: Version,
  happened: [Change],
  fact: Text,
) {
  (was, now) = (before.facts.get(fact), after.facts.get(fact))
  facts = table_after(before, after, happened).facts
  mixed = facts.get(fact)
  claim mixed == was or mixed == now
  claim if (was is none) == (now is none) {
    mixed == if happened.has(:fact(fact)) { now } else { was }
  }

  claim if mixed is none { was is none and now is none }
  claim if mixed is not none and not facts.is_given(fact) {
    was is none and comes_to_a_check(before, fact) or now is none and comes_to_a_check(after, fact)
  }
}

// Whether a fact that only one version has can matter is up to the version that lacks it.
pub proof fn facts_count_if_they_are_checked(before: Version, after: Version, fact: Text) {
  require before.facts.has(fact) != after.facts.has(fact)

  lacking = if before.facts.has(fact) { after } else { before }
  claim counts(before, after, [:fact(fact)]) == comes_to_a_check(lacking, fact)

  checked_facts_are_named(before, after, lacking, fact)
}

// The rows with these names, leaving out those that have been removed or are yet to be added.
pub spec fn rows_after(
  before: Version,
  after: Version,
  happened: [Change],
  part: Text,
  order: [Text],
) -> [Row] {
  last = order.last() else return []
  earlier = rows_after(before, after, happened, part, order[..order.size - 1])
  if row_after(before, after, happened, part, last) is some(row) {
    earlier + [row]
  } else {
    earlier
  }
}

pub spec fn row_after(
  before: Version,
  after: Version,
  happened: [Change],
  part: Text,
  name: Text,
) -> Row? {
  is_new = if is_one_sided(before, after, part) {
    rows_of(before, part).size == 0
  } else {
    is_edited(happened, part, name)
  }

  if is_new {
    named(rows_of(after, part), name)
  } else {
    named(old_rows(before, after, part), name)
  }
}

// The mixture with none of the changes is the old version, and the one with all of them is the new.
// A mixture can read more names than a version, so it may have an amount where that has none.
pub proof fn mixtures_run_from_old_to_new(before: Version, after: Version, happened: [Change]) {
  require are_comparable(before, after)
  claim if has_none(before, after, happened) and meaning.amount(before) is some(amount) {
    amount_after(before, after, happened) == amount
  }

  claim if has_all(before, after, happened) and meaning.amount(after) is some(amount) {
    amount_after(before, after, happened) == amount
  }

  if has_none(before, after, happened) {
    prove every part in led_to(before, after) {
      is_as_in(before, after, happened, part, before, after)
    } by {
      part_is_old(before, after, happened, part)
    }

    sections_add_up(before, after, happened, before, after)
  }

  if has_all(before, after, happened) {
    prove every part in led_to(before, after) {
      is_as_in(before, after, happened, part, after, before)
    } by {
      part_is_new(before, after, happened, part)
    }

    sections_add_up(before, after, happened, after, before)
  }
}

pub spec fn has_none(before: Version, after: Version, happened: [Change]) -> Bool {
  every change: Change {
    if differs(before, after, change) { not happened.has(change) }
  }
}

// Changes that can't matter may be left out.
pub spec fn has_all(before: Version, after: Version, happened: [Change]) -> Bool {
  every change: Change {
    if differs(before, after, change) and not cannot_matter(before, after, change) {
      happened.has(change)
    }
  }
}

// The changes of the causes that a mixture has, given each cause's changes.
pub spec fn changes_in(causes: [List<Change>], mixture: Int) -> [Change] {
  claim every change: Change {
    result.has(change)
      == any at in 0..causes.size { shapley.contains(mixture, at) and causes[at].has(change) }
  }

  last = causes.last() else return []
  earlier = changes_in(causes[..causes.size - 1], mixture)
  if shapley.contains(mixture, causes.size - 1) { earlier + last } else { earlier }
}

// Whether the change is to the part, or to a fact that one of its rows names in either version.
// What's the same in every mixture is left out.
pub spec fn bears_on(before: Version, after: Version, part: Text, change: Change) -> Bool {
  rows = old_rows(before, after, part) + rows_of(after, part)
  is_mixed = not is_one_sided(before, after, part)
  match change {
    :fact(name) => names_fact(before, after, part, name) and not is_kept(before, after, name)
    :row(owner, name) => owner == part and is_mixed and any row in rows { row.name == name }
    :rename(_, _, _) => false
    :order(owner) => owner == part and is_mixed
  }
}

// These sections and figures read no others, in either version.
pub spec fn read_no_others(before: Version, after: Version, inside: [Text]) -> Bool {
  every reader in inside {
    part_names(before, after).has(reader) and every name in part_names(before, after) {
      if names_amount(before, after, reader, name) { inside.has(name) }
    }
  }
}

// Then they depend on no changes but those that bear on them.
pub proof fn parts_are_independent(
  before: Version,
  after: Version,
  inside: [Text],
  one: [Change],
  other: [Change],
) {
  require read_no_others(before, after, inside)
  require every part in inside {
    every change: Change {
      if bears_on(before, after, part, change) { one.has(change) == other.has(change) }
    }
  }

  (first, second) = (table_after(before, after, one), table_after(before, after, other))
  claim every part in inside {
    first.verdict_of(part) == second.verdict_of(part)
      and first.known().get(part) == second.known().get(part)
  }

  prove every part in inside { first.is_like(second, part) and second.is_like(first, part) } by {
    rows_are_independent(before, after, part, one, other)
  }

  mixtures_read_no_others(before, after, one, inside)
  meaning.amounts_carry_over(first, second, inside)
  meaning.amounts_carry_over(second, first, inside)
}

// Whether one of the part's rows names the fact, in either version.
pub spec fn names_fact(before: Version, after: Version, part: Text, fact: Text) -> Bool {
  any row in rows_of(before, part) + rows_of(after, part) { meaning.names_fact(row, fact) }
}

// Whether one of the part's rows reads what `name` yields, in either version.
pub spec fn names_amount(before: Version, after: Version, part: Text, name: Text) -> Bool {
  any row in rows_of(before, part) + rows_of(after, part) { meaning.names_amount(row, name) }
}

pub spec fn leads_to(route: Route, before: Version, after: Version, name: Text) -> Bool {
  stops = route.names
  stops.size > 0
    and section_names(before, after).has(stops[0])
    and (every at in 1..stops.size { names_amount(before, after, stops[at - 1], stops[at]) })
    and stops[stops.size - 1] == name
}

// It's a section, or one leads to it by the rows of both versions together.
pub spec fn is_led_to(before: Version, after: Version, name: Text) -> Bool {
  opaque

  any route: Route { leads_to(route, before, after, name) }
}

// A row names the fact, in a part that's led to.
pub spec fn is_named(before: Version, after: Version, fact: Text) -> Bool {
  any owner in part_names(before, after) {
    is_led_to(before, after, owner) and names_fact(before, after, owner, fact)
  }
}

pub spec fn cannot_matter(before: Version, after: Version, change: Change) -> Bool {
  match change {
    :fact(name) => is_kept(before, after, name) or not is_named(before, after, name)
    :rename(_, _, _) => true
    :row(owner, _) | :order(owner) => not part_names(before, after).has(owner)
      or not is_led_to(before, after, owner)
      or is_one_sided(before, after, owner)
  }
}

// Whether a cause with these changes counts toward the limit.
pub spec fn counts(before: Version, after: Version, members: [Change]) -> Bool {
  any change in members { not cannot_matter(before, after, change) }
}

// The amount depends on nothing but which changes have happened, and not on those that can't
// matter.
pub proof fn mixtures_agree(before: Version, after: Version, one: [Change], other: [Change]) {
  require every change: Change {
    cannot_matter(before, after, change) or one.has(change) == other.has(change)
  }

  claim amount_after(before, after, one) == amount_after(before, after, other)

  sections_lead_to_no_others(before, after)
  parts_are_independent(before, after, led_to(before, after), one, other)
  sections_are_totaled(before, after, one)
  sections_are_totaled(before, after, other)
}

// Giving an unedited row an unused name changes what the table yields in no mixture, so long as no
// other row of its part is just like it. `renamed` is `after` with that one name changed.
pub proof fn renaming_moves_no_amount(
  before: Version,
  after: Version,
  renamed: Version,
  part: Text,
  row: Row,
  name: Text,
  happened: [Change],
) {
  was = rows_of(before, part)
  now = rows_of(after, part)

  require meaning.has_unique_names(before), meaning.has_unique_names(after)
  require was.has(row), now.has(row)
  require every other in was + now {
    other.name != name and (other == row or not are_alike(other, row))
  }

  require identical(renamed.facts, after.facts), own_sections(renamed) == own_sections(after)
  require own_figures(renamed) == own_figures(after)
  require every other: Text {
    other == part or rows_of(renamed, other) == rows_of(after, other)
  }

  require rows_of(renamed, part)
    == now.map(other => if other == row { Row { ..row, name } } else { other })

  claim amount_after(before, renamed, happened) == amount_after(before, after, happened)

  renaming_keeps_the_facts(before, after, renamed, happened)
  (first, second) = (table_after(before, renamed, happened), table_after(before, after, happened))
  prove every other in part_names(before, after) {
    first.is_like(second, other) and second.is_like(first, other)
  } by {
    if other == part {
      renaming_swaps_two_names(was, now, rows_of(renamed, part), row, name)
      swapping_keeps_the_verdict(before, after, renamed, happened, other, row.name, name)
    } else {
      swapping_keeps_the_verdict(before, after, renamed, happened, other, name, name)
    }
  }

  meaning.amounts_carry_over(first, second, part_names(before, after))
  meaning.amounts_carry_over(second, first, part_names(before, after))
  sections_are_totaled(before, renamed, happened)
  sections_are_totaled(before, after, happened)
}
