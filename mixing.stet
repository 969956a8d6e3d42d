// What differs between two versions, and what a mixture of them yields, said plainly for the claims
// to use. None of this is run, and it calls none of the code that it judges. A `part` is the name
// of a figure or a section. What follows from these definitions is in mixing_laws.stet.

part mixing_laws, proofs/lineups, proofs/mixing, proofs/renaming

import ./changes { Change }
import ./meaning { Facts, Known, Part, Route, Table, Verdict }
import ./rules { Row, Version }
import ./shapley

pub spec fn rows_of(version: Version, part: Text) -> [Row] {
  if meaning.parts_of(version).first_where(found => found.name == part) is some(found) {
    found.rows
  } else {
    []
  }
}

pub spec fn named(rows: [Row], name: Text) -> Row? { rows.first_where(row => row.name == name) }

pub spec fn names(rows: [Row]) -> [Text] {
  claim every name in result { name.size <= Size.max_items() }

  rows.map(row => row.name)
}

// The names that both lists have, in the order that `leading` has them.
pub spec fn in_both(leading: [Text], other: [Text]) -> [Text] {
  leading.filter(name => other.has(name))
}

// The two rows have the same formula, and the same conditions and requirements in the same order.
pub spec fn are_alike(a: Row, b: Row) -> Bool {
  a.when == b.when and a.requires == b.requires and a.amount == b.amount
}

// The names that only `own` has, of the rows that are just like this one.
pub spec fn unmatched(own: [Row], other: [Row], like: Row) -> [Text] {
  names(own.filter(row => not names(other).has(row.name) and are_alike(row, like)))
}

// What the other version calls a renamed row. Of the rows that are alike and that only one version
// has, the first in one is the first in the other, and so on.
pub spec fn other_name(own: [Row], other: [Row], name: Text) -> Text? {
  opaque

  row = try named(own, name)
  rank = try unmatched(own, other, row).find(name)
  unmatched(other, own, row).get(rank)
}

pub spec fn with_new_names(was: [Row], now: [Row]) -> [Row] {
  was.map(row => Row { ..row, name: other_name(was, now, row.name) else row.name })
}

// A part's old rows. A renamed one goes by its new name, and so both versions have it.
pub spec fn old_rows(before: Version, after: Version, part: Text) -> [Row] {
  with_new_names(rows_of(before, part), rows_of(after, part))
}

pub spec fn differs(before: Version, after: Version, change: Change) -> Bool {
  match change {
    :fact(name) => before.facts.get(name) != after.facts.get(name)
    :row(part, name) =>
      named(old_rows(before, after, part), name) != named(rows_of(after, part), name)
    :rename(part, from, to) => other_name(rows_of(before, part), rows_of(after, part), from) == to
    :order(part) => {
      was = names(old_rows(before, after, part))
      now = names(rows_of(after, part))
      in_both(was, now) != in_both(now, was)
    }
  }
}

pub spec fn own_sections(version: Version) -> [Text] {
  version.sections.map(section => section.name)
}

pub spec fn own_figures(version: Version) -> [Text] { version.figures.map(figure => figure.name) }

// The old names, and then those that are new.
pub spec fn united(was: [Text], now: [Text]) -> [Text] {
  was + now.filter(name => not was.has(name))
}

pub spec fn section_names(before: Version, after: Version) -> [Text] {
  united(own_sections(before), own_sections(after))
}

pub spec fn figure_names(before: Version, after: Version) -> [Text] {
  united(own_figures(before), own_figures(after))
}

pub spec fn part_names(before: Version, after: Version) -> [Text] {
  figure_names(before, after) + section_names(before, after)
}

// The name is a section's in one version, and a figure's in the other.
pub spec fn changes_kind(before: Version, after: Version, name: Text) -> Bool {
  (own_sections(before).has(name) and own_figures(after).has(name))
    or (own_figures(before).has(name) and own_sections(after).has(name))
}

pub spec fn are_comparable(before: Version, after: Version) -> Bool {
  meaning.has_unique_names(before)
    and meaning.has_unique_names(after)
    and every name: Text { not changes_kind(before, after, name) }
}

// A figure that lacks rows in one version has the other's in every mixture.
pub spec fn is_one_sided(before: Version, after: Version, name: Text) -> Bool {
  figure_names(before, after).has(name)
    and (rows_of(before, name).size == 0 or rows_of(after, name).size == 0)
}

// A fact that only one version has is kept, and so given in every mixture, unless working out the
// other version comes to a `given` or `missing` check on it.
pub spec fn is_kept(before: Version, after: Version, fact: Text) -> Bool {
  before.facts.has(fact) != after.facts.has(fact)
    and not comes_to_a_check(if before.facts.has(fact) { after } else { before }, fact)
}

pub spec fn comes_to_a_check(version: Version, fact: Text) -> Bool {
  opaque

  meaning.table_of(version).comes_to_a_check(fact)
}

// The order in which a mixture tries a part's rows, given their names in each version.
pub spec fn lineup(was: [Text], now: [Text], is_reordered: Bool) -> [Text] {
  common = if is_reordered { in_both(now, was) } else { in_both(was, now) }
  woven(common, common.size, was, now)
}

// The first `count` common rows, with the added rows and then the removed ones in each gap around
// them.
pub spec fn woven(common: [Text], count: Int, was: [Text], now: [Text]) -> [Text] {
  decreases count

  in_gap = fillers(now, common, count) + fillers(was, common, count)
  last = common.get(count - 1) else return in_gap
  woven(common, count - 1, was, now) + [last] + in_gap
}

// The names that aren't common, and that go in this gap. Gap 0 is before the first common name.
pub spec fn fillers(own: [Text], common: [Text], gap: Int) -> [Text] {
  claim every name in result { own.has(name) and not common.has(name) }

  last = own.last() else return []
  above = own[..own.size - 1]
  belongs = not common.has(last) and gap_below(above, common) == gap
  fillers(above, common, gap) + if belongs { [last] } else { [] }
}

// The first gap that comes after all of these names.
pub spec fn gap_below(above: [Text], common: [Text]) -> Int {
  (common.find_last_where(name => above.has(name)) else -1) + 1
}

// What the table yields once just these changes have happened, or none if it yields no amount.
pub spec fn amount_after(before: Version, after: Version, happened: [Change]) -> Int? {
  table_after(before, after, happened).amount()
}

pub spec fn table_after(before: Version, after: Version, happened: [Change]) -> Table {
  opaque

  claim identical(result.facts, facts_after(before, after, happened))
  claim result.names() == part_names(before, after)
  claim result.sections.map(part => part.name) == section_names(before, after)
  claim every name: Text {
    result.is_figure(name) == figure_names(before, after).has(name)
  }

  claim every name in part_names(before, after) {
    result.rows_of(name) == mixed_rows(before, after, happened, name)
  }

  Table {
    facts: facts_after(before, after, happened),
    figures: figure_names(before, after).map(name => part_after(before, after, happened, name)),
    sections: section_names(before, after).map(name => part_after(before, after, happened, name)),
  }
}

spec fn part_after(before: Version, after: Version, happened: [Change], name: Text) -> Part {
  Part { name, rows: mixed_rows(before, after, happened, name) }
}

// A proof's text has no limit on its size, but a change's has.
pub spec fn is_edited(happened: [Change], part: Text, row: Text) -> Bool {
  max(part.size, row.size) <= Size.max_items() and happened.has(:row(part, row))
}

pub spec fn has_new_order(happened: [Change], part: Text) -> Bool {
  part.size <= Size.max_items() and happened.has(:order(part))
}

pub spec fn mixed_rows(before: Version, after: Version, happened: [Change], part: Text) -> [Row] {
  order = lineup_of(before, after, part, has_new_order(happened, part))
  rows_after(before, after, happened, part, order)
}

pub spec fn lineup_of(before: Version, after: Version, part: Text, is_reordered: Bool) -> [Text] {
  lineup(names(old_rows(before, after, part)), names(rows_of(after, part)), is_reordered)
}

// A fact that only one version has can always be read, whether or not it's given.
pub spec fn facts_after(before: Version, after: Version, happened: [Change]) -> Facts {
  opaque

  claim every name: Text {
    (was, now) = (before.facts.get(name), after.facts.get(name))
    result.get(name) == if happened.has(:fact(name)) { now else was } else { was else now }
  }

  claim every name: Text {
    result.is_given(name) == is_given(before, after, happened, name)
  }

  (was, now) = (SpecMap.of(before.facts), SpecMap.of(after.facts))
  values = now.union(was).union(now.filter((name, _) => happened.has(:fact(name))))
  Facts { values, withheld: withheld(before, after, happened) }
}

spec fn withheld(before: Version, after: Version, happened: [Change]) -> [Text] {
  all = SpecMap.of(before.facts).keys() + SpecMap.of(after.facts).keys()
  all.filter(name => not is_given(before, after, happened, name))
}

// Whether a `given` check finds the fact in a mixture.
pub spec fn is_given(before: Version, after: Version, happened: [Change], fact: Text) -> Bool {
  is_kept(before, after, fact)
    or if happened.has(:fact(fact)) { after.facts.has(fact) } else { before.facts.has(fact) }
}

// The rows with these names, leaving out those that have been removed or are yet to be added.
pub spec fn rows_after(
  before: Version,
  after: Version,
  happened: [Change],
  part: Text,
  order: [Text],
) -> [Row] {
  last = order.last() else return []
  earlier = rows_after(before, after, happened, part, order[..order.size - 1])
  if row_after(before, after, happened, part, last) is some(row) {
    earlier + [row]
  } else {
    earlier
  }
}

pub spec fn row_after(
  before: Version,
  after: Version,
  happened: [Change],
  part: Text,
  name: Text,
) -> Row? {
  is_new = if is_one_sided(before, after, part) {
    rows_of(before, part).size == 0
  } else {
    is_edited(happened, part, name)
  }

  if is_new {
    named(rows_of(after, part), name)
  } else {
    named(old_rows(before, after, part), name)
  }
}

// The changes of the causes that a mixture has, given each cause's changes.
pub spec fn changes_in(causes: [List<Change>], mixture: Int) -> [Change] {
  claim every change: Change {
    result.has(change)
      == any at in 0..causes.size { shapley.contains(mixture, at) and causes[at].has(change) }
  }

  last = causes.last() else return []
  earlier = changes_in(causes[..causes.size - 1], mixture)
  if shapley.contains(mixture, causes.size - 1) { earlier + last } else { earlier }
}

// Whether one of the part's rows names the fact, in either version.
pub spec fn names_fact(before: Version, after: Version, part: Text, fact: Text) -> Bool {
  any row in rows_of(before, part) + rows_of(after, part) { meaning.names_fact(row, fact) }
}

// Whether one of the part's rows reads what `name` yields, in either version.
pub spec fn names_amount(before: Version, after: Version, part: Text, name: Text) -> Bool {
  any row in rows_of(before, part) + rows_of(after, part) { meaning.names_amount(row, name) }
}

pub spec fn leads_to(route: Route, before: Version, after: Version, name: Text) -> Bool {
  stops = route.names
  stops.size > 0
    and section_names(before, after).has(stops[0])
    and (every at in 1..stops.size { names_amount(before, after, stops[at - 1], stops[at]) })
    and stops[stops.size - 1] == name
}

// It's a section, or one leads to it by the rows of both versions together.
pub spec fn is_led_to(before: Version, after: Version, name: Text) -> Bool {
  opaque

  any route: Route { leads_to(route, before, after, name) }
}

// A row names the fact, in a part that's led to.
pub spec fn is_named(before: Version, after: Version, fact: Text) -> Bool {
  any owner in part_names(before, after) {
    is_led_to(before, after, owner) and names_fact(before, after, owner, fact)
  }
}

pub spec fn cannot_matter(before: Version, after: Version, change: Change) -> Bool {
  match change {
    :fact(name) => is_kept(before, after, name) or not is_named(before, after, name)
    :rename(_, _, _) => true
    :row(owner, _) | :order(owner) => not part_names(before, after).has(owner)
      or not is_led_to(before, after, owner)
      or is_one_sided(before, after, owner)
  }
}

// Whether a cause with these changes counts toward the limit.
pub spec fn counts(before: Version, after: Version, members: [Change]) -> Bool {
  any change in members { not cannot_matter(before, after, change) }
}
