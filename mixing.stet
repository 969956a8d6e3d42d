// What differs between two versions, said plainly for the claims to use. None of this is run, and
// it calls none of the code that it judges.

part proofs/lineups

import ./changes { Change }
import ./rules { Row, Version }

pub spec fn rows_of(version: Version, section: Text) -> [Row] {
  if version.sections.first_where(found => found.name == section) is some(found) {
    found.rows
  } else {
    []
  }
}

pub spec fn named(rows: [Row], name: Text) -> Row? { rows.first_where(row => row.name == name) }

pub spec fn names(rows: [Row]) -> [Text] { rows.map(row => row.name) }

// The names that both lists have, in the order that `leading` has them.
pub spec fn kept(leading: [Text], other: [Text]) -> [Text] {
  leading.filter(name => other.has(name))
}

pub spec fn differs(before: Version, after: Version, change: Change) -> Bool {
  match change {
    :fact(name) => before.facts.get(name) != after.facts.get(name)
    :row(section, name) =>
      named(rows_of(before, section), name) != named(rows_of(after, section), name)
    :order(section) => {
      was = names(rows_of(before, section))
      now = names(rows_of(after, section))
      kept(was, now) != kept(now, was)
    }
  }
}

pub spec fn own_sections(version: Version) -> [Text] {
  version.sections.map(section => section.name)
}

pub spec fn section_names(before: Version, after: Version) -> [Text] {
  own_sections(before) + own_sections(after).filter(name => not own_sections(before).has(name))
}

// The order in which a mixture tries a section's rows, given their names in each version.
pub spec fn lineup(was: [Text], now: [Text], is_reordered: Bool) -> [Text] {
  woven(if is_reordered { kept(now, was) } else { kept(was, now) }, was, now)
}

// These kept rows, each followed by its added rows and then its removed ones.
pub spec fn woven(leaders: [Text], was: [Text], now: [Text]) -> [Text] {
  last = leaders.last() else return followers(now, was, none) + followers(was, now, none)
  woven(leaders[..leaders.size - 1], was, now)
    + [last]
    + followers(now, was, last)
    + followers(was, now, last)
}

// The names that `other` lacks, and that have `leader` as the last kept name above them.
pub spec fn followers(own: [Text], other: [Text], leader: Text?) -> [Text] {
  claim every name in result { own.has(name) and not other.has(name) }

  last = own.last() else return []
  above = own[..own.size - 1]
  follows = not other.has(last) and kept(above, other).last() == leader
  followers(above, other, leader) + if follows { [last] } else { [] }
}

// Whatever is done with added and removed rows, each version's own rows are all there, in its
// order.
pub proof fn lineups_keep_each_order(was: [Text], now: [Text]) {
  require was.all_distinct(name => name), now.all_distinct(name => name)
  claim kept(lineup(was, now, false), was) == was
  claim kept(lineup(was, now, true), now) == now

  weaving_keeps_both(kept(was, now), was, now)
  weaving_keeps_both(kept(now, was), was, now)
  rebuilding_restores(was, now)
  rebuilding_restores(now, was)
}
