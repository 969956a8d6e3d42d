// What differs between two versions, said plainly for the claims to use. None of this is run, and
// it calls none of the code that it judges.

import ./changes { Change }
import ./rules { Row, Version }

pub spec fn rows_of(version: Version, section: Text) -> [Row] {
  if version.sections.first_where(found => found.name == section) is some(found) {
    found.rows
  } else {
    []
  }
}

pub spec fn named(rows: [Row], name: Text) -> Row? { rows.first_where(row => row.name == name) }

pub spec fn names(rows: [Row]) -> [Text] { rows.map(row => row.name) }

// The names that both lists have, in the order that `leading` has them.
pub spec fn kept(leading: [Text], other: [Text]) -> [Text] {
  leading.filter(name => other.has(name))
}

pub spec fn differs(before: Version, after: Version, change: Change) -> Bool {
  match change {
    :fact(name) => before.facts.get(name) != after.facts.get(name)
    :row(section, name) =>
      named(rows_of(before, section), name) != named(rows_of(after, section), name)
    :order(section) => {
      was = names(rows_of(before, section))
      now = names(rows_of(after, section))
      kept(was, now) != kept(now, was)
    }
  }
}

pub spec fn own_sections(version: Version) -> [Text] {
  version.sections.map(section => section.name)
}

pub spec fn section_names(before: Version, after: Version) -> [Text] {
  own_sections(before) + own_sections(after).filter(name => not own_sections(before).has(name))
}
