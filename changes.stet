// Finds what differs between two versions.

import ./rules { Row, Version }

pub type Change =
  | fact(Text)       // The fact with this name was changed, added or removed.
  | row(Text, Text)  // In this section, the row with this name was edited, added or removed.
  | order(Text)      // In this section, the rows that both versions have were reordered.

Change is Shown {
  fn text(self) -> Text {
    match self {
      :fact(name) => "fact '{name}'"
      :row(section, name) => "row '{name}' of '{section}'"
      :order(section) => "order of '{section}'"
    }
  }
}

// A section's rows in each version, by name and in order. A version that lacks it has no rows.
pub data SectionPair { before: Map<Text, Row> = Map(), after: Map<Text, Row> = Map() }

// Lists the changed facts, and then each section's changes. The names in each version have to be
// unique, which `Version.amount` checks.
pub fn between(before: Version, after: Version) -> List<Change> {
  var found = differing_keys(before.facts, after.facts).map(name => Change.fact(name))
  for section, pair in paired_sections(before, after) {
    for row in differing_keys(pair.before, pair.after) { found.push(:row(section, row)) }
    if shared_keys(pair.before, pair.after) != shared_keys(pair.after, pair.before) {
      found.push(:order(section))
    }
  }

  found
}

pub fn paired_sections(before: Version, after: Version) -> Map<Text, SectionPair> {
  var pairs = Map<Text, SectionPair>()
  for section in before.sections {
    pairs.get_or_insert(section.name, SectionPair {}).before = by_name(section.rows)
  }

  for section in after.sections {
    pairs.get_or_insert(section.name, SectionPair {}).after = by_name(section.rows)
  }

  pairs
}

fn by_name(rows: [Row]) -> Map<Text, Row> { Map.of(rows, row => (row.name, row)) }

fn differing_keys<T: Equal + Owned>(before: Map<Text, T>, after: Map<Text, T>) -> List<Text> {
  before.keys().filter(key => before.get(key) != after.get(key))
    + after.keys().filter(key => not before.has(key))
}

// Returns the names that both have, in the order that `leading` has them.
fn shared_keys(leading: Map<Text, Row>, other: Map<Text, Row>) -> List<Text> {
  leading.keys().filter(name => other.has(name))
}

// Returns the names of the rows of both versions, in the order that a mixture tries them.
//
// The rows that both versions have go in their old order or their new one. Any other row follows
// the shared row that it follows in its own version, and where an added row and a removed one
// compete for a place, the added one goes first.
pub fn SectionPair.lineup(self, is_reordered: Bool) -> List<Text> {
  var followers = Map<Text?, List<Text>>()
  add_followers(edit followers, @after, @before)
  add_followers(edit followers, @before, @after)

  var names = followers.swap_remove(none) else List<Text>()
  common = if is_reordered { shared_keys(@after, @before) } else { shared_keys(@before, @after) }
  for name in common {
    names.push(name)
    if followers.get(name) is some(following) { names.extend(following) }
  }

  names
}

// Files each row that `other` lacks under the last shared row above it, or under none.
fn add_followers(
  edit followers: Map<Text?, List<Text>>,
  rows: Map<Text, Row>,
  other: Map<Text, Row>,
) {
  var leader: Text? = none
  for name, _ in rows {
    if other.has(name) { leader = name } else { followers.get_or_insert(leader, []).push(name) }
  }
}
