// Finds the rows of a section that only got another name.

import ./mixing
import ./rules { Condition, Formula, Row }

// All that there is to a row, besides its name.
data Contents { when: List<Condition>, amount: Formula }

// Returns the new name of each renamed row, by its old one.
pub fn between(was: [Row], now: [Row]) -> Map<Text, Text> {
  proved require was.all_distinct(row => row.name)
  claim every name: Text { result.get(name) == mixing.other_name(was, now, name) }

  added = unmatched_by_contents(now, was)
  var new_names = Map<Text, Text>()
  for contents, old_names in unmatched_by_contents(was, now) {
    candidates = added.get(contents) else continue
    for rank, old_name in old_names {
      if candidates.get(rank) is some(new_name) { new_names[old_name] = new_name }
    }
  }

  new_names
}

// Files the names that `other` lacks under their rows' contents, in order.
fn unmatched_by_contents(own: [Row], other: [Row]) -> Map<Contents, List<Text>> {
  shared = Set.of(other.map(row => row.name))
  var found = Map<Contents, List<Text>>()
  for row in own {
    if shared.has(row.name) { continue }
    found.get_or_insert(Contents { when: row.when, amount: row.amount }, []).push(row.name)
  }

  found
}
