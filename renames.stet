// Finds the rows of a section that only got another name.

import ./mixing
import ./rules { Condition, Formula, Row }

// All that there is to a row, besides its name.
data Contents { when: List<Condition>, amount: Formula }

fn contents_of(row: Row) -> Contents { Contents { when: row.when, amount: row.amount } }

// Returns the new name of each renamed row, by its old one.
pub fn between(was: [Row], now: [Row]) -> Map<Text, Text> {
  proved require was.all_distinct(row => row.name)
  claim every name: Text { result.get(name) == mixing.other_name(was, now, name) }

  added = unmatched_by_contents(now, was)
  removed = unmatched_by_contents(was, now)
  var new_names = Map<Text, Text>()
  for contents, old_names in removed {
    invariant every name: Text {
      is_done = mixing.named(was, name) is some(row) and not _rest.has(contents_of(row))
      new_names.get(name) == if is_done { mixing.other_name(was, now, name) } else { none }
    }

    spec like = Row { name: "", when: contents.when, amount: contents.amount }
    prove old_names == mixing.unmatched(was, now, like)
    prove (added.get(contents) else []) == mixing.unmatched(now, was, like)
    proof mixing.alike_rows_pair_in_order(was, now, like)
    if added.get(contents) is some(candidates) { pair_off(old_names, candidates, edit new_names) }
  }

  new_names
}

// Gives the first old name the first new one, and so on for as long as both last.
fn pair_off(from: [Text], to: [Text], edit new_names: Map<Text, Text>) {
  proved require from.all_distinct(name => name)
  claim every name: Text {
    new_names.get(name) == (to.get(from.find(name) else -1) else (old new_names).get(name))
  }

  for rank in 0..min(from.size, to.size) {
    invariant every name: Text {
      new_names.get(name)
        == (to[..rank].get(from.find(name) else -1) else (old new_names).get(name))
    }

    new_names[from[rank]] = to[rank]
  }
}

// Files the names that `other` lacks under their rows' contents, in order.
fn unmatched_by_contents(own: [Row], other: [Row]) -> Map<Contents, List<Text>> {
  claim every like: Row {
    (result.get(contents_of(like)) else []) == mixing.unmatched(own, other, like)
  }

  shared = Set.of(other.map(row => row.name))
  var found = Map<Contents, List<Text>>()
  for at, row in own {
    invariant every like: Row {
      (found.get(contents_of(like)) else []) == mixing.unmatched(own[..at], other, like)
    }

    prove shared.has(row.name) == mixing.names(other).has(row.name)
    if not shared.has(row.name) { found.get_or_insert(contents_of(row), []).push(row.name) }
  }

  found
}
