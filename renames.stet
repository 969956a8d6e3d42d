// Finds the rows of a part that only got another name.

import ./mixing
import ./rules { Condition, Formula, Requirement, Row }

// All that there is to a row, besides its name.
data Contents { when: List<Condition>, requires: List<Requirement>, amount: Formula }

fn contents_of(row: Row) -> Contents {
  Contents { when: row.when, requires: row.requires, amount: row.amount }
}

pub spec fn rows_in(by_name: Map<Text, Row>) -> [Row] {
  by_name.entry_list().map(entry => entry.value)
}

spec fn is_by_name(rows: Map<Text, Row>) -> Bool {
  every name, row in rows { row.name == name }
}

// Returns the new name of each renamed row, by its old one.
internal fn between(before: Map<Text, Row>, after: Map<Text, Row>) -> Map<Text, Text> {
  spec was = rows_in(before)
  spec now = rows_in(after)
  proved require is_by_name(before), is_by_name(after)
  claim every name: Text { result.get(name) == mixing.other_name(was, now, name) }

  added = unmatched_by_contents(after, before)
  removed = unmatched_by_contents(before, after)
  prove was.all_distinct(row => row.name)
  var new_names = Map<Text, Text>()
  for contents, old_names in removed {
    invariant every name: Text {
      is_done = mixing.named(was, name) is some(row) and not _rest.has(contents_of(row))
      new_names.get(name) == if is_done { mixing.other_name(was, now, name) } else { none }
    }

    spec like = Row {
      name: "",
      when: contents.when,
      requires: contents.requires,
      amount: contents.amount,
    }

    prove old_names == mixing.unmatched(was, now, like)
    prove (added.get(contents) else []) == mixing.unmatched(now, was, like)
    proof mixing.alike_rows_pair_in_order(was, now, like)
    if added.get(contents) is some(candidates) { pair_off(old_names, candidates, edit new_names) }
  }

  new_names
}

// Gives the first old name the first new one, and so on for as long as both last.
fn pair_off(from: [Text], to: [Text], edit new_names: Map<Text, Text>) {
  proved require from.all_distinct(name => name)
  claim every name: Text {
    new_names.get(name) == (to.get(from.find(name) else -1) else (old new_names).get(name))
  }

  for rank in 0..min(from.size, to.size) {
    invariant every name: Text {
      new_names.get(name)
        == (to[..rank].get(from.find(name) else -1) else (old new_names).get(name))
    }

    new_names[from[rank]] = to[rank]
  }
}

// Files the names that `other` lacks under their rows' contents, in order.
fn unmatched_by_contents(own: Map<Text, Row>, other: Map<Text, Row>) -> Map<Contents, List<Text>> {
  proved require is_by_name(other)
  claim every like: Row {
    (result.get(contents_of(like)) else []) == mixing.unmatched(rows_in(own), rows_in(other), like)
  }

  var found = Map<Contents, List<Text>>()
  for at in 0..own.size {
    invariant every like: Row {
      (found.get(contents_of(like)) else [])
        == mixing.unmatched(rows_in(own)[..at], rows_in(other), like)
    }

    row = own.value_at(at)
    prove rows_in(own)[..at + 1] == rows_in(own)[..at] + [row]
    prove other.has(row.name) == mixing.names(rows_in(other)).has(row.name)
    if not other.has(row.name) { found.get_or_insert(contents_of(row), []).push(row.name) }
  }

  found
}
