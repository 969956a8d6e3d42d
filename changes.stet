// Finds what differs between two versions.

part proofs/changes

import ./inputs { Inputs }
import ./meaning
import ./mixing
import ./renames
import ./rules { Row, Section, Version }
import ./versions

// A part is a figure or a section.
pub type Change =
  | fact(Text)  // The fact with this name was changed, added or removed.
  | row(Text, Text)  // In this part, the row with this name was edited, added or removed.
  | rename(Text, Text, Text)  // In this part, an unedited row went from one name to another.
  | order(Text)  // In this part, the rows of both versions, renamed or not, were reordered.

Change is Shown {
  fn text(self) -> Text {
    match self {
      :fact(name) => "fact '{name}'"
      :row(part, name) => "row '{name}' of '{part}'"
      :rename(part, from, to) => "row '{from}' of '{part}' renamed '{to}'"
      :order(part) => "order of '{part}'"
    }
  }
}

// A part's rows in each version, by name and in order. A version that lacks it has no rows. A
// renamed row has its new name in both.
pub data PartPair {
  is_figure: Bool,
  before: Map<Text, Row>,
  after: Map<Text, Row>,
  old_names: Map<Text, Text>,  // Of the renamed rows, by their new names.
  inputs: Inputs,              // What the rows of either version might read.
}

// Each figure of either version, and then each section.
pub type Pairs = Map<Text, PartPair>

pub spec fn are_paired(pairs: Pairs, before: Version, after: Version) -> Bool {
  mixing.are_comparable(before, after)
    and keys_of(pairs) == mixing.part_names(before, after)
    and every name, pair in pairs { pair.is_of(before, after, name) }
}

pub spec fn keys_of<T: Copy>(map: Map<Text, T>) -> [Text] {
  map.entry_list().map(entry => entry.key)
}

// The map has just these rows, in this order.
pub spec fn is_index_of(map: Map<Text, Row>, rows: [Row]) -> Bool {
  keys_of(map) == mixing.names(rows)
    and every name: Text { map.get(name) == mixing.named(rows, name) }
}

pub spec fn PartPair.is_of(self, before: Version, after: Version, part: Text) -> Bool {
  @is_figure == mixing.figure_names(before, after).has(part)
    and @has_rows(mixing.rows_of(before, part), mixing.rows_of(after, part))
}

spec fn PartPair.has_rows(self, was: [Row], now: [Row]) -> Bool {
  is_index_of(@before, mixing.with_new_names(was, now))
    and is_index_of(@after, now)
    and are_inputs_of(@inputs, was + now)
    and every name: Text { @old_names.get(name) == mixing.other_name(now, was, name) }
}

spec fn are_inputs_of(inputs: Inputs, rows: [Row]) -> Bool {
  (every name: Text {
    inputs.facts.has(name) == any row in rows { meaning.names_fact(row, name) }
  })
    and every name: Text {
      inputs.amounts.has(name) == any row in rows { meaning.names_amount(row, name) }
    }
}

fn PartPair.new(was: [Row], now: [Row], is_figure: Bool = false) -> PartPair {
  proved require was.all_distinct(row => row.name), now.all_distinct(row => row.name)
  claim result.has_rows(was, now) and result.is_figure == is_figure

  var before = by_name(was)
  after = by_name(now)
  new_names = renames.between(before, after)
  proof mixing.new_names_are_distinct(was, now)
  proof mixing.renames_read_both_ways(was, now)
  if new_names.is_empty() {
    prove was == mixing.with_new_names(was, now)
  } else {
    renamed = was.map(row => Row { ..row, name: new_names.get(row.name) else row.name })
    prove renamed == mixing.with_new_names(was, now)
    before = by_name(renamed)
  }

  old_names = Map.of(new_names.entry_list(), entry => (entry.value, entry.key))
  var inputs = Inputs {}
  inputs.add_rows(was)
  inputs.add_rows(now)
  PartPair { is_figure, before, after, old_names, inputs }
}

// A figure that lacks rows in one version has the other's in every mixture, since it would have no
// amount without them.
pub fn PartPair.is_one_sided(self) -> Bool {
  @is_figure and (@before.is_empty() or @after.is_empty())
}

// Returns a name that's a section's in one version and a figure's in the other, if there is one.
pub fn first_to_change_kind(before: Version, after: Version) -> Text? {
  claim if result is some(name) {
    mixing.changes_kind(before, after, name)
  } else {
    every name: Text { not mixing.changes_kind(before, after, name) }
  }

  first_shared(before.figures, after.sections) else first_shared(before.sections, after.figures)
}

fn first_shared(own: [Section], others: [Section]) -> Text? {
  spec ours = own.map(part => part.name)
  spec theirs = others.map(part => part.name)
  claim if result is some(name) {
    ours.has(name) and theirs.has(name)
  } else {
    every name in ours { not theirs.has(name) }
  }

  if own.is_empty() { return none }
  taken = Set.of(versions.names_of(others))
  own.first_where(part => taken.has(part.name))?.name
}

// Lists the changed facts, then each figure's changes and then each section's.
internal fn between(before: Version, after: Version, pairs: Pairs) -> List<Change> {
  proved require are_paired(pairs, before, after)
  claim every change: Change {
    result.count_of(change) == if mixing.differs(before, after, change) { 1 } else { 0 }
  }

  facts = differing_keys(before.facts, after.facts)
  var found = facts.map(name => Change.fact(name))
  prove every change: Change {
    found.count_of(change) == if change is :fact(name) { facts.count_of(name) } else { 0 }
  }

  proof keys_are_listed_once(pairs)
  proof mixing.tables_have_their_parts(before)
  proof mixing.tables_have_their_parts(after)
  prove every name: Text {
    pairs.has(name) or (mixing.rows_of(before, name) == [] and mixing.rows_of(after, name) == [])
  }

  prove every change: Change {
    if change is :row(name, _) | :rename(name, _, _) | :order(name) {
      pairs.has(name) or not mixing.differs(before, after, change)
    }
  }

  for part, pair in pairs {
    invariant every change: Change {
      is_done = match change {
        :fact(_) => true
        :row(name, _) | :rename(name, _, _) | :order(name) => not _rest.has(name)
      }

      found.count_of(change)
        == if is_done and mixing.differs(before, after, change) { 1 } else { 0 }
    }

    proof pairs_have_the_differences(before, after, part, pair)
    found.append(pair.changes(part))
  }

  found
}

spec fn PartPair.has_change(self, part: Text, change: Change) -> Bool {
  match change {
    :fact(_) => false
    :row(name, row) => name == part and @before.get(row) != @after.get(row)
    :rename(name, from, to) => name == part and @before.has(to) and @old_names.get(to) == from
    :order(name) => name == part
      and mixing.in_both(keys_of(@before), keys_of(@after))
        != mixing.in_both(keys_of(@after), keys_of(@before))
  }
}

fn PartPair.changes(self, part: Text) -> List<Change> {
  claim every change: Change {
    result.count_of(change) == if @has_change(part, change) { 1 } else { 0 }
  }

  var found = List<Change>()
  for name, row in @before {
    invariant every change: Change {
      is_listed = match change {
        :fact(_) | :order(_) => false
        :row(owner, done) => owner == part
          and @before.has(done)
          and not _rest.has(done)
          and @before.get(done) != @after.get(done)
        :rename(owner, from, done) => owner == part
          and @before.has(done)
          and not _rest.has(done)
          and @old_names.get(done) == from
      }

      found.count_of(change) == if is_listed { 1 } else { 0 }
    }

    if @old_names.get(name) is some(old_name) { found.push(:rename(part, old_name, name)) }
    if @after.get(name) != row { found.push(:row(part, name)) }
  }

  proof keys_are_listed_once(@after)
  added = @after.keys().filter(name => not @before.has(name))
  prove every name: Text {
    added.count_of(name) == if @after.has(name) and not @before.has(name) { 1 } else { 0 }
  }

  additions = added.map(name => Change.row(part, name))
  prove every change: Change {
    additions.count_of(change)
      == if change is :row(owner, name) and owner == part { added.count_of(name) } else { 0 }
  }

  found.append(additions)
  if keys_in_both(@before, @after) != keys_in_both(@after, @before) { found.push(:order(part)) }
  found
}

internal fn paired(before: Version, after: Version) -> Pairs {
  proved require mixing.are_comparable(before, after)
  claim are_paired(result, before, after)

  var pairs = Map<Text, PartPair>()
  proof mixing.part_names_are_distinct(before, after)
  add_pairs(before, after, edit pairs, are_figures: true)
  add_pairs(before, after, edit pairs, are_figures: false)
  pairs
}

// Adds the figures, or else the sections.
fn add_pairs(before: Version, after: Version, edit pairs: Pairs, are_figures: Bool) {
  spec added = if are_figures {
    mixing.figure_names(before, after)
  } else {
    mixing.section_names(before, after)
  }

  proved require mixing.are_comparable(before, after)
  proved require every name, pair in pairs {
    pair.is_of(before, after, name) and not added.has(name)
  }

  claim keys_of(pairs) == keys_of(old pairs) + added
  claim every name, pair in pairs { pair.is_of(before, after, name) }

  was: [Section] = if are_figures { before.figures } else { before.sections }
  now: [Section] = if are_figures { after.figures } else { after.sections }
  spec old_names = was.map(part => part.name)
  spec new_names = now.map(part => part.name)
  proof one_kind(before, after, was, now, are_figures)

  new_places = Map.of(List.filled_by(now.size, at => at), at => (now[at].name, at))
  prove every name in old_names {
    mixing.rows_of(after, name) == if new_places.get(name) is some(at) { now[at].rows } else { [] }
  }

  for done, part in was {
    invariant keys_of(pairs) == keys_of(old pairs) + old_names[..done]
    invariant every name, pair in pairs { pair.is_of(before, after, name) }

    prove added.has(part.name) and not pairs.has(part.name)
    rows: [Row] = if new_places.get(part.name) is some(at) { now[at].rows } else { [] }
    prove rows == mixing.rows_of(after, part.name)
    proof mixing.rows_have_unique_names(before, part.name)
    proof mixing.rows_have_unique_names(after, part.name)
    pairs[part.name] = PartPair(part.rows, rows, are_figures)
  }

  for done, part in now {
    invariant keys_of(pairs)
      == keys_of(old pairs) + old_names + new_names[..done].filter(name => not old_names.has(name))
    invariant every name, pair in pairs { pair.is_of(before, after, name) }

    prove added.has(part.name) and pairs.has(part.name) == old_names.has(part.name)
    proof mixing.rows_have_unique_names(after, part.name)
    if not pairs.has(part.name) { pairs[part.name] = PartPair([], part.rows, are_figures) }
  }
}

fn by_name(rows: [Row]) -> Map<Text, Row> {
  claim if rows.all_distinct(row => row.name) {
    is_index_of(result, rows) and renames.rows_in(result) == rows
  }

  Map.of(rows, row => (row.name, row))
}

fn differing_keys<T: Equal + Owned + Copy>(
  before: Map<Text, T>,
  after: Map<Text, T>,
) -> List<Text> {
  claim every key: Text {
    result.count_of(key) == if before.get(key) != after.get(key) { 1 } else { 0 }
  }

  proof keys_are_listed_once(before)
  proof keys_are_listed_once(after)
  before.keys().filter(key => before.get(key) != after.get(key))
    + after.keys().filter(key => not before.has(key))
}

// Returns the names that both have, in the order that `leading` has them.
fn keys_in_both(leading: Map<Text, Row>, other: Map<Text, Row>) -> List<Text> {
  claim result == mixing.in_both(keys_of(leading), keys_of(other))

  leading.keys().filter(name => other.has(name))
}

// Returns the names of the rows of both versions, in the order that a mixture tries them.
//
// The rows that both versions have go in their old order or their new one. Any other row goes in
// the first gap between those that's below all the rows above it in its own version. Where an added
// row and a removed one compete for a gap, the added one goes first.
pub fn PartPair.lineup(self, is_reordered: Bool) -> List<Text> {
  spec was = keys_of(@before)
  spec now = keys_of(@after)
  claim result == mixing.lineup(was, now, is_reordered)

  common = if is_reordered { keys_in_both(@after, @before) } else { keys_in_both(@before, @after) }
  proof keys_are_listed_once(@before)
  proof keys_are_listed_once(@after)
  added = fillers_by_gap(@after.keys(), common)
  removed = fillers_by_gap(@before.keys(), common)

  var names = added[0] + removed[0]
  for at, name in common {
    invariant names == mixing.woven(common, at, was, now)

    names.push(name)
    names.extend(added[at + 1])
    names.extend(removed[at + 1])
  }

  names
}

// Files each of a version's own rows under the number of `common` rows that have to come before it.
fn fillers_by_gap(own: [Text], common: [Text]) -> List<List<Text>> {
  proved require common.all_distinct(name => name)
  claim result.size == common.size + 1
  claim every gap, names in result { names == mixing.fillers(own, common, gap) }

  places = Map.of(List.filled_by(common.size, place => place), place => (common[place], place))
  prove every place, name in common { places.get(name) == place }
  var fillers = List.filled(common.size + 1, List<Text>()), gap = 0
  for at, name in own {
    invariant gap == mixing.gap_below(own[..at], common)
    invariant every other, names in fillers { names == mixing.fillers(own[..at], common, other) }

    proof mixing.one_more_above(own, at, common)
    match places.get(name) {
      some(place) => gap = max(gap, place + 1)
      none => fillers[gap].push(name)
    }
  }

  fillers
}

// Lists the changes that could affect the part directly: to its rows, their order and the facts
// that they name.
pub fn PartPair.possible_changes(self, part: Text) -> List<Change> {
  claim every change: Change {
    if @could_have(part, change) { result.has(change) }
  }

  @inputs.facts.keys().map(fact => Change.fact(fact))
    + (@before.keys() + @after.keys()).map(row => Change.row(part, row))
    + [Change.order(part)]
}

pub spec fn PartPair.could_have(self, part: Text, change: Change) -> Bool {
  match change {
    :fact(name) => @inputs.facts.has(name)
    :row(owner, name) => owner == part and (@before.has(name) or @after.has(name))
    :rename(_, _, _) => false
    :order(owner) => owner == part
  }
}
