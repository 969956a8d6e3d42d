// Facts about the lists and maps that changes are found in.

part of changes

pub proof fn keys_are_listed_once<T: Copy>(map: Map<Text, T>) {
  claim keys_of(map).all_distinct(key => key)
  claim every key: Text { keys_of(map).has(key) == map.has(key) }
  claim every key: Text {
    keys_of(map).count_of(key) == if map.has(key) { 1 } else { 0 }
  }
}

// A name of one kind is looked up among that kind alone.
proof fn one_kind(
  before: Version,
  after: Version,
  was: [Section],
  now: [Section],
  are_figures: Bool,
) {
  require mixing.are_comparable(before, after)
  require was == if are_figures { before.figures } else { before.sections }
  require now == if are_figures { after.figures } else { after.sections }

  old_names = was.map(part => part.name)
  new_names = now.map(part => part.name)
  claim old_names.all_distinct(name => name), new_names.all_distinct(name => name)
  claim every part in was { mixing.rows_of(before, part.name) == part.rows }
  claim every part in now { mixing.rows_of(after, part.name) == part.rows }
  claim every name in old_names { new_names.has(name) or mixing.rows_of(after, name) == [] }
  claim every name in new_names { old_names.has(name) or mixing.rows_of(before, name) == [] }
  claim every name in old_names + new_names {
    mixing.figure_names(before, after).has(name) == are_figures
  }

  mixing.names_are_distinct(before)
  mixing.tables_have_their_parts(before)
  mixing.tables_have_their_parts(after)
  mixing.part_names_are_distinct(before, after)
}

// What a pair holds, in the words that the claims use.
pub proof fn pairs_say_it_all(pairs: Pairs, before: Version, after: Version, name: Text) {
  require are_paired(pairs, before, after)
  claim pairs.has(name) == mixing.part_names(before, after).has(name)
  claim every other: Text {
    mixing.names_fact(before, after, name, other)
      == (pairs.get(name) is some(pair) and pair.inputs.facts.has(other))
  }

  claim every other: Text {
    mixing.names_amount(before, after, name, other)
      == (pairs.get(name) is some(pair) and pair.inputs.amounts.has(other))
  }

  claim if pairs.get(name) is some(pair) {
    pair.is_figure == not mixing.section_names(before, after).has(name)
      and pair.is_one_sided() == mixing.is_one_sided(before, after, name)
  }

  keys_are_listed_once(pairs)
  mixing.tables_have_their_parts(before)
  mixing.tables_have_their_parts(after)
  mixing.part_names_are_distinct(before, after)
  if pairs.get(name) is some(pair) {
    prove pair.before.size == keys_of(pair.before).size
      and pair.after.size == keys_of(pair.after).size
    prove pair.before.size == mixing.rows_of(before, name).size
  }
}

pub proof fn all_are_possible(before: Version, after: Version, part: Text, rows: PartPair) {
  require rows.is_of(before, after, part)
  claim every change: Change {
    if mixing.bears_on(before, after, part, change) { rows.could_have(part, change) }
  }
}

proof fn pairs_have_the_differences(before: Version, after: Version, part: Text, pair: PartPair) {
  require meaning.has_unique_names(before), meaning.has_unique_names(after)
  require pair.is_of(before, after, part)
  claim every change: Change {
    is_own = change is :row(name, _) | :rename(name, _, _) | :order(name) and name == part
    pair.has_change(part, change) == (is_own and mixing.differs(before, after, change))
  } by {
    was = mixing.rows_of(before, part)
    now = mixing.rows_of(after, part)
    if change is :rename(_, from, to) {
      mixing.renames_read_both_ways(was, now)
      keys_are_listed_once(pair.before)
    }
  }
}
