// The laws that every mixture obeys, given the definitions in mixing.stet. None of this is run, and
// the lemmas that it rests on are in proofs/.

part of mixing

// Whatever is done with added and removed rows, each version's own rows are all there, in its
// order.
pub proof fn lineups_keep_each_order(was: [Text], now: [Text]) {
  require was.all_distinct(name => name), now.all_distinct(name => name)
  claim in_both(lineup(was, now, false), was) == was
  claim in_both(lineup(was, now, true), now) == now

  weaving_keeps_both(in_both(was, now), in_both(was, now).size, was, now)
  weaving_keeps_both(in_both(now, was), in_both(now, was).size, was, now)
  rebuilding_restores(was, now, was.size)
  rebuilding_restores(now, was, now.size)  // The new order holds for the same reason as the old.
}

// No mixture tries an added or removed row before one that's above it in its own version. So a row
// that's held out of use by another can't slip past it.
pub proof fn no_row_overtakes(was: [Text], now: [Text], is_reordered: Bool) {
  require was.all_distinct(name => name), now.all_distinct(name => name)
  claim stay_below(lineup(was, now, is_reordered), now, was)
  claim stay_below(lineup(was, now, is_reordered), was, now)

  common = if is_reordered { in_both(now, was) } else { in_both(was, now) }
  weaving_keeps_below(common, common.size, was, now)
}

// In this order, each name that `other` lacks comes after all the names that are above it in `own`.
spec fn stay_below(order: [Text], own: [Text], other: [Text]) -> Bool {
  every at, name in own {
    every place, placed in order {
      if placed == name and not other.has(name) {
        every above in own[..at] { order[..place].has(above) }
      }
    }
  }
}

// A mixture makes up no value, and has each fact that both versions have as its change says. It
// only has no value to read if neither version has one.
pub proof fn mixtures_have_their_facts(
  before: Version,
  after: Version,
  happened: [Change],
  fact: Text,
) {
  (was, now) = (before.facts.get(fact), after.facts.get(fact))
  facts = table_after(before, after, happened).facts
  mixed = facts.get(fact)
  claim mixed == was or mixed == now
  claim if (was is none) == (now is none) {
    mixed == if happened.has(:fact(fact)) { now } else { was }
  }

  claim if mixed is none { was is none and now is none }
  claim if mixed is not none and not facts.is_given(fact) {
    was is none and comes_to_a_check(before, fact) or now is none and comes_to_a_check(after, fact)
  }
}

// Whether a fact that only one version has can matter is up to the version that lacks it.
pub proof fn facts_count_if_they_are_checked(before: Version, after: Version, fact: Text) {
  require before.facts.has(fact) != after.facts.has(fact)

  lacking = if before.facts.has(fact) { after } else { before }
  claim counts(before, after, [:fact(fact)]) == comes_to_a_check(lacking, fact)

  checked_facts_are_named(before, after, lacking, fact)
}

// The mixture with none of the changes is the old version, and the one with all of them is the new.
// A mixture can read more names than a version, so it may have an amount where that has none.
pub proof fn mixtures_run_from_old_to_new(before: Version, after: Version, happened: [Change]) {
  require are_comparable(before, after)
  claim if has_none(before, after, happened) and meaning.amount(before) is some(amount) {
    amount_after(before, after, happened) == amount
  }

  claim if has_all(before, after, happened) and meaning.amount(after) is some(amount) {
    amount_after(before, after, happened) == amount
  }

  if has_none(before, after, happened) {
    prove every part in led_to(before, after) {
      is_as_in(before, after, happened, part, before, after)
    } by {
      part_is_old(before, after, happened, part)
    }

    sections_add_up(before, after, happened, before, after)
  }

  if has_all(before, after, happened) {
    prove every part in led_to(before, after) {
      is_as_in(before, after, happened, part, after, before)
    } by {
      part_is_new(before, after, happened, part)
    }

    sections_add_up(before, after, happened, after, before)
  }
}

pub spec fn has_none(before: Version, after: Version, happened: [Change]) -> Bool {
  every change: Change {
    if differs(before, after, change) { not happened.has(change) }
  }
}

// Changes that can't matter may be left out.
pub spec fn has_all(before: Version, after: Version, happened: [Change]) -> Bool {
  every change: Change {
    if differs(before, after, change) and not cannot_matter(before, after, change) {
      happened.has(change)
    }
  }
}

// Whether the change is to the part, or to a fact that one of its rows names in either version.
// What's the same in every mixture is left out.
pub spec fn bears_on(before: Version, after: Version, part: Text, change: Change) -> Bool {
  rows = old_rows(before, after, part) + rows_of(after, part)
  is_mixed = not is_one_sided(before, after, part)
  match change {
    :fact(name) => names_fact(before, after, part, name) and not is_kept(before, after, name)
    :row(owner, name) => owner == part and is_mixed and any row in rows { row.name == name }
    :rename(_, _, _) => false
    :order(owner) => owner == part and is_mixed
  }
}

// These sections and figures read no others, in either version.
pub spec fn read_no_others(before: Version, after: Version, inside: [Text]) -> Bool {
  every reader in inside {
    part_names(before, after).has(reader) and every name in part_names(before, after) {
      if names_amount(before, after, reader, name) { inside.has(name) }
    }
  }
}

// Then they depend on no changes but those that bear on them.
pub proof fn parts_are_independent(
  before: Version,
  after: Version,
  inside: [Text],
  one: [Change],
  other: [Change],
) {
  require read_no_others(before, after, inside)
  require every part in inside {
    every change: Change {
      if bears_on(before, after, part, change) { one.has(change) == other.has(change) }
    }
  }

  (first, second) = (table_after(before, after, one), table_after(before, after, other))
  claim every part in inside {
    first.verdict_of(part) == second.verdict_of(part)
      and first.known().get(part) == second.known().get(part)
  }

  prove every part in inside { first.is_like(second, part) and second.is_like(first, part) } by {
    rows_are_independent(before, after, part, one, other)
  }

  mixtures_read_no_others(before, after, one, inside)
  meaning.amounts_carry_over(first, second, inside)
  meaning.amounts_carry_over(second, first, inside)
}

// The amount depends on nothing but which changes have happened, and not on those that can't
// matter.
pub proof fn mixtures_agree(before: Version, after: Version, one: [Change], other: [Change]) {
  require every change: Change {
    cannot_matter(before, after, change) or one.has(change) == other.has(change)
  }

  claim amount_after(before, after, one) == amount_after(before, after, other)

  sections_lead_to_no_others(before, after)
  parts_are_independent(before, after, led_to(before, after), one, other)
  sections_are_totaled(before, after, one)
  sections_are_totaled(before, after, other)
}

// Giving an unedited row an unused name changes what the table yields in no mixture, so long as no
// other row of its part is just like it. `renamed` is `after` with that one name changed.
pub proof fn renaming_moves_no_amount(
  before: Version,
  after: Version,
  renamed: Version,
  part: Text,
  row: Row,
  name: Text,
  happened: [Change],
) {
  was = rows_of(before, part)
  now = rows_of(after, part)

  require meaning.has_unique_names(before), meaning.has_unique_names(after)
  require was.has(row), now.has(row)
  require every other in was + now {
    other.name != name and (other == row or not are_alike(other, row))
  }

  require identical(renamed.facts, after.facts), own_sections(renamed) == own_sections(after)
  require own_figures(renamed) == own_figures(after)
  require every other: Text {
    other == part or rows_of(renamed, other) == rows_of(after, other)
  }

  require rows_of(renamed, part)
    == now.map(other => if other == row { Row { ..row, name } } else { other })

  claim amount_after(before, renamed, happened) == amount_after(before, after, happened)

  renaming_keeps_the_facts(before, after, renamed, happened)
  (first, second) = (table_after(before, renamed, happened), table_after(before, after, happened))
  prove every other in part_names(before, after) {
    first.is_like(second, other) and second.is_like(first, other)
  } by {
    if other == part {
      renaming_swaps_two_names(was, now, rows_of(renamed, part), row, name)
      swapping_keeps_the_verdict(before, after, renamed, happened, other, row.name, name)
    } else {
      swapping_keeps_the_verdict(before, after, renamed, happened, other, name, name)
    }
  }

  meaning.amounts_carry_over(first, second, part_names(before, after))
  meaning.amounts_carry_over(second, first, part_names(before, after))
  sections_are_totaled(before, renamed, happened)
  sections_are_totaled(before, after, happened)
}
