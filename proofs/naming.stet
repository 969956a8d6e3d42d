// Why a named piece is worked out, compared and mixed just as the piece was.

part of naming

// Working out.

spec fn Naming.is_known(self, facts: Facts, known: Known) -> Bool {
  known.get(@figure) == meaning.value_of(@piece, facts, known)
}

proof fn formulas_keep_their_value(naming: Naming, formula: Formula, facts: Facts, known: Known) {
  require naming.is_known(facts, known)
  claim meaning.value_of(naming.in_formula(formula), facts, known)
    == meaning.value_of(formula, facts, known)
}

proof fn requirements_are_still_met(
  naming: Naming,
  requires: [Requirement],
  facts: Facts,
  known: Known,
) {
  require naming.is_known(facts, known)

  named = requires.map(required => naming.in_requirement(required))
  claim meaning.all_are_met(named, facts, known) == meaning.all_are_met(requires, facts, known)

  if requires.last() is some(last) {
    earlier = requires[..requires.size - 1]
    requirements_are_still_met(naming, earlier, facts, known)
    formulas_keep_their_value(naming, last.left, facts, known)
  }
}

proof fn rows_keep_their_verdict(naming: Naming, rows: [Row], facts: Facts, known: Known) {
  require naming.is_known(facts, known)
  claim meaning.verdict(naming.in_rows(rows), facts, known) == meaning.verdict(rows, facts, known)

  if rows.last() is some(last) {
    rows_keep_their_verdict(naming, rows[..rows.size - 1], facts, known)
    requirements_are_still_met(naming, last.requires, facts, known)
    formulas_keep_their_value(naming, last.amount, facts, known)
  }
}

spec fn Naming.turns_table(self, table: Table, named: Table) -> Bool {
  not meaning.uses_amount(@piece, @figure)
    and not table.names().has(@figure)
    and identical(named.facts, table.facts)
    and named.sections.map(part => part.name) == table.sections.map(part => part.name)
    and (every name: Text {
      named.names().has(name) == (name == @figure or table.names().has(name))
    })
    and named.rows_of(@figure) == [@only_row()]
    and every name in table.names() {
      named.is_figure(name) == table.is_figure(name)
        and named.rows_of(name) == @in_rows(table.rows_of(name))
        and @is_unread_in(table.rows_of(name))
    }
}

proof fn no_amount_is_lost(naming: Naming, table: Table, named: Table) {
  require naming.turns_table(table, named)
  claim naming.is_known(table.facts, named.known())
  claim every name in table.names() { table.known().agrees_on(named.known(), name) }

  meaning.parts_yield_what_their_rows_say(named, naming.figure)
  prove every name in table.names() {
    table.yield_given(name, named.known()) == named.known().get(name)
  } by {
    meaning.parts_yield_what_their_rows_say(named, name)
    rows_keep_their_verdict(naming, table.rows_of(name), table.facts, named.known())
  }

  meaning.nothing_else_is_known(table, table.names(), named.known(), table.names())
}

// What the table yields, and the piece under its new name.
spec fn Naming.added_to(self, table: Table) -> Known {
  claim result.get(@figure) == meaning.value_of(@piece, table.facts, table.known())
  claim every name: Text {
    name == @figure or result.get(name) == table.known().get(name)
  }

  amount = meaning.value_of(@piece, table.facts, table.known())
  Known { yields: [Yield { name: @figure, amount }] + table.known().yields }
}

proof fn no_amount_is_gained(naming: Naming, table: Table, named: Table) {
  require naming.turns_table(table, named)
  claim every name in table.names() { named.known().agrees_on(table.known(), name) }

  known = naming.added_to(table)
  meaning.value_stays(naming.piece, table.facts, known, table.known())
  meaning.value_stays(naming.piece, table.facts, table.known(), known)
  prove every name in table.names() { named.yield_given(name, known) == known.get(name) } by {
    meaning.parts_yield_what_their_rows_say(table, name)
    rows_keep_their_verdict(naming, table.rows_of(name), table.facts, known)
    meaning.verdict_stays(table.rows_of(name), table.facts, known, table.known())
    meaning.verdict_stays(table.rows_of(name), table.facts, table.known(), known)
  }

  meaning.nothing_else_is_known(named, named.names(), known, named.names())
}

proof fn tables_keep_their_amount(naming: Naming, table: Table, named: Table) {
  require naming.turns_table(table, named)
  claim named.amount() == table.amount()

  no_amount_is_lost(naming, table, named)
  no_amount_is_gained(naming, table, named)

  prove every name in table.names() { named.verdict_of(name) == table.verdict_of(name) } by {
    rows_keep_their_verdict(naming, table.rows_of(name), table.facts, named.known())
    meaning.verdict_stays(table.rows_of(name), table.facts, named.known(), table.known())
    meaning.verdict_stays(table.rows_of(name), table.facts, table.known(), named.known())
  }

  sections = table.sections.map(part => part.name)
  prove every name in sections { table.names().has(name) }
  prove named.verdicts() == table.verdicts()
}

// Comparing. Naming can be undone, so it makes no two rows alike that weren't.

spec fn Naming.undone(self, formula: Formula) -> Formula {
  match formula {
    :fixed(_) | :fact(_) => formula
    :amount_of(name) => if name == @figure { @piece } else { formula }
    :plus(a, b) => :plus(@undone(a), @undone(b))
    :minus(a, b) => :minus(@undone(a), @undone(b))
    :times(a, b) => :times(@undone(a), @undone(b))
    :divided(a, b, rounding) => :divided(@undone(a), @undone(b), rounding)
    :lesser(a, b) => :lesser(@undone(a), @undone(b))
    :greater(a, b) => :greater(@undone(a), @undone(b))
  }
}

proof fn naming_is_undone(naming: Naming, formula: Formula) {
  require not meaning.uses_amount(formula, naming.figure)
  claim naming.undone(naming.in_formula(formula)) == formula
}

proof fn rows_stay_apart(naming: Naming, a: Row, b: Row) {
  require not meaning.names_amount(a, naming.figure), not meaning.names_amount(b, naming.figure)
  claim mixing.are_alike(naming.in_row(a), naming.in_row(b)) == mixing.are_alike(a, b)
  claim (naming.in_row(a) == naming.in_row(b)) == (a == b)

  naming_is_undone(naming, a.amount)
}

proof fn rows_keep_their_names(naming: Naming, rows: [Row]) {
  claim mixing.names(naming.in_rows(rows)) == mixing.names(rows)
  claim every name: Text {
    found = mixing.named(naming.in_rows(rows), name)
    if mixing.named(rows, name) is some(row) { found == naming.in_row(row) } else { found is none }
  }
}

proof fn the_same_are_unmatched(naming: Naming, own: [Row], other: [Row], like: Row) {
  require naming.is_unread_in(own), not meaning.names_amount(like, naming.figure)
  claim mixing.unmatched(naming.in_rows(own), naming.in_rows(other), naming.in_row(like))
    == mixing.unmatched(own, other, like)

  rows_keep_their_names(naming, other)
  if own.last() is some(last) {
    earlier = own[..own.size - 1]
    the_same_are_unmatched(naming, earlier, other, like)
    rows_stay_apart(naming, last, like)
    prove own == earlier + [last]
    prove naming.in_rows(own) == naming.in_rows(earlier) + [naming.in_row(last)]
  }
}

proof fn renames_stay(naming: Naming, was: [Row], now: [Row]) {
  require naming.is_unread_in(was), naming.is_unread_in(now)
  claim every name: Text {
    mixing.other_name(naming.in_rows(was), naming.in_rows(now), name)
      == mixing.other_name(was, now, name)
  } by {
    if mixing.named(was, name) is some(row) {
      the_same_are_unmatched(naming, was, now, row)
      the_same_are_unmatched(naming, now, was, row)
    }
  }
}

proof fn old_rows_are_named(naming: Naming, was: [Row], now: [Row]) {
  require naming.is_unread_in(was), naming.is_unread_in(now)
  claim mixing.with_new_names(naming.in_rows(was), naming.in_rows(now))
    == naming.in_rows(mixing.with_new_names(was, now))
  claim naming.is_unread_in(mixing.with_new_names(was, now))

  renames_stay(naming, was, now)
}

proof fn the_figure_is_not_renamed(naming: Naming) {
  rows = [naming.only_row()]
  claim every name: Text { mixing.other_name(rows, rows, name) is none }
}

proof fn differences_stay(
  naming: Naming,
  before: Version,
  after: Version,
  named_before: Version,
  named_after: Version,
  change: Change,
) {
  require naming.turns(before, named_before), naming.turns(after, named_after)
  claim mixing.differs(named_before, named_after, change) == mixing.differs(before, after, change)

  if change is :row(part, _) | :rename(part, _, _) | :order(part) {
    was = mixing.rows_of(before, part)
    now = mixing.rows_of(after, part)
    if part == naming.figure {
      mixing.tables_have_their_parts(before)
      mixing.tables_have_their_parts(after)
      the_figure_is_not_renamed(naming)
    } else {
      renames_stay(naming, was, now)
      old_rows_are_named(naming, was, now)
      rows_keep_their_names(naming, mixing.with_new_names(was, now))
      rows_keep_their_names(naming, now)
      if change is :row(_, name)
          and mixing.named(mixing.with_new_names(was, now), name) is some(a)
          and mixing.named(now, name) is some(b) {
        rows_stay_apart(naming, a, b)
      }
    }
  }
}

// Mixing.

proof fn mixed_rows_are_named(
  naming: Naming,
  before: Version,
  after: Version,
  named_before: Version,
  named_after: Version,
  happened: [Change],
  part: Text,
  order: [Text],
) {
  was = mixing.old_rows(before, after, part)
  now = mixing.rows_of(after, part)

  require mixing.old_rows(named_before, named_after, part) == naming.in_rows(was)
  require mixing.rows_of(named_after, part) == naming.in_rows(now)
  require mixing.is_one_sided(named_before, named_after, part)
    == mixing.is_one_sided(before, after, part)
  require naming.is_unread_in(was), naming.is_unread_in(now)

  rows = mixing.rows_after(before, after, happened, part, order)
  claim mixing.rows_after(named_before, named_after, happened, part, order) == naming.in_rows(rows)
  claim naming.is_unread_in(rows)

  if order.last() is some(last) {
    earlier = order[..order.size - 1]
    mixed_rows_are_named(naming, before, after, named_before, named_after, happened, part, earlier)
    rows_keep_their_names(naming, was)
    rows_keep_their_names(naming, now)
  }
}

proof fn mixtures_are_named(
  naming: Naming,
  before: Version,
  after: Version,
  named_before: Version,
  named_after: Version,
  happened: [Change],
) {
  require naming.turns(before, named_before), naming.turns(after, named_after)

  table = mixing.table_after(before, after, happened)
  named = mixing.table_after(named_before, named_after, happened)
  claim naming.turns_table(table, named)

  prove every name: Text {
    mixing.figure_names(named_before, named_after).has(name)
      == (name == naming.figure or mixing.figure_names(before, after).has(name))
  }

  prove mixing.section_names(named_before, named_after) == mixing.section_names(before, after)
  prove not table.names().has(naming.figure)
  facts_stay(naming, before, after, named_before, named_after, happened)
  mixing.unchanged_rows_stay(named_before, named_after, happened, naming.figure)
  prove every name in table.names() {
    named.rows_of(name) == naming.in_rows(table.rows_of(name))
      and naming.is_unread_in(table.rows_of(name))
  } by {
    is_reordered = mixing.has_new_order(happened, name)
    order = mixing.lineup_of(before, after, name, is_reordered)
    prove name != naming.figure and mixing.part_names(named_before, named_after).has(name)
    old_rows_are_named(naming, mixing.rows_of(before, name), mixing.rows_of(after, name))
    rows_keep_their_names(naming, mixing.old_rows(before, after, name))
    rows_keep_their_names(naming, mixing.rows_of(after, name))
    prove mixing.lineup_of(named_before, named_after, name, is_reordered) == order
    mixed_rows_are_named(naming, before, after, named_before, named_after, happened, name, order)
  }
}

// The same facts are kept.

proof fn facts_stay(
  naming: Naming,
  before: Version,
  after: Version,
  named_before: Version,
  named_after: Version,
  happened: [Change],
) {
  require naming.turns(before, named_before), naming.turns(after, named_after)
  claim identical(
    mixing.facts_after(named_before, named_after, happened),
    mixing.facts_after(before, after, happened),
  )

  the_same_are_checked(naming, before, named_before)
  the_same_are_checked(naming, after, named_after)
  mixing.kept_facts_decide(before, after, named_before, named_after, happened)
}

proof fn the_same_are_checked(naming: Naming, version: Version, named_version: Version) {
  require naming.turns(version, named_version)
  claim every fact: Text {
    mixing.comes_to_a_check(named_version, fact) == mixing.comes_to_a_check(version, fact)
  } by {
    (table, named) = (meaning.table_of(version), meaning.table_of(named_version))
    mixing.tables_have_their_parts(version)
    mixing.tables_have_their_parts(named_version)
    the_same_are_worked_out(naming, table, named)
    prove not named.checks_in(naming.figure, fact)
    prove every name in table.names() {
      named.checks_in(name, fact) == table.checks_in(name, fact)
    } by {
      parts_get_as_far(naming, table, named, name)
    }

    prove named.comes_to_a_check(fact) == table.comes_to_a_check(fact)
  }
}

// What a row read in the piece, it now reads by way of the figure.

spec fn Naming.reads_through(self, formula: Formula, name: Text) -> Bool {
  named = @in_formula(formula)
  meaning.uses_amount(named, name)
    or (meaning.uses_amount(named, @figure) and meaning.uses_amount(@piece, name))
}

proof fn formulas_read_the_same(naming: Naming, formula: Formula, name: Text) {
  require not meaning.uses_amount(formula, naming.figure), name != naming.figure
  claim meaning.uses_amount(formula, name) == naming.reads_through(formula, name)
}

spec fn Naming.gets_through(self, row: Row, name: Text, facts: Facts, known: Known) -> Bool {
  meaning.gets_to(@in_row(row), name, facts, known)
    or (meaning.gets_to(@in_row(row), @figure, facts, known) and meaning.uses_amount(@piece, name))
}

proof fn rows_read_the_same(naming: Naming, row: Row, name: Text, facts: Facts, known: Known) {
  require not meaning.names_amount(row, naming.figure),
    name != naming.figure,
    naming.is_known(facts, known)
  claim meaning.gets_to(row, name, facts, known) == naming.gets_through(row, name, facts, known)

  named = naming.in_row(row).requires
  formulas_read_the_same(naming, row.amount, name)
  requirements_are_still_met(naming, row.requires, facts, known)
  prove every at in 0..row.requires.size {
    meaning.gets_to_at(row.requires, at, name, facts, known)
      == (meaning.gets_to_at(named, at, name, facts, known)
        or (meaning.gets_to_at(named, at, naming.figure, facts, known)
          and meaning.uses_amount(naming.piece, name)))
  } by {
    formulas_read_the_same(naming, row.requires[at].left, name)
    formulas_read_the_same(naming, row.requires[at].right, name)
    prove named[..at] == row.requires[..at].map(required => naming.in_requirement(required))
  }
}

proof fn parts_get_as_far(naming: Naming, table: Table, named: Table, reader: Text) {
  require naming.turns_table(table, named), table.names().has(reader)
  claim every fact: Text {
    named.checks_in(reader, fact) == table.checks_in(reader, fact)
  }

  claim not table.gets_to(reader, naming.figure)
  claim every name: Text {
    name == naming.figure
      or table.gets_to(reader, name)
        == (named.gets_to(reader, name)
          or (named.gets_to(reader, naming.figure) and meaning.uses_amount(naming.piece, name)))
  }

  no_amount_is_lost(naming, table, named)
  no_amount_is_gained(naming, table, named)
  prove every name: Text {
    name == naming.figure or named.known().get(name) == table.known().get(name)
  }

  rows = table.rows_of(reader)
  prove every at, row in rows {
    named.tries(reader, at) == table.tries(reader, at) and every name: Text {
      name == naming.figure
        or meaning.gets_to(row, name, table.facts, table.known())
          == naming.gets_through(row, name, table.facts, named.known())
    }
  } by {
    meaning.rows_get_as_far(rows, at, table.facts, table.known(), named.known())
    rows_keep_their_verdict(naming, rows[..at], table.facts, named.known())
    prove naming.in_rows(rows)[..at] == naming.in_rows(rows[..at])
    prove every name: Text {
      name == naming.figure
        or meaning.gets_to(row, name, table.facts, named.known())
          == naming.gets_through(row, name, table.facts, named.known())
    } by {
      if name != naming.figure {
        rows_read_the_same(naming, row, name, table.facts, named.known())
      }
    }
  }

  prove every at, row in rows { named.rows_of(reader)[at] == naming.in_row(row) }
}

proof fn the_figure_reads_the_piece(naming: Naming, table: Table, named: Table) {
  require naming.turns_table(table, named)
  claim every name: Text {
    named.gets_to(naming.figure, name) == meaning.uses_amount(naming.piece, name)
  }
}

proof fn the_same_are_worked_out(naming: Naming, table: Table, named: Table) {
  require naming.turns_table(table, named)
  claim every name: Text {
    name == naming.figure or named.works_out(name) == table.works_out(name)
  }

  figure = naming.figure
  meaning.sections_are_worked_out(table)
  the_figure_reads_the_piece(naming, table, named)

  prove every reader: Text {
    every name: Text {
      if reader != figure and named.works_out(reader) and table.gets_to(reader, name) {
        name != figure and named.works_out(name)
      }
    }
  } by {
    parts_get_as_far(naming, table, named, reader)
    if named.gets_to(reader, name) {
      meaning.one_gets_to_the_next(named, reader, name)
    } else {
      // The name is read in the piece, so the route goes by way of the figure.
      meaning.one_gets_to_the_next(named, reader, figure)
      meaning.one_gets_to_the_next(named, figure, name)  // And the figure reads the piece.
    }
  }

  meaning.no_more_is_worked_out(table, name => name != figure and named.works_out(name))

  prove every reader: Text {
    every name: Text {
      if naming.was_worked_out(table, reader) and named.gets_to(reader, name) {
        naming.was_worked_out(table, name)
      }
    }
  }

  meaning.no_more_is_worked_out(named, name => naming.was_worked_out(table, name))
}

// The name was worked out before the naming. For the figure, all that its piece reads was.
spec fn Naming.was_worked_out(self, table: Table, name: Text) -> Bool {
  if name != @figure { return table.works_out(name) }
  every other: Text {
    if meaning.uses_amount(@piece, other) { table.works_out(other) }
  }
}
