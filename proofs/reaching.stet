// What working out a table comes to, and why the rest makes no difference.

part of meaning

pub proof fn sections_are_worked_out(table: Table) {
  claim every name in table.sections.map(part => part.name) { table.works_out(name) } by {
    prove table.takes(Route { names: [name] }, name)
  }
}

pub proof fn one_gets_to_the_next(table: Table, reader: Text, name: Text) {
  require table.works_out(reader), table.gets_to(reader, name)
  require name.size <= Size.max_items()
  claim table.works_out(name)

  prove every route: Route {
    if table.takes(route, reader) { table.works_out(name) }
  } by {
    prove table.takes(Route { names: route.names + [name] }, name)
  }
}

// A set has all that's worked out, if it has the sections and whatever its members get to.
pub proof fn no_more_is_worked_out(table: Table, is_found: fn(Text) -> Bool) {
  require every name in table.sections.map(part => part.name) { is_found(name) }
  require every reader: Text {
    every name: Text {
      if is_found(reader) and table.gets_to(reader, name) { is_found(name) }
    }
  }

  claim every name: Text {
    if table.works_out(name) { is_found(name) }
  }

  prove every name: Text {
    every route: Route {
      if table.takes(route, name) { is_found(name) }
    }
  } by {
    each_stop_is_found(table, route, route.names.size - 1, is_found)
  }
}

proof fn each_stop_is_found(table: Table, route: Route, at: Int, is_found: fn(Text) -> Bool) {
  stops = route.names

  require 0 <= at < stops.size, is_found(stops[0])
  require every next in 1..stops.size { table.gets_to(stops[next - 1], stops[next]) }
  require every reader: Text {
    every name: Text {
      if is_found(reader) and table.gets_to(reader, name) { is_found(name) }
    }
  }

  claim is_found(stops[at])

  if at > 0 { each_stop_is_found(table, route, at - 1, is_found) }
}

pub spec fn Table.has_verdict(self, name: Text) -> Bool {
  @names().has(name) and @verdict_of(name) is not :flawed
}

pub proof fn what_is_worked_out_has_an_amount(table: Table) {
  require table.amount() is not none
  claim every name: Text {
    if table.works_out(name) { table.has_verdict(name) }
  }

  prove every reader: Text {
    every name: Text {
      if table.has_verdict(reader) and table.gets_to(reader, name) { table.has_verdict(name) }
    }
  } by {
    what_is_read_has_an_amount(table, reader, name)
  }

  no_more_is_worked_out(table, name => table.has_verdict(name))
}

proof fn what_is_read_has_an_amount(table: Table, reader: Text, name: Text) {
  require name.size <= Size.max_items(), table.has_verdict(reader), table.gets_to(reader, name)
  claim table.has_verdict(name)

  parts_yield_what_their_rows_say(table, name)
  if table.known().get(name) is none { members_are_flawed(table, [name], reader, table.known()) }
}

// Once a condition hasn't held, no more checks are come to.
pub proof fn checks_stop(when: [Condition], tried: Int, facts: Facts) {
  require 0 <= tried <= when.size
  claim if all_hold(when[..tried], facts) != true {
    all_hold(when, facts) != true and every fact: Text {
      come_to_a_check(when, fact, facts) == come_to_a_check(when[..tried], fact, facts)
    }
  }

  if tried < when.size { checks_stop(when[..when.size - 1], tried, facts) }
}

// Nor are any more requirements, once one hasn't been met.
pub proof fn one_more_is_required(requires: [Requirement], at: Int, facts: Facts, known: Known) {
  require 0 <= at < requires.size, all_are_met(requires[..at], facts, known) == true
  claim all_are_met(requires[..at + 1], facts, known) == is_met(requires[at], facts, known)
  claim every other: Text {
    gets_to_at(requires, at, other, facts, known)
      == (uses_amount(requires[at].left, other) or uses_amount(requires[at].right, other))
  }

  claim every later in at + 1..requires.size {
    is_met(requires[at], facts, known) == true
      or all_are_met(requires[..later], facts, known) != true
  }
}

// Nor any more rows, once one has matched.
pub proof fn one_more_is_tried(table: Table, name: Text, at: Int) {
  rows = table.rows_of(name)

  require table.tries(name, at), table.verdict_of(name) is not :flawed

  own = row_verdict(rows[at], table.facts, table.known())
  claim own is not :flawed and verdict(rows[..at + 1], table.facts, table.known()) == own
  claim every later in at + 1..rows.size { own is :no_match or not table.tries(name, later) }

  rows_stop(rows, at + 1, table.facts, table.known())
}

pub proof fn checks_are_named(when: [Condition], fact: Text, facts: Facts) {
  claim if come_to_a_check(when, fact, facts) {
    any condition in when { condition.fact == fact }
  }

  if when.size > 0 { checks_are_named(when[..when.size - 1], fact, facts) }
}

// How far the rows get depends on no amounts but those that they name.
pub proof fn rows_get_as_far(rows: [Row], at: Int, facts: Facts, one: Known, other: Known) {
  require 0 <= at < rows.size,
    every row in rows {
      every name: Text {
        if names_amount(row, name) { one.get(name) == other.get(name) }
      }
    }

  claim verdict(rows[..at], facts, one) == verdict(rows[..at], facts, other)
  claim every name: Text {
    gets_to(rows[at], name, facts, one) == gets_to(rows[at], name, facts, other)
  }

  verdict_stays(rows[..at], facts, one, other)
  verdict_stays(rows[..at], facts, other, one)
  requires = rows[at].requires
  prove every end in 0..=requires.size {
    all_are_met(requires[..end], facts, one) == all_are_met(requires[..end], facts, other)
  } by {
    requirements_stay(requires[..end], facts, one, other)
    requirements_stay(requires[..end], facts, other, one)
  }
}

// Having more facts changes no amount, so long as the checks that are come to don't find them.

pub spec fn Facts.are_within(self, more: Facts) -> Bool {
  every fact: Text { @get(fact) is none or @get(fact) == more.get(fact) }
}

pub proof fn more_facts_keep_the_amount(table: Table, more: Facts) {
  require table.facts.are_within(more),
    every fact: Text {
      if table.comes_to_a_check(fact) { table.facts.is_given(fact) == more.is_given(fact) }
    }

  other = Table { ..table, facts: more }
  claim table.amount() is none or table.amount() == other.amount()

  if table.amount() is none { return }
  sections = table.sections.map(part => part.name)
  sections_are_worked_out(table)
  parts_do_without(table, more, table.names())
  prove every name in sections { table.verdict_of(name) == other.verdict_of(name) } by {
    a_part_does_without(table, more, name, table.known(), other.known())
  }
}

spec fn Table.does_without(self, more: Facts) -> Bool {
  @facts.are_within(more) and every fact: Text {
    if @comes_to_a_check(fact) { @facts.is_given(fact) == more.is_given(fact) }
  }
}

proof fn parts_do_without(table: Table, more: Facts, free: [Text]) {
  decreases free.size
  require table.does_without(more), every name in free { table.names().has(name) }

  other = Table { ..table, facts: more }
  claim every name: Text {
    if table.works_out(name) { table.known_among(free).agrees_on(other.known(), name) }
  } by {
    if free.has(name) {
      rest = without(free, name)
      parts_do_without(table, more, rest)
      more_are_known(table, rest, table.names())
      a_part_does_without(table, more, name, table.known_among(rest), other.known())
      parts_yield_what_their_rows_say(other, name)
    }
  }
}

proof fn a_part_does_without(table: Table, more: Facts, name: Text, less: Known, known: Known) {
  require table.does_without(more), table.names().has(name), table.works_out(name)
  require less.is_within(table.known()),
    every other: Text {
      if table.works_out(other) { less.agrees_on(known, other) }
    }

  rows = table.rows_of(name)
  claim verdict(rows, table.facts, less) is :flawed
    or verdict(rows, table.facts, less) == verdict(rows, more, known)

  prove every at, row in rows {
    if table.tries(name, at) {
      row_verdict(row, table.facts, less) is :flawed
        or row_verdict(row, table.facts, less) == row_verdict(row, more, known)
    }
  } by {
    prove every other: Text {
      if gets_to(row, other, table.facts, table.known()) { table.works_out(other) }
    } by {
      one_gets_to_the_next(table, name, other)
    }

    // The row is tried, so the table comes to each of the checks that it does.
    prove every fact: Text {
      if come_to_a_check(row.when, fact, table.facts) { table.comes_to_a_check(fact) }
    }

    a_row_does_without(row, table, more, less, known)
  }

  rows_do_without(rows, rows.size, table, more, less, known)
}

proof fn rows_do_without(
  rows: [Row],
  end: Int,
  table: Table,
  more: Facts,
  less: Known,
  known: Known,
) {
  require 0 <= end <= rows.size, less.is_within(table.known())
  require every at, row in rows {
    if verdict(rows[..at], table.facts, table.known()) is :no_match {
      row_verdict(row, table.facts, less) is :flawed
        or row_verdict(row, table.facts, less) == row_verdict(row, more, known)
    }
  }

  claim verdict(rows[..end], table.facts, less) is :flawed
    or verdict(rows[..end], table.facts, less) == verdict(rows[..end], more, known)

  if end > 0 {
    rows_do_without(rows, end - 1, table, more, less, known)
    verdict_stays(rows[..end - 1], table.facts, less, table.known())
  }
}

proof fn a_row_does_without(row: Row, table: Table, more: Facts, less: Known, known: Known) {
  require table.facts.are_within(more), less.is_within(table.known())
  require every fact: Text {
    if come_to_a_check(row.when, fact, table.facts) {
      table.facts.is_given(fact) == more.is_given(fact)
    }
  }

  require every other: Text {
    if gets_to(row, other, table.facts, table.known()) { less.agrees_on(known, other) }
  }

  claim row_verdict(row, table.facts, less) is :flawed
    or row_verdict(row, table.facts, less) == row_verdict(row, more, known)

  conditions_do_without(row.when, table.facts, more)
  if all_hold(row.when, table.facts) != true { return }
  requirements_do_without(row.requires, row.requires.size, table, more, less, known)
  requirements_stay(row.requires, table.facts, less, table.known())
  if all_are_met(row.requires, table.facts, less) == true {
    formulas_do_without(row.amount, table.facts, more, less, known)
  }
}

proof fn conditions_do_without(when: [Condition], few: Facts, more: Facts) {
  require few.are_within(more),
    every fact: Text {
      if come_to_a_check(when, fact, few) { few.is_given(fact) == more.is_given(fact) }
    }

  claim all_hold(when, few) is none or all_hold(when, few) == all_hold(when, more)

  if when.last() is some(last) { conditions_do_without(when[..when.size - 1], few, more) }
}

proof fn requirements_do_without(
  requires: [Requirement],
  end: Int,
  table: Table,
  more: Facts,
  less: Known,
  known: Known,
) {
  require 0 <= end <= requires.size, table.facts.are_within(more), less.is_within(table.known())
  require every at in 0..requires.size {
    every other: Text {
      if gets_to_at(requires, at, other, table.facts, table.known()) {
        less.agrees_on(known, other)
      }
    }
  }

  claim all_are_met(requires[..end], table.facts, less) is none
    or all_are_met(requires[..end], table.facts, less) == all_are_met(requires[..end], more, known)

  if end > 0 {
    (earlier, last) = (requires[..end - 1], requires[end - 1])
    requirements_do_without(requires, end - 1, table, more, less, known)
    requirements_stay(earlier, table.facts, less, table.known())
    if all_are_met(earlier, table.facts, less) == true {
      formulas_do_without(last.left, table.facts, more, less, known)
      formulas_do_without(last.right, table.facts, more, less, known)
    }
  }
}

proof fn formulas_do_without(formula: Formula, few: Facts, more: Facts, less: Known, known: Known) {
  require few.are_within(more),
    every other: Text {
      if uses_amount(formula, other) { less.agrees_on(known, other) }
    }

  claim value_of(formula, few, less) is none
    or value_of(formula, few, less) == value_of(formula, more, known)
}
