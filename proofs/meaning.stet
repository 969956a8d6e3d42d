// Facts about what a table yields.

part of meaning

// Once a condition hasn't held, the later ones make no difference.
pub proof fn conditions_stop(when: [Condition], tried: Int, facts: Facts) {
  require 0 <= tried <= when.size
  claim if all_hold(when[..tried], facts) != true {
    all_hold(when, facts) == all_hold(when[..tried], facts)
  }
}

// Nor do the later requirements, once one hasn't been met.
pub proof fn requirements_stop(requires: [Requirement], tried: Int, facts: Facts, known: Known) {
  require 0 <= tried <= requires.size
  claim if all_are_met(requires[..tried], facts, known) != true {
    all_are_met(requires, facts, known) == all_are_met(requires[..tried], facts, known)
  }
}

// Rows depend on nothing but what they name.

pub spec fn Facts.agree_on(self, other: Facts, fact: Text) -> Bool {
  @get(fact) == other.get(fact) and @is_given(fact) == other.is_given(fact)
}

pub proof fn only_read_facts_matter(rows: [Row], one: Facts, other: Facts, known: Known) {
  require every row in rows {
    every fact: Text {
      if names_fact(row, fact) { one.agree_on(other, fact) }
    }
  }

  claim verdict(rows, one, known) == verdict(rows, other, known)

  if rows.last() is some(last) {
    only_read_facts_matter(rows[..rows.size - 1], one, other, known)
    prove every condition in last.when { names_fact(last, condition.fact) }
    requirements_agree(last.requires, one, other, known)
    formulas_agree(last.amount, one, other, known)
  }
}

proof fn requirements_agree(requires: [Requirement], one: Facts, other: Facts, known: Known) {
  require every required in requires {
    every fact: Text {
      if uses_fact(required.left, fact) or uses_fact(required.right, fact) {
        one.get(fact) == other.get(fact)
      }
    }
  }

  claim all_are_met(requires, one, known) == all_are_met(requires, other, known)

  if requires.last() is some(last) {
    requirements_agree(requires[..requires.size - 1], one, other, known)
    formulas_agree(last.left, one, other, known)
    formulas_agree(last.right, one, other, known)
  }
}

proof fn formulas_agree(formula: Formula, one: Facts, other: Facts, known: Known) {
  require every fact: Text {
    if uses_fact(formula, fact) { one.get(fact) == other.get(fact) }
  }

  claim value_of(formula, one, known) == value_of(formula, other, known)
}

// Knowing more can give an amount where there was none, but can't change one.

pub spec fn Known.agrees_on(self, more: Known, name: Text) -> Bool {
  @get(name) is none or @get(name) == more.get(name)
}

pub spec fn Known.is_within(self, more: Known) -> Bool {
  every name: Text { @agrees_on(more, name) }
}

pub proof fn value_stays(formula: Formula, facts: Facts, known: Known, more: Known) {
  require every name: Text {
    if uses_amount(formula, name) { known.agrees_on(more, name) }
  }

  claim value_of(formula, facts, known) is none
    or value_of(formula, facts, known) == value_of(formula, facts, more)
}

pub proof fn requirements_stay(requires: [Requirement], facts: Facts, known: Known, more: Known) {
  require every required in requires {
    every name: Text {
      if uses_amount(required.left, name) or uses_amount(required.right, name) {
        known.agrees_on(more, name)
      }
    }
  }

  claim all_are_met(requires, facts, known) is none
    or all_are_met(requires, facts, known) == all_are_met(requires, facts, more)

  if requires.last() is some(last) {
    requirements_stay(requires[..requires.size - 1], facts, known, more)
    value_stays(last.left, facts, known, more)
    value_stays(last.right, facts, known, more)
  }
}

pub proof fn verdict_stays(rows: [Row], facts: Facts, known: Known, more: Known) {
  require every row in rows {
    every name: Text {
      if names_amount(row, name) { known.agrees_on(more, name) }
    }
  }

  claim verdict(rows, facts, known) is :flawed
    or verdict(rows, facts, known) == verdict(rows, facts, more)

  if rows.last() is some(last) {
    verdict_stays(rows[..rows.size - 1], facts, known, more)
    requirements_stay(last.requires, facts, known, more)
    value_stays(last.amount, facts, known, more)
  }
}

// What a table's parts yield.

pub proof fn one_is_worked_out(table: Table, free: [Text], name: Text) {
  claim table.known_among(free).get(name)
    == if free.has(name) {
      table.yield_given(name, table.known_among(without(free, name)))
    } else {
      none
    }
}

pub proof fn more_are_known(table: Table, few: [Text], many: [Text]) {
  decreases few.size
  require every name in few { many.has(name) }
  claim table.known_among(few).is_within(table.known_among(many))

  prove every name: Text {
    table.known_among(few).agrees_on(table.known_among(many), name)
  } by {
    if few.has(name) {
      (fewer, more) = (without(few, name), without(many, name))
      prove every other in fewer { many.has(other) and other != name }  // For a caller's proof.
      more_are_known(table, fewer, more)
      verdict_stays(
        table.rows_of(name),
        table.facts,
        table.known_among(fewer),
        table.known_among(more),
      )
    }
  }
}

// Whatever has an amount does without a name that has none.
proof fn none_needs_what_is_unknown(table: Table, free: [Text], unknown: Text) {
  decreases free.size
  require unknown.size <= Size.max_items(), table.known_among(free).get(unknown) is none
  claim table.known_among(free).is_within(table.known_among(without(free, unknown)))

  others = without(free, unknown)
  prove every name: Text {
    table.known_among(free).agrees_on(table.known_among(others), name)
  } by {
    if others.has(name) {
      rest = without(free, name)
      fewer = without(others, name)
      more_are_known(table, rest, free)
      none_needs_what_is_unknown(table, rest, unknown)
      more_are_known(table, without(rest, unknown), fewer)
      verdict_stays(
        table.rows_of(name),
        table.facts,
        table.known_among(rest),
        table.known_among(fewer),
      )
    }
  }
}

// Each part yields what its rows make of the others' amounts, whichever of them it's read from.
pub proof fn parts_yield_what_their_rows_say(table: Table, name: Text) {
  claim table.known().get(name)
    == if table.names().has(name) { table.yield_given(name, table.known()) } else { none }

  others = table.known_among(without(table.names(), name))
  more_are_known(table, without(table.names(), name), table.names())
  verdict_stays(table.rows_of(name), table.facts, others, table.known())
  if table.names().has(name) and table.known().get(name) is none {
    none_needs_what_is_unknown(table, table.names(), name)
    verdict_stays(table.rows_of(name), table.facts, table.known(), others)
  }
}

// These parts read no others.
pub spec fn Table.is_closed(self, inside: [Text]) -> Bool {
  every reader in inside {
    every row in @rows_of(reader) {
      every name: Text {
        if names_amount(row, name) and @names().has(name) { inside.has(name) }
      }
    }
  }
}

// The rows of these parts make nothing of these amounts but the same amounts.
pub spec fn Table.is_settled(self, inside: [Text], amounts: Known) -> Bool {
  every name in inside {
    if @names().has(name) and @yield_given(name, amounts) is some(found) {
      amounts.get(name) == found
    }
  }
}

// Then those parts yield nothing else.
pub proof fn nothing_else_is_known(table: Table, inside: [Text], amounts: Known, free: [Text]) {
  decreases free.size
  require table.is_closed(inside), table.is_settled(inside, amounts)
  require every name in free { table.names().has(name) }
  claim every name in inside { table.known_among(free).agrees_on(amounts, name) }

  prove every name in inside { table.known_among(free).agrees_on(amounts, name) } by {
    if free.has(name) {
      nothing_else_is_known(table, inside, amounts, without(free, name))
      verdict_stays(
        table.rows_of(name),
        table.facts,
        table.known_among(without(free, name)),
        amounts,
      )
    }
  }
}

// The part is in the other table too, and makes the same of whatever it reads, where it makes
// anything of it here.
pub spec fn Table.is_like(self, other: Table, name: Text) -> Bool {
  other.names().has(name) and other.is_figure(name) == @is_figure(name) and every known: Known {
    own = verdict(@rows_of(name), @facts, known)
    own is :flawed or own == verdict(other.rows_of(name), other.facts, known)
  }
}

pub spec fn Table.is_empty_figure(self, name: Text) -> Bool {
  @is_figure(name) and @rows_of(name).size == 0
}

// The other table has the amounts that these parts have.
pub proof fn amounts_carry_over(table: Table, other: Table, inside: [Text]) {
  require table.is_closed(inside)
  require every name in inside {
    not table.names().has(name) or table.is_empty_figure(name) or table.is_like(other, name)
  }

  claim every name in inside { table.known().agrees_on(other.known(), name) }
  claim every name in inside {
    if table.is_like(other, name) and table.verdict_of(name) is not :flawed {
      table.verdict_of(name) == other.verdict_of(name)
    }
  }

  prove every name in inside {
    if table.names().has(name) and table.yield_given(name, other.known()) is some(found) {
      other.known().get(name) == found
    }
  } by {
    parts_yield_what_their_rows_say(other, name)
  }

  nothing_else_is_known(table, inside, other.known(), table.names())
  prove every name in inside {
    if table.is_like(other, name) and table.verdict_of(name) is not :flawed {
      table.verdict_of(name) == other.verdict_of(name)
    }
  } by {
    verdict_stays(table.rows_of(name), table.facts, table.known(), other.known())
  }
}

// Why a circle has no amount.

pub proof fn reading_nothing_fails(formula: Formula, facts: Facts, known: Known, other: Text) {
  require known.get(other) is none
  claim if uses_amount(formula, other) { value_of(formula, facts, known) is none }
}

proof fn getting_to_nothing_fails(row: Row, other: Text, facts: Facts, known: Known, more: Known) {
  require known.is_within(more), known.get(other) is none, gets_to(row, other, facts, more)
  claim row_verdict(row, facts, known) is :flawed

  requirements_stay(row.requires, facts, known, more)
  prove every at, required in row.requires {
    if gets_to_at(row.requires, at, other, facts, more) {
      all_are_met(row.requires, facts, known) is none
    }
  } by {
    requirements_stay(row.requires[..at], facts, known, more)
    requirements_stop(row.requires, at + 1, facts, known)
    reading_nothing_fails(required.left, facts, known, other)
  }
}

proof fn rows_stop(rows: [Row], tried: Int, facts: Facts, known: Known) {
  require 0 <= tried <= rows.size
  claim if verdict(rows[..tried], facts, known) is not :no_match {
    verdict(rows, facts, known) == verdict(rows[..tried], facts, known)
  }
}

proof fn members_are_flawed(table: Table, members: [Text], name: Text, known: Known) {
  require known.is_within(table.known()), every other in members { known.get(other) is none }
  require any other in members { table.gets_to(name, other) }
  claim verdict(table.rows_of(name), table.facts, known) is :flawed

  rows = table.rows_of(name)
  prove every other in members {
    every at, row in rows {
      if verdict(rows[..at], table.facts, table.known()) is :no_match
          and gets_to(row, other, table.facts, table.known()) {
        verdict(rows, table.facts, known) is :flawed
      }
    }
  } by {
    verdict_stays(rows[..at], table.facts, known, table.known())
    getting_to_nothing_fails(row, other, table.facts, known, table.known())
    rows_stop(rows, at + 1, table.facts, known)
  }
}

proof fn no_member_comes_first(table: Table, members: [Text], free: [Text]) {
  decreases free.size
  require every name in members {
    any other in members { table.gets_to(name, other) }
  }

  require every name in free { table.names().has(name) }
  claim every name in members { table.known_among(free).get(name) is none }

  prove every name in members { table.known_among(free).get(name) is none } by {
    if free.has(name) {
      rest = without(free, name)
      no_member_comes_first(table, members, rest)
      more_are_known(table, rest, table.names())
      members_are_flawed(table, members, name, table.known_among(rest))
    }
  }
}
