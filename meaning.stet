// What a table yields, said plainly for the claims to use. None of this is run, and it calls none
// of the code that it judges. Throughout, none means that there's no answer.

part proofs/meaning, proofs/reaching

import ./rules { Check, Condition, Formula, Relation, Requirement, Row, Section, Value, Version }

// Only a mixture withholds facts. Those can be read, but aren't there for `given` and `missing`.
pub spec data Facts { values: SpecMap<Text, Value>, withheld: List<Text> }

pub spec fn Facts.get(self, name: Text) -> Value? { @values.get(name) }

pub spec fn Facts.is_given(self, name: Text) -> Bool {
  @get(name) is not none and not @withheld.has(name)
}

pub spec fn Facts.seen_by(self, condition: Condition) -> Value? {
  if condition.check is :given | :missing and not @is_given(condition.fact) {
    none
  } else {
    @get(condition.fact)
  }
}

// What the names that a formula may read are known to yield.
pub spec data Known { yields: List<Yield> }
pub spec data Yield { name: Text, amount: Int? }

pub spec fn Known.get(self, name: Text) -> Int? {
  @yields.first_where(found => found.name == name)?.amount
}

pub spec fn number(value: Value?) -> Int? {
  if value is some(:number(found)) { found } else { none }
}

spec fn kind(value: Value) -> Int {
  match value {
    :number(_) => 0
    :text(_) => 1
    :flag(_) => 2
  }
}

pub spec fn is_one_of(value: Value?, choices: [Value]) -> Bool? {
  found = try value
  if every choice in choices { kind(choice) == kind(found) } { choices.has(found) } else { none }
}

pub spec fn passes(value: Value?, check: Check) -> Bool? {
  match check {
    :equals(wanted) => is_one_of(value, [wanted])
    :one_of(wanted) => is_one_of(value, wanted)
    :none_of(unwanted) => not (try is_one_of(value, unwanted))
    :below(limit) => (try number(value)) < limit
    :at_most(limit) => (try number(value)) <= limit
    :at_least(limit) => (try number(value)) >= limit
    :above(limit) => (try number(value)) > limit
    :given => value is not none
    :missing => value is none
  }
}

// The conditions are tried in order, until one doesn't hold.
pub spec fn all_hold(when: [Condition], facts: Facts) -> Bool? {
  last = when.last() else return true
  earlier = all_hold(when[..when.size - 1], facts)
  if earlier == true { passes(facts.seen_by(last), last.check) } else { earlier }
}

pub spec fn fitting(exact: Int) -> Int? {
  if Int.min_value() <= exact <= Int.max_value() { exact } else { none }
}

pub spec fn value_of(formula: Formula, facts: Facts, known: Known) -> Int? {
  claim if result is some(found) { Int.min_value() <= found <= Int.max_value() }

  match formula {
    :fixed(amount) => amount
    :fact(name) => number(facts.get(name))
    :amount_of(name) => fitting(try known.get(name))
    :plus(a, b) => fitting((try value_of(a, facts, known)) + (try value_of(b, facts, known)))
    :minus(a, b) => fitting((try value_of(a, facts, known)) - (try value_of(b, facts, known)))
    :times(a, b) => fitting((try value_of(a, facts, known)) * (try value_of(b, facts, known)))
    :divided(a, b, rounding) =>
      (try value_of(a, facts, known)).mul_div(1, try value_of(b, facts, known), rounding)
    :lesser(a, b) => min(try value_of(a, facts, known), try value_of(b, facts, known))
    :greater(a, b) => max(try value_of(a, facts, known), try value_of(b, facts, known))
  }
}

pub spec fn are_related(left: Int, relation: Relation, right: Int) -> Bool {
  if left < right { return relation is :below | :at_most }
  if left > right { return relation is :above | :at_least }
  relation is :at_most | :equal | :at_least
}

pub spec fn is_met(requirement: Requirement, facts: Facts, known: Known) -> Bool? {
  left = try value_of(requirement.left, facts, known)
  are_related(left, requirement.relation, try value_of(requirement.right, facts, known))
}

// The requirements are tried in order, until one isn't met.
pub spec fn all_are_met(requires: [Requirement], facts: Facts, known: Known) -> Bool? {
  last = requires.last() else return true
  earlier = all_are_met(requires[..requires.size - 1], facts, known)
  if earlier == true { is_met(last, facts, known) } else { earlier }
}

pub type Verdict = no_match | yields(Int) | flawed

pub spec fn row_verdict(row: Row, facts: Facts, known: Known) -> Verdict {
  matches = all_hold(row.when, facts) else return :flawed
  if matches { checked_verdict(row, facts, known) } else { :no_match }
}

// The same, for a row whose conditions hold.
pub spec fn checked_verdict(row: Row, facts: Facts, known: Known) -> Verdict {
  matches = all_are_met(row.requires, facts, known) else return :flawed
  if not matches { return :no_match }
  if value_of(row.amount, facts, known) is some(found) { :yields(found) } else { :flawed }
}

// The rows are tried in order, until one matches or can't be evaluated.
pub spec fn verdict(rows: [Row], facts: Facts, known: Known) -> Verdict {
  last = rows.last() else return :no_match
  earlier = verdict(rows[..rows.size - 1], facts, known)
  if earlier is :no_match { row_verdict(last, facts, known) } else { earlier }
}

pub spec fn Verdict.amount(self) -> Int {
  if self is :yields(amount) { amount } else { 0 }
}

// What sections with these verdicts add up to.
pub spec fn total(verdicts: [Verdict]) -> Int? {
  if verdicts.has(:flawed) { none } else { fitting(verdicts.sum(each_one => each_one.amount())) }
}

// A part is a figure or a section.
pub spec fn parts_of(version: Version) -> [Section] { version.figures + version.sections }

pub spec fn has_unique_names(version: Version) -> Bool {
  parts_of(version).all_distinct(part => part.name)
    and every part in parts_of(version) { part.rows.all_distinct(row => row.name) }
}

// The facts and rows of a version, or of a mixture of two.
pub spec data Table { facts: Facts, figures: List<Part>, sections: List<Part> }
pub spec data Part { name: Text, rows: List<Row> } where name.size <= Size.max_items()

pub spec fn Table.names(self) -> [Text] {
  claim every name in result { name.size <= Size.max_items() }

  (@figures + @sections).map(part => part.name)
}

pub spec fn Table.is_figure(self, name: Text) -> Bool { @figures.any(part => part.name == name) }

pub spec fn Table.rows_of(self, name: Text) -> [Row] {
  if (@figures + @sections).first_where(part => part.name == name) is some(part) {
    part.rows
  } else {
    []
  }
}

// What a part yields, given what it can read.
pub spec fn Table.yield_given(self, name: Text, known: Known) -> Int? {
  match verdict(@rows_of(name), @facts, known) {
    :yields(amount) => amount
    :no_match => if @is_figure(name) { none } else { 0 }
    :flawed => none
  }
}

// What a part yields if only those that are `free` may be read. It isn't free while it's being
// worked out, so one that needs itself, directly or through others, yields nothing.
pub spec fn Table.yield_among(self, free: [Text], name: Text) -> Int? {
  opaque

  decreases (free.size, 0)

  if not free.has(name) { return none }
  @yield_given(name, @known_among(without(free, name)))
}

pub spec fn Table.known_among(self, free: [Text]) -> Known {
  opaque

  decreases (free.size, 1)
  claim every name: Text {
    result.get(name) == if free.has(name) { @yield_among(free, name) } else { none }
  }

  Known { yields: free.map(name => Yield { name, amount: @yield_among(free, name) }) }
}

pub spec fn without(names: [Text], name: Text) -> [Text] {
  claim if names.has(name) { result.size < names.size }
  claim every other: Text { result.has(other) == (names.has(other) and other != name) }
  claim every other in result { names.has(other) and other != name }
  claim every other in names { other == name or result.has(other) }

  names.filter(other => other != name)
}

pub spec fn Table.known(self) -> Known { @known_among(@names()) }

pub spec fn Table.verdict_of(self, name: Text) -> Verdict {
  verdict(@rows_of(name), @facts, @known())
}

pub spec fn Table.verdicts(self) -> [Verdict] { @sections.map(part => @verdict_of(part.name)) }

pub spec fn Table.amount(self) -> Int? { total(@verdicts()) }

pub spec fn table_of(version: Version) -> Table {
  Table {
    facts: Facts { values: SpecMap.of(version.facts), withheld: [] },
    figures: version.figures.map(figure => Part { name: figure.name, rows: figure.rows }),
    sections: version.sections.map(section => Part { name: section.name, rows: section.rows }),
  }
}

pub spec fn amount(version: Version) -> Int? {
  if has_unique_names(version) { table_of(version).amount() } else { none }
}

// Trying the row gets as far as a formula that reads `other`.
pub spec fn gets_to(row: Row, other: Text, facts: Facts, known: Known) -> Bool {
  in_amount = all_are_met(row.requires, facts, known) == true and uses_amount(row.amount, other)
  in_requirement = any at in 0..row.requires.size {
    gets_to_at(row.requires, at, other, facts, known)
  }

  all_hold(row.when, facts) == true and (in_requirement or in_amount)
}

pub spec fn gets_to_at(
  requires: [Requirement],
  at: Int,
  other: Text,
  facts: Facts,
  known: Known,
) -> Bool {
  0 <= at < requires.size
    and all_are_met(requires[..at], facts, known) == true
    and (uses_amount(requires[at].left, other) or uses_amount(requires[at].right, other))
}

// Trying the conditions gets as far as a `given` or `missing` check on the fact.
pub spec fn come_to_a_check(when: [Condition], fact: Text, facts: Facts) -> Bool {
  last = when.last() else return false
  earlier = when[..when.size - 1]
  come_to_a_check(earlier, fact, facts)
    or (all_hold(earlier, facts) == true and last.fact == fact and last.check is :given | :missing)
}

// Working out the part tries its row at this place, since no row above that one matches.
pub spec fn Table.tries(self, name: Text, at: Int) -> Bool {
  0 <= at < @rows_of(name).size and verdict(@rows_of(name)[..at], @facts, @known()) is :no_match
}

pub spec fn Table.gets_to(self, name: Text, other: Text) -> Bool {
  any at, row in @rows_of(name) { @tries(name, at) and gets_to(row, other, @facts, @known()) }
}

pub spec fn Table.checks_in(self, name: Text, fact: Text) -> Bool {
  any at, row in @rows_of(name) { @tries(name, at) and come_to_a_check(row.when, fact, @facts) }
}

// Names, of which the first is a section's and each is read by the one before it.
pub spec data Route { names: List<Text> }
  where every name in names { name.size <= Size.max_items() }

pub spec fn Table.takes(self, route: Route, name: Text) -> Bool {
  route.names.size > 0
    and @sections.map(part => part.name).has(route.names[0])
    and (every at in 1..route.names.size { @gets_to(route.names[at - 1], route.names[at]) })
    and route.names[route.names.size - 1] == name
}

// It's a section, or working one out gets to it.
pub spec fn Table.works_out(self, name: Text) -> Bool {
  opaque

  any route: Route { @takes(route, name) }
}

// Working out the table comes to a `given` or `missing` check on the fact.
pub spec fn Table.comes_to_a_check(self, fact: Text) -> Bool {
  any name in @names() { @works_out(name) and @checks_in(name, fact) }
}

// A circle is never given a value, even if some numbers would satisfy all of its rows.
pub proof fn circles_yield_nothing(table: Table, members: [Text]) {
  require every name in members {
    any other in members { table.gets_to(name, other) }
  }

  claim every name in members { table.known().get(name) is none }
  claim if any section in table.sections { members.has(section.name) } { table.amount() is none }

  no_member_comes_first(table, members, table.names())
  prove every section in table.sections {
    if members.has(section.name) { table.verdict_of(section.name) is :flawed }
  } by {
    members_are_flawed(table, members, section.name, table.known())
  }
}

// Whether the row names this fact, in a condition, a requirement or its amount.
pub spec fn names_fact(row: Row, fact: Text) -> Bool {
  uses_fact(row.amount, fact)
    or (any condition in row.when { condition.fact == fact })
    or any required in row.requires {
      uses_fact(required.left, fact) or uses_fact(required.right, fact)
    }
}

pub spec fn uses_fact(formula: Formula, fact: Text) -> Bool {
  match formula {
    :fixed(_) | :amount_of(_) => false
    :fact(name) => name == fact
    :plus(a, b)
      | :minus(a, b)
      | :times(a, b)
      | :divided(a, b, _)
      | :lesser(a, b)
      | :greater(a, b) => uses_fact(a, fact) or uses_fact(b, fact)
  }
}

// Whether the row names this amount, in a requirement or in its own amount.
pub spec fn names_amount(row: Row, name: Text) -> Bool {
  uses_amount(row.amount, name) or any required in row.requires {
    uses_amount(required.left, name) or uses_amount(required.right, name)
  }
}

pub spec fn uses_amount(formula: Formula, name: Text) -> Bool {
  match formula {
    :fixed(_) | :fact(_) => false
    :amount_of(other) => other == name
    :plus(a, b)
      | :minus(a, b)
      | :times(a, b)
      | :divided(a, b, _)
      | :lesser(a, b)
      | :greater(a, b) => uses_amount(a, name) or uses_amount(b, name)
  }
}
