// Facts, tables of rules, and the amount that a table yields for some facts.

import ./meaning
import ./sheets { Sheet }
import ./workings { Workings }

// A number is whole, so count money in cents, and a rate in hundredths of a percent or the like.
pub type Value = number(Int) | text(Text) | flag(Bool)

// What a condition asks of a fact. Only `given` and `missing` accept a fact that isn't there.
pub type Check =
  | equals(Value)
  | one_of(List<Value>)
  | none_of(List<Value>)
  | below(Int)
  | at_most(Int)
  | at_least(Int)
  | above(Int)
  | given
  | missing

pub data Condition { fact: Text, check: Check }

pub type Formula =
  | fixed(Int)
  | fact(Text)
  | amount_of(Text)  // What the section or figure with this name yields.
  | plus(Formula, Formula)
  | minus(Formula, Formula)
  | times(Formula, Formula)
  | divided(Formula, Formula, Round)
  | lesser(Formula, Formula)
  | greater(Formula, Formula)

pub type Relation = below | at_most | equal | at_least | above

// A comparison of two formulas, such as that `left` is below `right`.
pub data Requirement { left: Formula, relation: Relation, right: Formula }

// A row matches if all of its conditions hold, and then all of its requirements. They're tried in
// order until one doesn't, so an earlier one can make sure that a later one can be evaluated.
pub data Row {
  name: Text,
  when: List<Condition> = [],
  requires: List<Requirement> = [],
  amount: Formula,
}

// A section yields the amount of its first row that matches, or 0 if none does.
pub data Section { name: Text, rows: List<Row> }

// A figure is like a section, but is only worked out when something reads it, and then a row has to
// match.
pub type Figure = Section

// The facts and the table as they stood at one time. The table yields the sum of its sections.
pub data Version { facts: Map<Text, Value>, sections: List<Section>, figures: List<Figure> = [] }

// Why a row couldn't be evaluated.
pub type Flaw =
  | missing_fact(Text)
  | wrong_kind(Text)    // The fact with this name has another kind of value.
  | unknown_name(Text)  // No section or figure has this name.
  | division_by_zero
  | overflow

// Why a table yields no amount. The texts are the names of a section or figure, and of a row in it.
pub type NoAmount =
  | duplicate_section(Text)
  | duplicate_name(Text)  // A figure has the name of a section, or of another figure.
  | duplicate_row(Text, Text)
  | flawed_row(Text, Text, Flaw)
  | no_matching_row(Text)  // This figure is read, and none of its rows matches.
  | circle(List<Text>)     // Each of these needs the next, and the last needs the first.
  | total_overflow

Flaw is Shown {
  fn text(self) -> Text {
    match self {
      :missing_fact(fact) => "needs the fact '{fact}', which is missing"
      :wrong_kind(fact) => "needs another kind of value for the fact '{fact}'"
      :unknown_name(name) => "reads '{name}', which is an unknown name"
      :division_by_zero => "divides by zero"
      :overflow => "works out a number that doesn't fit in an Int"
    }
  }
}

NoAmount is Shown {
  fn text(self) -> Text {
    match self {
      :duplicate_section(section) => "two sections are named '{section}'"
      :duplicate_name(name) => "a figure and another figure or section are named '{name}'"
      :duplicate_row(part, row) => "two rows of '{part}' are named '{row}'"
      :flawed_row(part, row, flaw) => "row '{row}' of '{part}' {flaw}"
      :no_matching_row(figure) => "no row of '{figure}' matches"
      :circle([only]) => "'{only}' needs itself"
      :circle(members) => "{members.map(name => "'{name}'").join(" and ")} need each other"
      :total_overflow => "the sum of the sections doesn't fit in an Int"
    }
  }
}

// Returns what the table yields for the facts.
pub fn Version.amount(self) -> Int fails NoAmount {
  claim meaning.amount(self) == if succeeds { result } else { none }
  claim never panics except ["deep recursion"]
  claim terminates

  @check_names()
  spec verdicts = meaning.table_of(self).verdicts()
  sheet = Sheet.of_version(self)
  var work = Workings(sheet), total = i128(0)
  for at in 0..@sections.size {
    invariant not verdicts[..at].has(:flawed) and total == verdicts[..at].sum(done => done.amount())
    invariant work.is_idle() and identical(work.sheet, sheet)

    prove verdicts[at] == sheet.verdict_in(0, @figures.size + at)
    proof sheets.parts_have_their_places(sheet, @figures.size + at, 0)
    total += work.amount_of(0, @figures.size + at)
  }

  Int.of(total) else fail NoAmount.total_overflow
}

// The figures come before the sections.
internal fn Version.part_at(self, place: Size) -> read Section {
  require place < @figures.size + @sections.size
  claim result == meaning.parts_of(self)[place]

  if place < @figures.size { @figures[place] } else { @sections[place - @figures.size] }
}

// Two versions are compared by the names of their sections, figures and rows, so those are unique.
fn Version.check_names(self) fails NoAmount {
  claim succeeds == meaning.has_unique_names(self)

  if first_repeat(names_of(@sections)) is some(name) { fail NoAmount.duplicate_section(name) }

  if not @figures.is_empty()
      and first_repeat(names_of(@figures) + names_of(@sections)) is some(name) {
    fail NoAmount.duplicate_name(name)
  }

  for figure in @figures { figure.check_names() }
  for section in @sections { section.check_names() }
}

fn Section.check_names(self) fails NoAmount {
  claim succeeds == @rows.all_distinct(row => row.name)

  if first_repeat(@rows.map(row => row.name[..])) is some(name) {
    fail NoAmount.duplicate_row(@name, name)
  }
}

internal fn names_of(parts: [Section]) -> List<Str> { parts.map(part => part.name[..]) }

internal fn first_repeat(names: [Str]) -> Text? {
  claim (result is none) == names.all_distinct(name => name)

  if names.size < 2 { return none }
  var seen = Set<Str>()
  seen.reserve(names.size)
  for at, name in names {
    invariant every other: Text { seen.has(other) == names[..at].has(other) }

    if seen.has(name) { return name }
    seen.put(name)
  }

  none
}

// Says whether the condition holds when its fact has this value, or none.
internal fn Condition.holds(self, value: read Value?) -> Bool fails Flaw {
  claim meaning.passes(value, @check) == if succeeds { result } else { none }

  match @check {
    :equals(wanted) => is_among(@fact, value, [wanted])
    :one_of(wanted) => is_among(@fact, value, wanted)
    :none_of(unwanted) => not is_among(@fact, value, unwanted)
    :below(limit) => number_of(@fact, value) < limit
    :at_most(limit) => number_of(@fact, value) <= limit
    :at_least(limit) => number_of(@fact, value) >= limit
    :above(limit) => number_of(@fact, value) > limit
    :given => value is not none
    :missing => value is none
  }
}

// Comparing different kinds is refused, or the text "3" would quietly fail to match the number 3.
fn is_among(fact: Str, value: read Value?, choices: [Value]) -> Bool fails Flaw {
  claim meaning.is_one_of(value, choices) == if succeeds { result } else { none }

  found = value else fail Flaw.missing_fact(fact)
  if choices.any(choice => not is_same_kind(choice, found)) { fail Flaw.wrong_kind(fact) }
  choices.has(found)
}

fn is_same_kind(a: Value, b: Value) -> Bool {
  (a, b) is (:number(_), :number(_)) | (:text(_), :text(_)) | (:flag(_), :flag(_))
}

internal fn number_of(fact: Str, value: read Value?) -> Int fails Flaw {
  found = value else fail Flaw.missing_fact(fact)
  :number(number) = found else fail Flaw.wrong_kind(fact)
  number
}

internal fn Relation.holds(self, left: Int, right: Int) -> Bool {
  claim result == meaning.are_related(left, self, right)

  match self {
    :below => left < right
    :at_most => left <= right
    :equal => left == right
    :at_least => left >= right
    :above => left > right
  }
}

// The names of the facts, and of the amounts, that some rows might read.
pub data Inputs { facts: Set<Text> = Set(), amounts: Set<Text> = Set() }

internal fn Inputs.add_rows(edit self, rows: [Row]) {
  claim every name: Text {
    @facts.has(name)
      == ((old @facts).has(name) or any row in rows { meaning.names_fact(row, name) })
  }

  claim every name: Text {
    @amounts.has(name)
      == ((old @amounts).has(name) or any row in rows { meaning.names_amount(row, name) })
  }

  for row in rows { @add_row(row) }
}

fn Inputs.add_row(edit self, row: Row) {
  claim every name: Text {
    @facts.has(name) == ((old @facts).has(name) or meaning.names_fact(row, name))
  }

  claim every name: Text {
    @amounts.has(name) == ((old @amounts).has(name) or meaning.names_amount(row, name))
  }

  for at, condition in row.when {
    invariant every name: Text {
      @facts.has(name)
        == ((old @facts).has(name) or any done in row.when[..at] { done.fact == name })
    }

    @facts.add(condition.fact)
  }

  spec checked = @facts
  for at, requirement in row.requires {
    invariant every name: Text {
      @facts.has(name)
        == (checked.has(name) or any done in row.requires[..at] {
          meaning.uses_fact(done.left, name) or meaning.uses_fact(done.right, name)
        })
    }

    invariant every name: Text {
      @amounts.has(name)
        == ((old @amounts).has(name) or any done in row.requires[..at] {
          meaning.uses_amount(done.left, name) or meaning.uses_amount(done.right, name)
        })
    }

    @add_formula(requirement.left)
    @add_formula(requirement.right)
  }

  @add_formula(row.amount)
}

fn Inputs.add_formula(edit self, formula: Formula) {
  claim every name: Text {
    @facts.has(name) == ((old @facts).has(name) or meaning.uses_fact(formula, name))
  }

  claim every name: Text {
    @amounts.has(name) == ((old @amounts).has(name) or meaning.uses_amount(formula, name))
  }

  match formula {
    :fixed(_) => {}
    :fact(name) => @facts.add(name)
    :amount_of(name) => @amounts.add(name)
    :plus(a, b)
        | :minus(a, b)
        | :times(a, b)
        | :divided(a, b, _)
        | :lesser(a, b)
        | :greater(a, b) => {
      @add_formula(a)
      @add_formula(b)
    }
  }
}
