// The types that a caller writes facts and tables of rules in, and why a table may have no amount.

import ./meaning
import ./versions

// A number is whole, so count money in cents, and a rate in hundredths of a percent or the like.
pub type Value = number(Int) | text(Text) | flag(Bool)

// What a condition asks of a fact. Only `given` and `missing` accept a fact that isn't there.
pub type Check =
  | equals(Value)
  | one_of(List<Value>)
  | none_of(List<Value>)
  | below(Int)
  | at_most(Int)
  | at_least(Int)
  | above(Int)
  | given
  | missing

pub data Condition { fact: Text, check: Check }

pub type Formula =
  | fixed(Int)
  | fact(Text)
  | amount_of(Text)  // What the section or figure with this name yields.
  | plus(Formula, Formula)
  | minus(Formula, Formula)
  | times(Formula, Formula)
  | divided(Formula, Formula, Round)
  | lesser(Formula, Formula)
  | greater(Formula, Formula)

pub type Relation = below | at_most | equal | at_least | above

// A comparison of two formulas, such as that `left` is below `right`.
pub data Requirement { left: Formula, relation: Relation, right: Formula }

// A row matches if all of its conditions hold, and then all of its requirements. They're tried in
// order until one doesn't, so an earlier one can make sure that a later one can be evaluated.
pub data Row {
  name: Text,
  when: List<Condition> = [],
  requires: List<Requirement> = [],
  amount: Formula,
}

// A section yields the amount of its first row that matches, or 0 if none does.
pub data Section { name: Text, rows: List<Row> }

// A figure is like a section, but is only worked out when something reads it, and then a row has to
// match.
pub type Figure = Section

// The facts and the table as they stood at one time. The table yields the sum of its sections.
pub data Version { facts: Map<Text, Value>, sections: List<Section>, figures: List<Figure> = [] }

// Why a row couldn't be evaluated.
pub type Flaw =
  | missing_fact(Text)
  | wrong_kind(Text)    // The fact with this name has another kind of value.
  | unknown_name(Text)  // No section or figure has this name.
  | division_by_zero
  | overflow

// Why a table yields no amount. The texts are the names of a section or figure, and of a row in it.
pub type NoAmount =
  | duplicate_section(Text)
  | duplicate_name(Text)  // A figure has the name of a section, or of another figure.
  | duplicate_row(Text, Text)
  | flawed_row(Text, Text, Flaw)
  | no_matching_row(Text)  // This figure is read, and none of its rows matches.
  | circle(List<Text>)     // Each of these needs the next, and the last needs the first.
  | total_overflow

Flaw is Shown {
  fn text(self) -> Text {
    match self {
      :missing_fact(fact) => "needs the fact '{fact}', which is missing"
      :wrong_kind(fact) => "needs another kind of value for the fact '{fact}'"
      :unknown_name(name) => "reads '{name}', which is an unknown name"
      :division_by_zero => "divides by zero"
      :overflow => "works out a number that doesn't fit in an Int"
    }
  }
}

NoAmount is Shown {
  fn text(self) -> Text {
    match self {
      :duplicate_section(section) => "two sections are named '{section}'"
      :duplicate_name(name) => "a figure and another figure or section are named '{name}'"
      :duplicate_row(part, row) => "two rows of '{part}' are named '{row}'"
      :flawed_row(part, row, flaw) => "row '{row}' of '{part}' {flaw}"
      :no_matching_row(figure) => "no row of '{figure}' matches"
      :circle([only]) => "'{only}' needs itself"
      :circle(members) => "{members.map(name => "'{name}'").join(" and ")} need each other"
      :total_overflow => "the sum of the sections doesn't fit in an Int"
    }
  }
}

// Returns what the table yields for the facts.
pub fn Version.amount(self) -> Int fails NoAmount {
  claim meaning.amount(self) == if succeeds { result } else { none }
  claim never panics except ["deep recursion"]
  claim terminates

  versions.amount(self)
}
