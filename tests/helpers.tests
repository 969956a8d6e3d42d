// Short ways to write versions, and to read what's said of them.

import why_changed { Cause, Change, Condition, Explanation, Figure, Formula, Fraction, Group, Row }
import why_changed { Section, Switch, Value, Version }

pub fn version(numbers: [(Str, Int)], rows: [Row]) -> Version {
  Version {
    facts: Map.of(numbers, ((name, number)) => (Text(name), Value.number(number))),
    sections: [Section { name: "fee", rows: copy rows }],
  }
}

// A row that matches if all of these facts are above 0.
pub fn row(name: Str, needs: [Str], amount: Formula) -> Row {
  Row { name, when: needs.map(fact => Condition { fact, check: :above(0) }), amount }
}

pub fn flat(name: Str, amount: Int) -> Row { row(name, [], :fixed(amount)) }

// A section or a figure whose one row always matches.
pub fn just(name: Str, amount: Formula) -> Section {
  Section { name, rows: [row("all", [], amount)] }
}

pub fn of(name: Str) -> Formula { :amount_of(name) }

pub fn percent(rate: Formula, base: Formula) -> Formula {
  :divided(:times(base, rate), :fixed(100), :half_up)
}

pub fn bill(numbers: [(Str, Int)], sections: [Section], figures: [Figure] = []) -> Version {
  Version { ..version(numbers, []), sections: copy sections, figures: copy figures }
}

// The facts f0, f1 and so on, all with the same value, and a table that adds them up.
pub fn sum_of_facts(count: Size, value: Int) -> Version {
  names = List.filled_by(count, at => "f{at}")
  Version {
    facts: Map.of(names, name => (name, Value.number(value))),
    sections: names.map(name => Section { name, rows: [row("all", [], :fact(name))] }),
  }
}

// The changes to some of those facts, from the first number up to just before the second.
pub fn facts(from: Size, to: Size) -> List<Change> {
  List.filled_by(to - from, at => Change.fact("f{from + at}"))
}

// Each change as a cause of its own.
pub fn ungrouped(changes: [Change]) -> List<Cause> { changes.map(change => Cause.change(change)) }

// A switch that's made in every order.
pub fn always(section: Str, from: Text?, to: Text?) -> Switch {
  Switch { section, from, to, how_often: Fraction(1) }
}

pub fn refusal(before: Version, after: Version, groups: [Group] = []) -> Text {
  _ = why_changed.explain(before, after, groups) catch refused { return "{refused}" }
  "not refused"
}

pub fn summary(explanation: Explanation) -> List<Text> {
  explanation.shares.map(share => "{share.cause}: {share.exact}")
}
