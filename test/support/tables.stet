// Short ways to write the large tables that the scripts in test/ explain.

import why_changed { Condition, Explanation, Figure, Formula, Relation, Requirement, Row, Section }
import why_changed { Value, Version }
import ./checks

// A fact that goes from one number to another.
pub data Move { fact: Text, from: Int, to: Int }

// The facts "f0", "f1" and so on, which all move alike.
pub fn moving(count: Size, from: Int, to: Int) -> List<Move> {
  List.filled_by(count, at => Move { fact: "f{at}", from, to })
}

pub fn doubling(count: Size) -> List<Move> { moving(count, 1, 2) }

// Two versions with the same rows.
pub data Tariff { facts: List<Move>, sections: List<Section>, figures: List<Figure> = [] }

pub fn Tariff.version(self, is_new: Bool) -> Version {
  facts =
    Map.of(@facts, move => (move.fact, Value.number(if is_new { move.to } else { move.from })))
  Version { facts, sections: @sections, figures: @figures }
}

pub fn Tariff.timed(self, shape: Str) -> (Explanation, Duration) {
  checks.timed(shape, @version(is_new: false), @version(is_new: true))
}

// A section or a figure whose one row always matches.
pub fn just(name: Str, amount: Formula) -> Section {
  Section { name, rows: [Row { name: "all", amount }] }
}

// Adds up the facts whose names are the prefix and 0, 1 and so on.
pub fn sum_of(prefix: Str, count: Size) -> Formula {
  var sum = Formula.fact("{prefix}0")
  for at in 1..count { sum = :plus(sum, :fact("{prefix}{at}")) }
  sum
}

pub fn band(at: Int, left: Formula, relation: Relation, limit: Int, amount: Formula) -> Row {
  Row { name: "r{at}", requires: [Requirement { left, relation, right: :fixed(limit) }], amount }
}

pub fn two_rows(name: Str, fact: Text, above: Int, high: Formula, low: Formula) -> Figure {
  when = [Condition { fact, check: :above(above) }]
  Figure {
    name,
    rows: [Row { name: "high", when, amount: high }, Row { name: "low", amount: low }],
  }
}

// "h0" goes from 0 to 1 and the other readings stay 1. The fee is the price times nineteen facts.
pub fn priced(readings: Size, figures: [Figure]) -> Tariff {
  Tariff {
    facts: List.filled_by(readings, at => Move { fact: "h{at}", from: min(at, 1), to: 1 })
      + doubling(19),
    sections: [just("fee", :times(:amount_of("price"), sum_of("f", 19)))],
    figures: copy figures,
  }
}
