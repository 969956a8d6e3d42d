// Draws pairs of small versions that have much in common, so that their changes interact.

import random { Rng }
import why_changed { Check, Condition, Formula, Group, Row, Section, Value, Version }
import ./model

const fact_names: List<Text> = ["a", "b", "c"]
const row_names: List<Text> = ["p", "q", "r", "s", "t"]

pub data Comparison { before: Version, after: Version, groups: List<Group> }

pub fn comparison(edit rng: Rng) -> Comparison {
  var before = Version { facts: Map(), sections: [] }
  for name in fact_names { before.facts[name] = :number(rng.below(4)) }
  for _ in 0..rng.below(10) { set_row(edit rng, edit before) }

  var after = before
  for _ in 0..1 + rng.below(7) { alter(edit rng, edit after) }
  if rng.below(2) == 0 { swap(edit before, edit after) }

  // At most three changes stay out of the groups, so that there are few orders to walk through.
  var happened = model.differences(before, after).keys()
  rng.shuffle(edit happened)
  var groups: List<Group> = [Group { name: "g", changes: [] }, Group { name: "h", changes: [] }]
  for at, change in happened {
    if at >= 3 or rng.below(6) == 0 { groups[rng.below(2)].changes.push(change) }
  }

  Comparison { before, after, groups }
}

fn alter(edit rng: Rng, edit version: Version) {
  match rng.below(16) {
    0 => _ = version.facts.swap_remove(fact_name(edit rng))
    1..=6 => version.facts[fact_name(edit rng)] = :number(rng.below(4))
    7..=11 => set_row(edit rng, edit version)
    12 | 13 => for edit section in version.sections { rng.shuffle(edit section.rows) }
    else => if not version.sections.is_empty() {
      name = row_names[rng.below(row_names.size)]
      version.sections[rng.below(version.sections.size)].rows.retain(row => row.name != name)
    }
  }
}

// Edits a row, or adds one at any place.
fn set_row(edit rng: Rng, edit version: Version) {
  at = rng.below(2)
  if at >= version.sections.size {
    version.sections.push(Section { name: "s{version.sections.size}", rows: [] })
  }

  var when = List<Condition>()
  for _ in 0..rng.below(4) { when.push(condition(edit rng)) }
  row = Row { name: row_names[rng.below(row_names.size)], when, amount: formula(edit rng) }

  edit rows = version.sections[min(at, version.sections.size - 1)].rows
  match rows.find_where(other => other.name == row.name) {
    some(place) => rows[place] = row
    none => rows.insert(rng.below(rows.size + 1), row)
  }
}

fn fact_name(edit rng: Rng) -> Text { fact_names[rng.below(fact_names.size)] }

fn condition(edit rng: Rng) -> Condition {
  check: Check = match rng.below(8) {
    0 => :given
    1 => :missing
    2..=4 => :below(1 + rng.below(3))
    else => :at_least(1 + rng.below(3))
  }

  Condition { fact: fact_name(edit rng), check }
}

fn formula(edit rng: Rng) -> Formula {
  match rng.below(5) {
    0 => :times(:fact(fact_name(edit rng)), :fact(fact_name(edit rng)))
    1 => :minus(:fixed(rng.below(9)), :fact(fact_name(edit rng)))
    else => :fixed(rng.below(20) - 5)
  }
}
