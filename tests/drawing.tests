// Draws pairs of small versions that have much in common, so that their changes interact.

import random { Rng }
import why_changed { Check, Condition, Formula, Group, Row, Section, Value, Version }
import why_changed { Relation, Requirement }
import ./model

const number_names: List<Text> = ["a", "b", "c"]
const fact_names: List<Text> = number_names + ["city", "member"]
const row_names: List<Text> = ["p", "q", "r", "s", "t"]
const cities: List<Text> = ["Oslo", "oslo", "1"]

// Of a table that reads its own amounts. Each mostly reads those that come after it here.
const linked_names: List<Text> = ["s0", "s1", "f0", "f1", "s2", "f2"]
const extremes: List<Int> = [Int.max_value(), Int.min_value(), 1 << 62, 1 << 32, -1]

// A figure is drawn as a section is, so only its name tells them apart. Each figure's has an f, as
// in "f0" and "new f", and no section's does.
pub fn is_figure(name: Str) -> Bool { name.has('f') }

// Two versions, and the groups to explain them with.
pub data Drawn { before: Version, after: Version, groups: List<Group> }

// At most three changes stay out of the groups, so that there are few orders to walk through.
pub fn comparison(edit rng: Rng) -> Drawn {
  alterations = 1 + rng.below(7)
  (before, after) = versions(edit rng, alterations)
  grouped(edit rng, before, after, 3)
}

// Has up to ten causes, which is too many to walk through every order.
pub fn busy_comparison(edit rng: Rng) -> Drawn {
  alterations = 10 + rng.below(10)
  (before, after) = versions(edit rng, alterations)
  grouped(edit rng, before, after, 8)
}

// Its rows read other amounts, and now and then go in a circle or read an unknown name.
pub fn linked_comparison(edit rng: Rng, most_alone: Int) -> Drawn {
  var before = Version { facts: Map(), sections: [] }
  for name in fact_names { before.facts[name] = value_for(edit rng, name) }
  for at, name in linked_names {
    rows: List<Row> = [Row { name: "else", amount: formula(edit rng, 1, linked_names[at + 1..]) }]
    before.sections.push(Section { name, rows })
  }

  rng.shuffle(edit before.sections)
  for _ in 0..rng.below(10) { set_linked_row(edit rng, edit before) }

  var after = copy before
  for _ in 0..1 + rng.below(2 * most_alone) {
    match rng.below(10) {
      0..=2 => set_linked_row(edit rng, edit after)
      3 => add_what_is_read(edit rng, edit after)
      else => alter(edit rng, edit after)
    }
  }

  set_figures_apart(edit before)
  set_figures_apart(edit after)
  if rng.below(2) == 0 { swap(edit before, edit after) }
  grouped(edit rng, before, after, most_alone)
}

// Has facts that only one version has, and rows in either or both that read or check for them.
pub fn uneven_comparison(edit rng: Rng) -> Drawn {
  Drawn { before, after, .. } = linked_comparison(edit rng, 1)
  var both: List<Version> = [before, after]
  for fact in ["x", "y", "z"] {
    owner = rng.below(2)
    both[owner].facts[fact] = :number(number(edit rng))
    for at in 0..1 + rng.below(2) {
      name = linked_names[rng.below(linked_names.size)]
      is_checked = rng.below(2) == 0
      row = row_on(edit rng, fact, "{fact}{at}", is_checked)
      if rng.below(6) != 0 { put_first(edit both[owner], name, row) }
      if rng.below(6) < if is_checked { 4 } else { 1 } {
        put_first(edit both[1 - owner], name, row)
      }
    }
  }

  grouped(edit rng, both[0], both[1], 3)
}

// Has twelve facts that change, and long runs of bands on sums of them or on figures that switch.
pub fn banded_comparison(edit rng: Rng) -> Drawn {
  var before = Version { facts: Map(), sections: [] }
  before.sections.push(banded(edit rng, "s0", 40, ["f0", "f1", "f2"]))
  before.figures.push(banded(edit rng, "f0", 40, ["f1", "f2"]))
  before.figures.push(banded(edit rng, "f1", 3, ["f2"]))
  before.figures.push(banded(edit rng, "f2", 3, []))
  for at in 0..12 { before.facts["n{at}"] = :number(rng.below(2)) }

  var after = copy before
  for at in 0..12 { after.facts["n{at}"] = :number(2 + rng.below(2)) }
  if rng.below(3) == 0 { rng.shuffle(edit after.sections[0].rows[..5]) }
  if rng.below(3) == 0 { after.figures[0].rows[rng.below(5)].amount = :fixed(7) }
  Drawn { before, after, groups: [] }
}

fn banded(edit rng: Rng, name: Text, size: Size, readable: [Text]) -> Section {
  subjects = List.filled_by(1 + rng.below(3), _ => subject(edit rng, readable))
  rows = List.filled_by(size, at => {
    var requires = List<Requirement>(), when = List<Condition>()
    if rng.below(5) == 0 {
      when.push(Condition { fact: "n{rng.below(12)}", check: :above(1) })
    }

    while requires.is_empty() or rng.below(4) == 0 {
      left = subjects[rng.below(subjects.size)]
      relation: Relation = if rng.below(8) != 0 { :below } else { Relation.all[rng.below(5)] }
      requires.push(Requirement {
        left,
        relation,
        right: :fixed((at * 40 + rng.below(80)) / size - 8),
      })
    }

    amount = if rng.below(4) == 0 { subject(edit rng, readable) } else { Formula.fixed(at) }
    Row { name: "r{at}", when, requires, amount }
  })

  Section { name, rows: rows + [Row { name: "else", amount: :fixed(rng.below(30)) }] }
}

// A figure, or the sum of a few facts or of nearly all. Now and then it may divide by zero.
fn subject(edit rng: Rng, readable: [Text]) -> Formula {
  if rng.choice(readable) is some(name) and rng.below(2) == 0 { return :amount_of(name) }
  var sum = Formula.fixed(rng.below(5))
  (first, size) = (rng.below(12), if rng.below(2) == 0 { rng.below(4) } else { 11 })
  for at in first..first + size { sum = :plus(sum, :fact("n{at % 12}")) }
  if rng.below(12) == 0 { :divided(:fixed(40), :minus(sum, :fixed(9)), :down) } else { sum }
}

// A row that reads the fact, or checks that it's given or missing.
fn row_on(edit rng: Rng, fact: Text, name: Text, is_checked: Bool) -> Row {
  var when = List.filled_by(rng.below(2), _ => condition(edit rng))
  if not is_checked { return Row { name, when, amount: :fact(fact) } }

  check: Check = if rng.below(2) == 0 { :given } else { :missing }
  when.insert(rng.below(when.size + 1), Condition { fact, check })
  Row { name, when, amount: if check is :given { :fact(fact) } else { :fixed(rng.below(5)) } }
}

fn put_first(edit version: Version, name: Text, row: Row) {
  edit parts = if is_figure(name) { version.figures } else { version.sections }
  if edit parts.first_where(part => part.name == name) is some(part) { part.rows.insert(0, row) }
}

// Until the end, figures are drawn and altered as if they were sections.
fn set_figures_apart(edit version: Version) {
  version.figures = version.sections.filter(section => is_figure(section.name))
  version.sections.retain(section => not is_figure(section.name))
}

fn set_linked_row(edit rng: Rng, edit version: Version) {
  at = rng.below(linked_names.size)
  readable = if rng.below(12) == 0 { linked_names + ["new s"] } else { copy linked_names[at + 1..] }
  set_row_of(edit rng, edit version, linked_names[at], readable)
}

// Adds something that only this version has, and a row that may read it.
fn add_what_is_read(edit rng: Rng, edit version: Version) {
  name: Text = if rng.below(2) == 0 { "new s" } else { "new f" }
  at = rng.below(linked_names.size)
  for _ in 0..1 + rng.below(2) {
    set_row_of(edit rng, edit version, name, linked_names[at + 1..])
  }

  set_row_of(edit rng, edit version, linked_names[at], [name])
}

fn versions(edit rng: Rng, alterations: Int) -> (Version, Version) {
  var before = Version { facts: Map(), sections: [] }
  for name in fact_names {
    if rng.below(40) != 0 { before.facts[name] = value_for(edit rng, name) }
  }

  for _ in 0..rng.below(10) { set_row(edit rng, edit before) }
  for _ in 0..rng.below(3) { repeat_row(edit rng, edit before, is_renamed: false) }

  var after = before
  for _ in 0..alterations { alter(edit rng, edit after) }
  if rng.below(2) == 0 { (after, before) } else { (before, after) }
}

fn grouped(edit rng: Rng, before: Version, after: Version, most_alone: Int) -> Drawn {
  var happened = model.differences(before, after).keys()
  rng.shuffle(edit happened)
  var groups: List<Group> = [Group { name: "g", changes: [] }, Group { name: "h", changes: [] }]
  for at, change in happened {
    if at < most_alone and rng.below(6) != 0 { continue }
    var ways = model.ways_to_list(change)
    rng.shuffle(edit ways)
    groups[rng.below(2)].changes.extend(ways[..1 + rng.below(ways.size)])
  }

  Drawn { before, after, groups }
}

fn alter(edit rng: Rng, edit version: Version) {
  match rng.below(25) {
    0 => _ = version.facts.swap_remove(fact_name(edit rng))
    1..=8 => {
      name = fact_name(edit rng)
      version.facts[name] = value_for(edit rng, name)
    }
    9..=13 => set_row(edit rng, edit version)
    14 | 15 => for edit section in version.sections { rng.shuffle(edit section.rows) }
    16 => version.sections.reverse()
    17 => _ = version.sections.pop()
    18..=21 => repeat_row(edit rng, edit version, is_renamed: true)
    22 => repeat_row(edit rng, edit version, is_renamed: false)
    else => if not version.sections.is_empty() {
      name = row_names[rng.below(row_names.size)]
      version.sections[rng.below(version.sections.size)].rows.retain(row => row.name != name)
    }
  }
}

fn set_row(edit rng: Rng, edit version: Version) {
  name = "s{rng.below(2)}"
  set_row_of(edit rng, edit version, name, [])
}

// Edits a row, or adds one at any place. It may read the amounts that are `readable`.
fn set_row_of(edit rng: Rng, edit version: Version, name: Text, readable: [Text]) {
  at = version.sections.find_where(section => section.name == name) else version.sections.size
  if at == version.sections.size { version.sections.push(Section { name, rows: [] }) }

  var when = List<Condition>()
  for _ in 0..rng.below(4) { when.push(condition(edit rng)) }
  var requires = List<Requirement>()
  while rng.below(5) == 0 { requires.push(requirement(edit rng, readable)) }
  row_name = row_names[rng.below(row_names.size)]
  row = Row { name: row_name, when, requires, amount: formula(edit rng, 2, readable) }

  edit rows = version.sections[at].rows
  match rows.find_where(other => other.name == row.name) {
    some(place) => rows[place] = row
    none => rows.insert(rng.below(rows.size + 1), row)
  }
}

// Gives a row's contents a name that its section lacks, either in the row's place or at any other.
fn repeat_row(edit rng: Rng, edit version: Version, is_renamed: Bool) {
  if version.sections.is_empty() { return }
  edit rows = version.sections[rng.below(version.sections.size)].rows
  name = rng.choice((row_names + ["x", "y"]).filter(free => rows.all(row => row.name != free)))
  if rows.is_empty() { return }

  at = rng.below(rows.size)
  twin = Row { ..rows[at], name: name else return }
  if is_renamed { rows[at] = twin } else { rows.insert(rng.below(rows.size + 1), twin) }
}

fn fact_name(edit rng: Rng) -> Text { fact_names[rng.below(fact_names.size)] }

// A fact that should be a number, though now and then it isn't one.
fn number_name(edit rng: Rng) -> Text {
  if rng.below(60) == 0 { fact_name(edit rng) } else { number_names[rng.below(number_names.size)] }
}

// Mostly a small number, so that it often lands on a condition's limit or is a divisor of 0.
fn number(edit rng: Rng) -> Int {
  if rng.below(20) == 0 { extremes[rng.below(extremes.size)] } else { rng.below(4) }
}

// A value of the fact's usual kind, or now and then of another fact's.
fn value_for(edit rng: Rng, name: Str) -> Value {
  like: Text = if rng.below(60) == 0 { fact_name(edit rng) } else { name }
  match like {
    "city" => :text(cities[rng.below(cities.size)])
    "member" => :flag(rng.below(2) == 0)
    else => :number(number(edit rng))
  }
}

fn condition(edit rng: Rng) -> Condition {
  kind = rng.below(9)
  fact = if kind < 4 { number_name(edit rng) } else { fact_name(edit rng) }
  choices = List.filled_by(rng.below(3), _ => value_for(edit rng, fact))
  check: Check = match kind {
    0 => :below(number(edit rng))
    1 => :at_most(number(edit rng))
    2 => :at_least(number(edit rng))
    3 => :above(number(edit rng))
    4 => :equals(value_for(edit rng, fact))
    5 => :one_of(choices)
    6 => :none_of(choices)
    7 => :given
    else => :missing
  }

  Condition { fact, check }
}

fn requirement(edit rng: Rng, readable: [Text]) -> Requirement {
  relation = Relation.all[rng.below(Relation.all.size)]
  Requirement {
    left: formula(edit rng, 1, readable),
    relation,
    right: formula(edit rng, 0, readable),
  }
}

fn formula(edit rng: Rng, depth: Int, readable: [Text]) -> Formula {
  if depth == 0 or rng.below(2) == 0 {
    if rng.choice(readable) is some(name) and rng.below(2) == 0 { return :amount_of(name) }
    return match rng.below(5) {
      0 | 1 => :fact(number_name(edit rng))
      2 => :fixed(number(edit rng))
      else => :fixed(rng.below(20) - 5)
    }
  }

  a = formula(edit rng, depth - 1, readable)
  b = formula(edit rng, depth - 1, readable)
  match rng.below(6) {
    0 => :plus(a, b)
    1 => :minus(a, b)
    2 => :times(a, b)
    3 => :divided(a, b, Round.all[rng.below(Round.all.size)])
    4 => :lesser(a, b)
    else => :greater(a, b)
  }
}
