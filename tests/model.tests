// A slow, plain version of the package, which uses its types and none of its functions. It builds
// each mixture as a version of its own, and walks through every order.

import why_changed { Change, Formula, Row, Section, Value, Version }

fn rows_of(version: Version, section: Str) -> List<Row> {
  version.sections.filter(found => found.name == section).flat_map(found => found.rows)
}

fn named(rows: [Row], name: Str) -> Row? { rows.first_where(row => row.name == name) }

fn names_in_both(rows: [Row], others: [Row]) -> List<Text> {
  rows.map(row => row.name).filter(name => named(others, name) is not none)
}

fn section_names(before: Version, after: Version) -> Set<Text> {
  Set.of((before.sections + after.sections).map(section => section.name))
}

pub fn differences(before: Version, after: Version) -> Set<Change> {
  var found = Set<Change>()
  for name in before.facts.keys() + after.facts.keys() {
    if before.facts.get(name) != after.facts.get(name) { found.add(:fact(name)) }
  }

  for section in section_names(before, after) {
    was = rows_of(before, section)
    now = rows_of(after, section)
    if names_in_both(was, now) != names_in_both(now, was) { found.add(:order(section)) }
    for row in was + now {
      if named(was, row.name) != named(now, row.name) { found.add(:row(section, row.name)) }
    }
  }

  found
}

// The version in which just these changes have happened.
pub fn mixed(before: Version, after: Version, happened: [Change]) -> Version {
  var facts = Map<Text, Value>()
  for name in before.facts.keys() + after.facts.keys() {
    source = if happened.has(:fact(name)) { after } else { before }
    if source.facts.get(name) is some(value) { facts[name] = value }
  }

  sections = section_names(before, after).keys().map(name => {
    Section { name, rows: mixed_rows(name, rows_of(before, name), rows_of(after, name), happened) }
  })

  Version { facts, sections }
}

fn mixed_rows(section: Str, was: [Row], now: [Row], happened: [Change]) -> List<Row> {
  kept = was.filter(row => not happened.has(:row(section, row.name)))
  edited = now.filter(row => happened.has(:row(section, row.name)))
  is_reordered = happened.has(:order(section))
  common = if is_reordered { names_in_both(now, was) } else { names_in_both(was, now) }
  (kept + edited).sorted_by(row => {
    if common.find(row.name) is some(place) { return (place, 0, 0) }
    (own, rank) = if named(now, row.name) is not none { (now, 1) } else { (was, 2) }
    at = own.find(row) else panic("the row came from one of the versions")
    (own[..at].filter_map(above => common.find(above.name)).last() else -1, rank, at)
  })
}

pub data NoAnswer {}

fn number(version: Version, fact: Str) -> Int {
  some(:number(found)) = version.facts.get(fact) else fail NoAnswer {}
  found
}

fn matches(version: Version, row: Row) -> Bool {
  row.when.all(condition => match condition.check {
    :given => version.facts.has(condition.fact)
    :missing => not version.facts.has(condition.fact)
    :below(limit) => number(version, condition.fact) < limit
    :at_least(limit) => number(version, condition.fact) >= limit
    else => panic("no other check is drawn")
  })
}

fn value(version: Version, formula: Formula) -> Int {
  match formula {
    :fixed(amount) => amount
    :fact(name) => number(version, name)
    :minus(a, b) => value(version, a) - value(version, b)
    :times(a, b) => value(version, a) * value(version, b)
    else => panic("no other formula is drawn")
  }
}

pub fn row_in_use(version: Version, section: Str) -> Row? {
  rows_of(version, section).first_where(row => matches(version, row))
}

pub fn amount(version: Version) -> Int {
  version.sections
    .filter_map(section => row_in_use(version, section.name))
    .sum(row => value(version, row.amount))
}

// Lists every order of the positions below `count`.
pub fn all_orders(count: Int) -> List<List<Int>> {
  if count == 0 { return [[]] }
  all_orders(count - 1).flat_map(shorter => {
    List.filled_by(count, at => shorter[..at] + [count - 1] + shorter[at..])
  })
}
