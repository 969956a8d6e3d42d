// A slow, plain version of the package, which uses its types and none of its functions. It builds
// each mixture as a version of its own, and walks through every order.

import why_changed { Change, Condition, Flaw, Formula, NoAmount, Row, Section, Value, Version }
import why_changed { Check, Requirement }

fn rows_of(version: Version, part: Str) -> List<Row> {
  if version.figures.first_where(found => found.name == part) is some(figure) { return figure.rows }

  version.sections.filter(found => found.name == part).flat_map(found => found.rows)
}

fn names(version: Version) -> List<Text> {
  version.figures.map(figure => figure.name) + version.sections.map(section => section.name)
}

fn is_figure(version: Version, name: Str) -> Bool {
  version.figures.any(found => found.name == name)
}

fn named(rows: [Row], name: Str) -> Row? { rows.first_where(row => row.name == name) }

fn names_in_both(rows: [Row], others: [Row]) -> List<Text> {
  rows.map(row => row.name).filter(name => named(others, name) is not none)
}

fn section_names(before: Version, after: Version) -> Set<Text> {
  Set.of((before.sections + after.sections).map(section => section.name))
}

fn figure_names(before: Version, after: Version) -> Set<Text> {
  Set.of((before.figures + after.figures).map(figure => figure.name))
}

fn is_one_sided_figure(before: Version, after: Version, name: Str) -> Bool {
  figure_names(before, after).has(name)
    and rows_of(before, name).is_empty() != rows_of(after, name).is_empty()
}

// Each renamed row's new name, by its old one. An old row takes the first new one that's left.
fn new_names(was: [Row], now: [Row]) -> Map<Text, Text> {
  var left = now.filter(row => named(was, row.name) is none), found = Map<Text, Text>()
  for row in was.filter(row => named(now, row.name) is none) {
    at = left.find_where(other => Row { ..other, name: row.name } == row) else continue
    found[row.name] = left.remove(at).name
  }

  found
}

// The part's old rows, each under the name that it has from then on.
fn old_rows(before: Version, after: Version, part: Str) -> List<Row> {
  renamed = new_names(rows_of(before, part), rows_of(after, part))
  rows_of(before, part).map(row => Row { ..row, name: renamed.get(row.name) else row.name })
}

// Lists the facts, and then each figure's and section's rows and order, with old before new.
pub fn differences(before: Version, after: Version) -> Set<Change> {
  var found = Set<Change>()
  for name in before.facts.keys() + after.facts.keys() {
    if before.facts.get(name) != after.facts.get(name) { found.add(:fact(name)) }
  }

  for part in figure_names(before, after).union(section_names(before, after)) {
    was = old_rows(before, after, part)
    now = rows_of(after, part)
    for at, row in was + now {
      if rows_of(before, part).get(at) is some(original) and original.name != row.name {
        found.add(:rename(part, original.name, row.name))
      }

      if named(was, row.name) != named(now, row.name) { found.add(:row(part, row.name)) }
    }

    if names_in_both(was, now) != names_in_both(now, was) { found.add(:order(part)) }
  }

  found
}

fn formulas(row: Row) -> List<Formula> {
  row.requires.flat_map(required => [required.left, required.right]) + [row.amount]
}

fn leaves(formula: Formula) -> List<Formula> {
  match formula {
    :fixed(_) | :fact(_) | :amount_of(_) => [formula]
    :plus(a, b)
      | :minus(a, b)
      | :times(a, b)
      | :divided(a, b, _)
      | :lesser(a, b)
      | :greater(a, b) => leaves(a) + leaves(b)
  }
}

// What the rows name, with a condition's fact written as a formula.
fn named_by(parts: [Section]) -> List<Formula> {
  parts.flat_map(part => part.rows).flat_map(row => {
    formulas(row).flat_map(leaves) + row.when.map(condition => Formula.fact(condition.fact))
  })
}

// The sections of both versions, and the figures of both that they lead to.
fn led_to(before: Version, after: Version) -> List<Section> {
  var found = before.sections + after.sections, left = before.figures + after.figures
  while left.find_where(figure => named_by(found).has(:amount_of(figure.name))) is some(at) {
    found.push(left.remove(at))
  }

  found
}

// The version with something else in place of each `given` or `missing` check on the fact.
fn with_checks(version: Version, fact: Str, replacement: fn(Check) -> Condition) -> Version {
  var found = copy version
  replace_checks(edit found.figures, fact, replacement)
  replace_checks(edit found.sections, fact, replacement)
  found
}

fn replace_checks(edit parts: [Section], fact: Str, replacement: fn(Check) -> Condition) {
  for edit part in parts {
    for edit row in part.rows {
      for edit condition in row.when {
        if condition.fact == fact and condition.check is :given | :missing {
          condition = replacement(condition.check)
        }
      }
    }
  }
}

// A version comes to a check on a fact that it lacks if it has no amount with a trap in its place.
pub fn comes_to_a_check(lacking: Version, fact: Str) -> Bool {
  trapped = with_checks(lacking, fact, _ => Condition { fact, check: :above(0) })
  _ = amount(trapped) catch _ { return true }
  false
}

// A fact that only one version has is given in every mixture, unless the other comes to a check.
fn is_kept(before: Version, after: Version, fact: Str) -> Bool {
  before.facts.has(fact) != after.facts.has(fact)
    and not comes_to_a_check(if before.facts.has(fact) { after } else { before }, fact)
}

// Whether a cause that has this change counts toward the limit.
pub fn counts(before: Version, after: Version, change: Change) -> Bool {
  match change {
    :fact(name) => if before.facts.has(name) and after.facts.has(name) {
      named_by(led_to(before, after)).has(:fact(name))
    } else {
      not is_kept(before, after, name)
    }
    :rename(_, _, _) => false
    :row(owner, _) | :order(owner) => not is_one_sided_figure(before, after, owner)
      and led_to(before, after).any(part => part.name == owner)
  }
}

// A group takes the change if it lists any of these.
pub fn ways_to_list(change: Change) -> List<Change> {
  :rename(part, from, to) = change else return [change]
  [change, :row(part, from), :row(part, to)]
}

// The version in which just these changes have happened.
pub fn mixed(before: Version, after: Version, happened: [Change]) -> Version {
  var facts = Map<Text, Value>(), not_given = List<Text>()
  for name in before.facts.keys() + after.facts.keys() {
    (source, other) = if happened.has(:fact(name)) { (after, before) } else { (before, after) }
    facts[name] = source.facts.get(name) else other.facts[name]
    if not source.facts.has(name) and not is_kept(before, after, name) { not_given.push(name) }
  }

  sections = section_names(before, after).keys().map(name => {
    rows = mixed_rows(name, old_rows(before, after, name), rows_of(after, name), happened)
    Section { name, rows }
  })

  figures = figure_names(before, after).keys().map(name => {
    (was, now) = (old_rows(before, after, name), rows_of(after, name))
    is_mixed = not is_one_sided_figure(before, after, name)
    Section { name, rows: if is_mixed { mixed_rows(name, was, now, happened) } else { was + now } }
  })

  var version = Version { facts, sections, figures }
  for name in not_given {
    version = with_checks(version, name, check => Condition { fact: "no such fact", check })
  }

  version
}

fn mixed_rows(part: Str, was: [Row], now: [Row], happened: [Change]) -> List<Row> {
  unedited = was.filter(row => not happened.has(:row(part, row.name)))
  edited = now.filter(row => happened.has(:row(part, row.name)))
  is_reordered = happened.has(:order(part))
  common = if is_reordered { names_in_both(now, was) } else { names_in_both(was, now) }
  (unedited + edited).sorted_by(row => {
    if common.find(row.name) is some(place) { return (place, 0, 0) }
    (own, rank) = if named(now, row.name) is not none { (now, 1) } else { (was, 2) }
    at = own.find(row) else panic("the row came from one of the versions")
    (own[..at].filter_map(above => common.find(above.name)).max() else -1, rank, at)
  })
}

fn number(version: Version, fact: Str) -> Int {
  match version.facts.get(fact) {
    some(:number(found)) => found
    some(_) => fail Flaw.wrong_kind(fact)
    none => fail Flaw.missing_fact(fact)
  }
}

fn kind(value: Value) -> Str {
  match value {
    :number(_) => "number"
    :text(_) => "text"
    :flag(_) => "flag"
  }
}

fn count_equal(version: Version, fact: Str, choices: [Value]) -> Int {
  found = version.facts.get(fact) else fail Flaw.missing_fact(fact)
  if not choices.all(choice => kind(choice) == kind(found)) { fail Flaw.wrong_kind(fact) }
  choices.count(choice => choice == found)
}

fn holds(version: Version, condition: Condition) -> Bool {
  fact = condition.fact
  match condition.check {
    :equals(wanted) => count_equal(version, fact, [wanted]) == 1
    :one_of(wanted) => count_equal(version, fact, wanted) > 0
    :none_of(unwanted) => count_equal(version, fact, unwanted) == 0
    :below(limit) => number(version, fact) < limit
    :at_most(limit) => not (number(version, fact) > limit)
    :at_least(limit) => not (number(version, fact) < limit)
    :above(limit) => number(version, fact) > limit
    :given => version.facts.has(fact)
    :missing => not version.facts.has(fact)
  }
}

fn quotient(dividend: i128, divisor: i128, rounding: Round) -> i128 {
  if divisor == 0 { fail Flaw.division_by_zero }
  is_negative = (dividend < 0) != (divisor < 0)
  whole = dividend.abs() / divisor.abs()
  rest = dividend.abs() % divisor.abs()
  moves_away_from_zero = match rounding {
    :up => true
    :down => false
    :ceiling => not is_negative
    :floor => is_negative
    :half_up => 2 * rest >= divisor.abs()
    :half_down => 2 * rest > divisor.abs()
    :half_even => 2 * rest + whole % 2 > divisor.abs()
  }

  size = if rest > 0 and moves_away_from_zero { whole + 1 } else { whole }
  if is_negative { -size } else { size }
}

// Each step is worked out exactly, and then has to fit in an Int. `path` is what's being worked
// out.
fn value(version: Version, formula: Formula, path: [Text]) -> i128 {
  exact: i128 = match formula {
    :fixed(amount) => amount
    :fact(name) => number(version, name)
    :amount_of(name) => {
      if not names(version).has(name) { fail Flaw.unknown_name(name) }
      yielded(version, name, path)
    }
    :plus(a, b) => value(version, a, path) + value(version, b, path)
    :minus(a, b) => value(version, a, path) - value(version, b, path)
    :times(a, b) => value(version, a, path) * value(version, b, path)
    :divided(a, b, rounding) => quotient(value(version, a, path), value(version, b, path), rounding)
    :lesser(a, b) => [value(version, a, path), value(version, b, path)].sorted()[0]
    :greater(a, b) => [value(version, a, path), value(version, b, path)].sorted()[1]
  }

  if Int.of(exact) is none { fail Flaw.overflow }
  exact
}

fn is_met(version: Version, requirement: Requirement, path: [Text]) -> Bool {
  gap = value(version, requirement.left, path) - value(version, requirement.right, path)
  match requirement.relation {
    :below => gap < 0
    :at_most => gap < 1
    :equal => gap == 0
    :at_least => gap > -1
    :above => gap > 0
  }
}

fn row_in_use(version: Version, part: Text, path: [Text] = []) -> Row? {
  rows_of(version, part).first_where(row => {
    (row.when.all(condition => holds(version, condition))
        and row.requires.all(
          requirement => is_met(version, requirement, path + [part])
        )) catch Flaw(flaw) {
      fail NoAmount.flawed_row(part, row.name, flaw)
    }
  })
}

// Nothing is remembered, so this is worked out again each time that it's read.
fn yielded(version: Version, name: Text, path: [Text]) -> i128 {
  if path.find(name) is some(start) {
    var members = copy path[start..]
    while names(version).first_where(other => members.has(other)) != members[0] {
      first = members.remove(0)
      members.push(first)
    }

    fail NoAmount.circle(members)
  }

  row = row_in_use(version, name, path) else {
    if is_figure(version, name) { fail NoAmount.no_matching_row(name) }
    return 0
  }

  value(version, row.amount, path + [name]) catch Flaw(flaw) {
    fail NoAmount.flawed_row(name, row.name, flaw)
  }
}

pub fn amount(version: Version) -> i128 {
  var total = i128(0)
  for section in version.sections { total += yielded(version, section.name, []) }
  if Int.of(total) is none { fail NoAmount.total_overflow }
  total
}

// A figure is read if the version has no amount without it.
fn is_read(version: Version, figure: Str) -> Bool {
  others = version.figures.filter(other => other.name != figure)
  _ = amount(Version { ..version, figures: others }) catch _ { return true }
  false
}

// The row that each section uses, if any, and that of each figure that's read.
pub fn rows_in_use(version: Version) -> Map<Text, Text?> {
  var found = Map<Text, Text?>()
  for name in names(version) {
    if is_figure(version, name) and not is_read(version, name) { continue }
    found[name] = row_in_use(version, name)?.name
  }

  found
}

// Rounds each total over `orders` down, and then up if few enough others have a better claim.
pub fn rounded(totals: [i128], orders: Int) -> List<i128> {
  remainders = totals.map(total => (total % orders + orders) % orders)
  spare = remainders.sum() / orders
  List.filled_by(totals.size, at => {
    ahead = remainders[..at].count(other => other >= remainders[at])
      + remainders[at..].count(other => other > remainders[at])
    (totals[at] - remainders[at]) / orders + if ahead < spare { 1 } else { 0 }
  })
}

pub fn factorial(n: Int) -> Int {
  if n == 0 { 1 } else { n * factorial(n - 1) }
}

// Lists every order of the positions below `count`.
pub fn all_orders(count: Int) -> List<List<Int>> {
  if count == 0 { return [[]] }
  all_orders(count - 1).flat_map(shorter => {
    List.filled_by(count, at => shorter[..at] + [count - 1] + shorter[at..])
  })
}
