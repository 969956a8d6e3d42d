// Finds the facts that only one version has, and that keep their value in every mixture.

import ./rules { Row, Version }

// `led_to` has the names that the sections lead to.
pub fn kept_facts(before: Version, after: Version, led_to: Set<Text>) -> Set<Text> {
  lent_to(before, after, led_to).union(lent_to(after, before, led_to))
}

// Returns the facts that `own` lacks, and that a mixture takes from `other` instead.
//
// The first and last mixtures have to yield what the versions do, or the shares wouldn't add up.
// Only `given` and `missing` can get in the way, since any other use of a fact that isn't there is
// refused.
fn lent_to(own: Version, other: Version, led_to: Set<Text>) -> Set<Text> {
  lacked = other.facts.keys().filter(name => not own.facts.has(name))
  if lacked.is_empty() { return Set() }

  checked = checked_for(own, led_to)
  unchecked = lacked.filter(name => not checked.has(name))
  Set.of(if unchecked.size < lacked.size and is_moved_by(own, other) { unchecked } else { lacked })
}

// Whether `own` would yield another amount, or none, if it had the facts that only `other` has.
fn is_moved_by(own: Version, other: Version) -> Bool {
  var facts = copy other.facts
  for name, value in own.facts { facts[name] = value }
  amount_if_any(Version { ..own, facts }) != amount_if_any(own)
}

fn amount_if_any(version: Version) -> Int? {
  version.amount() catch _ { return none }
}

// Returns the facts that are checked by `given` or `missing`, in the parts that are led to.
fn checked_for(version: Version, led_to: Set<Text>) -> Set<Text> {
  var found = Set<Text>()
  for figure in version.figures {
    if led_to.has(figure.name) { add_checked(figure.rows, edit found) }
  }

  for section in version.sections { add_checked(section.rows, edit found) }
  found
}

fn add_checked(rows: [Row], edit found: Set<Text>) {
  for row in rows {
    for condition in row.when {
      if condition.check is :given | :missing { found.add(condition.fact) }
    }
  }
}
