// Finds the facts that only one version has, and that keep their value in every mixture.

part proofs/absences

import ./meaning
import ./mixing
import ./rules { Row, Section, Version }

pub spec fn are_kept(kept: Set<Text>, before: Version, after: Version) -> Bool {
  every fact: Text {
    kept.has(fact) == mixing.keeps_its_value(before, after, fact)
  }
}

// `led_to` has the names that the sections lead to.
internal fn kept_facts(before: Version, after: Version, led_to: Set<Text>) -> Set<Text> {
  proved require meaning.has_unique_names(before), meaning.has_unique_names(after)
  proved require every name: Text { led_to.has(name) == mixing.is_led_to(before, after, name) }
  claim are_kept(result, before, after)

  proof checks_are_found(before, after, before, led_to)
  proof checks_are_found(before, after, after, led_to)
  lent_to(before, after, led_to).union(lent_to(after, before, led_to))
}

// Returns the facts that `own` lacks, and that a mixture takes from `other` instead.
//
// The first and last mixtures have to yield what the versions do, or the shares wouldn't add up.
// Only `given` and `missing` can get in the way, since any other use of a fact that isn't there is
// refused.
fn lent_to(own: Version, other: Version, led_to: Set<Text>) -> Set<Text> {
  proved require meaning.has_unique_names(own)
  claim every fact: Text {
    result.has(fact)
      == (other.facts.has(fact)
        and not own.facts.has(fact)
        and not (is_checked(own, led_to, fact) and mixing.is_moved_by(own, other)))
  }

  lacked = other.facts.keys().filter(name => not own.facts.has(name))
  if lacked.is_empty() { return Set() }

  checked = checked_for(own, led_to)
  if lacked.any(name => checked.has(name)) and is_moved_by(own, other) {
    Set.of(lacked.filter(name => not checked.has(name)))
  } else {
    Set.of(lacked)
  }
}

// Whether `own` would yield another amount, or none, if it had the facts that only `other` has.
fn is_moved_by(own: Version, other: Version) -> Bool {
  proved require meaning.has_unique_names(own)
  claim result == mixing.is_moved_by(own, other)

  var facts = copy other.facts
  for name, value in own.facts {
    invariant every fact: Text {
      facts.get(fact)
        == if own.facts.has(fact) and not _rest.has(fact) {
          own.facts.get(fact)
        } else {
          other.facts.get(fact)
        }
    }

    facts[name] = value
  }

  filled = Version { ..own, facts }
  proof filling_tells(own, other, filled)
  amount_if_any(filled) != amount_if_any(own)
}

fn amount_if_any(version: Version) -> Int? {
  claim result == meaning.amount(version)

  version.amount() catch _ { return none }
}

// Returns the facts that are checked by `given` or `missing`, in the parts that are led to.
fn checked_for(version: Version, led_to: Set<Text>) -> Set<Text> {
  claim every fact: Text { result.has(fact) == is_checked(version, led_to, fact) }

  var found = Set<Text>()
  add_checked(version.figures, led_to, edit found)
  add_checked(version.sections, led_to, edit found)
  found
}

fn add_checked(parts: [Section], led_to: Set<Text>, edit found: Set<Text>) {
  claim every fact: Text {
    found.has(fact) == ((old found).has(fact) or is_checked_in(parts, led_to, fact))
  }

  for part in parts {
    if led_to.has(part.name) { add_checked_by(part.rows, edit found) }
  }
}

fn add_checked_by(rows: [Row], edit found: Set<Text>) {
  claim every fact: Text {
    found.has(fact) == ((old found).has(fact) or any row in rows { meaning.checks_for(row, fact) })
  }

  for row in rows {
    checks = row.when.filter(condition => condition.check is :given | :missing)
    found.extend(checks.map(condition => condition.fact))
  }
}
