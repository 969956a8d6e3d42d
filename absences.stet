// Finds the facts that only one version has, and that are kept: given in every mixture.

part proofs/absences

import ./meaning
import ./mixing
import ./rules { Condition, Flaw, Row, Version }
import ./sheets { Sheet }
import ./tracing
import ./versions
import ./workings { Workings }

pub spec fn are_kept(kept: Set<Text>, before: Version, after: Version) -> Bool {
  every fact: Text { kept.has(fact) == mixing.is_kept(before, after, fact) }
}

internal fn kept_facts(before: Version, after: Version) -> Set<Text> {
  proved require meaning.amount(before) is not none, meaning.amount(after) is not none
  claim are_kept(result, before, after)

  lent_to(before, after).union(lent_to(after, before))
}

// Returns the facts that `own` lacks, and that are given even in the mixture at its end.
//
// The first and last mixtures have to yield what the versions do, or the shares wouldn't add up.
// Only `given` and `missing` can get in the way, since any other use of a fact that isn't there is
// refused.
fn lent_to(own: Version, other: Version) -> Set<Text> {
  proved require meaning.amount(own) is not none
  claim every fact: Text {
    result.has(fact)
      == (other.facts.has(fact)
        and not own.facts.has(fact)
        and not mixing.comes_to_a_check(own, fact))
  }

  lacked = other.facts.keys().filter(name => not own.facts.has(name))
  if lacked.is_empty() { return Set() }

  checked = checked_facts(own)
  Set.of(lacked.filter(name => not checked.has(name)))
}

// Works out the version, and returns the facts of the `given` and `missing` checks that it comes
// to.
fn checked_facts(version: Version) -> Set<Text> {
  proved require meaning.amount(version) is not none
  claim every fact: Text { result.has(fact) == mixing.comes_to_a_check(version, fact) }

  sheet = Sheet.of_version(version)
  var work = Workings(sheet), checked = Set<Text>(), done = Set<Size>()
  var pending = List.filled_by(version.sections.size, at => Size(version.figures.size + at))
  proof sections_come_last(sheet, version)
  prove every place in version.figures.size..sheet.parts.size {
    pending[place - version.figures.size] == place
  }

  while pending.pop() is some(place) {
    decreases ((1 << 48) - done.size, pending.size)
    invariant work.is_idle() and identical(work.sheet, sheet)
    invariant every other: Size {
      if done.has(other) or pending.has(other) { is_worked_out(sheet, other) }
    }

    invariant every other in version.figures.size..sheet.parts.size {
      done.has(other) or pending.has(other)
    }

    invariant every reader: Size {
      every other in 0..sheet.parts.size {
        if done.has(reader) and gets_to(sheet, reader, other) {
          done.has(other) or pending.has(other)
        }
      }
    }

    invariant are_checked(checked, sheet, done)

    proof one_is_worked_out(sheet, version, place)
    if not done.add(place) { continue }
    rows = versions.part_at(version, place).rows
    pending.append(try_rows(edit work, place, rows, edit checked).keys())
  }

  proof all_are_worked_out(sheet, version, done, checked)
  checked
}

// Tries a part's rows until one matches. Adds the facts that it checks, and returns the places of
// the parts that it reads.
fn try_rows(edit work: Workings, place: Size, rows: [Row], edit checked: Set<Text>) -> Set<Size> {
  spec sheet = (old work).sheet
  spec table = sheet.source.table_in(0)
  spec name = sheet.name_at(place)
  proved require work.is_idle(), rows == table.rows_of(name), table.verdict_of(name) is not :flawed
  claim work.is_idle() and identical(work.sheet, sheet)
  claim every fact: Text {
    checked.has(fact) == ((old checked).has(fact) or table.checks_in(name, fact))
  }

  claim every other: Size { result.has(other) == gets_to(sheet, place, other) }

  var reads = Set<Size>()
  for at, row in rows {
    invariant meaning.verdict(rows[..at], table.facts, table.known()) is :no_match
    invariant every fact: Text {
      checked.has(fact)
        == ((old checked).has(fact) or any above in 0..at {
          table.tries(name, above) and meaning.come_to_a_check(rows[above].when, fact, table.facts)
        })
    }

    invariant every other: Size {
      reads.has(other)
        == (other < sheet.parts.size and any above in 0..at {
          table.tries(name, above)
            and meaning.gets_to(rows[above], sheet.name_at(other), table.facts, table.known())
        })
    }

    proof meaning.one_more_is_tried(table, name, at)
    matches = (try_conditions(work.sheet, row.when, edit checked)
        and tracing.try_row(edit work, 0, row, edit reads)) catch _ {
      never
    }

    if matches { break }
  }

  reads
}

// Says whether the conditions hold, and adds the facts of the checks that it comes to.
fn try_conditions(sheet: Sheet, when: [Condition], edit checked: Set<Text>) -> Bool fails Flaw {
  spec facts = sheet.facts_in(0)
  claim meaning.all_hold(when, facts) == if succeeds { result } else { none }
  claim if succeeds {
    every fact: Text {
      checked.has(fact) == ((old checked).has(fact) or meaning.come_to_a_check(when, fact, facts))
    }
  }

  failed = sheet.first_to_fail(0, when)
  tried = if failed is some(at) { when[..=at] } else { when }
  for at, condition in tried {
    invariant every fact: Text {
      checked.has(fact)
        == ((old checked).has(fact) or meaning.come_to_a_check(when[..at], fact, facts))
    }

    proof meaning.conditions_stop(tried[..tried.size - 1], at, facts)
    if condition.check is :given | :missing { checked.add(condition.fact) }
  }

  proof meaning.checks_stop(when, tried.size, facts)
  failed is none
}
