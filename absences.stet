// Finds the facts that only one version has, and that are kept: given in every mixture.

import ./meaning
import ./mixing
import ./rules { Condition, Flaw, Inputs, NoAmount, Row, Version }
import ./sheets { Sheet }
import ./workings { Workings }

pub spec fn are_kept(kept: Set<Text>, before: Version, after: Version) -> Bool {
  every fact: Text { kept.has(fact) == mixing.is_kept(before, after, fact) }
}

internal fn kept_facts(before: Version, after: Version) -> Set<Text> {
  proved require meaning.amount(before) is not none, meaning.amount(after) is not none
  claim are_kept(result, before, after)

  lent_to(before, after).union(lent_to(after, before))
}

// Returns the facts that `own` lacks, and that are given even in the mixture at its end.
//
// The first and last mixtures have to yield what the versions do, or the shares wouldn't add up.
// Only `given` and `missing` can get in the way, since any other use of a fact that isn't there is
// refused.
fn lent_to(own: Version, other: Version) -> Set<Text> {
  proved require meaning.amount(own) is not none
  claim every fact: Text {
    result.has(fact)
      == (other.facts.has(fact)
        and not own.facts.has(fact)
        and not mixing.comes_to_a_check(own, fact))
  }

  lacked = other.facts.keys().filter(name => not own.facts.has(name))
  if lacked.is_empty() { return Set() }

  checked = checked_facts(own)
  Set.of(lacked.filter(name => not checked.has(name)))
}

// Works out the version, and returns the facts of the `given` and `missing` checks that it comes
// to.
fn checked_facts(version: Version) -> Set<Text> {
  spec table = meaning.table_of(version)
  proved require meaning.amount(version) is not none
  claim every fact: Text { result.has(fact) == mixing.comes_to_a_check(version, fact) }

  sheet = Sheet.of_version(version)
  var work = Workings(sheet), checked = Set<Text>(), done = Set<Text>()
  var pending = version.sections.map(section => section.name)
  proof mixing.tables_have_their_parts(version)
  proof meaning.sections_are_worked_out(table)
  proof meaning.what_is_worked_out_has_an_amount(table)
  while pending.pop() is some(name) {
    decreases ((1 << 48) - done.size, pending.size)
    invariant work.is_idle() and identical(work.sheet, sheet)
    invariant every other: Text {
      if done.has(other) or pending.has(other) { table.works_out(other) }
    }

    invariant every other in mixing.own_sections(version) { done.has(other) or pending.has(other) }
    invariant every reader: Text {
      every other: Text {
        if done.has(reader) and table.gets_to(reader, other) {
          done.has(other) or pending.has(other)
        }
      }
    }

    invariant every fact: Text {
      checked.has(fact)
        == any part in table.names() { done.has(part) and table.checks_in(part, fact) }
    }

    prove table.works_out(name) and table.names().has(name)
    prove every other: Text {
      if table.gets_to(name, other) { table.works_out(other) }
    } by {
      meaning.one_gets_to_the_next(table, name, other)
    }

    if not done.add(name) { continue }
    proof sheets.names_have_one_place(sheet, name)
    rows = version.part_at(sheet.parts.position(name) else never).rows
    prove rows == table.rows_of(name)
    pending.append(try_rows(edit work, name, rows, edit checked).keys())
  }

  proof meaning.no_more_is_worked_out(table, name => done.has(name))
  prove every fact: Text { checked.has(fact) == table.comes_to_a_check(fact) }
  checked
}

// Tries a part's rows until one matches. Adds the facts that it checks, and returns the names that
// it reads.
fn try_rows(edit work: Workings, name: Text, rows: [Row], edit checked: Set<Text>) -> Set<Text> {
  spec table = (old work).sheet.source.table_in(0)
  proved require work.is_idle(), rows == table.rows_of(name), table.verdict_of(name) is not :flawed
  claim work.is_idle() and identical(work.sheet, (old work).sheet)
  claim every fact: Text {
    checked.has(fact) == ((old checked).has(fact) or table.checks_in(name, fact))
  }

  claim every other: Text { result.has(other) == table.gets_to(name, other) }

  var inputs = Inputs {}
  for at, row in rows {
    invariant meaning.verdict(rows[..at], table.facts, table.known()) is :no_match
    invariant every fact: Text {
      checked.has(fact)
        == ((old checked).has(fact) or any above in 0..at {
          table.tries(name, above) and meaning.come_to_a_check(rows[above].when, fact, table.facts)
        })
    }

    invariant every other: Text {
      inputs.amounts.has(other) == any above in 0..at {
        table.tries(name, above) and meaning.gets_to(rows[above], other, table.facts, table.known())
      }
    }

    proof meaning.one_more_is_tried(table, name, at)
    matches = (try_conditions(work.sheet, row.when, edit checked)
        and try_formulas(edit work, row, edit inputs)) catch _ {
      never
    }

    if matches { break }
  }

  inputs.amounts
}

// Says whether the conditions hold, and adds the facts of the checks that it comes to.
fn try_conditions(sheet: Sheet, when: [Condition], edit checked: Set<Text>) -> Bool fails Flaw {
  spec facts = sheet.facts_in(0)
  claim meaning.all_hold(when, facts) == if succeeds { result } else { none }
  claim if succeeds {
    every fact: Text {
      checked.has(fact) == ((old checked).has(fact) or meaning.come_to_a_check(when, fact, facts))
    }
  }

  failed = sheet.first_to_fail(0, when)
  tried = if failed is some(at) { when[..=at] } else { when }
  for at, condition in tried {
    invariant every fact: Text {
      checked.has(fact)
        == ((old checked).has(fact) or meaning.come_to_a_check(when[..at], fact, facts))
    }

    proof meaning.conditions_stop(tried[..tried.size - 1], at, facts)
    if condition.check is :given | :missing { checked.add(condition.fact) }
  }

  proof meaning.checks_stop(when, tried.size, facts)
  failed is none
}

// Says whether a row whose conditions hold matches, and adds the formulas that it gets to.
fn try_formulas(edit work: Workings, row: Row, edit inputs: Inputs) -> Bool fails Flaw | NoAmount {
  spec facts = (old work).sheet.facts_in(0)
  spec known = (old work).sheet.known_in(0)
  proved require work.is_idle(), meaning.all_hold(row.when, facts) == true
  claim identical(work.sheet, (old work).sheet)
  claim meaning.all_are_met(row.requires, facts, known) == if succeeds { result } else { none }
  claim if succeeds {
    work.is_idle() and every other: Text {
      inputs.amounts.has(other)
        == ((old inputs).amounts.has(other) or meaning.gets_to(row, other, facts, known))
    }
  }

  for at, requirement in row.requires {
    invariant every other: Text {
      inputs.amounts.has(other)
        == ((old inputs).amounts.has(other)
          or any done in 0..at { meaning.gets_to_at(row.requires, done, other, facts, known) })
    }

    proof meaning.requirements_stop(row.requires, at + 1, facts, known)
    proof meaning.one_more_is_required(row.requires, at, facts, known)
    inputs.add_formula(requirement.left)
    inputs.add_formula(requirement.right)
    if not work.meets(0, requirement) { return false }
  }

  inputs.add_formula(row.amount)
  true
}
