// Finds which figures and sections are read when a row is tried in a mixture.

import ./meaning
import ./rules { Flaw, NoAmount, Row }
import ./shapley { Mixture }
import ./sheets { Sheet }
import ./workings { Workings }

// Once its conditions hold, trying the row gets as far as a formula that reads the part at this
// place.
pub spec fn gets_to(sheet: Sheet, row: Row, place: Int, mixture: Int) -> Bool {
  (facts, known) = (sheet.facts_in(mixture), sheet.known_in(mixture))
  name = sheet.name_at(place)
  in_amount = meaning.all_are_met(row.requires, facts, known) == true
    and meaning.uses_amount(row.amount, name)
  in_requirement = any at in 0..row.requires.size {
    meaning.gets_to_at(row.requires, at, name, facts, known)
  }

  0 <= place < sheet.parts.size and (in_requirement or in_amount)
}

// Says whether a row whose conditions hold matches. Adds the places of all that it reads, in the
// requirements that are tried, and in its amount if it does match.
internal fn try_row(edit work: Workings, mixture: Mixture, row: Row, edit reads: Set<Size>) -> Bool
    fails Flaw | NoAmount {
  spec sheet = (old work).sheet
  spec facts = sheet.facts_in(mixture)
  spec known = sheet.known_in(mixture)
  proved require work.is_idle()
  claim identical(work.sheet, sheet)
  claim meaning.all_are_met(row.requires, facts, known) == if succeeds { result } else { none }
  claim if succeeds {
    work.is_idle() and every place: Size {
      reads.has(place) == ((old reads).has(place) or gets_to(sheet, row, place, mixture))
    }
  }

  for at, requirement in row.requires {
    invariant every place: Size {
      reads.has(place)
        == ((old reads).has(place)
          or (place < sheet.parts.size and any done in 0..at {
            meaning.gets_to_at(row.requires, done, sheet.name_at(place), facts, known)
          }))
    }

    proof meaning.requirements_stop(row.requires, at + 1, facts, known)
    proof meaning.one_more_is_required(row.requires, at, facts, known)
    work.sheet.add_compared(requirement, edit reads)
    if not work.meets(mixture, requirement) { return false }
  }

  work.sheet.add_reads(row.amount, edit reads)
  true
}
