// Works out the amount for every mixture of old and new, and the rows that each cause switches.
//
// Running the table once for each of a million mixtures would be slow. So each section is run only
// on the mixtures of the causes that it depends on, and each row is only tried in the region where
// it's offered.

part proofs/mixtures

import ./changes { Change, Pairs }
import ./comparisons { Comparison }
import ./meaning { Verdict }
import ./mixing
import ./readings
import ./regions { Region }
import ./rules { NoAmount, Version }
import ./shapley { Mixture, Position }
import ./sheets { Part, Sheet }
import ./switches { Pick, Switch }
import ./workings { Workings }

pub data Outcomes {
  amounts: List<Int>,            // By mixture.
  switches: List<List<Switch>>,  // By cause.
}

// A mixture for which the table yields no amount.
pub data Undefined { mixture: Mixture, reason: NoAmount }

// `causes` has the changes of each cause.
pub fn evaluate(before: Version, after: Version, pairs: Pairs, causes: [List<Change>]) -> Outcomes
    fails Undefined {
  require causes.size <= shapley.max_causes
  proved require changes.are_paired(pairs, before, after)
  proved require comparisons.share_no_change(causes)
  claim if succeeds {
    result.amounts.size == 1 << causes.size and result.switches.size == causes.size
  }

  // Each amount is what the table yields in that mixture, and a mixture that's blamed yields none.
  claim if succeeds {
    every mixture, amount in result.amounts {
      mixing.amount_after(before, after, mixing.changes_in(causes, mixture)) == amount
    }
  }

  claim if fails undefined {
    undefined.mixture < 1 << causes.size
      and mixing.amount_after(before, after, mixing.changes_in(causes, undefined.mixture)) is none
  }

  comparison = Comparison.new(before, after, causes)
  var totals = List.filled(1 << causes.size, i128(0))
  var picks: List<Pick?> = List.filled(1 << causes.size, none)
  var switched = List.filled(causes.size, List<Switch>())
  readers = sheets.readers(pairs)
  sheet = Sheet.of_mixtures(comparison, pairs, readers)
  var work = Workings(sheet)
  spec names = mixing.section_names(before, after)
  for at in 0..sheet.parts.size {
    invariant switched.size == causes.size
    invariant every m, total in totals { is_total_of(comparison, names[..at], m, total) }

    prove pairs.key_at(at) == names[at]
    section = sheet.parts.value_at(at)
    if section.is_figure { continue }
    rows = section.row_names()
    pick_rows(edit work, at, rows, edit picks) catch undefined {
      proof one_flaw_is_enough(comparison, undefined.mixture, at)
      fail undefined
    }

    prove every m, total in totals { -(1 << 126) <= total <= 1 << 126 } by {
      totals_are_bounded(comparison, names[..at], m, total)
    }

    add_amounts(picks, section.depends_on, edit totals)

    for cause in 0..causes.size {
      name = sheet.parts.key_at(at)
      switched[cause].append(switches.in_section(name, rows, section.depends_on, cause, picks))
    }
  }

  prove every m, total in totals {
    mixing.amount_after(before, after, mixing.changes_in(causes, m)) == meaning.fitting(total)
  } by {
    all_sections(comparison, m, total)
  }

  var amounts = List<Int>()
  for mixture, total in totals {
    invariant amounts.size == mixture and every m, amount in amounts { amount == totals[m] }

    amounts.push(Int.of(total) else fail Undefined { mixture, reason: :total_overflow })
  }

  var all_switches = readings.switches(edit work, readers, causes.size)
  for cause in 0..causes.size { all_switches[cause].extend(switched[cause]) }
  Outcomes { amounts, switches: all_switches }
}

// Sets `picks` for each mixture of the causes that the section depends on, and leaves the rest.
fn pick_rows(edit work: Workings, place: Size, rows: Set<Text>, edit picks: [Pick?])
    fails Undefined {
  sheet = work.sheet
  section = sheet.parts.value_at(place)
  for mixture in Region.over(section.depends_on).mixtures() { picks[mixture] = none }

  for offer in section.offers {
    region = offer.region.within(section.depends_on) else continue
    row = rows.position(offer.row.name) else never
    for mixture in region.mixtures() {
      if picks[mixture] is not none { continue }
      yielded = work.try_offer(mixture, place, offer) catch reason {
        fail Undefined { mixture, reason }
      }

      if yielded is some(amount) { picks[mixture] = Pick { row, amount } }
    }
  }
}

fn add_amounts(picks: [Pick?], depends_on: Mixture, edit totals: [i128]) {
  require picks.size == totals.size
  proved require every total in totals { -(1 << 126) <= total <= 1 << 126 }
  claim every m, total in totals {
    total == (old totals)[m] + (picks[m & depends_on]?.amount else 0)
  }

  for mixture in 0..totals.size {
    if picks[mixture & depends_on] is some(pick) { totals[mixture] += pick.amount }
  }
}
