// Works out the amount for every mixture of old and new, and the rows that each cause switches.
//
// Running the table once for each of a million mixtures would be slow. So each section is run only
// on the mixtures of the causes that it depends on, and each row is only tried in the region where
// it's offered.

part proofs/mixtures

import ./absences
import ./changes { Change, Pairs }
import ./comparisons { Comparison }
import ./meaning { Verdict }
import ./mixing
import ./offers { Offer }
import ./readings { Search }
import ./regions { Region }
import ./rules { NoAmount, Version }
import ./shapley { Mixture }
import ./sheets { Sheet }
import ./sifting
import ./switches { Pick, Switch }
import ./trials { Trials }
import ./workings { Workings }

pub data Outcomes {
  amounts: List<Int>,            // By mixture.
  switches: List<List<Switch>>,  // By cause.
}

// A mixture for which the table yields no amount.
pub data Undefined { mixture: Mixture, reason: NoAmount }

// `kept` has the facts that are given in every mixture, and `causes` has the changes of each cause.
internal fn evaluate(
  before: Version,
  after: Version,
  pairs: Pairs,
  kept: Set<Text>,
  causes: [List<Change>],
) -> Outcomes fails Undefined {
  require causes.size <= shapley.max_causes
  proved require changes.are_paired(pairs, before, after)
  proved require absences.are_kept(kept, before, after)
  proved require comparisons.share_no_change(causes)
  claim if succeeds {
    result.amounts.size == 1 << causes.size and result.switches.size == causes.size
  }

  // Each amount is what the table yields in that mixture, and a mixture that's blamed yields none.
  claim if succeeds {
    every mixture, amount in result.amounts {
      mixing.amount_after(before, after, mixing.changes_in(causes, mixture)) == amount
    }
  }

  claim if fails undefined {
    undefined.mixture < 1 << causes.size
      and mixing.amount_after(before, after, mixing.changes_in(causes, undefined.mixture)) is none
  }

  comparison = Comparison.new(before, after, kept, causes)
  readers = sheets.readers(pairs)
  unsifted = Sheet.of_mixtures(comparison, pairs, readers)
  var trial = Trials(unsifted)
  sheet = sifting.sift(unsifted, edit trial)
  search = Search.prepare(unsifted, readers, edit trial)
  var work = trial.into_workings(sheet)

  var outcomes = run_sections(comparison, edit work)
  if search is some(prepared) {
    outcomes.put_switches_first(prepared.find_switches(work, causes.size))
  }

  outcomes
}

fn Outcomes.put_switches_first(edit self, take first: List<List<Switch>>) {
  require first.size == @switches.size
  claim @switches.size == old @switches.size and @amounts == old @amounts

  later = replace(edit @switches, first)
  for cause, switches in take later { @switches[cause].append(switches) }
}

// Adds up the sections in each mixture, and finds their switches.
fn run_sections(comparison: Comparison, edit work: Workings) -> Outcomes fails Undefined {
  spec sheet = (old work).sheet
  proved require work.is_idle(), identical(sheet.source, :mixtures(comparison))
  proved require sheet.has_causes_below(comparison.causes.size)
  claim identical(work.sheet, sheet)
  claim if succeeds {
    work.is_idle()
      and result.amounts.size == 1 << comparison.causes.size
      and result.switches.size == comparison.causes.size
      and sheet.yields_every_section(comparison.causes.size)
      and every m, amount in result.amounts { comparison.table_in(m).amount() == amount }
  }

  claim if fails undefined {
    undefined.mixture < 1 << comparison.causes.size
      and comparison.table_in(undefined.mixture).amount() is none
  }

  (parts, count) = (work.sheet.parts, comparison.causes.size)
  var totals = List.filled(1 << count, i128(0))
  var picks: List<Pick?> = List.filled(1 << count, none)
  var switched = List.filled(count, List<Switch>())
  spec names = mixing.section_names(comparison.before, comparison.after)
  spec first = mixing.figure_names(comparison.before, comparison.after).size
  for at in 0..parts.size {
    invariant switched.size == count and work.is_idle() and identical(work.sheet, sheet)
    invariant every m, total in totals {
      is_total_of(comparison, names[..max(0, at - first)], m, total)
    }

    proof figures_come_first(comparison, sheet, at)
    (name, section) = (parts.key_at(at), parts.value_at(at))
    if section.is_figure { continue }
    rows = section.row_names()
    pick_rows(edit work, at, rows, edit picks) catch undefined {
      proof one_flaw_is_enough(comparison, undefined.mixture, at - first)
      fail undefined
    }

    prove every m, total in totals { -(1 << 126) <= total <= 1 << 126 } by {
      totals_are_bounded(comparison, names[..at - first], m, total)
    }

    spec earlier = totals
    add_amounts(picks, section.depends_on, edit totals)
    prove every m, total in totals {
      is_total_of(comparison, names[..at - first + 1], m, total)
    } by {
      sheets.parts_have_their_places(sheet, at, m)
      prove agrees(
        picks[m & section.depends_on],
        sheet.verdict_in(m & section.depends_on, at),
        rows,
      )
      one_more_section(comparison, names, at - first, m, earlier[m])
    }

    for cause in 0..count {
      switched[cause].append(switches.in_section(name, rows, section.depends_on, cause, picks))
    }
  }

  proof all_are_totaled(comparison, sheet, totals)
  Outcomes { amounts: fitted(totals), switches: switched }
}

// Fails for the first mixture whose total doesn't fit in an Int.
fn fitted(totals: [i128]) -> List<Int> fails Undefined {
  require totals.size <= 1 << shapley.max_causes
  claim if succeeds {
    result.size == totals.size and every m, amount in result { amount == totals[m] }
  }

  claim if fails undefined {
    undefined.mixture < totals.size and meaning.fitting(totals[undefined.mixture]) is none
  }

  var amounts = List<Int>()
  for mixture, total in totals {
    amounts.push(Int.of(total) else fail Undefined { mixture, reason: :total_overflow })
  }

  amounts
}

// Sets `picks` for each mixture of the causes that the section depends on, and leaves the rest.
fn pick_rows(edit work: Workings, place: Size, rows: Set<Text>, edit picks: [Pick?])
    fails Undefined {
  spec part = (old work).sheet.parts.value_at(place)
  require place < work.sheet.parts.size
  proved require work.is_idle(), part.depends_on < picks.size
  proved require every offer in part.offers { rows.has(offer.row.name) }
  claim identical(work.sheet, (old work).sheet)
  claim if succeeds {
    work.is_idle() and every m, pick in picks {
      if Region.over(part.depends_on).has(m) { agrees(pick, work.sheet.verdict_in(m, place), rows) }
    }
  }

  claim if fails undefined {
    undefined.mixture < picks.size and work.sheet.verdict_in(undefined.mixture, place) is :flawed
  }

  sheet = work.sheet
  section = sheet.parts.value_at(place)
  whole = Region.over(section.depends_on)
  for mixture in whole.mixtures() {
    invariant every m in 0..picks.size {
      if whole.has(m) and not _rest.has(m) { picks[m] is none }
    }

    picks[mixture] = none
  }

  for at, offer in section.offers {
    invariant every m, pick in picks {
      if whole.has(m) {
        agrees(pick, verdict_among(sheet, section.offers[..at], m), rows)
      }
    }

    proof one_more_offer(sheet, place, at)
    region = offer.region.within(section.depends_on) else continue
    row = rows.position(offer.row.name) else never
    pick_row(edit work, place, offer, row, region, edit picks)
  }

  prove every m: Mixture {
    verdict_among(sheet, section.offers, m) == sheet.verdict_in(m, place)
  }
}

// Picks the offer's row wherever in the region it matches and no earlier row has been picked.
fn pick_row(
  edit work: Workings,
  place: Size,
  offer: Offer,
  row: Int,
  region: Region,
  edit picks: [Pick?],
) fails Undefined {
  spec sheet = (old work).sheet
  require place < work.sheet.parts.size, region.largest() < picks.size
  proved require work.is_idle()
  claim identical(work.sheet, sheet)
  claim if succeeds {
    work.is_idle() and every m, pick in picks {
      if is_open(region, old picks, m) {
        is_pick(pick, row, verdict_of(sheet, offer, m))
      } else {
        pick == (old picks)[m]
      }
    }
  }

  claim if fails undefined {
    is_open(region, old picks, undefined.mixture)
      and verdict_of(sheet, offer, undefined.mixture) is :flawed
  }

  for mixture in region.mixtures() {
    invariant work.is_idle() and identical(work.sheet, sheet)
    invariant every m, pick in picks {
      if is_open(region, old picks, m) and not _rest.has(m) {
        is_pick(pick, row, verdict_of(sheet, offer, m))
      } else {
        pick == (old picks)[m]
      }
    }

    if picks[mixture] is not none { continue }
    yielded = work.try_offer(mixture, place, offer) catch reason {
      fail Undefined { mixture, reason }
    }

    if yielded is some(amount) { picks[mixture] = Pick { row, amount } }
  }
}

fn add_amounts(picks: [Pick?], depends_on: Mixture, edit totals: [i128]) {
  require picks.size == totals.size
  proved require every total in totals { -(1 << 126) <= total <= 1 << 126 }
  claim every m, total in totals {
    total == (old totals)[m] + (picks[m & depends_on]?.amount else 0)
  }

  for mixture in 0..totals.size {
    if picks[mixture & depends_on] is some(pick) { totals[mixture] += pick.amount }
  }
}
