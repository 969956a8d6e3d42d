// How the picks and the totals follow what the table yields.

part of mixtures

// The mixture is in the region, and no row has been picked for it yet.
spec fn is_open(region: Region, picks: [Pick?], mixture: Int) -> Bool {
  region.has(mixture) and mixture < picks.size and picks[mixture] is none
}

spec fn agrees(pick: Pick?, verdict: Verdict, rows: Set<Text>) -> Bool {
  verdict == workings.verdict_for(pick?.amount) and switches.is_place(pick?.row, rows)
}

spec fn is_pick(pick: Pick?, row: Int, verdict: Verdict) -> Bool {
  verdict == workings.verdict_for(pick?.amount) and (pick is none or pick?.row == row)
}

spec fn verdict_of(sheet: Sheet, offer: Offer, m: Int) -> Verdict {
  offer.verdict(sheet.facts_in(m), sheet.known_in(m))
}

spec fn verdict_among(sheet: Sheet, offered: [Offer], m: Int) -> Verdict {
  offers.verdict(offered, m, sheet.facts_in(m), sheet.known_in(m))
}

proof fn one_more_offer(sheet: Sheet, place: Int, at: Int) {
  require 0 <= place < sheet.parts.size, 0 <= at < sheet.parts.value_at(place).offers.size

  offered = sheet.parts.value_at(place).offers
  claim every m: Mixture {
    earlier = verdict_among(sheet, offered[..at], m)
    verdict_among(sheet, offered[..at + 1], m)
      == if earlier is :no_match and offered[at].region.has(m) {
        verdict_of(sheet, offered[at], m)
      } else {
        earlier
      }
  }

  claim every m: Mixture {
    if verdict_among(sheet, offered[..at + 1], m) is :flawed {
      sheet.verdict_in(m, place) is :flawed
    }
  } by {
    sheets.parts_have_their_places(sheet, place, m)
    offers.offers_stop(offered, at + 1, m, sheet.facts_in(m), sheet.known_in(m))
  }
}

proof fn figures_come_first(comparison: Comparison, sheet: Sheet, place: Int) {
  require identical(sheet.source, :mixtures(comparison)), 0 <= place < sheet.parts.size

  figures = mixing.figure_names(comparison.before, comparison.after)
  sections = mixing.section_names(comparison.before, comparison.after)
  claim sheet.parts.size == figures.size + sections.size
  claim sheet.parts.value_at(place).is_figure == (place < figures.size)
  claim place < figures.size or sheet.name_at(place) == sections[place - figures.size]

  sheets.parts_have_their_places(sheet, place, 0)
  mixing.part_names_are_distinct(comparison.before, comparison.after)
}

proof fn one_more_section(comparison: Comparison, sections: [Text], at: Int, m: Int, total: Int) {
  require 0 <= at < sections.size, is_total_of(comparison, sections[..at], m, total)

  verdict = comparison.verdict_in(m, sections[at])
  claim verdict is :flawed
    or is_total_of(comparison, sections[..at + 1], m, total + verdict.amount())
}

// Each of these sections yields an amount in the mixture, and they add up to the total.
spec fn is_total_of(comparison: Comparison, sections: [Text], m: Int, total: Int) -> Bool {
  verdicts = sections.map(section => comparison.verdict_in(m, section))
  not verdicts.has(:flawed) and total == verdicts.sum(verdict => verdict.amount())
}

// What follows once every section has been added.
proof fn all_are_totaled(comparison: Comparison, sheet: Sheet, totals: [i128]) {
  names = mixing.section_names(comparison.before, comparison.after)

  require identical(sheet.source, :mixtures(comparison)), totals.size == 1 << comparison.causes.size
  require every m, total in totals { is_total_of(comparison, names, m, total) }

  claim every m, total in totals { comparison.table_in(m).amount() == meaning.fitting(total) } by {
    mixing.sections_are_totaled(comparison.before, comparison.after, comparison.changes_in(m))
  }

  claim sheet.yields_every_section(comparison.causes.size)

  prove every place in 0..sheet.parts.size {
    every m in 0..1 << comparison.causes.size {
      sheet.parts.value_at(place).is_figure or sheet.has_amount(place, m)
    }
  } by {
    figures_come_first(comparison, sheet, place)
    sheets.parts_have_their_places(sheet, place, m)
    prove is_total_of(comparison, names, m, totals[m])
  }
}

proof fn one_flaw_is_enough(comparison: Comparison, m: Int, at: Int) {
  sections = mixing.section_names(comparison.before, comparison.after)

  require 0 <= at < sections.size, comparison.verdict_in(m, sections[at]) is :flawed

  claim mixing.amount_after(comparison.before, comparison.after, comparison.changes_in(m)) is none
}

proof fn totals_are_bounded(comparison: Comparison, sections: [Text], m: Int, total: Int) {
  require is_total_of(comparison, sections, m, total)
  claim sections.size * Int.min_value() <= total <= sections.size * Int.max_value()

  verdicts = sections.map(section => comparison.verdict_in(m, section))
  sum_bounds(verdicts, verdict => verdict.amount(), Int.min_value(), Int.max_value())
}
