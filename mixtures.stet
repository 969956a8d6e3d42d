// Works out the amount for every mixture of old and new, and the rows that each cause switches.
//
// Running the table once for each of a million mixtures would be slow. So each section is run only
// on the mixtures of the causes that it depends on, and each row is only tried in the region where
// it's offered.

part proofs/mixtures

import ./changes { Change, SectionPair }
import ./comparisons { Comparison }
import ./meaning { Verdict }
import ./mixing
import ./offers { Offer }
import ./regions { Region }
import ./rules { Flaw, NoAmount, Row, Version }
import ./shapley { Mixture, Position }
import ./switches { Pick, Switch }

pub data Outcomes {
  amounts: List<Int>,            // By mixture.
  switches: List<List<Switch>>,  // By cause.
}

// A mixture for which the table yields no amount.
pub data Undefined { mixture: Mixture, reason: NoAmount }

// `causes` has the changes of each cause.
pub fn evaluate(before: Version, after: Version, causes: [List<Change>]) -> Outcomes
    fails Undefined {
  require causes.size <= shapley.max_causes
  proved require meaning.has_unique_names(before), meaning.has_unique_names(after)
  proved require comparisons.share_no_change(causes)
  claim if succeeds {
    result.amounts.size == 1 << causes.size and result.switches.size == causes.size
  }

  // Each amount is what the table yields in that mixture, and a mixture that's blamed yields none.
  claim if succeeds {
    every mixture, amount in result.amounts {
      mixing.amount_after(before, after, mixing.changes_in(causes, mixture)) == amount
    }
  }

  claim if fails undefined {
    undefined.mixture < 1 << causes.size
      and mixing.amount_after(before, after, mixing.changes_in(causes, undefined.mixture)) is none
  }

  comparison = Comparison.new(before, after, causes)
  var totals = List.filled(1 << causes.size, i128(0))
  var picks: List<Pick?> = List.filled(1 << causes.size, none)
  var switched = List.filled(causes.size, List<Switch>())
  pairs = changes.paired_sections(before, after)
  spec names = mixing.section_names(before, after)
  for at in 0..pairs.size {
    invariant switched.size == causes.size
    invariant every m, total in totals { is_total_of(comparison, names[..at], m, total) }

    prove pairs.key_at(at) == names[at]
    section = MixedSection.new(comparison, pairs.key_at(at), pairs.value_at(at))
    section.pick_rows(edit picks) catch undefined {
      proof one_flaw_is_enough(comparison, undefined.mixture, at)
      fail undefined
    }

    prove every m, total in totals { -(1 << 126) <= total <= 1 << 126 } by {
      totals_are_bounded(comparison, names[..at], m, total)
    }

    section.add_amounts(picks, edit totals)

    for cause in 0..causes.size { switched[cause].append(section.switches(cause, picks)) }
  }

  prove every m, total in totals {
    mixing.amount_after(before, after, mixing.changes_in(causes, m)) == meaning.fitting(total)
  } by {
    all_sections(comparison, m, total)
  }

  var amounts = List<Int>()
  for mixture, total in totals {
    invariant amounts.size == mixture and every m, amount in amounts { amount == totals[m] }

    amounts.push(Int.of(total) else fail Undefined { mixture, reason: :total_overflow })
  }

  Outcomes { amounts, switches: switched }
}

// Both versions of a section, with all that's needed to run any mixture of them.
type MixedSection {
  comparison: read Comparison,
  name: read Text,
  offers: List<Offer>,
  row_names: List<Text>,
  depends_on: Mixture,
}
  claim every m: Mixture {
    offers.verdict(@offers, m, @comparison.facts_in(m)) == @comparison.verdict_in(m, @name)
  }
  claim @depends_on < 1 << @comparison.causes.size
  claim every m: Mixture {
    @comparison.verdict_in(m & @depends_on, @name) == @comparison.verdict_in(m, @name)
  }

fn MixedSection.new(comparison: Comparison, name: Text, rows: SectionPair) -> MixedSection {
  proved require rows.is_of(comparison.before, comparison.after, name)
  claim identical(result.comparison, comparison) and result.name == name

  offered = offers.of_mixtures(comparison, name, rows)
  row_names = Set.of(offered.map(offer => offer.row.name)).into_list()
  depends_on = comparison.causes_bearing_on(name, rows)
  MixedSection { comparison, name, offers: offered, row_names, depends_on }
}

// Sets `picks` for each mixture of the causes that the section depends on, and leaves the rest.
fn MixedSection.pick_rows(self, edit picks: [Pick?]) fails Undefined {
  require @depends_on < picks.size
  claim if succeeds { @has_picked(picks) }
  claim if fails undefined {
    undefined.mixture < picks.size and @comparison.verdict_in(undefined.mixture, @name) is :flawed
  }

  whole = Region.over(@depends_on)
  for mixture in whole.mixtures() {
    invariant every m in 0..picks.size {
      if whole.has(m) and not _rest.has(m) { picks[m] is none }
    }

    picks[mixture] = none
  }

  places = Set.of(@row_names)
  for offer in @offers {
    region = offer.region.within(@depends_on) else continue
    row = places.position(offer.row.name) else never
    for mixture in region.mixtures() {
      if picks[mixture] is not none { continue }
      yielded = @try_offer(mixture, offer) catch flaw { fail @undefined(mixture, offer.row, flaw) }
      if yielded is some(amount) { picks[mixture] = Pick { row, amount } }
    }
  }
}

// Returns what the row yields, or none if it doesn't match.
fn MixedSection.try_offer(self, mixture: Mixture, offer: Offer) -> Int? fails Flaw {
  if not offer.is_checked {
    for condition in offer.row.when {
      if not condition.holds(@comparison.fact_in(mixture, condition.fact)) { return none }
    }
  }

  @comparison.value_in(mixture, offer.row.amount)
}

fn MixedSection.add_amounts(self, picks: [Pick?], edit totals: [i128]) {
  require picks.size == totals.size
  proved require totals.size == 1 << @comparison.causes.size, @has_picked(picks)
  proved require every total in totals { -(1 << 126) <= total <= 1 << 126 }
  claim every m, total in totals {
    verdict = @comparison.verdict_in(m, @name)
    verdict is not :flawed and total == (old totals)[m] + verdict.amount()
  }

  for mixture in 0..totals.size {
    invariant every m, total in totals {
      verdict = @comparison.verdict_in(m, @name)
      if m < mixture {
        verdict is not :flawed and total == (old totals)[m] + verdict.amount()
      } else {
        total == (old totals)[m]
      }
    }

    prove @agrees(
      picks[mixture & @depends_on],
      @comparison.verdict_in(mixture & @depends_on, @name),
    )
    if picks[mixture & @depends_on] is some(pick) { totals[mixture] += pick.amount }
  }
}

fn MixedSection.switches(self, cause: Position, picks: [Pick?]) -> List<Switch> {
  require @depends_on < picks.size
  proved require @has_picked(picks)

  switches.in_section(@name, @row_names, @depends_on, cause, picks)
}

fn MixedSection.undefined(self, mixture: Mixture, row: Row, flaw: Flaw) -> Undefined {
  Undefined { mixture, reason: :flawed_row(@name, row.name, flaw) }
}
