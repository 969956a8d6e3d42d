// Works out the amount for every mixture of old and new, and the rows that each cause switches.
//
// Running the table once for each of a million mixtures would be slow. So each section is run only
// on the mixtures of the causes that it depends on, and each row's conditions are tried once, on a
// whole region of mixtures.

part proofs/mixtures

import ./changes { Change, SectionPair }
import ./comparisons { Comparison }
import ./meaning { Verdict }
import ./mixing
import ./regions { Region }
import ./rules { Condition, Flaw, NoAmount, Row, Value, Version }
import ./shapley { Mixture, Position }
import ./switches { Pick, Switch }

pub data Outcomes {
  amounts: List<Int>,            // By mixture.
  switches: List<List<Switch>>,  // By cause.
}

// A mixture for which the table yields no amount.
pub data Undefined { mixture: Mixture, reason: NoAmount }

// `causes` has the changes of each cause.
pub fn evaluate(before: Version, after: Version, causes: [List<Change>]) -> Outcomes
    fails Undefined {
  require causes.size <= shapley.max_causes
  proved require meaning.has_unique_names(before), meaning.has_unique_names(after)
  proved require comparisons.share_no_change(causes)
  claim if succeeds {
    result.amounts.size == 1 << causes.size and result.switches.size == causes.size
  }

  // Each amount is what the table yields in that mixture, and a mixture that's blamed yields none.
  claim if succeeds {
    every mixture, amount in result.amounts {
      mixing.amount_after(before, after, mixing.changes_in(causes, mixture)) == amount
    }
  }

  claim if fails undefined {
    undefined.mixture < 1 << causes.size
      and mixing.amount_after(before, after, mixing.changes_in(causes, undefined.mixture)) is none
  }

  comparison = Comparison.new(before, after, causes)
  var totals = List.filled(1 << causes.size, i128(0))
  var picks: List<Pick?> = List.filled(1 << causes.size, none)
  var switched = List.filled(causes.size, List<Switch>())
  pairs = changes.paired_sections(before, after)
  spec names = mixing.section_names(before, after)
  for at in 0..pairs.size {
    invariant switched.size == causes.size
    invariant every m, total in totals { is_total_of(comparison, names[..at], m, total) }

    prove pairs.key_at(at) == names[at]
    section = MixedSection.new(comparison, pairs.key_at(at), pairs.value_at(at))
    section.pick_rows(edit picks) catch undefined {
      proof one_flaw_is_enough(comparison, undefined.mixture, at)
      fail undefined
    }

    prove every m, total in totals { -(1 << 126) <= total <= 1 << 126 } by {
      totals_are_bounded(comparison, names[..at], m, total)
    }

    section.add_amounts(picks, edit totals)

    for cause in 0..causes.size { switched[cause].append(section.switches(cause, picks)) }
  }

  prove every m, total in totals {
    mixing.amount_after(before, after, mixing.changes_in(causes, m)) == meaning.fitting(total)
  } by {
    all_sections(comparison, m, total)
  }

  var amounts = List<Int>()
  for mixture, total in totals {
    invariant amounts.size == mixture and every m, amount in amounts { amount == totals[m] }

    amounts.push(Int.of(total) else fail Undefined { mixture, reason: :total_overflow })
  }

  Outcomes { amounts, switches: switched }
}

// Both versions of a section, with all that's needed to run any mixture of them.
type MixedSection {
  comparison: read Comparison,
  name: read Text,
  rows: read SectionPair,
  row_names: List<Text>,  // The old lineup.
  depends_on: Mixture,
}
  claim @rows.is_of(@comparison.before, @comparison.after, @name)
  claim @row_names == mixing.lineup_of(@comparison.before, @comparison.after, @name, false)
  claim @depends_on < 1 << @comparison.causes.size
  claim every m: Mixture {
    @comparison.verdict_in(m & @depends_on, @name) == @comparison.verdict_in(m, @name)
  }

fn MixedSection.new(comparison: Comparison, name: Text, rows: SectionPair) -> MixedSection {
  proved require rows.is_of(comparison.before, comparison.after, name)
  claim identical(result.comparison, comparison) and result.name == name

  row_names = rows.lineup(is_reordered: false)
  depends_on = comparison.causes_bearing_on(name, rows)
  MixedSection { comparison, name, rows, row_names, depends_on }
}

// Sets `picks` for each mixture of the causes that the section depends on, and leaves the rest.
fn MixedSection.pick_rows(self, edit picks: [Pick?]) fails Undefined {
  require @depends_on < picks.size
  claim if succeeds { @has_picked(picks) }
  claim if fails undefined {
    undefined.mixture < picks.size and @comparison.verdict_in(undefined.mixture, @name) is :flawed
  }

  whole = Region.over(@depends_on)
  for mixture in whole.mixtures() {
    invariant every m in 0..picks.size {
      if whole.has(m) and not _rest.has(m) { picks[m] is none }
    }

    picks[mixture] = none
  }

  (in_old_order, in_new_order) = whole.split(@comparison.cause_of(:order(@name)))
  if in_old_order is some(region) { @offer_rows(region, edit picks, is_reordered: false) }
  if in_new_order is some(region) { @offer_rows(region, edit picks, is_reordered: true) }
}

// Offers the rows one by one, in their old order or their new one.
fn MixedSection.offer_rows(self, region: Region, edit picks: [Pick?], is_reordered: Bool)
    fails Undefined {
  require region.largest() < picks.size
  proved require every m in 0..picks.size {
    if region.has(m) {
      picks[m] is none and @comparison.changes_in(m).has(:order(@name)) == is_reordered
    }
  }

  claim if succeeds {
    every m, pick in picks {
      if region.has(m) {
        @agrees(pick, @comparison.verdict_in(m, @name))
      } else {
        pick == (old picks)[m]
      }
    }
  }

  claim if fails undefined {
    undefined.mixture < picks.size and @comparison.verdict_in(undefined.mixture, @name) is :flawed
  }

  places = Map.of(List.filled_by(@row_names.size, row => row), row => (@row_names[row], row))
  lineup = @rows.lineup(is_reordered)
  prove every m in 0..picks.size {
    if region.has(m) {
      @comparison.verdict_in(m, @name) == @verdict_among(lineup, m)
    }
  }

  for at, name in lineup {
    invariant every m, pick in picks {
      if region.has(m) {
        @agrees(pick, @verdict_among(lineup[..at], m))
      } else {
        pick == (old picks)[m]
      }
    }

    proof mixing.lineups_agree(changes.keys_of(@rows.before), changes.keys_of(@rows.after), name)
    row = places.get(name) else never
    prove 0 <= row < @row_names.size and @row_names[row] == name
    prove every m in 0..picks.size {
      earlier = @verdict_among(lineup[..at], m)
      @verdict_among(lineup[..at + 1], m)
        == if earlier is :no_match { @row_verdict(name, m) } else { earlier }
    } by {
      one_more_row(self, lineup, at, m)
    }

    @offer_row(row, region, edit picks) catch undefined {
      proof later_rows_are_ignored(self, lineup, at + 1, undefined.mixture)
      fail undefined
    }
  }
}

// Offers each mixture the version of the row that it has, if any.
fn MixedSection.offer_row(self, row: Size, region: Region, edit picks: [Pick?]) fails Undefined {
  require row < @row_names.size, region.largest() < picks.size
  claim if succeeds {
    every m, pick in picks {
      if is_open(region, old picks, m) {
        @agrees(pick, @row_verdict(@row_names[row], m))
      } else {
        pick == (old picks)[m]
      }
    }
  }

  claim if fails undefined {
    is_open(region, old picks, undefined.mixture)
      and @row_verdict(@row_names[row], undefined.mixture) is :flawed
  }

  name = @row_names[row]
  (unedited, edited) = region.split(@comparison.cause_of(:row(@name, name)))
  if unedited is some(part) and @rows.before.get(name) is some(version) {
    @offer_version(row, version, part, edit picks)
  }

  if edited is some(part) and @rows.after.get(name) is some(version) {
    @offer_version(row, version, part, edit picks)
  }
}

// Picks the row wherever it matches and no earlier row has been picked.
fn MixedSection.offer_version(self, row: Size, version: Row, region: Region, edit picks: [Pick?])
    fails Undefined {
  require row < @row_names.size, region.largest() < picks.size
  claim if succeeds {
    every m, pick in picks {
      if is_open(region, old picks, m) {
        @agrees(pick, meaning.row_verdict(version, @comparison.facts_in(m)))
      } else {
        pick == (old picks)[m]
      }
    }
  }

  claim if fails undefined {
    is_open(region, old picks, undefined.mixture)
      and meaning.row_verdict(version, @comparison.facts_in(undefined.mixture)) is :flawed
  }

  matching = @where_matches(version, region, picks) else return
  for mixture in matching.mixtures() {
    invariant every m, pick in picks {
      if is_open(matching, old picks, m) and not _rest.has(m) {
        @agrees(pick, meaning.row_verdict(version, @comparison.facts_in(m)))
      } else {
        pick == (old picks)[m]
      }
    }

    if picks[mixture] is not none { continue }
    amount = @comparison.value_in(mixture, version.amount) catch flaw {
      fail @undefined(mixture, version, flaw)
    }

    picks[mixture] = Pick { row, amount }
  }
}

// Narrows the region to where the row's conditions hold, as far as the mixtures without a pick go.
fn MixedSection.where_matches(self, row: Row, region: Region, picks: [Pick?]) -> Region?
    fails Undefined {
  require region.largest() < picks.size
  claim if succeeds and result is some(part) { part.largest() <= region.largest() }
  claim if succeeds {
    every m in 0..picks.size {
      if regions.is_in(result, m) { region.has(m) }
    }
  }

  claim if succeeds {
    every m in 0..picks.size {
      if is_open(region, picks, m) {
        meaning.all_hold(row.when, @comparison.facts_in(m)) == regions.is_in(result, m)
      }
    }
  }

  claim if fails undefined {
    is_open(region, picks, undefined.mixture)
      and meaning.all_hold(row.when, @comparison.facts_in(undefined.mixture)) is none
  }

  var matching = region
  for at, condition in row.when {
    invariant matching.largest() <= region.largest()
    invariant every m in 0..picks.size {
      if matching.has(m) { region.has(m) }
    }

    invariant every m in 0..picks.size {
      if is_open(region, picks, m) {
        meaning.all_hold(row.when[..at], @comparison.facts_in(m)) == matching.has(m)
      }
    }

    prove every m in 0..picks.size {
      so_far = meaning.all_hold(row.when[..at + 1], @comparison.facts_in(m))
      if so_far != true {
        meaning.all_hold(row.when, @comparison.facts_in(m)) == so_far
      }
    } by {
      meaning.conditions_stop(row.when, at + 1, @comparison.facts_in(m))
    }

    prove every m in 0..picks.size {
      earlier = meaning.all_hold(row.when[..at], @comparison.facts_in(m))
      meaning.all_hold(row.when[..at + 1], @comparison.facts_in(m))
        == if earlier == true {
          meaning.passes(@comparison.facts_in(m).get(condition.fact), condition.check)
        } else {
          earlier
        }
    }

    fact = @comparison.fact(condition.fact)
    (unchanged, changed) = matching.split(fact.cause)
    with_old = @where_holds(row, condition, fact.before, unchanged, picks)
    with_new = @where_holds(row, condition, fact.after, changed, picks)
    matching = match (with_old, with_new) {
      (some(_), some(_)) => matching
      (some(part), none) | (none, some(part)) => part
      (none, none) => return none
    }
  }

  matching
}

// Returns the region if the condition holds for the value that its fact has there. A condition
// that can't be evaluated is only a failure if some mixture gets as far as this row.
fn MixedSection.where_holds(
  self,
  row: Row,
  condition: Condition,
  value: Value?,
  region: Region?,
  picks: [Pick?],
) -> Region? fails Undefined {
  spec passes = meaning.passes(value, condition.check)
  require if region is some(part) { part.largest() < picks.size }
  claim if succeeds {
    result == if passes == true { region } else { none }
  }

  claim if succeeds and passes is none and region is some(part) {
    every m in 0..picks.size { not is_open(part, picks, m) }
  }

  claim if fails undefined {
    passes is none and region is some(part) and is_open(part, picks, undefined.mixture)
  }

  part = try region
  holds = condition.holds(value) catch flaw {
    reached = try first_open(part, picks)
    fail @undefined(reached, row, flaw)
  }

  if holds { part } else { none }
}

fn first_open(region: Region, picks: [Pick?]) -> Mixture? {
  require region.largest() < picks.size
  claim if result is some(found) {
    is_open(region, picks, found)
  } else {
    every m in 0..picks.size { not is_open(region, picks, m) }
  }

  for mixture in region.mixtures() {
    invariant every m in 0..picks.size { _rest.has(m) or not is_open(region, picks, m) }

    if picks[mixture] is none { return mixture }
  }

  none
}

fn MixedSection.add_amounts(self, picks: [Pick?], edit totals: [i128]) {
  require picks.size == totals.size
  proved require totals.size == 1 << @comparison.causes.size, @has_picked(picks)
  proved require every total in totals { -(1 << 126) <= total <= 1 << 126 }
  claim every m, total in totals {
    verdict = @comparison.verdict_in(m, @name)
    verdict is not :flawed and total == (old totals)[m] + verdict.amount()
  }

  for mixture in 0..totals.size {
    invariant every m, total in totals {
      verdict = @comparison.verdict_in(m, @name)
      if m < mixture {
        verdict is not :flawed and total == (old totals)[m] + verdict.amount()
      } else {
        total == (old totals)[m]
      }
    }

    prove @agrees(
      picks[mixture & @depends_on],
      @comparison.verdict_in(mixture & @depends_on, @name),
    )
    if picks[mixture & @depends_on] is some(pick) { totals[mixture] += pick.amount }
  }
}

fn MixedSection.switches(self, cause: Position, picks: [Pick?]) -> List<Switch> {
  require @depends_on < picks.size
  proved require @has_picked(picks)

  switches.in_section(@name, @row_names, @depends_on, cause, picks)
}

fn MixedSection.undefined(self, mixture: Mixture, row: Row, flaw: Flaw) -> Undefined {
  Undefined { mixture, reason: :flawed_row(@name, row.name, flaw) }
}
