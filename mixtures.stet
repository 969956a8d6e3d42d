// Works out the amount for every mixture of old and new, and the rows that each cause switches.
//
// Running the table once for each of a million mixtures would be slow. So each section is run only
// on the mixtures of the causes that it depends on, and each row's conditions are tried once, on a
// whole region of mixtures.

import ./changes { Change, SectionPair }
import ./comparisons { Comparison }
import ./meaning
import ./mixing
import ./regions { Region }
import ./rules { Condition, Flaw, NoAmount, Row, Value, Version }
import ./shapley { Mixture, Position }
import ./switches { Switch }

pub data Outcomes {
  amounts: List<Int>,            // By mixture.
  switches: List<List<Switch>>,  // By cause.
}

// A mixture for which the table yields no amount.
pub data Undefined { mixture: Mixture, reason: NoAmount }

// The row that a section uses in some mixture, by its place in the old lineup, and what it yields.
data Pick { row: Int, amount: Int }

// `causes` has the changes of each cause.
pub fn evaluate(before: Version, after: Version, causes: [List<Change>]) -> Outcomes
    fails Undefined {
  require causes.size <= shapley.max_causes
  proved require meaning.has_unique_names(before), meaning.has_unique_names(after)
  proved require comparisons.share_no_change(causes)
  claim if succeeds {
    result.amounts.size == 1 << causes.size and result.switches.size == causes.size
  }

  count = causes.size
  comparison = Comparison.new(before, after, causes)
  var totals = List.filled(1 << count, i128(0))
  var picks: List<Pick?> = List.filled(1 << count, none)
  var switched = List.filled(count, List<Switch>())
  for name, rows in changes.paired_sections(before, after) {
    section = MixedSection.new(comparison, name, rows)
    section.pick_rows(edit picks)
    for mixture in 0..totals.size {
      if picks[mixture & section.depends_on] is some(pick) { totals[mixture] += pick.amount }
    }

    for cause in 0..count { switched[cause].append(section.switches(cause, picks)) }
  }

  var amounts = List<Int>()
  for mixture, total in totals {
    amounts.push(Int.of(total) else fail Undefined { mixture, reason: :total_overflow })
  }

  Outcomes { amounts, switches: switched }
}

// Both versions of a section, with all that's needed to run any mixture of them.
type MixedSection {
  comparison: read Comparison,
  name: read Text,
  rows: read SectionPair,
  row_names: List<Text>,
  row_causes: List<Position?>,
  order_cause: Position?,
  depends_on: Mixture,
}

fn MixedSection.new(comparison: Comparison, name: Text, rows: SectionPair) -> MixedSection {
  proved require rows.is_of(comparison.before, comparison.after, name)

  row_names = rows.lineup(is_reordered: false)
  row_causes: List<Position?> = row_names.map(row => comparison.cause_of(:row(name, row)))
  order_cause = comparison.cause_of(:order(name))
  depends_on = comparison.causes_bearing_on(name, rows)
  MixedSection { comparison, name, rows, row_names, row_causes, order_cause, depends_on }
}

// Sets `picks` for each mixture of the causes that the section depends on, and leaves the rest.
fn MixedSection.pick_rows(self, edit picks: [Pick?]) fails Undefined {
  whole = Region.over(@depends_on)
  for mixture in whole.mixtures() { picks[mixture] = none }

  (in_old_order, in_new_order) = whole.split(@order_cause)
  if in_old_order is some(region) {
    for row in 0..@row_names.size { @offer_row(row, region, edit picks) }
  }

  if in_new_order is some(region) {
    places = Map.of(List.filled_by(@row_names.size, row => row), row => (@row_names[row], row))
    for name in @rows.lineup(is_reordered: true) {
      row = places.get(name) else panic("both lineups have the same rows")
      @offer_row(row, region, edit picks)
    }
  }
}

// Offers each mixture the version of the row that it has, if any.
fn MixedSection.offer_row(self, row: Int, region: Region, edit picks: [Pick?]) fails Undefined {
  (unedited, edited) = region.split(@row_causes[row])
  if unedited is some(part) and @rows.before.get(@row_names[row]) is some(version) {
    @offer_version(row, version, part, edit picks)
  }

  if edited is some(part) and @rows.after.get(@row_names[row]) is some(version) {
    @offer_version(row, version, part, edit picks)
  }
}

// Picks the row wherever it matches and no earlier row has been picked.
fn MixedSection.offer_version(self, row: Int, version: Row, region: Region, edit picks: [Pick?])
    fails Undefined {
  var matching = region
  for condition in version.when {
    fact = @comparison.fact(condition.fact)
    (unchanged, changed) = matching.split(fact.cause)
    with_old = @where_holds(version, condition, fact.before, unchanged, picks)
    with_new = @where_holds(version, condition, fact.after, changed, picks)
    matching = match (with_old, with_new) {
      (some(_), some(_)) => matching
      (some(part), none) | (none, some(part)) => part
      (none, none) => return
    }
  }

  for mixture in matching.mixtures() {
    if picks[mixture] is not none { continue }
    amount = version.amount.evaluate(name => @comparison.number_in(mixture, name)) catch flaw {
      fail @undefined(mixture, version, flaw)
    }

    picks[mixture] = Pick { row, amount }
  }
}

// Returns the region if the condition holds for the value that its fact has there. A condition
// that can't be evaluated is only a failure if some mixture gets as far as this row.
fn MixedSection.where_holds(
  self,
  row: Row,
  condition: Condition,
  value: Value?,
  region: Region?,
  picks: [Pick?],
) -> Region? fails Undefined {
  part = try region
  holds = condition.holds(value) catch flaw {
    reached = try part.mixtures().first_where(mixture => picks[mixture] is none)
    fail @undefined(reached, row, flaw)
  }

  if holds { part } else { none }
}

fn MixedSection.switches(self, cause: Position, picks: [Pick?]) -> List<Switch> {
  switches.in_section(@name, @row_names, @depends_on, cause, mixture => picks[mixture]?.row)
}

fn MixedSection.undefined(self, mixture: Mixture, row: Row, flaw: Flaw) -> Undefined {
  Undefined { mixture, reason: :flawed_row(@name, row.name, flaw) }
}
