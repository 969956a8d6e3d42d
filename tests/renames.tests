// A row that keeps its contents under another name.

import random { Rng }
import why_changed { Change, Condition, Formula, Fraction, Group, Row, Version, explain }
import ./drawing
import ./helpers { always, flat, refusal, row, summary, version }

fn senior(name: Str) -> Row {
  Row { name, when: [Condition { fact: "age", check: :at_least(65) }], amount: :fixed(10) }
}

test "a rename is one change, and gets zero" {
  explanation = explain(version([], [flat("standard", 5000)]), version([], [flat("basic", 5000)]))
  expect explanation.old_amount == 5000 and explanation.new_amount == 5000
  expect summary(explanation) == ["row 'standard' of 'fee' renamed 'basic': 0"]
  expect explanation.shares[0].switches == [] and explanation.together().count() == 0
}

fn fees_at_70(first: Str, second: Str) -> Version {
  version([("age", 70)], [senior(first), flat(second, 1000)])
}

test "two renames each get zero" {
  expect summary(explain(fees_at_70("senior", "other"), fees_at_70("pensioner", "adult")))
    == ["row 'senior' of 'fee' renamed 'pensioner': 0", "row 'other' of 'fee' renamed 'adult': 0"]
}

const to_pensioner = Change.rename("fee", "senior", "pensioner")
const senior_row = Change.row("fee", "senior")
const pensioner_row = Change.row("fee", "pensioner")

fn two_groups(a: [Change], b: [Change]) -> List<Group> {
  [Group { name: "A", changes: copy a }, Group { name: "B", changes: copy b }]
}

test "a group takes a rename by listing it, or the row under either name or both" {
  ways: List<List<Change>> = [
    [to_pensioner],
    [senior_row],
    [pensioner_row],
    [senior_row, pensioner_row],
  ]
  groups = two_groups(ways[each(0..4)], [:row("fee", "adult")])
  explanation = explain(fees_at_70("senior", "other"), fees_at_70("pensioner", "adult"), groups)
  expect summary(explanation) == ["group 'A': 0", "group 'B': 0"]
  expect explanation.shares.map(share => share.changes)
    == [[to_pensioner], [:rename("fee", "other", "adult")]]
}

test "two groups can't take the same rename" {
  ways = [to_pensioner, senior_row, pensioner_row]
  first = each(0..3)
  groups = two_groups([ways[first]], [ways[(first + each(1, 2)) % 3]])
  before = fees_at_70("senior", "other")
  after = fees_at_70("pensioner", "adult")
  expect explain(before, after, groups) fails :bad_groups(_)
  expect refusal(before, after, groups)
    == "row 'senior' of 'fee' renamed 'pensioner' is in two groups"
}

test "a rename that didn't happen takes nothing, and clashes with nothing" {
  groups = two_groups([to_pensioner], [pensioner_row])
  before = version([], [flat("senior", 10)])
  expect summary(explain(before, version([], [flat("pensioner", 30)]), groups))
    == ["row 'senior' of 'fee': -5", "group 'B': 25"]
}

test "a rename is listed where its old row was, and a switch calls it by its new name" {
  before = version([("age", 64)], [senior("senior"), flat("other", 1000)])
  after = version([("age", 65)], [senior("pensioner"), flat("other", 1200)])
  explanation = explain(before, after)
  expect explanation.old_amount == 1000 and explanation.new_amount == 10
  expect summary(explanation) == [
    "fact 'age': -1090",
    "row 'senior' of 'fee' renamed 'pensioner': 0",
    "row 'other' of 'fee': 100",
  ]

  expect explanation.shares.map(share => share.switches)
    == [[always("fee", "other", "pensioner")], [], []]
}

test "moving a renamed row is a change of order" {
  is_member = Condition { fact: "member", check: :equals(:flag(true)) }
  member = Row { name: "member", when: [is_member], amount: :fixed(40) }
  var before = version([("age", 70)], [senior("senior"), member])
  before.facts["member"] = :flag(true)
  after = Version { ..version([], [member, senior("pensioner")]), facts: before.facts }
  explanation = explain(before, after)
  expect explanation.old_amount == 10 and explanation.new_amount == 40
  expect summary(explanation)
    == ["row 'senior' of 'fee' renamed 'pensioner': 0", "order of 'fee': 30"]
  expect explanation.shares.map(share => share.switches)
    == [[], [always("fee", "pensioner", "member")]]
}

fn summary_of(was: [Row], now: [Row]) -> List<Text> {
  summary(explain(version([("a", 1), ("b", 1)], was), version([("a", 1), ("b", 1)], now)))
}

test "rows that are alike are paired in order, and the rest are removed or added" {
  expect summary_of([flat("a", 10), flat("b", 10)], [flat("c", 10)])
    == ["row 'a' of 'fee' renamed 'c': 0", "row 'b' of 'fee': 0"]
  expect summary_of([flat("a", 10), flat("b", 10)], [flat("z", 10), flat("y", 10), flat("x", 10)])
    == ["row 'a' of 'fee' renamed 'z': 0", "row 'b' of 'fee' renamed 'y': 0", "row 'x' of 'fee': 0"]
}

test "a row that's renamed and also edited is removed and added" {
  expect summary_of([flat("standard", 10)], [flat("basic", 30)])
    == ["row 'standard' of 'fee': -5", "row 'basic' of 'fee': 25"]
  expect summary_of([flat("basic", 30)], [flat("standard", 10)])
    == ["row 'basic' of 'fee': -15", "row 'standard' of 'fee': -5"]
  expect summary_of([row("ab", ["a", "b"], :fixed(10))], [row("ba", ["b", "a"], :fixed(10))])
    == ["row 'ab' of 'fee': -5", "row 'ba' of 'fee': 5"]
}

test "a name that both versions have is never part of a rename" {
  expect summary_of([flat("a", 1), flat("b", 2)], [flat("b", 1), flat("c", 2)])
    .all(line => not line.contains("renamed"))
}

test "a row in another section is removed and added" {
  before = version([], [flat("standard", 10)])
  var after = version([], [flat("basic", 10)])
  after.sections[0].name = "charge"
  expect summary(explain(before, after))
    == ["row 'standard' of 'fee': -10", "row 'basic' of 'charge': 10"]
}

test "a mixture's refusal calls a row by its new name, and the old version's by its old one" {
  amount = Formula.divided(:fixed(6), :minus(:fact("a"), :fact("b")), :down)
  before = version([("a", 1), ("b", 0)], [row("ratio", [], amount)])
  after = version([("a", 0), ("b", 1)], [row("quotient", [], amount)])
  expect refusal(before, after)
    == "after changing only fact 'a', row 'quotient' of 'fee' divides by zero"
  expect refusal(Version { ..before, facts: Map() }, after)
    == "in the old version, row 'ratio' of 'fee' needs the fact 'a', which is missing"
}

// Renames about half of the unedited rows that are like no other in their section, and says how
// many that was.
fn rename_some(edit rng: Rng, edit own: Version, other: Version) -> Int {
  var count = 0
  for edit section in own.sections {
    others = (other.sections.first_where(found => found.name == section.name) else continue).rows
    both = section.rows + others
    for edit own_row in section.rows {
      alike = both.count(found => Row { ..found, name: own_row.name } == own_row)
      if others.has(own_row) and alike == 2 and rng.below(2) == 0 {
        own_row.name = "unused {own_row.name}"
        count += 1
      }
    }
  }

  count
}

test "giving unedited rows unused names changes no other share" (seed: u64) {
  set_time_limit(120s)
  var rng = random.new(seed)
  for _ in 0..10 {
    drawn = drawing.comparison(edit rng)
    var before = copy drawn.before, after = copy drawn.after
    count = if rng.below(2) == 0 {
      rename_some(edit rng, edit before, after)
    } else {
      rename_some(edit rng, edit after, before)
    }

    plain = explain(drawn.before, drawn.after, drawn.groups) catch _ {
      expect explain(before, after, drawn.groups) fails _
      continue
    }

    renamed = explain(before, after, drawn.groups)
    for share in plain.shares { expect renamed.share_of(share.cause)?.exact == share.exact }
    expect renamed.together().list() == plain.together().list()

    extra = renamed.shares.filter(share => plain.share_of(share.cause) is none)
    expect extra.all(share => share.exact == Fraction(0) and share.switches == [])
    expect extra.size == count
  }
}
