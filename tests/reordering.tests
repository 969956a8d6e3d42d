// Where a mixture tries an added or removed row, when the rows around it were reordered too.

import random { Rng }
import why_changed { Formula, Fraction, Row, Section, Switch, Together, Version, explain }
import ./drawing
import ./helpers { refusal, row, summary, version }

// A senior's fee. Nobody is both a student and a senior, so the order of those rows doesn't matter.
fn fees(is_swapped: Bool, fallback: Formula? = none) -> Version {
  var rows: List<Row> = [
    row("student", ["student"], :fixed(5)),
    row("senior", ["senior"], :fixed(10)),
  ]

  if is_swapped { rows.reverse() }
  if fallback is some(amount) { rows.push(row("other", [], amount)) }
  version([("student", 0), ("senior", 1)], rows)
}

test "a fallback that's added or removed at the bottom gets zero if a row above it applies" {
  plain = fees(is_swapped: false)
  extended = fees(is_swapped: true, fallback: Formula.fixed(1000))
  expect summary(explain(plain, extended)) == ["row 'other' of 'fee': 0", "order of 'fee': 0"]
  expect summary(explain(extended, plain)) == ["row 'other' of 'fee': 0", "order of 'fee': 0"]
}

test "such a fallback may lack its facts" {
  extended = fees(is_swapped: true, fallback: Formula.fact("income"))
  expect refusal(fees(is_swapped: false), extended) == "not refused"
}

test "an added row gives way where the old order has no place for it" {
  (a, b) = (row("a", [], :fixed(10)), row("b", ["x"], :fixed(20)))
  before = version([("x", 0)], [a, b])
  explanation = explain(before, version([("x", 0)], [b, row("new", [], :fixed(50)), a]))
  expect explanation.old_amount == 10 and explanation.new_amount == 50
  expect summary(explanation) == ["row 'new' of 'fee': 20", "order of 'fee': 20"]

  switch = Switch { section: "fee", from: "a", to: "new", how_often: Fraction(1, 2) }
  expect explanation.shares.all(share => share.switches == [switch])

  causes = explanation.shares.map(share => share.cause)
  expect explanation.together().list() == [Together { causes, dependents: causes, effect: 40 }]
}

// Puts the row anywhere in the section s0, as long as that's below any row named "floor".
fn insert(edit rng: Rng, edit table: Version, take new: Row) {
  at = table.sections.find_where(section => section.name == "s0") else table.sections.size
  if at == table.sections.size { table.sections.push(Section { name: "s0", rows: [] }) }

  edit rows = table.sections[at].rows
  first = (rows.find_where(other => other.name == "floor") else -1) + 1
  rows.insert(first + rng.below(rows.size + 1 - first), new)
}

test "a row that comes or goes below one that always matches changes nothing" (seed: u64) {
  set_time_limit(120s)
  var rng = random.new(seed)
  for _ in 0..10 {
    drawn = drawing.comparison(edit rng)
    var before = drawn.before, after = drawn.after
    insert(edit rng, edit before, row("floor", [], :fixed(7)))
    insert(edit rng, edit after, row("floor", [], :fixed(7)))
    plain = explain(before, after, drawn.groups) catch _ { continue }

    // Any mixture that reached this row would be refused.
    unreachable = row("unreachable", [], :fact("absent"))
    edit owner = if rng.below(2) == 0 { before } else { after }
    insert(edit rng, edit owner, unreachable)
    padded = explain(before, after, drawn.groups)

    expect padded.shares.filter(share => plain.share_of(share.cause) is not none) == plain.shares
    expect padded.share_of(:change(:row("s0", "unreachable")))?.exact == Fraction(0)
  }
}
