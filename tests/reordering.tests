// Where a mixture tries an added or removed row, when the rows around it were reordered too.

import why_changed { Formula, Row, Version, explain }
import ./helpers { refusal, row, summary, version }

// A senior's fee. Nobody is both a student and a senior, so the order of those rows doesn't matter.
fn fees(is_swapped: Bool, fallback: Formula? = none) -> Version {
  var rows: List<Row> = [
    row("student", ["student"], :fixed(5)),
    row("senior", ["senior"], :fixed(10)),
  ]

  if is_swapped { rows.reverse() }
  if fallback is some(amount) { rows.push(row("other", [], amount)) }
  version([("student", 0), ("senior", 1)], rows)
}

test "a fallback that's added or removed at the bottom gets zero if a row above it applies" {
  plain = fees(is_swapped: false)
  extended = fees(is_swapped: true, fallback: Formula.fixed(1000))
  expect summary(explain(plain, extended)) == ["row 'other' of 'fee': 0", "order of 'fee': 0"]
  expect summary(explain(extended, plain)) == ["row 'other' of 'fee': 0", "order of 'fee': 0"]
}

test "such a fallback may lack its facts" {
  extended = fees(is_swapped: true, fallback: Formula.fact("income"))
  expect refusal(fees(is_swapped: false), extended) == "not refused"
}
