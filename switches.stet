// Finds where a cause makes a section or a figure use another row.

must not panic

import ./fractions { Fraction }
import ./regions { Region }
import ./shapley { Mixture, Position }

// The row that a section uses in some mixture, by its place in a list of names, and what it yields.
pub data Pick { row: Int, amount: Int }

// A section or a figure stops using one row and starts using another. None means that no row of a
// section matches. An edit to the amount of a row that stays in use isn't a switch.
pub data Switch {
  section: Text,
  from: Text?,
  to: Text?,

  // The fraction of the orders in which the cause makes this switch, which is 1 if it always does.
  // A figure only switches in the orders where it's read both just before and just after the cause.
  how_often: Fraction,
}

// Returns the switches that a cause makes in a section, given its pick for each mixture of the
// causes that it depends on.
internal fn in_section(
  section: Str,
  row_names: Set<Text>,
  depends_on: Mixture,
  cause: Position,
  picks: [Pick?],
) -> List<Switch> {
  require depends_on < picks.size
  proved require every m, pick in picks {
    if Region.over(depends_on).has(m) { is_place(pick?.row, row_names) }
  }

  if not shapley.has(depends_on, cause) { return [] }
  tally(section, row_names, depends_on, cause, (earlier, later) => {
    (picks[earlier]?.row, picks[later]?.row)
  })
}

// Counts the orders in which one of the `causes` makes each switch. `rows_in` gives the places of
// the rows in use in two mixtures.
internal fn tally(
  part: Str,
  row_names: Set<Text>,
  causes: Mixture,
  cause: Position,
  rows_in: fn(Mixture, Mixture) -> (Int?, Int?),
) -> List<Switch> {
  require shapley.has(causes, cause)
  proved require every earlier: Mixture {
    every later: Mixture {
      if earlier & causes == earlier
          and later & causes == later
          and rows_in(earlier, later) returns rows {
        is_place(rows.0, row_names) and is_place(rows.1, row_names)
      }
    }
  }

  // Where the other causes fall in an order makes no difference here, so they aren't counted.
  count = causes.count_ones()
  others = Region.over(shapley.toggled(causes, cause))
  var orders = Map<(Int?, Int?), i128>()
  for earlier in others.mixtures() {
    invariant _rest.region == others
    invariant every rows, switching in orders {
      is_place(rows.0, row_names)
        and is_place(rows.1, row_names)
        and 0 <= switching <= _rest.chosen * Int.max_value()
    }

    proof fewer_come_earlier(causes, cause, earlier)
    later = shapley.toggled(earlier, cause)
    prove earlier & causes == earlier and later & causes == later
    (from, to) = rows_in(earlier, later)
    prove is_place(from, row_names) and is_place(to, row_names)
    if from != to {
      orders.get_or_insert((from, to), 0) += shapley.orders_after(earlier.count_ones(), count)
    }
  }

  orders.map(((from, to), switching) => Switch {
    section: part,
    from: from.map(row => Text(row_names.key_at(row))),
    to: to.map(row => Text(row_names.key_at(row))),
    how_often: Fraction(switching, shapley.orders(count)),
  })
}

pub spec fn is_place(row: Int?, row_names: Set<Text>) -> Bool {
  if row is some(at) { 0 <= at < row_names.size } else { true }
}

proof fn fewer_come_earlier(all: Mixture, cause: Position, earlier: Mixture) {
  require shapley.has(all, cause), earlier & ~shapley.toggled(all, cause) == 0
  claim earlier.count_ones() < all.count_ones()
}
