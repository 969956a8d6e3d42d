// Finds where a cause makes a section use another row.

import ./fractions { Fraction }
import ./regions { Region }
import ./shapley { Mixture, Position }

// A section stops using one row and starts using another. None means that no row matches. An edit
// to the amount of a row that stays in use isn't a switch.
pub data Switch {
  section: Text,
  from: Text?,
  to: Text?,

  // The fraction of the orders in which the cause makes this switch, which is 1 if it always does.
  how_often: Fraction,
}

// Returns the switches that a cause makes in a section. `row_in` gives the place in `row_names` of
// the row that's used, for any mixture of the causes that the section depends on.
pub fn in_section(
  section: Str,
  row_names: [Text],
  depends_on: Mixture,
  cause: Position,
  row_in: fn(Mixture) -> Int?,
) -> List<Switch> {
  if not shapley.has(depends_on, cause) { return [] }

  // Where the other causes fall in an order makes no difference here, so they aren't counted.
  count = depends_on.count_ones()
  var orders = Map<(Int?, Int?), Int>()
  for earlier in Region.over(shapley.toggled(depends_on, cause)).mixtures() {
    from = row_in(earlier)
    to = row_in(shapley.toggled(earlier, cause))
    if from != to {
      orders.get_or_insert((from, to), 0) += shapley.orders_after(earlier.count_ones(), count)
    }
  }

  orders.map(((from, to), switching) => Switch {
    section,
    from: from.map(row => row_names[row]),
    to: to.map(row => row_names[row]),
    how_often: Fraction(switching, shapley.orders(count)),
  })
}
