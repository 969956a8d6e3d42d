// Rounds fractions to whole numbers without changing their sum.

must not panic

import ./fractions { Denominator }

// Rounds each numerator over the denominator, by the largest remainder method. They're all rounded
// down, and the units that are left go to those that lost the most, with ties going to the first.
internal fn apportion(numerators: [i128], denominator: Denominator) -> List<i128> {
  proved require numerators.sum() % denominator == 0
  claim result.size == numerators.size and result.sum() * denominator == numerators.sum()
  claim every at, rounded in result {
    -denominator < numerators[at] - rounded * denominator < denominator
  }

  var rounded = List<i128>(), losses = List<Int>(), lost = i128(0)
  for at, numerator in numerators {
    invariant rounded.size == at and losses.size == at and 0 <= lost <= at * Int.max_value()
    invariant lost == losses.sum() and lost == numerators[..at].sum() - rounded.sum() * denominator

    loss = Int(numerator.floor_mod(denominator))
    rounded.push(numerator.floor_div(denominator))
    losses.push(loss)
    lost += loss
  }

  var left = lost / denominator
  while left > 0 {
    decreases left
    invariant left >= 0 and losses.sum() == left * denominator
    invariant (rounded.sum() + left) * denominator == numerators.sum()
    invariant every i, loss in losses { loss == numerators[i] - rounded[i] * denominator }

    at = losses.find_max_by(loss => loss) else never
    prove losses[at] > 0
    rounded[at] += 1
    losses[at] -= denominator
    left -= 1
  }

  rounded
}
