// Rounds fractions to whole numbers without changing their sum.

import ./fractions { Denominator }

// Rounds each numerator over the denominator, by the largest remainder method. They're all rounded
// down, and the units that are left go to those that lost the most, with ties going to the first.
pub fn apportion(numerators: [i128], denominator: Denominator, whole: i128) -> List<i128> {
  proved require numerators.sum() == whole * denominator
  claim result.size == numerators.size and result.sum() == whole
  claim every at, rounded in result {
    -denominator < numerators[at] - rounded * denominator < denominator
  }

  var rounded = List<i128>(), losses = List<i128>(), left = whole
  for at, numerator in numerators {
    invariant rounded.size == at and losses.size == at and rounded.sum() + left == whole
    invariant every loss in losses { 0 <= loss < denominator }
    invariant losses.sum() == numerators[..at].sum() - rounded.sum() * denominator

    floor = numerator.floor_div(denominator)
    rounded.push(floor)
    losses.push(numerator - floor * denominator)
    left -= floor
  }

  while left > 0 {
    decreases left
    invariant rounded.size == numerators.size and losses.size == numerators.size
    invariant left >= 0 and rounded.sum() + left == whole and losses.sum() == left * denominator
    invariant every i, loss in losses { loss == numerators[i] - rounded[i] * denominator }
    invariant every loss in losses { -denominator < loss < denominator }

    at = losses.find_max_by(loss => loss) else panic("units are only left if a share lost some")
    prove losses[at] > 0
    rounded[at] += 1
    losses[at] -= denominator
    left -= 1
  }

  rounded
}
