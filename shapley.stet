// Shapley values: the effect of each cause, over all the orders in which the causes could happen.
//
// A cause is a change, or a group of changes that happen as one. Here it's only a position, and
// `amounts[mixture]` is the amount once just the causes in that mixture have happened.

// The orders of more causes than this can't be counted in an Int.
pub const max_causes = 20

pub type Count = Int where 0 <= it <= max_causes
pub type Position = Int where 0 <= it < max_causes

// A set of causes that have happened, with a bit for each position.
pub type Mixture = Int where 0 <= it < 1 << max_causes

pub fn has(mixture: Mixture, cause: Position) -> Bool { (mixture >> cause) & 1 == 1 }

// Adds the cause to the mixture, or takes it out if it's there.
pub fn toggled(mixture: Mixture, cause: Position) -> Mixture { mixture ^ (1 << cause) }

const factorials: List<Int> = List.filled_by(max_causes + 1, n => {
  var product = 1
  for factor in 1..=n { product *= factor }
  product
})

// The number of orders in which `count` causes can happen.
pub fn orders(count: Count) -> Int { factorials[count] }

// The number of those orders in which a cause comes right after a given set of `earlier` others.
pub fn orders_after(earlier: Count, count: Count) -> Int {
  require earlier < count

  orders(earlier) * orders(count - 1 - earlier)
}

// Adds up how far a cause moves the amount in each order. Its share is that over `orders(count)`.
// The total is at most 20! times 2^64, so it fits whatever the amounts are.
pub fn total_effect(amounts: [Int], count: Count, cause: Position) -> i128 {
  require amounts.size == 1 << count, cause < count

  var total = i128(0)
  for mixture in 0..amounts.size {
    if has(mixture, cause) { continue }
    effect = i128(amounts[toggled(mixture, cause)]) - amounts[mixture]
    total += effect * orders_after(mixture.count_ones(), count)
  }

  total
}
