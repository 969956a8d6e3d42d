// Shapley values: the effect of each cause, over all the orders in which the causes could happen.
//
// A cause is a change, or a group of changes that happen as one. Here it's only a position, and
// `amounts[mixture]` is the amount once just the causes in that mixture have happened.
// These are just the causes that count toward the limit. proofs/effects.stet shows that the totals
// give the average over every order, even with the other causes among them.

must not panic

part proofs/shapley, proofs/weights

// The orders of more causes than this can't be counted in an Int.
pub const max_causes = 20

pub type Count = Int where 0 <= it <= max_causes
pub type Position = Int where 0 <= it < max_causes

// A set of causes that have happened, with a bit for each position.
pub type Mixture = Int where 0 <= it < 1 << max_causes

pub fn has(mixture: Mixture, cause: Position) -> Bool { (mixture >> cause) & 1 == 1 }

// Something that didn't change has no cause, and so never happens.
pub fn has_happened(mixture: Mixture, cause: Position?) -> Bool {
  cause is some(position) and has(mixture, position)
}

// The causes that are in one or the other.
pub fn either(one: Mixture, other: Mixture) -> Mixture {
  claim every m: Mixture {
    every n: Mixture {
      (m & result == n & result) == (m & one == n & one and m & other == n & other)
    }
  }

  one | other
}

// Adds the cause to the mixture, or takes it out if it's there.
pub fn toggled(mixture: Mixture, cause: Position) -> Mixture { mixture ^ (1 << cause) }

// Adds a cause that the mixture lacks, which makes another mixture of the same `count` causes.
pub fn with_cause(mixture: Mixture, cause: Position, count: Count) -> Mixture {
  require mixture < 1 << count, cause < count, not has(mixture, cause)
  claim result < 1 << count

  toggled(mixture, cause)
}

// The number of causes in a mixture that lacks at least one of the `count`.
fn size_without(mixture: Mixture, cause: Position, count: Count) -> Count {
  require mixture < 1 << count, cause < count, not has(mixture, cause)
  claim result < count
  claim result == size_of(mixture)

  mixture.count_ones()
}

// Picks out the causes that a mixture has.
pub fn members<Cause: Copy + Owned + Equal>(mixture: Mixture, causes: [Cause]) -> List<Cause> {
  require causes.size <= max_causes
  claim every cause: Cause {
    result.has(cause) == any at in 0..causes.size { contains(mixture, at) and causes[at] == cause }
  }

  var found = List<Cause>()
  for position, cause in causes {
    if has(mixture, position) { found.push(cause) }
  }

  found
}

// A number of orders, which is at most 20!.
pub type Orders = Int where 1 <= it <= 2_432_902_008_176_640_000

const factorials: List<Orders> = List.filled_by(max_causes + 1, n => {
  var product = 1
  for factor in 1..=n { product *= factor }
  product
})

// A row for each number of causes, with a column for each number that came earlier. The columns
// beyond those are only padding.
const weights: List<Orders> = List.filled_by((max_causes + 1) * max_causes, at => {
  (count, earlier) = (at / max_causes, at % max_causes)
  factorials[earlier] * (factorials.get(count - 1 - earlier) else 1)
})

// The number of orders in which `count` causes can happen.
pub fn orders(count: Count) -> Orders {
  claim result == factorial(count)

  factorials[count]
}

// The number of those orders in which a cause comes right after a given set of `earlier` others.
pub fn orders_after(earlier: Count, count: Count) -> Orders {
  require earlier < count
  claim result == weight(earlier, count) by { cases count, earlier }

  weights[count * max_causes + earlier]
}

// A total is at most 20! times 2^64, so it's within this whatever the amounts are.
const total_limit: i128 = 1 << 126

// Adds up how far a cause moves the amount in each order. Its share is that over `orders(count)`.
pub fn total_effect(amounts: [Int], count: Count, cause: Position) -> i128 {
  require amounts.size == 1 << count, cause < count
  claim result == exact_total(amounts, count, cause)

  var total = i128(0)
  for mixture in 0..amounts.size {
    invariant total == range_list(0, mixture).sum(m => weighted_effect(amounts, count, cause, m))
    invariant -total_limit <= total <= total_limit by {
      totals_are_bounded(amounts, count, cause, mixture)
    }

    if has(mixture, cause) { continue }
    effect = i128(amounts[with_cause(mixture, cause, count)]) - amounts[mixture]
    total += effect * orders_after(size_without(mixture, cause, count), count)
  }

  total
}

// Returns every cause's total effect.
pub fn total_effects(amounts: [Int], count: Count) -> List<i128> {
  require amounts.size == 1 << count
  claim result.size == count
  claim every cause in 0..count { result[cause] == exact_total(amounts, count, cause) }

  // The shares add up to the difference between the last amount and the first.
  claim result.sum() == (amounts[amounts.size - 1] - amounts[0]) * factorial(count)

  claim every cause in 0..count {
    if never_matters(amounts, cause) { result[cause] == 0 }
  }

  claim every a in 0..count {
    every b in 0..count {
      if are_interchangeable(amounts, a, b) { result[a] == result[b] }
    }
  }

  totals = List.filled_by(count, cause => total_effect(amounts, count, cause))
  proof totals_add_up(amounts, count)
  prove every cause in 0..count {
    if never_matters(amounts, cause) { totals[cause] == 0 }
  } by {
    idle_total_is_zero(amounts, count, cause)
  }

  prove every a in 0..count {
    every b in 0..count {
      if are_interchangeable(amounts, a, b) { totals[a] == totals[b] }
    }
  } by {
    interchangeable_totals_agree(amounts, count, a, b)
  }

  totals
}

pub spec fn factorial(n: Int) -> Int {
  claim result >= 1

  if n <= 0 { 1 } else { n * factorial(n - 1) }
}

// Whatever else has happened, the cause leaves the amount as it was.
pub spec fn never_matters(amounts: [Int], cause: Int) -> Bool {
  every mixture in 0..amounts.size {
    contains(mixture, cause) or amount_at(amounts, flip(mixture, cause)) == amounts[mixture]
  }
}

// Whatever else has happened, it's the same to the amount which of the two causes comes next.
pub spec fn are_interchangeable(amounts: [Int], a: Int, b: Int) -> Bool {
  every mixture in 0..amounts.size {
    contains(mixture, a)
      or contains(mixture, b)
      or amount_at(amounts, flip(mixture, a)) == amount_at(amounts, flip(mixture, b))
  }
}

spec fn amount_at(amounts: [Int], mixture: Int) -> Int { amounts.get(mixture) else 0 }

pub spec fn contains(mixture: Int, cause: Int) -> Bool {
  0 <= mixture < 1 << max_causes and 0 <= cause < max_causes and (mixture >> cause) & 1 == 1
}

pub spec fn flip(mixture: Int, cause: Int) -> Int {
  if 0 <= mixture < 1 << max_causes and 0 <= cause < max_causes {
    mixture ^ (1 << cause)
  } else {
    mixture
  }
}
