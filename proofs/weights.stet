// Why a cause's weighted total can be split by which cause comes next, as the orders can.

part of shapley

// What a cause adds, in all the ways for the other causes to go on from `start`.
pub spec fn total_from(amounts: [Int], count: Int, cause: Int, start: Int) -> Int {
  opaque

  range_list(0, amounts.size).sum(m => later_effect(amounts, count, cause, start, m))
}

// The same, in just those that take `next` first.
pub spec fn total_via(amounts: [Int], count: Int, cause: Int, start: Int, next: Int) -> Int {
  if contains(start, next) { return 0 }
  if next != cause { return total_from(amounts, count, cause, flip(start, next)) }
  effect_after(amounts, start, cause) * factorial(count - 1 - size_of(start))
}

pub proof fn totals_start_from_nothing(amounts: [Int], count: Count, cause: Position) {
  require amounts.size == 1 << count, cause < count
  claim total_from(amounts, count, cause, 0) == exact_total(amounts, count, cause)

  prove every m in 0..amounts.size {
    later_effect(amounts, count, cause, 0, m) == weighted_effect(amounts, count, cause, m)
  }
}

spec fn is_within(subset: Int, whole: Int) -> Bool {
  0 <= subset < 1 << max_causes and 0 <= whole < 1 << max_causes and subset & whole == subset
}

spec fn effect_after(amounts: [Int], mixture: Int, cause: Int) -> Int {
  amount_at(amounts, flip(mixture, cause)) - amount_at(amounts, mixture)
}

// What a cause adds, in the ways to go on from `start` in which it comes right after `mixture`.
spec fn later_effect(amounts: [Int], count: Int, cause: Int, start: Int, mixture: Int) -> Int {
  if contains(mixture, cause) or not is_within(start, mixture) { return 0 }
  ways = factorial(size_of(mixture) - size_of(start)) * factorial(count - 1 - size_of(mixture))
  effect_after(amounts, mixture, cause) * ways
}

// The same, in just those that take `next` first.
spec fn effect_via(
  amounts: [Int],
  count: Int,
  cause: Int,
  start: Int,
  next: Int,
  mixture: Int,
) -> Int {
  if contains(start, next) { return 0 }
  if next != cause {
    return later_effect(amounts, count, cause, flip(start, next), mixture)
  }

  only_at(
    start,
    effect_after(amounts, start, cause) * factorial(count - 1 - size_of(start)),
    mixture,
  )
}

pub proof fn totals_by_next_cause(amounts: [Int], count: Count, cause: Position, start: Mixture) {
  require amounts.size == 1 << count, cause < count, start < 1 << count, not contains(start, cause)
  claim total_from(amounts, count, cause, start)
    == range_list(0, count).sum(next => total_via(amounts, count, cause, start, next))

  causes = range_list(0, count)
  mixtures = range_list(0, amounts.size)
  prove every next in 0..count {
    total_via(amounts, count, cause, start, next)
      == mixtures.sum(m => effect_via(amounts, count, cause, start, next, m))
  } by {
    one_step(amounts, count, cause, start, next)
  }

  prove every m in 0..amounts.size {
    later_effect(amounts, count, cause, start, m)
      == causes.sum(next => effect_via(amounts, count, cause, start, next, m))
  } by {
    ways_to_reach(amounts, count, cause, start, m)
  }

  sum_by_rows_or_columns(
    causes,
    mixtures,
    (next, m) => effect_via(amounts, count, cause, start, next, m),
    next => total_via(amounts, count, cause, start, next),
    m => later_effect(amounts, count, cause, start, m),
  )
}

proof fn one_step(amounts: [Int], count: Count, cause: Position, start: Mixture, next: Position) {
  require amounts.size == 1 << count, start < 1 << count
  claim total_via(amounts, count, cause, start, next)
    == range_list(0, amounts.size).sum(m => effect_via(amounts, count, cause, start, next, m))

  mixtures = range_list(0, amounts.size)
  if contains(start, next) {
    // A cause can't happen twice, so every term is zero.
    sum_bounds(mixtures, m => effect_via(amounts, count, cause, start, next, m), 0, 0)
  } else if next == cause {
    whole = effect_after(amounts, start, cause) * factorial(count - 1 - size_of(start))
    sum_of_one(amounts.size, start, whole)
    sum_same(
      mixtures,
      m => effect_via(amounts, count, cause, start, next, m),
      m => only_at(start, whole, m),
    )
  } else {
    sum_same(
      mixtures,
      m => effect_via(amounts, count, cause, start, next, m),
      m => later_effect(amounts, count, cause, flip(start, next), m),
    )
  }
}

// The way from `start` to a larger mixture can begin with any of the causes that it adds.
proof fn ways_to_reach(amounts: [Int], count: Count, cause: Position, start: Mixture, m: Mixture) {
  require cause < count, start < 1 << count, m < 1 << count, not contains(start, cause)
  claim later_effect(amounts, count, cause, start, m)
    == range_list(0, count).sum(next => effect_via(amounts, count, cause, start, next, m))

  if m == start {
    whole = later_effect(amounts, count, cause, start, m)
    prove every next in 0..count {
      effect_via(amounts, count, cause, start, next, m) == only_at(cause, whole, next)
    } by {
      growing(count, start, m, next)
    }

    sum_of_one(count, cause, whole)
  } else if contains(m, cause) or not is_within(start, m) {
    prove every next in 0..count { effect_via(amounts, count, cause, start, next, m) == 0 } by {
      growing(count, start, m, next)
    }
  } else {
    added = size_of(m) - size_of(start)
    each_one =
      effect_after(amounts, m, cause) * (factorial(added - 1) * factorial(count - 1 - size_of(m)))
    what_is_added(count, start, m)
    prove every next in 0..count {
      effect_via(amounts, count, cause, start, next, m)
        == if contains(start ^ m, next) { each_one } else { 0 }
    } by {
      growing(count, start, m, next)
      flipping(count, start, next)
    }

    sum_over_causes(count, start ^ m, each_one, 0)
    prove factorial(added) == added * factorial(added - 1)
  }
}

proof fn growing(count: Count, start: Mixture, m: Mixture, next: Position) {
  require next < count
  claim if not contains(start, next) {
    is_within(flip(start, next), m) == (is_within(start, m) and contains(m, next))
  }

  claim if is_within(start, m) {
    contains(start ^ m, next) == (contains(m, next) and not contains(start, next))
  }
}

proof fn what_is_added(count: Count, start: Mixture, m: Mixture) {
  require m < 1 << count, is_within(start, m), start != m
  claim 0 <= start ^ m < 1 << count, size_of(start ^ m) == size_of(m) - size_of(start)
  claim size_of(start ^ m) >= 1
}
