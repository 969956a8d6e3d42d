// Why weighing each mixture gives the same total as walking through every order.

part of shapley

proof fn weights_count_orders(amounts: [Int], count: Count, cause: Position) {
  require amounts.size == 1 << count, cause < count
  claim total_over_orders(amounts, count, cause) == exact_total(amounts, count, cause)

  walking_on(amounts, count, cause, 0, count)
  prove every m in 0..amounts.size {
    later_effect(amounts, count, cause, 0, m) == weighted_effect(amounts, count, cause, m)
  }
}

// The continuations that start with one cause.
spec fn starting_with(count: Int, mixture: Int, steps: Int, next: Int) -> [List<Int>] {
  if contains(mixture, next) { return [] }
  continuations(count, flip(mixture, next), steps - 1).map(rest => [next] + rest)
}

proof fn by_first_step(count: Int, m: Int, steps: Int) {
  require steps > 0
  claim continuations(count, m, steps)
    == range_list(0, count).flat_map(next => starting_with(count, m, steps, next))
}

proof fn continuations_are_counted(count: Count, m: Mixture, steps: Int) {
  require m < 1 << count, steps == count - size_of(m)
  decreases steps
  claim continuations(count, m, steps).size == factorial(steps)

  sizes(count, m)
  if steps > 0 {
    prove every next in 0..count {
      starting_with(count, m, steps, next).size
        == if contains(m, next) { 0 } else { factorial(steps - 1) }
    } by {
      flipping(count, m, next)
      if not contains(m, next) { continuations_are_counted(count, flip(m, next), steps - 1) }
    }

    size_of_pieces(count, next => starting_with(count, m, steps, next))
    sum_over_causes(count, m, 0, factorial(steps - 1))
    sum_same(
      range_list(0, count),
      next => starting_with(count, m, steps, next).size,
      next => if contains(m, next) { 0 } else { factorial(steps - 1) },
    )
  }
}

spec fn is_within(part: Int, whole: Int) -> Bool {
  0 <= part < 1 << max_causes and 0 <= whole < 1 << max_causes and part & whole == part
}

spec fn effect_after(amounts: [Int], mixture: Int, cause: Int) -> Int {
  amount_at(amounts, flip(mixture, cause)) - amount_at(amounts, mixture)
}

// What a cause adds, in the continuations of `start` in which it comes right after `mixture`.
spec fn later_effect(amounts: [Int], count: Int, cause: Int, start: Int, mixture: Int) -> Int {
  if contains(mixture, cause) or not is_within(start, mixture) { return 0 }
  ways = factorial(size_of(mixture) - size_of(start)) * factorial(count - 1 - size_of(mixture))
  effect_after(amounts, mixture, cause) * ways
}

// The same, in just those that take `next` first.
spec fn effect_via(
  amounts: [Int],
  count: Int,
  cause: Int,
  start: Int,
  next: Int,
  mixture: Int,
) -> Int {
  if contains(start, next) { return 0 }
  if next != cause {
    return later_effect(amounts, count, cause, flip(start, next), mixture)
  }

  only_at(
    start,
    effect_after(amounts, start, cause) * factorial(count - 1 - size_of(start)),
    mixture,
  )
}

proof fn walking_on(amounts: [Int], count: Count, cause: Position, start: Mixture, steps: Int) {
  require amounts.size == 1 << count, cause < count, start < 1 << count
  require not contains(start, cause), steps == count - size_of(start)
  decreases steps
  claim continuations(count, start, steps).sum(order => effect_in(amounts, start, order, cause))
    == range_list(0, amounts.size).sum(m => later_effect(amounts, count, cause, start, m))

  flipping(count, start, cause)
  sizes(count, flip(start, cause))
  by_first_step(count, start, steps)
  causes = range_list(0, count)
  mixtures = range_list(0, amounts.size)
  prove every next in 0..count {
    starting_with(count, start, steps, next).sum(order => effect_in(amounts, start, order, cause))
      == mixtures.sum(m => effect_via(amounts, count, cause, start, next, m))
  } by {
    flipping(count, start, next)
    if next != cause and not contains(start, next) {
      walking_on(amounts, count, cause, flip(start, next), steps - 1)
    }

    one_step(amounts, count, cause, start, steps, next)
  }

  prove every m in 0..amounts.size {
    later_effect(amounts, count, cause, start, m)
      == causes.sum(next => effect_via(amounts, count, cause, start, next, m))
  } by {
    ways_to_reach(amounts, count, cause, start, m)
  }

  sum_by_rows_or_columns(
    causes,
    mixtures,
    (next, m) => effect_via(amounts, count, cause, start, next, m),
    next => starting_with(count, start, steps, next)
      .sum(order => effect_in(amounts, start, order, cause)),
    m => later_effect(amounts, count, cause, start, m),
  )
  sum_of_pieces(
    count,
    next => starting_with(count, start, steps, next),
    order => effect_in(amounts, start, order, cause),
  )
}

proof fn one_step(
  amounts: [Int],
  count: Count,
  cause: Position,
  start: Mixture,
  steps: Int,
  next: Position,
) {
  require amounts.size == 1 << count, cause < count, start < 1 << count, next < count
  require not contains(start, cause), steps == count - size_of(start)

  after = flip(start, next)

  require if next != cause and not contains(start, next) {
    continuations(count, after, steps - 1).sum(order => effect_in(amounts, after, order, cause))
      == range_list(0, amounts.size).sum(m => later_effect(amounts, count, cause, after, m))
  }

  claim starting_with(count, start, steps, next)
      .sum(order => effect_in(amounts, start, order, cause))
    == range_list(0, amounts.size).sum(m => effect_via(amounts, count, cause, start, next, m))

  mixtures = range_list(0, amounts.size)
  rests = continuations(count, after, steps - 1)
  if contains(start, next) {
    sum_bounds(mixtures, m => effect_via(amounts, count, cause, start, next, m), 0, 0)
  } else if next == cause {
    effect = effect_after(amounts, start, cause)
    continuations_are_counted(count, after, steps - 1)
    sum_bounds(
      starting_with(count, start, steps, next),
      order => effect_in(amounts, start, order, cause),
      effect,
      effect,
    )
    sum_of_one(amounts.size, start, effect * factorial(steps - 1))
    sum_same(
      mixtures,
      m => effect_via(amounts, count, cause, start, next, m),
      m => only_at(start, effect * factorial(steps - 1), m),
    )
  } else {
    passing_over(amounts, start, next, cause, rests)
    sum_same(
      mixtures,
      m => effect_via(amounts, count, cause, start, next, m),
      m => later_effect(amounts, count, cause, after, m),
    )
  }
}

proof fn passing_over(amounts: [Int], start: Int, next: Int, cause: Int, rests: [List<Int>]) {
  require next != cause
  claim rests.map(rest => [next] + rest).sum(order => effect_in(amounts, start, order, cause))
    == rests.sum(order => effect_in(amounts, flip(start, next), order, cause))
}

// The way from `start` to a larger mixture can begin with any of the causes that it adds.
proof fn ways_to_reach(amounts: [Int], count: Count, cause: Position, start: Mixture, m: Mixture) {
  require cause < count, start < 1 << count, m < 1 << count, not contains(start, cause)
  claim later_effect(amounts, count, cause, start, m)
    == range_list(0, count).sum(next => effect_via(amounts, count, cause, start, next, m))

  if m == start {
    whole = later_effect(amounts, count, cause, start, m)
    prove every next in 0..count {
      effect_via(amounts, count, cause, start, next, m) == only_at(cause, whole, next)
    } by {
      growing(count, start, m, next)
    }

    sum_of_one(count, cause, whole)
  } else if contains(m, cause) or not is_within(start, m) {
    prove every next in 0..count { effect_via(amounts, count, cause, start, next, m) == 0 } by {
      growing(count, start, m, next)
    }
  } else {
    added = size_of(m) - size_of(start)
    each_one =
      effect_after(amounts, m, cause) * (factorial(added - 1) * factorial(count - 1 - size_of(m)))
    what_is_added(count, start, m)
    prove every next in 0..count {
      effect_via(amounts, count, cause, start, next, m)
        == if contains(start ^ m, next) { each_one } else { 0 }
    } by {
      growing(count, start, m, next)
      flipping(count, start, next)
    }

    sum_over_causes(count, start ^ m, each_one, 0)
    prove factorial(added) == added * factorial(added - 1)
    prove later_effect(amounts, count, cause, start, m) == added * each_one
  }
}

proof fn growing(count: Count, start: Mixture, m: Mixture, next: Position) {
  require next < count
  claim if not contains(start, next) {
    is_within(flip(start, next), m) == (is_within(start, m) and contains(m, next))
  }

  claim if is_within(start, m) {
    contains(start ^ m, next) == (contains(m, next) and not contains(start, next))
  }
}

proof fn what_is_added(count: Count, start: Mixture, m: Mixture) {
  require m < 1 << count, is_within(start, m), start != m
  claim 0 <= start ^ m < 1 << count, size_of(start ^ m) == size_of(m) - size_of(start)
  claim size_of(start ^ m) >= 1
}

proof fn size_of_pieces(count: Int, piece: fn(Int) -> [List<Int>]) {
  claim range_list(0, count).flat_map(piece).size == range_list(0, count).sum(at => piece(at).size)
}

proof fn sum_of_pieces(count: Int, piece: fn(Int) -> [List<Int>], f: fn([Int]) -> Int) {
  claim range_list(0, count).flat_map(piece).sum(order => f(order))
    == range_list(0, count).sum(at => piece(at).sum(order => f(order)))

  if count > 0 { sum_of_pieces(count - 1, piece, f) }
}
