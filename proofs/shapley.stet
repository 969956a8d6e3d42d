// Why the totals add up, and treat idle and interchangeable causes fairly.

part of shapley

pub spec fn size_of(mixture: Int) -> Int {
  if 0 <= mixture < 1 << max_causes { mixture.count_ones() } else { 0 }
}

spec fn weight(earlier: Int, count: Int) -> Int {
  factorial(earlier) * factorial(count - 1 - earlier)
}

// What a cause adds to its total, in all the orders where it comes right after this mixture.
spec fn weighted_effect(amounts: [Int], count: Int, cause: Int, mixture: Int) -> Int {
  if contains(mixture, cause) { return 0 }
  effect = amount_at(amounts, flip(mixture, cause)) - amount_at(amounts, mixture)
  effect * weight(size_of(mixture), count)
}

pub spec fn exact_total(amounts: [Int], count: Int, cause: Int) -> Int {
  range_list(0, amounts.size).sum(m => weighted_effect(amounts, count, cause, m))
}

proof fn idle_total_is_zero(amounts: [Int], count: Int, cause: Int) {
  claim if never_matters(amounts, cause) { exact_total(amounts, count, cause) == 0 }
}

// Swapping the two causes in each mixture turns one's sum into the other's.
proof fn interchangeable_totals_agree(amounts: [Int], count: Count, a: Position, b: Position) {
  require amounts.size == 1 << count, a < count, b < count
  claim if are_interchangeable(amounts, a, b) {
    exact_total(amounts, count, a) == exact_total(amounts, count, b)
  }

  if a != b and are_interchangeable(amounts, a, b) {
    prove every m in 0..amounts.size {
      0 <= swapped(m, a, b) < amounts.size and swapped(swapped(m, a, b), a, b) == m
    } by {
      swapping(count, m, a, b)
    }

    prove every m in 0..amounts.size {
      weighted_effect(amounts, count, a, m) == weighted_effect(amounts, count, b, swapped(m, a, b))
    } by {
      swapped_effects_agree(amounts, count, m, a, b)
    }

    sum_by_partners(
      amounts.size,
      m => swapped(m, a, b),
      m => weighted_effect(amounts, count, a, m),
      m => weighted_effect(amounts, count, b, m),
    )
  }
}

spec fn swapped(mixture: Int, a: Int, b: Int) -> Int {
  if contains(mixture, a) == contains(mixture, b) { mixture } else { flip(flip(mixture, a), b) }
}

proof fn swapping(count: Count, m: Mixture, a: Position, b: Position) {
  require m < 1 << count, a < count, b < count, a != b
  claim 0 <= swapped(m, a, b) < 1 << count, swapped(swapped(m, a, b), a, b) == m
  claim contains(swapped(m, a, b), b) == contains(m, a), size_of(swapped(m, a, b)) == size_of(m)

  flipping(count, m, a)
  flipping(count, flip(m, a), b)
  flipping(count, m, b)
  flipping_both(m, a, b)
  flipping_both(flip(m, a), b, a)
}

proof fn swapped_effects_agree(amounts: [Int], count: Count, m: Mixture, a: Position, b: Position) {
  require amounts.size == 1 << count, m < amounts.size, a < count, b < count, a != b
  require are_interchangeable(amounts, a, b)
  claim weighted_effect(amounts, count, a, m)
    == weighted_effect(amounts, count, b, swapped(m, a, b))

  swapping(count, m, a, b)
  if contains(m, b) and not contains(m, a) {
    flipping(count, m, b)
    flipping(count, flip(m, a), b)
    flipping_both(m, b, a)
  }
}

// Each amount is added for the causes that its mixture has, and taken away for the others. Those
// cancel, except for the mixture with none of the causes and the one with all of them.
proof fn totals_add_up(amounts: [Int], count: Count) {
  require amounts.size == 1 << count
  claim range_list(0, count).sum(cause => exact_total(amounts, count, cause))
    == (amounts[amounts.size - 1] - amounts[0]) * factorial(count)

  causes = range_list(0, count)
  mixtures = range_list(0, amounts.size)
  last = amounts.size - 1
  top = amounts[last] * factorial(count)
  bottom = amounts[0] * factorial(count)
  prove every cause in 0..count {
    exact_total(amounts, count, cause) == mixtures.sum(m => contribution(amounts, count, cause, m))
  } by {
    total_by_amounts(amounts, count, cause)
  }

  prove every m in 0..amounts.size {
    causes.sum(cause => contribution(amounts, count, cause, m))
      == only_at(last, top, m) - only_at(0, bottom, m)
  } by {
    contributions_cancel(amounts, count, m)
  }

  sum_by_rows_or_columns(
    causes,
    mixtures,
    (cause, m) => contribution(amounts, count, cause, m),
    cause => exact_total(amounts, count, cause),
    m => only_at(last, top, m) - only_at(0, bottom, m),
  )
  sum_of_one(amounts.size, last, top)
  sum_of_one(amounts.size, 0, bottom)
}

spec fn gain(amounts: [Int], count: Int, mixture: Int) -> Int {
  amount_at(amounts, mixture) * weight(size_of(mixture) - 1, count)
}

spec fn loss(amounts: [Int], count: Int, mixture: Int) -> Int {
  amount_at(amounts, mixture) * weight(size_of(mixture), count)
}

// What one mixture's amount adds to a cause's total.
spec fn contribution(amounts: [Int], count: Int, cause: Int, mixture: Int) -> Int {
  if contains(mixture, cause) {
    gain(amounts, count, mixture)
  } else {
    -loss(amounts, count, mixture)
  }
}

spec fn gain_for(amounts: [Int], count: Int, cause: Int, mixture: Int) -> Int {
  if contains(mixture, cause) { gain(amounts, count, mixture) } else { 0 }
}

proof fn total_by_amounts(amounts: [Int], count: Count, cause: Position) {
  require amounts.size == 1 << count, cause < count
  claim exact_total(amounts, count, cause)
    == range_list(0, amounts.size).sum(m => contribution(amounts, count, cause, m))

  sum_by_partners(
    amounts.size,
    m => flip(m, cause),
    m => gain_for(amounts, count, cause, flip(m, cause)),
    m => gain_for(amounts, count, cause, m),
  )
  prove every m in 0..amounts.size {
    weighted_effect(amounts, count, cause, m) + gain_for(amounts, count, cause, m)
      == contribution(amounts, count, cause, m) + gain_for(amounts, count, cause, flip(m, cause))
  } by {
    flipping(count, m, cause)
  }

  sums_balance(
    amounts.size,
    m => weighted_effect(amounts, count, cause, m),
    m => gain_for(amounts, count, cause, m),
    m => contribution(amounts, count, cause, m),
    m => gain_for(amounts, count, cause, flip(m, cause)),
  )
}

proof fn contributions_cancel(amounts: [Int], count: Count, m: Mixture) {
  require amounts.size == 1 << count, m < amounts.size
  claim range_list(0, count).sum(cause => contribution(amounts, count, cause, m))
    == only_at(amounts.size - 1, amounts[amounts.size - 1] * factorial(count), m)
      - only_at(0, amounts[0] * factorial(count), m)

  sum_over_causes(count, m, gain(amounts, count, m), -loss(amounts, count, m))
  sum_same(
    range_list(0, count),
    cause => contribution(amounts, count, cause, m),
    cause => if contains(m, cause) { gain(amounts, count, m) } else { -loss(amounts, count, m) },
  )
  sizes(count, m)
  weights_cancel(count, size_of(m), amounts[m])
}

proof fn weights_cancel(count: Int, size: Int, amount: Int) {
  require 0 <= size <= count
  claim size * (amount * weight(size - 1, count)) - (count - size) * (amount * weight(size, count))
    == only_at(count, amount * factorial(count), size) - only_at(0, amount * factorial(count), size)

  both = factorial(size) * factorial(count - size)

  // The gains have this total weight, unless there are none.
  prove size * weight(size - 1, count) == if size == 0 { 0 } else { both }

  // So do the losses.
  prove (count - size) * weight(size, count) == if size == count { 0 } else { both }
}

// Why a total fits in an i128, even when it's only partly added up.

proof fn totals_are_bounded(amounts: [Int], count: Count, cause: Position, end: Int) {
  require amounts.size == 1 << count, cause < count, 0 <= end <= amounts.size
  require every amount in amounts { Int.min_value() <= amount <= Int.max_value() }
  claim -total_limit
    <= range_list(0, end).sum(m => weighted_effect(amounts, count, cause, m))
    <= total_limit

  weights_add_up(count, cause)
  effects_are_bounded(amounts, count, cause, end)
  prove factorial(count) <= 2_432_902_008_176_640_000
}

spec fn weight_for(count: Int, cause: Int, mixture: Int) -> Int {
  claim result >= 0

  if contains(mixture, cause) { 0 } else { weight(size_of(mixture), count) }
}

proof fn effects_are_bounded(amounts: [Int], count: Int, cause: Int, end: Int) {
  require every amount in amounts { Int.min_value() <= amount <= Int.max_value() }

  limit = (1 << 64) * range_list(0, end).sum(m => weight_for(count, cause, m))
  claim -limit <= range_list(0, end).sum(m => weighted_effect(amounts, count, cause, m)) <= limit

  if end > 0 {
    effects_are_bounded(amounts, count, cause, end - 1)
    most = (1 << 64) * weight_for(count, cause, end - 1)
    prove -most <= weighted_effect(amounts, count, cause, end - 1) <= most
  }
}

// If one cause adds 1 and the others do nothing, its total is just its weights, and is the whole.
proof fn weights_add_up(count: Count, cause: Position) {
  require cause < count
  claim range_list(0, 1 << count).sum(m => weight_for(count, cause, m)) == factorial(count)

  amounts = range_list(0, 1 << count).map(m => if contains(m, cause) { 1 } else { 0 })
  prove every m in 0..1 << count {
    weighted_effect(amounts, count, cause, m) == weight_for(count, cause, m)
  } by {
    flipping(count, m, cause)
  }

  sum_same(
    range_list(0, 1 << count),
    m => weighted_effect(amounts, count, cause, m),
    m => weight_for(count, cause, m),
  )
  own = exact_total(amounts, count, cause)
  prove every other in 0..count {
    exact_total(amounts, count, other) == only_at(cause, own, other)
  } by {
    if other != cause {
      prove every m in 0..1 << count { amount_at(amounts, flip(m, other)) == amounts[m] } by {
        flipping(count, m, other)
        flipping_both(m, other, cause)
      }

      idle_total_is_zero(amounts, count, other)
    }
  }

  sum_same(
    range_list(0, count),
    other => exact_total(amounts, count, other),
    other => only_at(cause, own, other),
  )
  sum_of_one(count, cause, own)
  totals_add_up(amounts, count)
  prove contains((1 << count) - 1, cause) and not contains(0, cause)
}

// Facts about the bits of a mixture.

pub proof fn flipping(count: Count, m: Mixture, cause: Position) {
  require m < 1 << count, cause < count
  claim 0 <= flip(m, cause) < 1 << count, flip(flip(m, cause), cause) == m
  claim contains(flip(m, cause), cause) != contains(m, cause)
  claim size_of(flip(m, cause)) == size_of(m) + if contains(m, cause) { -1 } else { 1 }
}

proof fn flipping_both(m: Mixture, a: Position, b: Position) {
  require a != b
  claim flip(flip(m, a), b) == flip(flip(m, b), a), contains(flip(m, a), b) == contains(m, b)
}

pub proof fn sizes(count: Count, m: Mixture) {
  require m < 1 << count
  claim 0 <= size_of(m) <= count
  claim (size_of(m) == 0) == (m == 0), (size_of(m) == count) == (m == (1 << count) - 1)
}

proof fn sum_over_causes(count: Count, m: Mixture, inside: Int, outside: Int) {
  require m < 1 << count
  claim range_list(0, count).sum(cause => if contains(m, cause) { inside } else { outside })
    == size_of(m) * inside + (count - size_of(m)) * outside

  if count > 0 {
    top = count - 1
    rest = if contains(m, top) { flip(m, top) } else { m }
    flipping(count, m, top)
    prove every cause in 0..top { contains(rest, cause) == contains(m, cause) }

    sum_over_causes(top, rest, inside, outside)
    sum_same(
      range_list(0, top),
      cause => if contains(m, cause) { inside } else { outside },
      cause => if contains(rest, cause) { inside } else { outside },
    )
  }
}

// Facts about sums.

spec fn only_at(position: Int, value: Int, at: Int) -> Int {
  if at == position { value } else { 0 }
}

proof fn sum_of_one(size: Int, position: Int, value: Int) {
  require 0 <= position, 0 <= size
  claim range_list(0, size).sum(at => only_at(position, value, at))
    == if position < size { value } else { 0 }
}

proof fn sums_balance(
  size: Int,
  a: fn(Int) -> Int,
  b: fn(Int) -> Int,
  c: fn(Int) -> Int,
  d: fn(Int) -> Int,
) {
  require every at in 0..size { a(at) + b(at) == c(at) + d(at) }
  claim range_list(0, size).sum(a) + range_list(0, size).sum(b)
    == range_list(0, size).sum(c) + range_list(0, size).sum(d)
}

// If the positions pair off, and `f` at each one is `g` at its partner, then their sums are equal.
proof fn sum_by_partners(size: Int, partner: fn(Int) -> Int, f: fn(Int) -> Int, g: fn(Int) -> Int) {
  require every at in 0..size { 0 <= partner(at) < size and partner(partner(at)) == at }
  require every at in 0..size { f(at) == g(partner(at)) }
  claim range_list(0, size).sum(f) == range_list(0, size).sum(g)

  all = range_list(0, size)
  prove every row in 0..size {
    f(row) == all.sum(column => only_at(partner(row), f(row), column))
  } by {
    sum_of_one(size, partner(row), f(row))
  }

  prove every column in 0..size {
    g(column) == all.sum(row => only_at(partner(row), f(row), column))
  } by {
    sum_of_one(size, partner(column), g(column))
    sum_same(
      all,
      row => only_at(partner(row), f(row), column),
      row => only_at(partner(column), g(column), row),
    )
  }

  sum_by_rows_or_columns(all, all, (row, column) => only_at(partner(row), f(row), column), f, g)
}
