// Why weighing the mixtures of just the causes that count gives each cause the same share as
// walking through every order of all the causes.

part of effects

// The causes that count, by their places and with their changes, and each mixture's amount.
pub spec data Weighing {
  listing: Listing,
  counted: List<Int>,
  members: List<List<Change>>,
  amounts: List<Int>,
}

pub spec fn Weighing.is_sound(self) -> Bool {
  (before, after, causes) = (@listing.before, @listing.after, @listing.causes)
  @has_shape()
    and @members.size == @counted.size
    and (every position, cause in @counted { @members[position] == causes[cause] })
    and (every cause, changes in causes {
      @counted.has(cause) or not mixing.counts(before, after, changes)
    })
    and every m, amount in @amounts {
      mixing.amount_after(before, after, mixing.changes_in(@members, m)) == amount
    }
}

spec fn Weighing.has_shape(self) -> Bool {
  @counted.size <= shapley.max_causes
    and @amounts.size == 1 << @counted.size
    and are_some_of(@counted, @listing.causes.size)
}

spec fn are_some_of(causes: [Int], count: Int) -> Bool {
  causes.all_distinct(cause => cause) and every cause in causes { 0 <= cause < count }
}

// Mixtures and lists of causes.

// Of the causes that count, the mixture has those that are done.
spec fn Weighing.matches(self, done: [Int], m: Int) -> Bool {
  0 <= m < @amounts.size
    and every position, cause in @counted { shapley.contains(m, position) == done.has(cause) }
}

proof fn amounts_agree(w: Weighing, done: [Int], m: Int) {
  require w.is_sound(), w.matches(done, m)
  claim w.listing.amount_after(done) == w.amounts[m]

  mixing.mixtures_agree(
    w.listing.before,
    w.listing.after,
    w.listing.changes_of(done),
    mixing.changes_in(w.members, m),
  )
}

spec fn Weighing.with_cause(self, m: Int, next: Int) -> Int {
  if @counted.find(next) is some(position) and not shapley.contains(m, position) {
    shapley.flip(m, position)
  } else {
    m
  }
}

proof fn one_more_cause(w: Weighing, done: [Int], m: Int, next: Int) {
  require w.has_shape(), w.matches(done, m)
  claim w.matches(done + [next], w.with_cause(m, next))

  if w.counted.find(next) is some(position) { shapley.flipping(w.counted.size, m, position) }
}

spec fn Weighing.mixture_of(self, done: [Int]) -> Int {
  last = done.last() else return 0
  @with_cause(@mixture_of(done[..done.size - 1]), last)
}

proof fn each_list_has_a_mixture(w: Weighing, done: [Int]) {
  require w.has_shape()
  claim w.matches(done, w.mixture_of(done))

  if done.last() is some(last) {
    earlier = done[..done.size - 1]
    each_list_has_a_mixture(w, earlier)
    one_more_cause(w, earlier, w.mixture_of(earlier), last)
  }
}

spec fn Weighing.subset_of(self, m: Int) -> Subset {
  Subset { causes: @counted.filter(cause => shapley.contains(m, @counted.find(cause) else 0)) }
}

proof fn each_mixture_has_a_list(w: Weighing, m: Int) {
  require w.has_shape(), 0 <= m < w.amounts.size
  claim w.matches(w.subset_of(m).causes, m)
  claim every cause in w.subset_of(m).causes { w.counted.has(cause) }
}

proof fn effects_agree(w: Weighing, done: [Int], m: Int, cause: Int) {
  require w.is_sound(), w.matches(done, m)
  claim 0 <= w.with_cause(m, cause) < w.amounts.size
  claim w.listing.effect(done, cause) == w.amounts[w.with_cause(m, cause)] - w.amounts[m]

  one_more_cause(w, done, m, cause)
  amounts_agree(w, done, m)
}

pub proof fn no_amount_is_missing(w: Weighing) {
  require w.is_sound()
  claim w.listing.has_every_amount()

  prove every subset: Subset { w.listing.amount_after(subset.causes) is not none } by {
    each_list_has_a_mixture(w, subset.causes)
    amounts_agree(w, subset.causes, w.mixture_of(subset.causes))
  }
}

proof fn the_rest_do_nothing(w: Weighing, done: [Int], cause: Int) {
  require w.is_sound(), not w.counted.has(cause)
  claim w.listing.effect(done, cause) == 0

  each_list_has_a_mixture(w, done)
  effects_agree(w, done, w.mixture_of(done), cause)
}

// A cause that's interchangeable with one that doesn't count is as idle as one that never matters.
pub proof fn idle_in_mixtures(w: Weighing, position: Int, other: Int) {
  require w.is_sound(), 0 <= position < w.counted.size

  cause = w.counted[position]
  is_like_the_rest = not w.counted.has(other)
    and (w.listing.are_interchangeable(cause, other) or w.listing.are_interchangeable(other, cause))

  require w.listing.never_matters(cause) or is_like_the_rest

  claim shapley.never_matters(w.amounts, position)

  prove every m in 0..w.amounts.size {
    shapley.contains(m, position) or w.amounts.get(shapley.flip(m, position)) == w.amounts[m]
  } by {
    earlier = w.subset_of(m)
    each_mixture_has_a_list(w, m)
    effects_agree(w, earlier.causes, m, cause)
    if is_like_the_rest { the_rest_do_nothing(w, earlier.causes, other) }
  }
}

pub proof fn interchangeable_in_mixtures(w: Weighing, a: Int, b: Int) {
  require w.is_sound(), 0 <= a < w.counted.size, 0 <= b < w.counted.size
  require w.listing.are_interchangeable(w.counted[a], w.counted[b])
  claim shapley.are_interchangeable(w.amounts, a, b)

  prove every m in 0..w.amounts.size {
    shapley.contains(m, a)
      or shapley.contains(m, b)
      or w.amounts.get(shapley.flip(m, a)) == w.amounts.get(shapley.flip(m, b))
  } by {
    earlier = w.subset_of(m)
    each_mixture_has_a_list(w, m)
    effects_agree(w, earlier.causes, m, w.counted[a])
    effects_agree(w, earlier.causes, m, w.counted[b])
  }
}

// Counting the orders.

// The number of causes that are in neither list.
pub spec fn left(count: Int, done: [Int], apart: [Int]) -> Int {
  range_list(0, count).count(cause => not done.has(cause) and not apart.has(cause))
}

proof fn one_fewer_left(count: Int, done: [Int], apart: [Int], next: Int) {
  require 0 <= next < count, not done.has(next)
  claim left(count, done + [next], apart)
    == left(count, done, apart) - if apart.has(next) { 0 } else { 1 }
  claim left(count, done + [next], apart) >= 0
}

proof fn sum_over_left(count: Int, done: [Int], apart: [Int], value: Int) {
  require count >= 0
  claim range_list(0, count)
      .sum(cause => if not done.has(cause) and not apart.has(cause) { value } else { 0 })
    == left(count, done, apart) * value

  if count > 0 { sum_over_left(count - 1, done, apart, value) }
}

// The completions that go on with one cause.
spec fn going_on_with(count: Int, done: [Int], steps: Int, next: Int) -> [List<Int>] {
  if done.has(next) { [] } else { completions(count, done + [next], steps - 1) }
}

proof fn by_next_cause(count: Int, done: [Int], steps: Int) {
  require steps > 0
  claim completions(count, done, steps)
    == range_list(0, count).flat_map(next => going_on_with(count, done, steps, next))
}

proof fn completions_are_counted(count: Int, done: [Int], steps: Int) {
  require count >= 0, steps >= 0, steps == left(count, done, [])
  decreases steps
  claim completions(count, done, steps).size == shapley.factorial(steps)

  if steps > 0 {
    each_one = shapley.factorial(steps - 1)
    prove every next in 0..count {
      going_on_with(count, done, steps, next).size == if done.has(next) { 0 } else { each_one }
    } by {
      if not done.has(next) {
        one_fewer_left(count, done, [], next)
        completions_are_counted(count, done + [next], steps - 1)
      }
    }

    by_next_cause(count, done, steps)
    size_of_pieces(count, next => going_on_with(count, done, steps, next))
    none_apart: [Int] = []
    sum_same(
      range_list(0, count),
      next => going_on_with(count, done, steps, next).size,
      next => if not done.has(next) and not none_apart.has(next) { each_one } else { 0 },
    )
  }
}

pub proof fn orders_are_counted(count: Int) {
  require count >= 0
  claim all_orders(count).size == shapley.factorial(count)

  completions_are_counted(count, [], count)
}

// Once a cause is done, its effect is the same however the order goes on.
proof fn effect_is_settled(listing: Listing, cause: Int, done: [Int], steps: Int) {
  require done.has(cause)
  decreases steps

  count = listing.causes.size
  claim every order in completions(count, done, steps) {
    listing.effect_in(order, cause) == listing.effect_in(done, cause)
  }

  if steps > 0 {
    prove every next in 0..count {
      every order in going_on_with(count, done, steps, next) {
        listing.effect_in(order, cause) == listing.effect_in(done, cause)
      }
    } by {
      effect_is_settled(listing, cause, done + [next], steps - 1)
    }

    by_next_cause(count, done, steps)
  }
}

spec fn Listing.total_from(self, cause: Int, done: [Int], steps: Int) -> Int {
  completions(@causes.size, done, steps).sum(order => @effect_in(order, cause))
}

proof fn coming_next(listing: Listing, cause: Int, done: [Int], steps: Int) {
  count = listing.causes.size

  require not done.has(cause), steps >= 0, steps == left(count, done + [cause], [])

  claim listing.total_from(cause, done + [cause], steps)
    == shapley.factorial(steps) * listing.effect(done, cause)

  effect = listing.effect(done, cause)
  effect_is_settled(listing, cause, done + [cause], steps)
  completions_are_counted(count, done + [cause], steps)
  sum_bounds(
    completions(count, done + [cause], steps),
    order => listing.effect_in(order, cause),
    effect,
    effect,
  )
}

spec fn Listing.total_via(self, cause: Int, done: [Int], steps: Int, next: Int) -> Int {
  if done.has(next) { 0 } else { @total_from(cause, done + [next], steps - 1) }
}

proof fn totals_by_next_cause(listing: Listing, cause: Int, done: [Int], steps: Int) {
  require steps > 0

  count = listing.causes.size
  claim listing.total_from(cause, done, steps)
    == range_list(0, count).sum(next => listing.total_via(cause, done, steps, next))

  by_next_cause(count, done, steps)
  sum_of_pieces(
    count,
    next => going_on_with(count, done, steps, next),
    order => listing.effect_in(order, cause),
  )
  sum_same(
    range_list(0, count),
    next => going_on_with(count, done, steps, next).sum(order => listing.effect_in(order, cause)),
    next => listing.total_via(cause, done, steps, next),
  )
}

// The ways to slip `idle` more causes into an order of `counted` ones.
spec fn ways(counted: Int, idle: Int) -> Int {
  decreases idle

  if idle <= 0 { 1 } else { (counted + idle) * ways(counted, idle - 1) }
}

proof fn ways_make_orders(counted: Int, idle: Int) {
  require counted >= 0, idle >= 0
  claim shapley.factorial(counted + idle) == ways(counted, idle) * shapley.factorial(counted)

  if idle > 0 { ways_make_orders(counted, idle - 1) }
}

// The first is either a cause that counts or one of the idle ones.
proof fn ways_by_first(counted: Int, idle: Int) {
  require idle >= 0
  claim ways(counted, idle) == ways(counted - 1, idle) + idle * ways(counted, idle - 1)
  claim idle == 0 or ways(counted - 1, idle) == counted * ways(counted, idle - 1)

  if idle > 0 { ways_by_first(counted, idle - 1) }
}

// The mixture matches the causes that are done, and `idle` of those that are left don't count.
spec fn Weighing.is_at(self, done: [Int], m: Int, idle: Int) -> Bool {
  count = @listing.causes.size
  @matches(done, m)
    and idle >= 0
    and idle == left(count, done, @counted)
    and @counted.size - shapley.size_of(m) + idle == left(count, done, [])
}

proof fn stepping(w: Weighing, done: [Int], m: Int, idle: Int, next: Int) {
  require w.has_shape(), w.is_at(done, m, idle)
  require 0 <= next < w.listing.causes.size, not done.has(next)
  claim if w.counted.find(next) is some(position) {
    not shapley.contains(m, position)
      and w.is_at(done + [next], shapley.flip(m, position), idle)
      and shapley.size_of(shapley.flip(m, position)) == shapley.size_of(m) + 1
  } else {
    w.is_at(done + [next], m, idle - 1)
  }

  one_more_cause(w, done, m, next)
  one_fewer_left(w.listing.causes.size, done, w.counted, next)
  one_fewer_left(w.listing.causes.size, done, [], next)
  if w.counted.find(next) is some(position) { shapley.flipping(w.counted.size, m, position) }
}

// Each order of the causes that count stands for the same number of orders of them all.
proof fn walking_on(
  w: Weighing,
  cause: Int,
  position: Int,
  done: [Int],
  m: Int,
  idle: Int,
  steps: Int,
) {
  require w.is_sound(), w.is_at(done, m, idle), w.counted.get(position) == cause

  size = w.counted.size
  remaining = size - shapley.size_of(m)

  require not done.has(cause), steps == remaining + idle
  decreases steps

  claim w.listing.total_from(cause, done, steps)
    == ways(remaining, idle) * shapley.total_from(w.amounts, size, position, m)

  count = w.listing.causes.size
  whole = shapley.total_from(w.amounts, size, position, m)
  shapley.flipping(size, m, position)
  shapley.sizes(size, shapley.flip(m, position))

  prove every next in 0..count {
    if not w.counted.has(next) {
      w.listing.total_via(cause, done, steps, next)
        == if done.has(next) { 0 } else { ways(remaining, idle - 1) * whole }
    }
  } by {
    if not done.has(next) {
      stepping(w, done, m, idle, next)
      walking_on(w, cause, position, done + [next], m, idle - 1, steps - 1)
    }
  }

  prove every at, next in w.counted {
    w.listing.total_via(cause, done, steps, next)
      == ways(remaining - 1, idle) * shapley.total_via(w.amounts, size, position, m, at)
  } by {
    prove w.counted.find(next) == at
    if not done.has(next) {
      stepping(w, done, m, idle, next)
      if at == position {
        own_step(w, position, done, m, idle)
      } else {
        walking_on(w, cause, position, done + [next], shapley.flip(m, at), idle, steps - 1)
      }
    }
  }

  totals_by_next_cause(w.listing, cause, done, steps)
  shapley.totals_by_next_cause(w.amounts, size, position, m)
  sum_in_two_parts(
    count,
    done,
    w.counted,
    next => w.listing.total_via(cause, done, steps, next),
    ways(remaining, idle - 1) * whole,
    at => shapley.total_via(w.amounts, size, position, m, at),
    ways(remaining - 1, idle),
  )
  ways_by_first(remaining, idle)

  // The orders go on either with one of the idle causes or with one that counts.
  prove w.listing.total_from(cause, done, steps)
    == idle * (ways(remaining, idle - 1) * whole) + ways(remaining - 1, idle) * whole
}

proof fn own_step(w: Weighing, position: Int, done: [Int], m: Int, idle: Int) {
  require w.is_sound(), w.is_at(done, m, idle), 0 <= position < w.counted.size

  cause = w.counted[position]
  later = w.counted.size - shapley.size_of(m) - 1

  require not done.has(cause), later >= 0

  claim w.listing.total_from(cause, done + [cause], later + idle)
    == ways(later, idle) * shapley.total_via(w.amounts, w.counted.size, position, m, position)

  prove w.counted.find(cause) == position
  stepping(w, done, m, idle, cause)
  coming_next(w.listing, cause, done, later + idle)
  effects_agree(w, done, m, cause)
  ways_make_orders(later, idle)
  prove shapley.total_via(w.amounts, w.counted.size, position, m, position)
    == w.listing.effect(done, cause) * shapley.factorial(later)
}

pub proof fn orders_of_all_agree(w: Weighing, position: Int) {
  require w.is_sound(), 0 <= position < w.counted.size

  count = w.listing.causes.size
  size = w.counted.size
  claim w.listing.total_over_orders(w.counted[position]) * shapley.factorial(size)
    == shapley.exact_total(w.amounts, size, position) * all_orders(count).size

  all_are_left(count, w.counted)
  walking_on(w, w.counted[position], position, [], 0, count - size, count)
  shapley.totals_start_from_nothing(w.amounts, size, position)
  ways_make_orders(size, count - size)
}

pub proof fn the_rest_total_zero(w: Weighing, cause: Int) {
  require w.is_sound(), not w.counted.has(cause)
  claim w.listing.total_over_orders(cause) == 0

  orders = all_orders(w.listing.causes.size)
  prove every order in orders { w.listing.effect_in(order, cause) == 0 } by {
    if order.find(cause) is some(place) { the_rest_do_nothing(w, order[..place], cause) }
  }
}

// Facts about sums.

pub proof fn all_are_left(count: Int, apart: [Int]) {
  require count >= 0, are_some_of(apart, count)
  claim left(count, [], apart) == count - apart.size, apart.size <= count

  if apart.last() is some(last) {
    earlier = apart[..apart.size - 1]
    all_are_left(count, earlier)
    nothing: [Int] = []
    count_differs_at(
      range_list(0, count),
      last,
      cause => not nothing.has(cause) and not apart.has(cause),
      cause => not nothing.has(cause) and not earlier.has(cause),
    )
  }
}

// `f` is `value` for each cause that's left and isn't set apart, and a multiple of `g` for each
// that is.
proof fn sum_in_two_parts(
  count: Int,
  done: [Int],
  apart: [Int],
  f: fn(Int) -> Int,
  value: Int,
  g: fn(Int) -> Int,
  factor: Int,
) {
  require count >= 0, are_some_of(apart, count)
  require every cause in 0..count {
    apart.has(cause) or f(cause) == if done.has(cause) { 0 } else { value }
  }

  require every at, cause in apart { f(cause) == factor * g(at) }
  claim range_list(0, count).sum(f)
    == left(count, done, apart) * value + factor * range_list(0, apart.size).sum(g)

  sum_over_some(count, apart, f, g, factor, apart.size)
  sum_over_left(count, done, apart, value)
}

proof fn sum_over_some(
  count: Int,
  causes: [Int],
  f: fn(Int) -> Int,
  g: fn(Int) -> Int,
  factor: Int,
  end: Int,
) {
  require count >= 0, are_some_of(causes, count), 0 <= end <= causes.size
  require every at, cause in causes { f(cause) == factor * g(at) }
  claim range_list(0, count).sum(cause => if causes[..end].has(cause) { f(cause) } else { 0 })
    == factor * range_list(0, end).sum(g)

  if end > 0 {
    sum_over_some(count, causes, f, g, factor, end - 1)
    sum_differs_at(
      range_list(0, count),
      causes[end - 1],
      cause => if causes[..end].has(cause) { f(cause) } else { 0 },
      cause => if causes[..end - 1].has(cause) { f(cause) } else { 0 },
    )
    prove range_list(0, end).sum(g) == range_list(0, end - 1).sum(g) + g(end - 1)
  }
}

proof fn size_of_pieces(count: Int, piece: fn(Int) -> [List<Int>]) {
  claim range_list(0, count).flat_map(piece).size == range_list(0, count).sum(at => piece(at).size)
}

proof fn sum_of_pieces(count: Int, piece: fn(Int) -> [List<Int>], f: fn([Int]) -> Int) {
  claim range_list(0, count).flat_map(piece).sum(order => f(order))
    == range_list(0, count).sum(at => piece(at).sum(order => f(order)))

  if count > 0 { sum_of_pieces(count - 1, piece, f) }
}
