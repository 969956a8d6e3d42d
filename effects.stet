// What each of an explanation's causes does to the amount, said plainly for the claims to use. It
// takes in every cause that's listed, however many there are and whether or not they count toward
// the limit. None of this is run, and it calls none of the code that it judges.

part proofs/effects

import ./changes { Change }
import ./mixing
import ./rules { Version }
import ./shapley

// Two versions, and the changes of each cause. Below, a cause is its place in that list.
pub spec data Listing { before: Version, after: Version, causes: List<List<Change>> }

// Any of the causes, in any order.
pub spec data Subset { causes: List<Int> }

spec fn Listing.changes_of(self, done: [Int]) -> [Change] {
  claim every change: Change {
    result.has(change) == any at, members in @causes { done.has(at) and members.has(change) }
  }

  last = done.last() else return []
  @changes_of(done[..done.size - 1]) + (@causes.get(last) else [])
}

// What the table yields once just these causes have happened.
spec fn Listing.amount_after(self, done: [Int]) -> Int? {
  mixing.amount_after(@before, @after, @changes_of(done))
}

pub spec fn Listing.has_every_amount(self) -> Bool {
  every subset: Subset { @amount_after(subset.causes) is not none }
}

// How far a cause moves the amount after these others. This only means something if every mixture
// has an amount.
spec fn Listing.effect(self, earlier: [Int], cause: Int) -> Int {
  (@amount_after(earlier + [cause]) else 0) - (@amount_after(earlier) else 0)
}

// Every order in which `count` causes could happen.
pub spec fn all_orders(count: Int) -> [List<Int>] { completions(count, [], count) }

// Every way for `steps` more causes to happen, one by one, after those that are done.
spec fn completions(count: Int, done: [Int], steps: Int) -> [List<Int>] {
  decreases steps

  if steps <= 0 { return [done] }
  range_list(0, count).flat_map(next => {
    if done.has(next) { [] } else { completions(count, done + [next], steps - 1) }
  })
}

spec fn Listing.effect_in(self, order: [Int], cause: Int) -> Int {
  if order.find(cause) is some(place) { @effect(order[..place], cause) } else { 0 }
}

pub spec fn Listing.total_over_orders(self, cause: Int) -> Int {
  all_orders(@causes.size).sum(order => @effect_in(order, cause))
}

// Whatever else has happened, the cause leaves the amount as it was.
pub spec fn Listing.never_matters(self, cause: Int) -> Bool {
  every earlier: Subset {
    earlier.causes.has(cause) or @effect(earlier.causes, cause) == 0
  }
}

// Whatever else has happened, it's the same to the amount which of the two causes comes next.
pub spec fn Listing.are_interchangeable(self, a: Int, b: Int) -> Bool {
  every earlier: Subset {
    earlier.causes.has(a)
      or earlier.causes.has(b)
      or @effect(earlier.causes, a) == @effect(earlier.causes, b)
  }
}
