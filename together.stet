// Finds the causes that matter only together with others.

import ./causes { Cause }
import ./shapley { Count, Mixture, has, members }

// Two or more causes, of which some move the amount once the rest have happened, but not alone or
// with only part of the rest. Causes outside the set are taken not to have happened.
pub data Together {
  causes: List<Cause>,

  // Those that need all of the rest. The others also matter with less company.
  dependents: List<Cause>,

  // How far a dependent moves the amount when it comes last, which is the same for each of them.
  effect: i128,
}

// The same in a few bytes, since twenty causes can make hundreds of thousands of such sets.
pub data Packed { causes: Mixture, dependents: Mixture, effect: i128 }

// Unpacks the sets one at a time.
pub type TogetherSets { causes: List<Cause>, rest: [Packed] }
  where causes.size <= shapley.max_causes

pub TogetherSets is Iterator {
  fn next(edit self) -> Together? {
    claim result is none or @rest.size < old @rest.size

    set = try @rest.first()
    @rest = @rest[1..]
    Together {
      causes: members(set.causes, @causes),
      dependents: members(set.dependents, @causes),
      effect: set.effect,
    }
  }
}

pub fn unpack(sets: [Packed], take causes: List<Cause>) -> TogetherSets {
  require causes.size <= shapley.max_causes

  TogetherSets { causes, rest: sets }
}

// Returns every such set, the smallest first.
pub fn find(amounts: [Int], count: Count) -> List<Packed> {
  require amounts.size == 1 << count

  // For each mixture, the causes that have an effect in it or in any part of it.
  var mattering: List<Mixture> = List.filled(amounts.size, 0)
  var found = List<Packed>()
  for mixture, amount in amounts {
    var in_a_part: Mixture = 0, in_the_whole: Mixture = 0
    for cause in 0..count {
      if not has(mixture, cause) { continue }
      rest = mixture & ~(1 << cause)
      in_a_part |= mattering[rest]
      if amounts[rest] != amount { in_the_whole |= 1 << cause }
    }

    mattering[mixture] = in_a_part | in_the_whole
    dependents = in_the_whole & ~in_a_part
    if dependents != 0 and mixture.count_ones() >= 2 {
      // With one dependent gone the others do nothing, so it's the same to take them all out.
      effect = i128(amount) - amounts[mixture & ~dependents]
      found.push(Packed { causes: mixture, dependents, effect })
    }
  }

  found.sort_by_int(set => set.causes.count_ones())
  found
}
