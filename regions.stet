// Sets of mixtures that can be narrowed one cause at a time, without listing them.

must not panic

import ./shapley { Mixture, Position, has, max_causes, toggled }

// The mixtures that have all the causes in `happened`, any of those in `undecided`, and no others.
pub type Region { pub readonly happened: Mixture, pub readonly undecided: Mixture }
  claim @happened & @undecided == 0

pub spec fn Region.has(self, mixture: Int) -> Bool {
  0 <= mixture < 1 << max_causes and mixture & ~@undecided == @happened
}

pub spec fn is_in(region: Region?, mixture: Int) -> Bool {
  region is some(found) and found.has(mixture)
}

pub fn Region.includes(self, mixture: Mixture) -> Bool {
  claim result == @has(mixture)

  mixture & ~@undecided == @happened
}

// The last of its mixtures.
pub fn Region.largest(self) -> Int { @happened + @undecided }

// Every mixture of these causes.
pub fn Region.over(causes: Mixture) -> Region { Region { happened: 0, undecided: causes } }

pub fn Region.everywhere() -> Region { Region.over((1 << max_causes) - 1) }

// The causes that all of its mixtures agree on.
pub fn Region.decided(self) -> Mixture {
  claim every m: Mixture {
    every n: Mixture {
      if m & result == n & result { @has(m) == @has(n) }
    }
  }

  ((1 << max_causes) - 1) & ~@undecided
}

// Whether one of its mixtures has just `chosen` of these causes.
pub fn Region.allows(self, chosen: Mixture, causes: Mixture) -> Bool {
  claim every m: Mixture {
    if m & causes == chosen and @has(m) { result }
  }

  claim every m: Mixture {
    if m & causes == chosen and result and @decided() & causes == @decided() { @has(m) }
  }

  chosen & ~@undecided == @happened & causes
}

// Narrows the region by each of the causes that these mixtures of them all have, or all lack.
pub fn Region.around(self, chosen: [Mixture], causes: Mixture) -> Region? {
  claim every m: Mixture {
    if is_in(result, m) { @has(m) } else { not (@has(m) and chosen.has(m & causes)) }
  }

  first = try chosen.first()
  var narrowed = self
  for cause in 0..max_causes {
    invariant every m: Mixture {
      if narrowed.has(m) { @has(m) } else { not (@has(m) and chosen.has(m & causes)) }
    }

    if not has(causes, cause) or chosen.any(other => has(other, cause) != has(first, cause)) {
      continue
    }

    prove every m: Mixture { has(m & causes, cause) == has(m, cause) }
    (without, within) = narrowed.split(cause)
    narrowed = try if has(first, cause) { within } else { without }
  }

  narrowed
}

// Narrows the region to where just `chosen` of these causes have happened, of those that are
// undecided.
pub fn Region.with_just(self, chosen: Mixture, causes: Mixture) -> Region {
  claim every m: Mixture {
    if result.has(m) { @has(m) and m & causes == result.happened & causes }
  }

  Region { happened: @happened | (chosen & causes & @undecided), undecided: @undecided & ~causes }
}

// Narrows it to the mixtures that have no other causes than these, or returns none if none is left.
pub fn Region.within(self, causes: Mixture) -> Region? {
  claim every m: Mixture { is_in(result, m) == (@has(m) and m & causes == m) }
  claim if result is some(narrowed) { narrowed.largest() <= causes }

  if @happened & causes != @happened { return none }
  Region { happened: @happened, undecided: @undecided & causes }
}

// Returns the side where a cause hasn't happened and the side where it has, with none for an empty
// side. Something that didn't change has no cause, so it's as it was in the whole region.
pub fn Region.split(self, cause: Position?) -> (Region?, Region?) {
  claim every m: Mixture {
    is_in(result.0, m) == (@has(m) and not shapley.has_happened(m, cause))
  }

  claim every m: Mixture {
    is_in(result.1, m) == (@has(m) and shapley.has_happened(m, cause))
  }

  claim if result.0 is some(narrowed) { narrowed.largest() <= @largest() }
  claim if result.1 is some(narrowed) { narrowed.largest() <= @largest() }

  position = cause else return (self, none)
  if has(@happened, position) { return (none, self) }
  if not has(@undecided, position) { return (self, none) }

  undecided = toggled(@undecided, position)
  (
    Region { happened: @happened, undecided },
    Region { happened: toggled(@happened, position), undecided },
  )
}

// Takes just these causes of a mixture, and closes the gaps between them. That numbers the mixtures
// of the causes from 0, for a list that has no room for any others.
pub fn rank(mixture: Mixture, causes: Mixture) -> Mixture {
  claim result < 1 << causes.count_ones()

  if causes & (causes + 1) == 0 { return mixture & causes }  // There are no gaps.
  var found = 0
  for cause in reverse 0..causes.bit_width() {
    invariant 0 <= found < 1 << (causes >> cause).count_ones()

    if has(causes, cause) { found = found * 2 + ((mixture >> cause) & 1) }
  }

  found
}

// Goes through the mixtures in rising order, so that each comes after all of its subsets.
pub fn Region.mixtures(self) -> Mixtures { Mixtures { region: self, chosen: 0 } }

// `chosen` is the undecided causes that the next mixture has, or is above them all at the end.
pub type Mixtures { pub readonly region: Region, pub readonly chosen: Size }
  claim @chosen == @region.undecided + 1 or @chosen & @region.undecided == @chosen

// Whether the mixture is still to come.
pub spec fn Mixtures.has(self, mixture: Int) -> Bool {
  @region.has(mixture) and mixture >= @region.happened + @chosen
}

pub Mixtures is Iterator {
  fn next(edit self) -> Mixture? {
    claim result is none or old @chosen < @chosen <= 1 << max_causes
    claim if result is some(found) { found <= @region.largest() }
    claim if result is some(found) {
      (old self).has(found) and found == @region.happened + old @chosen
    }

    claim every m: Mixture { (old self).has(m) == (@has(m) or result == m) }
    claim if result is some(found) { not @has(found) }
    claim if result is none {
      every m: Mixture { not @has(m) }
    }

    chosen = @chosen
    undecided = @region.undecided

    // A caller's proof needs this step.
    prove every m: Mixture {
      m & ~undecided != @region.happened or m <= @region.happened + undecided
    }

    if chosen > undecided { return none }

    // This counts upward in just the undecided bits, by carrying across the others.
    @chosen = if chosen == undecided { chosen + 1 } else { (chosen - undecided) & undecided }
    @region.happened | chosen
  }
}
