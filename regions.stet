// Sets of mixtures that can be narrowed one cause at a time, without listing them.

import ./shapley { Mixture, Position, has, toggled }

// The mixtures that have all the causes in `happened`, any of those in `undecided`, and no others.
pub type Region { happened: Mixture, undecided: Mixture }

// Every mixture of these causes.
pub fn Region.over(causes: Mixture) -> Region { Region { happened: 0, undecided: causes } }

// Returns the part where a cause hasn't happened and the part where it has, with none for an empty
// part. Something that didn't change has no cause, so it's as it was in the whole region.
pub fn Region.split(self, cause: Position?) -> (Region?, Region?) {
  position = cause else return (self, none)
  if has(@happened, position) { return (none, self) }
  if not has(@undecided, position) { return (self, none) }

  undecided = toggled(@undecided, position)
  (
    Region { happened: @happened, undecided },
    Region { happened: toggled(@happened, position), undecided },
  )
}

// Goes through the mixtures in rising order, so that each comes after all of its subsets.
pub fn Region.mixtures(self) -> Mixtures { Mixtures { region: self, chosen: 0 } }

pub type Mixtures { region: Region, chosen: Mixture? }

pub Mixtures is Iterator {
  fn next(edit self) -> Mixture? {
    chosen = try @chosen
    undecided = @region.undecided

    // This counts upward in just the undecided bits, by carrying across the others.
    @chosen = if chosen == undecided { none } else { (chosen - undecided) & undecided }
    @region.happened | chosen
  }
}
