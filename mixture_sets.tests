import random

test "a set has just the mixtures of the regions that were added" (seed: u64) {
  var rng = random.new(seed)
  causes: Mixture = rng.below(1024) | rng.below(1024)
  var set = MixtureSet(causes), model = List.filled(1024, false)
  for _ in 0..4 {
    settled: Mixture = causes & rng.below(1024)
    region = Region.everywhere().with_just(rng.below(1024), settled)
    grown = List.filled_by(1024, mixture => model[mixture] or region.includes(mixture))
    expect set.add(region) == (grown != model)
    expect List.filled_by(1024, mixture => set.has(mixture)) == grown
    model = grown
  }
}
