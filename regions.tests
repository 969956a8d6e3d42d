type Small = Int where 0 <= it < 32
type Cause = Int where 0 <= it < 5

fn listed(region: Region?) -> List<Int> {
  found = region else return []
  found.mixtures().map(mixture => Int(mixture))
}

test "a region is narrowed as a list would be" (causes: Small, steps: List<(Cause, Bool)>) {
  var region = Region.over(causes)
  var model = List.filled_by(32, mixture => mixture).filter(mixture => mixture & ~causes == 0)
  expect listed(region) == model
  for (cause, has_happened) in steps {
    (without, within) = region.split(cause)
    model.retain(mixture => (mixture / 2.pow(cause) % 2 == 1) == has_happened)
    narrowed = if has_happened { within } else { without }
    expect listed(narrowed) == model
    region = narrowed else return
  }
}

test "what has no cause never happens" {
  (without, within) = Region.over(0b101).split(none)
  expect listed(without) == [0, 1, 4, 5] and within is none
}

test "the mixtures of some causes are ranked in order, whatever else they have" (causes: u8) {
  for at, mixture in Region.over(causes).mixtures().list() {
    expect rank(mixture, causes) == at and rank(mixture | ~causes, causes) == at
  }
}

test "a region keeps the chosen mixtures when it's narrowed around them" (
  few: Small,
  all: List<Small>,
) {
  chosen = all.map(mixture => Mixture(mixture & few))
  left = listed(Region.over(31).around(chosen, few))
  for cause in 0..5 {
    sides = Set.of(left.map(mixture => has(mixture, cause)))
    expect chosen.is_empty()
      or not has(few, cause)
      or sides == Set.of(chosen.map(mixture => has(mixture, cause)))
  }

  expect listed(Region.over(31)).all(mixture => left.has(mixture) or not chosen.has(mixture & few))
}
