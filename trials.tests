type Small = Int where 0 <= it < 4

test "a relation is settled just where it's the same for all the values" (
  a: Small,
  b: Small,
  c: Small,
  d: Small,
) {
  relation = each(Relation.all)
  (left, right) =
    (Span { low: min(a, b), high: max(a, b) }, Span { low: min(c, d), high: max(c, d) })
  var found = Set<Bool>()
  for x in left.low..=left.high {
    for y in right.low..=right.high { found.add(matching.compare(x, relation, y)) }
  }

  expect holds_throughout(left, relation, right)
    == if found.size == 1 { found.key_at(0) } else { none }
}
