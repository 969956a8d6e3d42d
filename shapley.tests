test "one left glove is worth four times as much as either of two right gloves" {
  expect total_effects([0, 0, 0, 1, 0, 1, 0, 1], 3) == [4, 1, 1]
  expect orders(3) == 6
}

// Lists every order of the positions below `count`.
fn all_orders(count: Int) -> List<List<Int>> {
  if count == 0 { return [[]] }
  all_orders(count - 1).flat_map(shorter => {
    List.filled_by(count, at => shorter[..at] + [count - 1] + shorter[at..])
  })
}

type Few = Int where 0 <= it <= 5

test "a total is what walking through every order gives" (count: Few, drawn: [Int; 32]) {
  var totals = List.filled(count, i128(0))
  for order in all_orders(count) {
    var mixture = 0
    for cause in order {
      next = mixture + 2.pow(cause)
      totals[cause] += i128(drawn[next]) - drawn[mixture]
      mixture = next
    }
  }

  expect total_effects(drawn[..2.pow(count)], count) == totals
  expect orders(count) == all_orders(count).size
}

test "the widest swing among the most causes doesn't overflow" {
  amounts = List.filled_by(1 << max_causes, mixture => {
    if mixture % 2 == 0 { Int.min_value() } else { Int.max_value() }
  })

  swing = i128(Int.max_value()) - Int.min_value()
  expect total_effect(amounts, max_causes, 0) == swing * 2_432_902_008_176_640_000
}
