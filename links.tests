test "causes spread along a chain, round a circle, and no further" {
  expect spread([1, 2, 4, 8], [[1], [2], [], []]) == [1, 3, 7, 8]
  expect spread([1, 2, 4, 8], [[1], [2], [0], [0]]) == [15, 15, 15, 8]
}

test "places are reached from a start in the same way" {
  expect reached([false, true, false, false], [[1], [2], [], []]) == [false, true, true, false]
  expect reached([false, true, false, false], [[1], [2], [0], [0]]) == [true, true, true, false]
}
