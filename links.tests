test "causes spread along a chain, round a circle, and no further" {
  expect spread([1, 2, 4, 8], [[1], [2], [], []]) == [1, 3, 7, 8]
  expect spread([1, 2, 4, 8], [[1], [2], [0], [0]]) == [15, 15, 15, 8]
}
