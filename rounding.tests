test apportion {
  [], 1, 0                => []
  [100, 100, 100], 3, 100 => [34, 33, 33]
  [0, 13, 18, 19], 10, 5  => [0, 1, 2, 2]
  [-7, 0, -7], 2, -7      => [-3, 0, -4]
  [1, -1], 3, 0           => [0, 0]
}
