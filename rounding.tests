test apportion {
  [], 1               => []
  [100, 100, 100], 3  => [34, 33, 33]
  [0, 13, 18, 19], 10 => [0, 1, 2, 2]
  [-7, 0, -7], 2      => [-3, 0, -4]
  [1, -1], 3          => [0, 0]
}
