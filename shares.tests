test apportion {
  [50, 30, 20], 100, 10   => [5, 3, 2]
  [14, 47, 39], 100, 10   => [1, 5, 4]  // The largest fractions get the spare pixels.
  [1, 1, 1], 3, 8         => [3, 3, 2]  // The earlier ones win a tie.
  [0, 7, 0], 7, 8         => [0, 8, 0]
  [590, 409, 1], 1000, 10 => [5, 4, 1]  // An amount that would vanish goes first.
}

test "the largest total is shared exactly" {
  total = Int.max_value()
  expect apportion([total / 2, total / 2 + 1], total, 13_000_001) == [6_500_000, 6_500_001]
}
