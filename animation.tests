expect between([0, 2, 9, 10], [0, 6, 6, 10], finished / 2) == [0, 4, 7, 10]
expect between([0, 2, 9, 10], [0, 6, 6, 10], 1) == [0, 3, 8, 10]

test ease {
  0s, 4s, :from_rest => 0
  1s, 4s, :from_rest => 10_240
  2s, 4s, :from_rest => 32_768
  4s, 4s, :from_rest => 65_536
  9s, 4s, :from_rest => 65_536
  0s, 4s, :at_speed  => 0
  1s, 4s, :at_speed  => 28_672
  2s, 4s, :at_speed  => 49_152
  4s, 4s, :at_speed  => 65_536
}

test "progress never goes backward" {
  (duration, curve) = (finished * 1us, each(Curve.all))
  for step in 0..finished {
    expect ease(step * 1us, duration, curve) <= ease((step + 1) * 1us, duration, curve)
  }
}
