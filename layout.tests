expect edges_of([3, 0, 7], 10) == [0, 3, 3, 10, 10]
expect between([0, 2, 9, 10], [0, 6, 6, 10], finished / 2) == [0, 4, 7, 10]

test ease {
  0s, 4s => 0
  1s, 4s => 10_240
  2s, 4s => 32_768
  4s, 4s => 65_536
  9s, 4s => 65_536
}

test "progress never goes backward" {
  duration = finished * 1us
  for step in 0..finished {
    expect ease(step * 1us, duration) <= ease((step + 1) * 1us, duration)
  }
}
