test apportion {
  [50, 30, 20], 100, 10   => [5, 3, 2]
  [14, 47, 39], 100, 10   => [1, 5, 4]  // The largest fractions get the spare pixels.
  [1, 1, 1], 3, 8         => [3, 3, 2]  // The earlier ones win a tie.
  [0, 7, 0], 7, 8         => [0, 8, 0]
  [590, 409, 1], 1000, 10 => [5, 4, 1]  // An amount that would vanish goes first.
}

// The plain version, from NOTES.md: it sorts the slices by their right to a spare pixel.
fn plain_sizes(amounts: [Int], pixels: Int) -> List<Int> {
  total = amounts.sum()
  if total == 0 { return List.filled(amounts.size, 0) }

  var sizes = amounts.map(amount => amount * pixels / total)
  queue = List.filled_by(amounts.size, i => i).sorted_by(i => {
    would_vanish = amounts[i] > 0 and sizes[i] == 0
    (not would_vanish, -(amounts[i] * pixels % total), i)
  })

  spare = pixels - sizes.sum()
  for i in queue[..spare] { sizes[i] += 1 }
  sizes
}

test "spare pixels go where the plain version puts them" (amounts: List<u8>, size: u8) {
  pixels = 8 + Int(size)
  shares = share_out(amounts.map(amount => Int(amount)), pixels, each(1, 4))
  expect shares.sizes == plain_sizes(shares.amounts, pixels)
}

test "the largest total is shared exactly" {
  total = Int.max_value()
  expect apportion([total / 2, total / 2 + 1], total, 13_000_001) == [6_500_000, 6_500_001]
}

test "a category at the minimum keeps its slice, and those below it are combined" {
  expect share_out([871, 49, 50, 0, 30], 100, 5)
    == Shares { amounts: [871, 0, 50, 0, 0, 79], sizes: [87, 0, 5, 0, 0, 8], remainder_wedge: 5 }
}

test "a cent beside a fortune gets one pixel, and no more" {
  expect share_out([1, 1_000_000_000], 100, 5).sizes == [0, 99, 1]
}

test "the remainder takes the whole ring if every category is too small" {
  expect share_out([1, 1, 1], 10, each(4, 11, Int.max_value())).sizes == [0, 0, 0, 10]
}

test "there are no slices if nothing was spent" {
  expect share_out([0, 0], 10, 1).sizes == [0, 0, 0]
  expect share_out([], 10, 1).sizes == [0]
}

test "amounts that a ring can't show are refused" {
  expect share_out([5, -1], 10, 1) fails :negative(1)
  expect share_out([Int.max_value(), 1], 10, 1) fails :total_too_large
}
