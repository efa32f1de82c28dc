// Shares a whole number of pixels among amounts, by the largest remainder method.

part proofs/shares

// Whether `size` is less than one pixel from amount / total of all the pixels.
pub spec fn is_fair(size: Int, amount: Int, total: Int, pixels: Int) -> Bool {
  opaque
  (size - 1) * total < amount * pixels < (size + 1) * total
}

// Gives each amount the whole pixels of its fair share, and then hands out the few that are left.
pub fn apportion(amounts: [Int], total: Int, pixels: Size) -> List<Int> {
  proved require amounts.all(amount => amount >= 0), total == amounts.sum(), total > 0
  proved require pixels > 0
  claim result.size == amounts.size and result.sum() == pixels
  claim every i, size in result { size >= 0 and is_fair(size, amounts[i], total, pixels) }

  // More money never looks like less.
  claim every i in 0..amounts.size {
    every j in 0..amounts.size {
      if amounts[i] > amounts[j] { result[i] >= result[j] }
    }
  }

  // An amount is only rounded away in favor of another that's also worth less than a pixel.
  claim every i, amount in amounts {
    if amount > 0 and result[i] == 0 {
      any j, other in amounts { j != i and other > 0 and other * pixels < total }
    }
  }

  var sizes = amounts.map(amount => whole_pixels(amount, total, pixels))
  priorities = amounts.map(amount => priority(amount, total, pixels))
  spare = pixels - sizes.sum()

  spec wholes = sizes
  proof rounding_loss(amounts, total, pixels)
  prove wholes.sum() == amounts.sum(amount => amount * pixels / total)
  prove priorities.count(p => p > 0) == amounts.count(amount => amount * pixels % total > 0)
  prove 0 <= spare <= priorities.count(p => p > 0)
  prove if priorities.count(p => p > 0) > 0 { spare > 0 }
  prove every i, amount in amounts { (priorities[i] > total) == (0 < amount * pixels < total) }
  prove every i, amount in amounts {
    if amount > 0 and wholes[i] == 0 { priorities[i] > total and spare > 0 }
  }

  prove every i in 0..amounts.size {
    every j in 0..amounts.size {
      if amounts[i] > amounts[j] {
        wholes[i] > wholes[j] or (wholes[i] == wholes[j] and priorities[i] > priorities[j])
      }
    }
  } by {
    larger_goes_first(amounts[i], amounts[j], total, pixels)
  }

  hand_out(spare, priorities, edit sizes)

  prove every i, amount in amounts {
    wholes[i] >= 0 and is_fair(sizes[i], amount, total, pixels)
  } by {
    rounds_fairly(amount, sizes[i] - wholes[i], total, pixels)
  }

  sizes
}

fn whole_pixels(amount: Int, total: Int, pixels: Size) -> Int {
  proved require 0 <= amount <= total, total > 0

  Int(i128(amount) * pixels / total)
}

// How strong an amount's case for a spare pixel is. That's the fraction of a pixel that it lost by
// rounding down, except that an amount which would vanish goes ahead of all those that wouldn't.
fn priority(amount: Int, total: Int, pixels: Size) -> u64 {
  proved require amount >= 0, total > 0

  share = i128(amount) * pixels
  u64(if 0 < share < total { total + share } else { share % total })
}

// Adds one pixel to each of the `spare` sizes that have the highest priorities. The earlier of two
// equal priorities wins.
fn hand_out(spare: Int, priorities: [u64], edit sizes: [Int]) {
  proved require sizes.size == priorities.size, 0 <= spare <= priorities.count(p => p > 0)
  spec before = old sizes
  claim sizes.sum() == before.sum() + spare
  claim every i, size in sizes {
    size == before[i] or (size == before[i] + 1 and priorities[i] > 0)
  }

  claim every i in 0..sizes.size {
    every j in 0..sizes.size {
      if sizes[i] > before[i] and sizes[j] == before[j] { priorities[i] >= priorities[j] }
    }
  }

  claim spare == 0 or any i in 0..sizes.size { sizes[i] > before[i] }

  cutoff = find_cutoff(priorities, spare)
  var ties_left = spare - priorities.count(p => p > cutoff)
  for i, candidate in priorities {
    invariant 0 <= ties_left <= priorities[i..].count(p => p == cutoff)
    invariant cutoff > 0 or ties_left == 0
    invariant sizes.sum() + ties_left + priorities[i..].count(p => p > cutoff)
      == before.sum() + spare
    invariant every j in i..sizes.size { sizes[j] == before[j] }
    invariant every j in 0..i {
      (sizes[j] == before[j] and priorities[j] <= cutoff)
        or (sizes[j] == before[j] + 1 and priorities[j] >= max(cutoff, 1))
    }

    if candidate > cutoff {
      sizes[i] += 1
    } else if candidate == cutoff and ties_left > 0 {
      sizes[i] += 1
      ties_left -= 1
    }
  }
}

// Bisects for the lowest number that at most `wanted` of the priorities exceed.
fn find_cutoff(priorities: [u64], wanted: Int) -> u64 {
  proved require wanted >= 0
  claim priorities.count(p => p > result) <= wanted
  claim result == 0 or priorities.count(p => p >= result) > wanted

  var low: u64 = 0, high = priorities.max() else 0
  while low < high {
    invariant low <= high and priorities.count(p => p > high) <= wanted
    invariant low == 0 or priorities.count(p => p >= low) > wanted
    decreases high - low

    middle = low + (high - low) / 2
    if priorities.count(p => p > middle) <= wanted { high = middle } else { low = middle + 1 }
  }

  low
}
