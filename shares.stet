// Shares a whole number of pixels among categories. It knows nothing of where the pixels are.

import ./bounds { max_int, max_list_size }

part proofs/shares

// What each slice stands for, and how many pixels it gets. Both lists have an item for each
// category, which is 0 if it has no slice of its own, and then one at `remainder_wedge`.
pub data Shares { amounts: List<Int>, sizes: List<Int>, remainder_wedge: Int }

// Whether a ring can show these amounts: none is negative, and their total fits in an Int.
pub spec fn are_acceptable(amounts: [Int]) -> Bool {
  amounts.all(amount => amount >= 0) and amounts.sum() <= max_int
}

// `negative` holds the category's index.
pub type BadAmounts = negative(Int) | total_too_large

BadAmounts is Shown {
  fn text(self) -> Text {
    match self {
      :negative(index) => "the amount at index {index} is negative"
      :total_too_large => "the amounts add up to more than an Int can hold"
    }
  }
}

// Whether a refusal gives a true reason.
pub spec fn BadAmounts.is_true_of(self, amounts: [Int]) -> Bool {
  match self {
    :negative(index) => amounts.get(index) is some(amount) and amount < 0
    :total_too_large => amounts.sum() > Int.max_value()
  }
}

// Whether `size` is less than one pixel from amount / total of all the pixels.
pub spec fn is_fair(size: Int, amount: Int, total: Int, pixels: Int) -> Bool {
  opaque
  (size - 1) * total < amount * pixels < (size + 1) * total
}

// Whether an amount's exact share, before any rounding, is below the visible minimum.
pub spec fn is_too_small(amount: Int, total: Int, pixels: Int, minimum: Int) -> Bool {
  amount * pixels < minimum * total
}

// Combines the categories whose shares are under `minimum` pixels, and sizes the slices.
pub fn share_out(amounts: [Int], pixels: Size, minimum: Int) -> Shares fails BadAmounts {
  require pixels > 0, minimum > 0
  proved require amounts.size < max_list_size  // There has to be room for the remainder.
  spec total = amounts.sum()
  spec remainder = amounts.size
  claim never panics
  claim terminates
  claim succeeds == are_acceptable(amounts)
  claim if succeeds {
    result.remainder_wedge == remainder
      and result.amounts.size == remainder + 1
      and result.sizes.size == remainder + 1
  }

  // All of the money and all of the pixels are accounted for, in the same proportions.
  claim if succeeds {
    result.amounts.sum() == total and result.sizes.all(size => size >= 0)
  }

  claim if succeeds {
    result.sizes.sum() == if total > 0 { pixels } else { 0 }
  }

  claim if succeeds and total > 0 {
    every i, size in result.sizes { is_fair(size, result.amounts[i], total, pixels) }
  }

  // A category has a visible slice unless it's too small, and then its money is in the remainder.
  claim if succeeds and total > 0 {
    every i, amount in amounts {
      if is_too_small(amount, total, pixels, minimum) {
        result.amounts[i] == 0
      } else {
        result.amounts[i] == amount and result.sizes[i] >= minimum
      }
    }
  }

  // No spending is swallowed and none is made up, and more money never looks like less.
  claim if succeeds {
    every i, size in result.sizes { (size > 0) == (result.amounts[i] > 0) }
  }

  claim if succeeds {
    every i in 0..=remainder {
      every j in 0..=remainder {
        if result.amounts[i] > result.amounts[j] { result.sizes[i] >= result.sizes[j] }
      }
    }
  }

  spent = add_up(amounts)
  combined = combine_small(amounts, spent, pixels, minimum)
  remainder_wedge = amounts.size
  if spent == 0 {
    return Shares { amounts: combined, sizes: List.filled(combined.size, 0), remainder_wedge }
  }

  sizes = apportion(combined, spent, pixels)

  prove every i, size in sizes {
    (combined[i] > 0 or size == 0)
      and (is_too_small(combined[i], spent, pixels, minimum) or size >= minimum)
  }

  Shares { amounts: combined, sizes, remainder_wedge }
}

pub fn add_up(amounts: [Int]) -> Int fails BadAmounts {
  claim succeeds == are_acceptable(amounts)
  claim if succeeds { result == amounts.sum() }

  if amounts.find_where(amount => amount < 0) is some(index) { fail :negative(index) }

  var total = 0
  for amount in amounts { total = total.checked_add(amount) else fail :total_too_large }

  total
}

pub fn is_below_minimum(amount: Int, total: Int, pixels: Size, minimum: Int) -> Bool {
  i128(amount) * pixels < i128(minimum) * total
}

// Moves the amounts that are too small to see into a new last item.
fn combine_small(amounts: [Int], total: Int, pixels: Size, minimum: Int) -> List<Int> {
  proved require amounts.all(amount => amount >= 0), total == amounts.sum()
  proved require amounts.size < max_list_size
  claim result.size == amounts.size + 1 and result.sum() == amounts.sum()
  claim result.all(amount => amount >= 0)
  claim every i, amount in amounts {
    result[i] == if is_too_small(amount, total, pixels, minimum) { 0 } else { amount }
  }

  var combined = List<Int>(), remainder = 0
  combined.reserve(amounts.size + 1)
  for i, amount in amounts {
    invariant combined.sum() + remainder == amounts[..i].sum()
    invariant combined.size == i and remainder <= amounts[..i].sum()

    if is_below_minimum(amount, total, pixels, minimum) {
      remainder += amount
      combined.push(0)
    } else {
      combined.push(amount)
    }
  }

  combined.push(remainder)
  combined
}

// Gives each amount the whole pixels of its fair share, and then hands out the few that are left.
// This is the largest remainder method, apart from the exception that `priority` makes.
fn apportion(amounts: [Int], total: Int, pixels: Size) -> List<Int> {
  proved require amounts.all(amount => amount >= 0), total == amounts.sum(), total > 0
  proved require pixels > 0
  claim result.size == amounts.size and result.sum() == pixels
  claim every i, size in result { size >= 0 and is_fair(size, amounts[i], total, pixels) }

  // More money never looks like less.
  claim every i in 0..amounts.size {
    every j in 0..amounts.size {
      if amounts[i] > amounts[j] { result[i] >= result[j] }
    }
  }

  // An amount is only rounded away in favor of another that's also worth less than a pixel.
  claim every i, amount in amounts {
    if amount > 0 and result[i] == 0 {
      any j, other in amounts { j != i and other > 0 and other * pixels < total }
    }
  }

  var sizes = amounts.map(amount => whole_pixels(amount, total, pixels))
  priorities = amounts.map(amount => priority(amount, total, pixels))

  // The spare pixels come from the shares that were rounded down, so those can take them all.
  spec wholes = sizes
  proof rounding_loss(amounts, total, pixels)

  // An app needs these steps. See CONTRIBUTING.md.
  prove every i, amount in amounts {
    0 <= amount <= total
      and wholes[i] == amount * pixels / total
      and wholes[i] == whole_pixels(amount, total, pixels)
      and priorities[i] == priority(amount, total, pixels)
  }

  prove wholes.sum() == amounts.sum(amount => amount * pixels / total)
  prove wholes.all(size => size >= 0) and wholes.sum() <= pixels
  spare = pixels - sizes.sum()
  prove priorities.count(p => p > 0) == amounts.count(amount => amount * pixels % total > 0)
  prove 0 <= spare <= priorities.count(p => p > 0)
  prove if priorities.count(p => p > 0) > 0 { spare > 0 }

  // Only an amount that would vanish has a priority above the total.
  prove every i, amount in amounts { (priorities[i] > total) == (0 < amount * pixels < total) }
  prove every i, amount in amounts {
    if amount > 0 and wholes[i] == 0 { priorities[i] > total and spare > 0 }
  }

  // A larger amount has more whole pixels, or else a better right to a spare one.
  prove every i in 0..amounts.size {
    every j in 0..amounts.size {
      if amounts[i] > amounts[j] {
        wholes[i] > wholes[j] or (wholes[i] == wholes[j] and priorities[i] > priorities[j])
      }
    }
  } by {
    // That's arithmetic on just the two amounts.
    larger_goes_first(amounts[i], amounts[j], total, pixels)
  }

  hand_out(spare, priorities, edit sizes)

  // Each size is its share rounded down, or up if that share isn't whole.
  prove every i, amount in amounts {
    wholes[i] >= 0 and is_fair(sizes[i], amount, total, pixels)
  } by {
    // A spare pixel only goes to an amount that lost something by rounding.
    rounds_fairly(amount, sizes[i] - wholes[i], total, pixels)
  }

  sizes
}

fn whole_pixels(amount: Int, total: Int, pixels: Size) -> Int {
  proved require 0 <= amount <= total, total > 0

  Int(i128(amount) * pixels / total)
}

// How strong an amount's case for a spare pixel is. That's the fraction of a pixel that it lost by
// rounding down, except that an amount which would vanish goes ahead of all those that wouldn't.
fn priority(amount: Int, total: Int, pixels: Size) -> u64 {
  proved require amount >= 0, total > 0

  share = i128(amount) * pixels
  u64(if 0 < share < total { total + share } else { share % total })
}

// Adds one pixel to each of the `spare` sizes that have the highest priorities. The earlier of two
// equal priorities wins.
fn hand_out(spare: Int, priorities: [u64], edit sizes: [Int]) {
  proved require sizes.size == priorities.size, 0 <= spare <= priorities.count(p => p > 0)
  proved require sizes.all(size => size < max_int)
  spec before = old sizes
  claim sizes.sum() == before.sum() + spare
  claim every i, size in sizes {
    size == before[i] or (size == before[i] + 1 and priorities[i] > 0)
  }

  claim every i in 0..sizes.size {
    every j in 0..sizes.size {
      if sizes[i] > before[i] and sizes[j] == before[j] { priorities[i] >= priorities[j] }
    }
  }

  claim spare == 0 or any i in 0..sizes.size { sizes[i] > before[i] }

  cutoff = find_cutoff(priorities, spare)
  var ties_left = spare - priorities.count(p => p > cutoff)
  for i, candidate in priorities {
    invariant 0 <= ties_left <= priorities[i..].count(p => p == cutoff)
    invariant sizes.sum() + ties_left + priorities[i..].count(p => p > cutoff)
      == before.sum() + spare
    invariant every j in 0..i {
      (sizes[j] == before[j] and priorities[j] <= cutoff)
        or (sizes[j] == before[j] + 1 and priorities[j] >= max(cutoff, 1))
    }

    wins_tie = candidate == cutoff and ties_left > 0
    sizes[i] += Int(candidate > cutoff or wins_tie)
    ties_left -= Int(wins_tie)
  }
}

// Bisects for the lowest number that at most `wanted` of the priorities exceed.
fn find_cutoff(priorities: [u64], wanted: Int) -> u64 {
  proved require wanted >= 0
  claim priorities.count(p => p > result) <= wanted
  claim result == 0 or priorities.count(p => p >= result) > wanted

  var low: u64 = 0, high = priorities.max() else 0
  while low < high {
    // The cutoff stays between `low` and `high`.
    invariant low <= high and priorities.count(p => p > high) <= wanted

    // Anything below `low` has too many priorities above it.
    invariant low == 0 or priorities.count(p => p >= low) > wanted
    decreases high - low

    middle = low + (high - low) / 2
    if priorities.count(p => p > middle) <= wanted { high = middle } else { low = middle + 1 }
  }

  low
}
