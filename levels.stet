// Works out what a ring stands for once its remainder has been opened some number of times.

import ./bounds { max_int }
import ./shares { BadAmounts, add_up, are_acceptable, is_below_minimum, is_too_small }

// It has an amount for every category, which is 0 for those that are outside the level.
pub data Level { depth: Int, amounts: List<Int>, total: Int }

// The amounts of the remainder's members, with 0 for every other category.
pub spec fn opened(amounts: [Int], pixels: Int, minimum: Int) -> [Int] {
  amounts.map(amount => if is_too_small(amount, amounts.sum(), pixels, minimum) {
    amount
  } else {
    0
  })
}

// Whether there's a remainder, and another slice beside it.
pub spec fn can_open(amounts: [Int], pixels: Int, minimum: Int) -> Bool {
  0 < opened(amounts, pixels, minimum).sum() < amounts.sum()
}

pub spec fn amounts_at(depth: Int, amounts: [Int], pixels: Int, minimum: Int) -> [Int] {
  if depth <= 0 { return amounts }
  opened(amounts_at(depth - 1, amounts, pixels, minimum), pixels, minimum)
}

// Whether these amounts can be opened as far as this level's depth, and doing so gives this level.
pub spec fn Level.comes_from(self, amounts: [Int], pixels: Int, minimum: Int) -> Bool {
  @amounts == amounts_at(@depth, amounts, pixels, minimum) and every depth in 0..@depth {
    can_open(amounts_at(depth, amounts, pixels, minimum), pixels, minimum)
  }
}

// Whether each category has its whole amount or none. Each opening leaves out some money, which
// limits the depth.
pub spec fn Level.is_part_of(self, amounts: [Int]) -> Bool {
  @amounts.size == amounts.size
    and @total == @amounts.sum()
    and 0 <= @depth <= max_int - @total
    and every i, amount in @amounts { amounts[i] >= 0 and (amount == 0 or amount == amounts[i]) }
}

// Opens the remainder `depth` times, or as often as the amounts allow.
pub fn descend(amounts: [Int], depth: Int, pixels: Size, minimum: Int) -> Level fails BadAmounts {
  proved require depth >= 0
  claim succeeds == are_acceptable(amounts)
  claim if fails reason { reason.is_true_of(amounts) }
  claim if succeeds {
    result.comes_from(amounts, pixels, minimum) and result.is_part_of(amounts)
  }

  claim if succeeds {
    result.depth == depth
      or (result.depth < depth and not can_open(result.amounts, pixels, minimum))
  }

  var level = Level { depth: 0, total: add_up(amounts), amounts }

  // An app needs this to be a `for`. See CONTRIBUTING.md.
  for reached in 0..depth {
    invariant level.depth == reached and level.is_part_of(amounts)

    // Each pass starts from a level that these amounts really open to.
    invariant level.comes_from(amounts, pixels, minimum)

    level = level.open(pixels, minimum) else break
  }

  level
}

fn Level.open(self, pixels: Size, minimum: Int) -> Level? {
  proved require @is_part_of(@amounts)
  claim (result is not none) == can_open(@amounts, pixels, minimum)
  claim if result is some(inner) {
    inner.depth == @depth + 1
      and inner.amounts == opened(@amounts, pixels, minimum)
      and inner.is_part_of(@amounts)
  }

  amounts = @amounts.map(amount => if is_below_minimum(amount, @total, pixels, minimum) {
    amount
  } else {
    0
  })

  prove amounts.all(amount => amount >= 0) and amounts.sum() <= @total
  total = amounts.sum()
  if 0 < total < @total { Level { depth: @depth + 1, amounts, total } } else { none }
}
