part of shares

// Rounding a share down loses something exactly when the share isn't whole, and at most a pixel. So
// there are enough such shares to take the spare pixels, at one each.
proof fn rounding_loss(amounts: [Int], total: Int, pixels: Size) {
  require total > 0, every amount in amounts { amount >= 0 }

  spec lost = amounts.sum() * pixels - amounts.sum(amount => amount * pixels / total) * total
  spec rounded = amounts.count(amount => amount * pixels % total > 0)
  claim rounded <= lost <= rounded * total

  if amounts.size > 0 { rounding_loss(amounts[..amounts.size - 1], total, pixels) }
}

proof fn rounds_fairly(amount: Int, extra: Int, total: Int, pixels: Size) {
  require 0 <= amount <= total, 0 < total <= Int.max_value()
  require extra == 0 or (extra == 1 and priority(amount, total, pixels) > 0)
  claim is_fair(whole_pixels(amount, total, pixels) + extra, amount, total, pixels)
}

proof fn larger_goes_first(a: Int, b: Int, total: Int, pixels: Size) {
  require 0 <= a <= total, 0 <= b <= total, 0 < total <= Int.max_value()

  spec lead = whole_pixels(a, total, pixels) - whole_pixels(b, total, pixels)
  claim if a > b and pixels > 0 {
    lead > 0 or (lead == 0 and priority(a, total, pixels) > priority(b, total, pixels))
  }
}
