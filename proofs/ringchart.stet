part of ringchart

// Whether a slice has the money and the pixels, at least one, that its wedge was given.
spec fn Chart.is_shared_out(self, slice: Slice) -> Bool {
  wedge = @wedge_of(slice)
  0 <= wedge <= @categories.size
    and (wedge == @categories.size) == (slice.owner is :remainder(_))
    and slice.amount == @shares.amounts[wedge]
    and slice.pixel_count == @shares.sizes[wedge]
    and slice.pixel_count > 0
}

proof fn due_slices_have_pixels(chart: Chart, wedge: Int) {
  require 0 <= wedge <= chart.categories.size
  claim chart.is_due(wedge) == (chart.shares.sizes[wedge] > 0)
  claim chart.shares.sizes[wedge] >= 0 and chart.shares.amounts[wedge] >= 0
  claim (chart.shares.sizes[wedge] > 0) == (chart.shares.amounts[wedge] > 0)
  claim if chart.level.amounts.get(wedge) is some(amount) {
    chart.shares.amounts[wedge] == if chart.is_combined(wedge) { 0 } else { amount }
  }

  // The remainder has what the categories didn't keep, so it has money if any was combined.
  spec kept = chart.shares.amounts[..chart.categories.size]
  sums_differ_if_items_do(kept, chart.level.amounts)
}

proof fn sums_differ_if_items_do(less: [Int], more: [Int]) {
  require less.size == more.size, every i, item in less { item <= more[i] }
  claim less.sum() <= more.sum()
  claim (less.sum() < more.sum()) == any i, item in less { item < more[i] }

  if less.size > 0 {
    sums_differ_if_items_do(less[..less.size - 1], more[..less.size - 1])
  }
}

proof fn sizes_fix_the_edges(a: [Int], b: [Int], sizes: [Int], pixels: Int) {
  require covers(a, pixels), covers(b, pixels), has_sizes(a, sizes), has_sizes(b, sizes)
  claim a == b

  prove every wedge in 0..sizes.size + 1 { a[wedge] == b[wedge] }
}
