part of ringchart

proof fn due_slices_have_pixels(chart: Chart, wedge: Int) {
  require 0 <= wedge <= chart.shares.remainder_wedge
  claim chart.is_due(wedge) == (chart.shares.sizes[wedge] > 0)
  claim chart.shares.sizes[wedge] >= 0 and chart.shares.amounts[wedge] >= 0
  claim (chart.shares.sizes[wedge] > 0) == (chart.shares.amounts[wedge] > 0)
  claim if chart.level.amounts.get(wedge) is some(amount) {
    chart.shares.amounts[wedge] == if chart.is_combined(wedge) { 0 } else { amount }
  }

  shares_follow_the_level(
    chart.level.amounts,
    chart.shares,
    chart.pixel_count(),
    chart.visible_minimum,
  )
}

proof fn only_the_holder_holds(chart: Chart, slice: Slice, target: Target) {
  require chart.is_accurate(slice), chart.is_due(chart.wedge_of_slice(slice))
  claim slice.holds(target)
    == (chart.is_held(target) and chart.holder(target) == chart.wedge_of_slice(slice))

  if target is :category(index) { members_are_the_combined(chart, index, chart.amounts.size) }
}

proof fn members_are_the_combined(chart: Chart, member: Int, count: Int) {
  require count >= 0
  decreases count
  claim range_list(0, count).filter(index => chart.is_combined(index)).has(member)
    == (member < count and chart.is_combined(member))

  if count > 0 { members_are_the_combined(chart, member, count - 1) }
}

proof fn legend_has_wedge(chart: Chart, wedge: Int) {
  claim if 0 <= wedge <= chart.shares.remainder_wedge and chart.is_due(wedge) {
    any slice in chart.slices() { chart.wedge_of_slice(slice) == wedge }
  }

  due_wedges_are_listed(chart, wedge, chart.shares.remainder_wedge + 1)

  // The wedge's position in the legend gives the slice.
  if chart.slices().map(slice => chart.wedge_of_slice(slice)).find(wedge) is some(at) {
    prove chart.wedge_of_slice(chart.slices()[at]) == wedge
  }
}

proof fn due_wedges_are_listed(chart: Chart, due: Int, count: Int) {
  require count >= 0
  decreases count
  claim if 0 <= due < count and chart.is_due(due) {
    range_list(0, count).filter(wedge => chart.is_due(wedge)).has(due)
  }

  if count > 0 { due_wedges_are_listed(chart, due, count - 1) }
}

// The remainder's amount says whether there's a remainder, and whether it's the only slice.
proof fn remainder_decides_opening(chart: Chart) {
  spec remainder = chart.shares.remainder_wedge
  spec combined = chart.shares.amounts[remainder]
  claim combined == opened(chart.level.amounts, chart.pixel_count(), chart.visible_minimum).sum()
  claim 0 <= combined <= chart.level.total and (combined > 0) == chart.is_due(remainder)
  claim (combined < chart.level.total) == any index in 0..remainder { chart.is_due(index) }

  shares_follow_the_level(
    chart.level.amounts,
    chart.shares,
    chart.pixel_count(),
    chart.visible_minimum,
  )

  // The remainder has money just if it's due.
  due_slices_have_pixels(chart, remainder)
  spec kept = chart.shares.amounts[..remainder]
  prove every index in 0..remainder {
    kept[index] >= 0 and chart.is_due(index) == (kept[index] > 0)
  } by {
    // So has each category's own slice.
    due_slices_have_pixels(chart, index)
  }

  prove kept.sum() + combined == chart.level.total

  // Some money is outside the remainder just if a category kept its own.
  prove (kept.sum() > 0) == any index in 0..remainder { kept[index] > 0 }
}

proof fn shares_follow_the_level(amounts: [Int], shares: Shares, pixels: Size, minimum: Int) {
  require pixels > 0, 0 < minimum <= Int.max_value(), amounts.size < max_list_size
  require shares == share_out(amounts, pixels, minimum)
  claim (shares.sizes[shares.remainder_wedge] > 0) == any amount in amounts {
    amount > 0 and is_too_small(amount, amounts.sum(), pixels, minimum)
  }

  claim shares.amounts[shares.remainder_wedge] == opened(amounts, pixels, minimum).sum()

  // The remainder has what the categories didn't keep, so it has money if any was combined.
  spec kept = shares.amounts[..shares.remainder_wedge]
  sums_differ_if_items_do(kept, amounts)
  parts_add_up(kept, opened(amounts, pixels, minimum), amounts)
}

proof fn parts_add_up(a: [Int], b: [Int], whole: [Int]) {
  require a.size == whole.size, b.size == whole.size, every i, item in whole { a[i] + b[i] == item }
  claim a.sum() + b.sum() == whole.sum()

  spec last = whole.size - 1
  if last >= 0 { parts_add_up(a[..last], b[..last], whole[..last]) }
}

proof fn sums_differ_if_items_do(less: [Int], more: [Int]) {
  require less.size == more.size, every i, item in less { item <= more[i] }
  claim less.sum() <= more.sum()
  claim (less.sum() < more.sum()) == any i, item in less { item < more[i] }

  if less.size > 0 {
    sums_differ_if_items_do(less[..less.size - 1], more[..less.size - 1])
  }
}

proof fn sizes_fix_the_edges(a: [Int], b: [Int], sizes: [Int], pixels: Int) {
  require covers(a, pixels), covers(b, pixels), has_sizes(a, sizes), has_sizes(b, sizes)
  claim a == b

  prove every wedge in 0..sizes.size + 1 { a[wedge] == b[wedge] }
}
