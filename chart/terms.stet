// What the chart's claims mean by their words. None of it is built.

part of ringchart

// Whether two charts have the same ring, categories and options, apart from the reach.
spec fn is_made_alike(a: Chart, b: Chart) -> Bool {
  identical(a.canvas.ring, b.canvas.ring)
    and a.categories == b.categories
    and a.remainder == b.remainder
    and a.visible_minimum == b.visible_minimum
    and a.empty_color() == b.empty_color()
}

spec fn Chart.empty_color(self) -> Color { @canvas.colors[@canvas.empty_wedge] }

// Whether the edges make a wedge of each size, and then the empty one.
spec fn has_sizes(edges: [Int], sizes: [Int]) -> Bool {
  edges.size == sizes.size + 2 and every wedge, size in sizes { width(edges, wedge) == size }
}

// Whether a category is in the level, but spent too little for a slice of its own.
spec fn Chart.is_combined(self, index: Int) -> Bool {
  @level.amounts.get(index) is some(amount)
    and amount > 0
    and is_too_small(amount, @level.amounts.sum(), @pixel_count(), @visible_minimum)
}

// Whether a category, or the remainder that comes after them, ought to have a slice.
spec fn Chart.is_due(self, wedge: Int) -> Bool {
  opaque
  if @level.amounts.get(wedge) is some(amount) {
    amount > 0 and not @is_combined(wedge)
  } else {
    any index in 0..@amounts.size { @is_combined(index) }
  }
}

spec fn Chart.wedge_of_slice(self, slice: Slice) -> Int {
  match slice.owner {
    :category(index) => index
    :remainder(_) => @shares.remainder_wedge
  }
}

// Whether all that a slice says is true of the chart's categories, amounts and picture.
spec fn Chart.is_accurate(self, slice: Slice) -> Bool {
  opaque
  shown = Category { label: slice.label, color: slice.color }
  matches_input = match slice.owner {
    :category(index) => @categories.get(index) == shown and @amounts.get(index) == slice.amount
    :remainder(members) => shown == @remainder
      and members == range_list(0, @amounts.size).filter(index => @is_combined(index))
      and slice.amount == members.sum(index => @amounts.get(index) else 0)
  }

  // During an animation, it's the size that the slice will end with.
  edges = if @animation.move is some(move) { move.to } else { @canvas.edges }
  matches_input and slice.pixel_count == count_owned(edges, @wedge_of_slice(slice), @pixel_count())
}

// Whether a slice has the money and the pixels, at least one, that its wedge was given.
spec fn Chart.is_shared_out(self, slice: Slice) -> Bool {
  wedge = @wedge_of_slice(slice)
  0 <= wedge <= @shares.remainder_wedge
    and (wedge == @shares.remainder_wedge) == (slice.owner is :remainder(_))
    and slice.amount == @shares.amounts[wedge]
    and slice.pixel_count == @shares.sizes[wedge]
    and slice.pixel_count > 0
}

// Whether the target is this slice, or one of its members.
spec fn Slice.holds(self, target: Target) -> Bool {
  match @owner {
    :category(own) => target is :category(index) and index == own
    :remainder(members) => if target is :category(index) { members.has(index) } else { true }
  }
}

// Whether a slice of the legend holds the target.
spec fn Chart.is_held(self, target: Target) -> Bool {
  match target {
    :category(index) => @level.amounts.get(index) is some(amount) and amount > 0
    :remainder => @is_due(@shares.remainder_wedge)
  }
}

// The wedge of that slice.
spec fn Chart.holder(self, target: Target) -> Int {
  if target is :category(index) and not @is_combined(index) {
    index
  } else {
    @shares.remainder_wedge
  }
}

// Whether it's at this depth, or short of it at the deepest level that its amounts allow.
spec fn Chart.is_opened_toward(self, depth: Int) -> Bool {
  @level.depth == depth
    or (@level.depth < depth and not can_open(@level.amounts, @pixel_count(), @visible_minimum))
}

// Unless the duration is 0, nothing jumps, and any animation sets off from what was painted.
spec fn Chart.sets_off_from(self, before: Chart, duration: Duration) -> Bool {
  (duration == 0s or @canvas.edges == before.canvas.edges)
    and @animation.sets_off_from(before.animation, before.canvas.edges, duration)
}
