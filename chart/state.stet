// What a chart holds, what's always true of it, and the private steps that its calls share.

part of ringchart

// A ring of slices that has amounts, a picture, and perhaps a selection or an animation.
pub type Chart {
  categories: List<Category>,
  remainder: Category,
  visible_minimum: VisibleMinimum,
  amounts: List<Int>,
  level: Level,
  shares: Shares,

  // It has a wedge for each category, then one for the remainder, and last the empty one. A wedge
  // that isn't needed has no pixels.
  canvas: Canvas,
  animation: Animation,
  selection: Target? = none,
  screen: Screen,
}
  claim @amounts.size == @categories.size and @screen.wedge_count == @canvas.colors.size
  claim @shares.remainder_wedge == @categories.size
  claim @canvas.empty_wedge == @shares.remainder_wedge + 1
  claim @shares.sizes.size == @canvas.empty_wedge
  claim @amounts.sum() <= Int.max_value() and @level.is_part_of(@amounts)
  claim @level.comes_from(@amounts, @canvas.ring.pixel_count(), @visible_minimum)
  claim @shares == share_out(@level.amounts, @canvas.ring.pixel_count(), @visible_minimum)
  claim every wedge, category in @categories { @canvas.colors[wedge] == category.color }
  claim @canvas.colors[@shares.remainder_wedge] == @remainder.color

  // An app needs this claim. See CONTRIBUTING.md.
  claim share_out(@level.amounts, @canvas.ring.pixel_count(), @visible_minimum) returns _

  // The wedges have the sizes that were shared out, or are on their way to them.
  claim if @animation.move is some(move) {
    move.from.size == @canvas.edges.size
      and covers(move.from, @canvas.ring.pixel_count())
      and covers(move.to, @canvas.ring.pixel_count())
      and has_sizes(move.to, @shares.sizes)
  } else {
    has_sizes(@canvas.edges, @shares.sizes)
  }

  // What's painted is as far along as the animation is.
  claim if @animation.move is some(move) {
    @canvas.edges == between(move.from, move.to, move.progress)
  }

  // A slice holds whatever is selected, and that's the one that's painted as highlighted.
  claim if @selection is some(target) {
    @is_held(target) and @canvas.highlight == @holder(target)
  } else {
    @canvas.highlight is none
  }

  // Only `show` and `animate_to` change the amounts, and nothing changes what it was made with.
  claim every method except [show, animate_to, move_to] { @amounts == old @amounts }
  claim every method { is_made_alike(self, old self) }
  claim every method { @canvas.reach == old @canvas.reach }

  // Selecting, frames and flushes leave the depth alone.
  claim every method except [show, animate_to, open_remainder, close_remainder, move_to] {
    @level == old @level
  }

  // A selection lasts for as long as a slice holds it, and never comes back. One of the remainder
  // itself also ends with any change of depth.
  claim every pub method except [select, clear_selection] {
    @selection
      == if old @selection is some(target)
          and @is_held(target)
          and (target is :category(_) or @level.depth == old @level.depth) {
            target
          } else {
            none
          }
  }

// Every change to the legend goes through here.
fn Chart.move_to(edit self, amounts: [Int], depth: Int, duration: Duration) fails BadAmounts {
  proved require amounts.size == @categories.size, depth >= 0, duration >= 0s
  claim succeeds == are_acceptable(amounts)
  claim if fails reason { reason.is_true_of(amounts) and identical(self, old self) }
  claim if succeeds { @amounts == amounts and @is_opened_toward(depth) }
  claim if succeeds { @sets_off_from(old self, duration) }
  claim Canvas.repaint.calls.size <= 1

  pixels = @pixel_count()
  level = descend(amounts, depth, pixels, @visible_minimum)
  shares = share_out(level.amounts, pixels, @visible_minimum) catch _ { never }
  proof shares_follow_the_level(level.amounts, shares, pixels, @visible_minimum)
  (selection, highlight) =
    carry_over(@selection, level.depth != @level.depth, level.amounts, shares)

  @amounts.copy_from(amounts)
  @level = level
  @shares = shares
  @selection = selection

  to = edges_of(@shares.sizes, pixels)
  if @animation.set_off(@canvas.edges, to, duration) is some(edges) {
    _ = @canvas.repaint(edges, highlight)
  } else {
    @canvas.set_highlight(highlight)
  }
}

fn Chart.slice(self, wedge: Int) -> Slice {
  proved require 0 <= wedge <= @shares.remainder_wedge
  claim @wedge_of_slice(result) == wedge and @is_accurate(result)
  claim result.amount >= 0 and result.pixel_count == @shares.sizes[wedge]
  claim result.pixel_count == 0 or @is_shared_out(result)

  proof wedge_owns_its_width(
    if @animation.move is some(move) { move.to } else { @canvas.edges },
    wedge,
    @pixel_count(),
  )
  pixel_count = @shares.sizes[wedge]
  if @categories.get(wedge) is some(Category { label, color }) {
    return Slice { owner: :category(wedge), label, color, amount: @amounts[wedge], pixel_count }
  }

  Slice {
    owner: :remainder(@combined_categories()),
    label: @remainder.label,
    color: @remainder.color,
    amount: @shares.amounts[wedge],
    pixel_count,
  }
}

// The level's categories that spent something but have no slice of their own.
fn Chart.combined_categories(self) -> List<Int> {
  claim result == range_list(0, @amounts.size).filter(index => @is_combined(index))
  claim result.sum(index => @amounts.get(index) else 0) == @shares.amounts[@shares.remainder_wedge]

  var combined = List<Int>()
  for index, amount in @level.amounts {
    // It has the combined categories so far, and they hold the money that has no slice.
    invariant combined == range_list(0, index).filter(done => @is_combined(done))
    invariant combined.sum(done => @amounts.get(done) else 0) + @shares.amounts[..index].sum()
      == @level.amounts[..index].sum()

    proof due_slices_have_pixels(self, index)
    if amount > 0 and @shares.sizes[index] == 0 { combined.push(index) }
  }

  combined
}
