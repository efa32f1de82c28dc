// Draws small spending rings in which each category gets its fair whole number of pixels.
//
// Make a `Ring` for the size that you want and a `Chart` for your categories. Give the chart its
// amounts with `show`, or with `animate_to` and then `advance` on each frame. Put its `picture` on
// the screen, and pass taps to `slice_at`. Then `select` what was tapped, or `open_remainder`.
//
// Every call on a chart is in this file. chart/terms.stet defines the words that their claims use.

pub module

// A panic would end the app that draws the ring.
must not panic
must terminate

import ./animation as animations { Animation, between, is_on_the_way }
import ./bounds { max_list_size }
import ./canvas as canvases { Canvas }
import ./geometry { is_within }
import ./layout { count_changes, count_owned, covers, edges_of, wedge_owns_its_width, width }
import ./levels { Level, can_open, descend, opened }
import ./ring as rings
import ./screen as screens { Screen, pixel_of }
import ./selection as selecting { carry_over, holder_of, own_wedge, why_not_held }
import ./shares as sharing { Shares, are_acceptable, is_fair, is_too_small, share_out }

part chart/laws, chart/state, chart/terms, proofs/ringchart

pub type Ring = rings.Ring
pub type Color = rings.Color
pub type Reach = canvases.Reach
pub type BadShape = rings.BadShape
pub type BadAmounts = sharing.BadAmounts
pub type Target = selecting.Target
pub type BadSelection = selecting.BadSelection

pub data Category { label: Text, color: Color }

// A number of pixels. It can't be 0, since rounding could then swallow a category.
pub type VisibleMinimum = Int where it >= 1

pub data Options {
  // A category whose fair share is fewer pixels than this goes into the remainder. If it's none,
  // it's twice the ring's thickness, which is a sliver about two pixels wide.
  visible_minimum: VisibleMinimum? = none,
  remainder: Category = Category { label: "Other", color: 0x5f6670 },

  // The ring's color while nothing has been spent.
  empty_color: Color = 0xe3e6ea,

  // How many pixels a tap may miss a slice by, from 0 to 100.
  reach: Reach = 0,
}

// What a slice stands for. Each number is an index into the chart's categories.
pub type Owner = category(Int) | remainder(List<Int>)

// During an animation, the numbers here are already those of the amounts that it's moving to.
pub data Slice { owner: Owner, label: Text, color: Color, amount: Int, pixel_count: Int }

// What to pass to `select` or `anchor` for this slice.
pub fn Slice.target(self) -> Target {
  match @owner {
    :category(index) => :category(index)
    :remainder(_) => :remainder
  }
}

pub type CannotOpen = no_remainder | only_slice

CannotOpen is Shown {
  fn text(self) -> Text {
    match self {
      :no_remainder => "there's no remainder to open"
      :only_slice => "the remainder is the only slice, so opening it would show nothing new"
    }
  }
}

pub data NothingOpen {}

NothingOpen is Shown {
  fn text(self) -> Text { "there's no open remainder to close" }
}

// Makes a chart in which nothing has been spent. Its slices will run clockwise from twelve o'clock
// in the order of `categories`, with the remainder last.
pub fn Chart.new(
  take ring: Ring,
  take categories: List<Category>,
  options: Options = Options {},
) -> Chart {
  claim identical(result.canvas.ring, ring) and result.categories == categories
  claim result.remainder == options.remainder and result.empty_color() == options.empty_color
  claim result.visible_minimum == (options.visible_minimum else (2 * ring.thickness))
  claim result.canvas.reach == options.reach
  claim result.amounts.all(amount => amount == 0) and not result.is_animating()
  claim result.depth() == 0 and result.selection is none

  colors =
    categories.map(category => category.color) + [options.remainder.color, options.empty_color]
  amounts = List.filled(categories.size, 0)
  visible_minimum = options.visible_minimum else (2 * ring.thickness)
  shares = share_out(amounts, ring.pixel_count(), visible_minimum) catch _ { never }
  Chart {
    categories,
    remainder: options.remainder,
    visible_minimum,
    amounts,
    level: Level { depth: 0, amounts, total: 0 },
    shares,
    animation: Animation.at_rest(),
    screen: Screen.unknown(colors.size),
    canvas: Canvas.new(ring, colors, options.reach),
  }
}

// Paints new amounts at once. There's one for each category, in any whole unit, such as cents. They
// keep the depth, or as much of it as they allow. If they're refused, the chart stays as it was.
pub fn Chart.show(edit self, amounts: [Int]) fails BadAmounts {
  require amounts.size == @category_count()
  claim succeeds == are_acceptable(amounts)
  claim if fails reason { reason.is_true_of(amounts) }
  claim if succeeds {
    @amounts == amounts and @is_opened_toward(old @level.depth) and not @is_animating()
  }

  claim if succeeds {
    has_sizes(@canvas.edges, share_out(@level.amounts, @pixel_count(), @visible_minimum).sizes)
  } else {
    identical(self, old self)
  }

  claim Canvas.repaint.calls.size <= 1
  claim never uses Ring.fill except [Canvas.repaint]

  @animate_to(amounts, 0s)
}

// The slices in clockwise order, as for a legend.
pub fn Chart.slices(self) -> List<Slice> {
  claim every slice in result { @is_accurate(slice) and slice.pixel_count > 0 }

  // It has each slice that's due, once and in order, and no other.
  claim result.map(slice => @wedge_of_slice(slice))
    == range_list(0, @shares.remainder_wedge + 1).filter(wedge => @is_due(wedge))

  // They account for all of the level's money and all of the pixels, in the same proportions.
  spec total = @total()
  claim result.sum(slice => slice.amount) == total
  claim result.sum(slice => slice.pixel_count) == if total > 0 { @pixel_count() } else { 0 }
  claim every slice in result {
    is_fair(slice.pixel_count, slice.amount, total, @pixel_count())
  }

  claim every slice in result {
    slice.owner is :remainder(_) or slice.pixel_count >= @visible_minimum
  }

  claim every a in result {
    every b in result {
      if a.amount > b.amount { a.pixel_count >= b.pixel_count }
    }
  }

  var slices = List<Slice>()
  for wedge, size in @shares.sizes {
    invariant slices.map(slice => @wedge_of_slice(slice))
      == range_list(0, wedge).filter(done => @is_due(done))
    invariant slices.sum(slice => slice.amount) == @shares.amounts[..wedge].sum()
    invariant slices.sum(slice => slice.pixel_count) == @shares.sizes[..wedge].sum()
    invariant every slice in slices { @is_accurate(slice) and @is_shared_out(slice) }

    proof due_slices_have_pixels(self, wedge)
    if size > 0 { slices.push(@slice(wedge)) }
  }

  slices
}

// Returns the slice that's painted in column x and row y of the picture. If there's none, it
// returns the slice within reach that has the fewest pixels painted now, the earlier of two that
// tie.
pub fn Chart.slice_at(self, x: Int, y: Int) -> Slice? {
  spec reach = @canvas.reach
  claim if result is some(slice) { @is_accurate(slice) }

  // A tap on a slice names that slice, even if another has the same color or is smaller.
  claim if @canvas.slice_wedge_at(x, y) is some(wedge) {
    result is some(slice)
      and @wedge_of_slice(slice) == wedge
      and (@picture()[y * @canvas.ring.diameter + x] & 0xff_ffff) == slice.color
  }

  // With no reach, nothing else answers.
  claim if reach == 0 and @canvas.slice_wedge_at(x, y) is none { result is none }

  // It never names a slice that's out of reach.
  claim if result is some(slice) {
    any column: Int {
      any row: Int {
        is_within(reach, column - x, row - y)
          and @canvas.slice_wedge_at(column, row) == @wedge_of_slice(slice)
      }
    }
  }

  // It names one whenever one is within reach, and a miss goes to the smallest and then the
  // earliest.
  claim every column: Int {
    every row: Int {
      if is_within(reach, column - x, row - y) and @canvas.slice_wedge_at(column, row) is not none {
        result is some(slice)
          and (@canvas.slice_wedge_at(x, y) is not none
            or @canvas.wins_at(@wedge_of_slice(slice), column, row))
      }
    }
  }

  @slice(try @canvas.slice_wedge_at_or_near(x, y))
}

// The square picture, row by row from the top. A pixel is a Color with its alpha in the top byte,
// not premultiplied, and is 0 if it's off the ring.
pub fn Chart.picture(self) -> [u32] { @canvas.picture }

// Keeps a screen of your own up to date, without copying the whole picture. It calls
// `put(x, y, pixel)` for each pixel whose owner or fading differs from what the screen last took
// there, which at first is all of the ring's. If `put` fails, so does the flush, at once. That
// pixel is then owed until the screen takes it, and those before it count as sent.
pub fn Chart.flush<E>(edit self, put: fn(Int, Int, u32) fails E) fails E {
  claim identical(self, Chart { ..old self, screen: @screen })
  claim if succeeds {
    every rank in 0..@pixel_count() { @screen.is_right(@canvas, rank) }
  }

  owed = @screen.owed(@canvas)
  if owed.is_empty() { return }

  for run in owed {
    for rank in run.start..run.end {
      (x, y, pixel) = pixel_of(@canvas, rank)
      put(x, y, pixel) catch failure {
        @screen.record_flush(@canvas, rank)
        fail failure
      }
    }
  }

  @screen.record_flush(@canvas, @pixel_count())
}

// Tells the chart that the screen's contents are unknown, so that all of the ring's pixels are
// owed. Call it after going back to a copy of a chart, and whenever anything else has drawn there.
pub fn Chart.forget_screen(edit self) {
  claim identical(self, Chart { ..old self, screen: @screen })
  claim every rank in 0..@pixel_count() { not @screen.is_right(@canvas, rank) }

  @screen = Screen.unknown(@canvas.colors.size)
}

// Like `show`, but the slices' boundaries then move to their new places as you call `advance`. They
// start from wherever they are, even in the middle of another animation. A duration of 0 paints at
// once.
pub fn Chart.animate_to(edit self, amounts: [Int], duration: Duration = 400ms) fails BadAmounts {
  require amounts.size == @category_count(), duration >= 0s
  claim succeeds == are_acceptable(amounts)
  claim if fails reason { reason.is_true_of(amounts) and identical(self, old self) }
  claim if succeeds { @amounts == amounts and @is_opened_toward(old @level.depth) }
  claim if succeeds { @sets_off_from(old self, duration) }

  // Even painting at once is one move, which paints only the pixels whose owner or fading changes.
  claim Canvas.repaint.calls.size <= 1
  claim never uses Ring.fill except [Canvas.repaint]

  @move_to(amounts, @level.depth, duration)
}

// Paints the next frame, given the time since the last one. It rewrites only the pixels that change
// owner, and returns how many those were.
pub fn Chart.advance(edit self, elapsed: Duration) -> Int {
  require elapsed >= 0s
  claim @shares == old @shares
  claim result == count_changes(old @canvas.edges, @canvas.edges, @pixel_count())

  // One move paints the frame, and a move paints only the pixels that change owner.
  claim Canvas.repaint.calls.size <= 1
  claim never uses Ring.fill except [Canvas.repaint]

  // No boundary goes backward, or past its new place.
  claim if old @animation.move is some(running) {
    every i, edge in @canvas.edges { is_on_the_way(edge, (old @canvas.edges)[i], running.to[i]) }
  }

  // It ends exactly when its time is up.
  claim @animation.carries_on_from(old @animation, elapsed)

  // An animation's first frame that takes time moves each boundary that has somewhere to go, or
  // else it's a stall. That can't happen to one that follows a stall.
  claim if old @animation.move is some(running) and running.elapsed == 0s and elapsed > 0s {
    (@animation.is_stalled and not old @animation.is_stalled)
      or every i, edge in @canvas.edges { edge != (old @canvas.edges)[i] or edge == running.to[i] }
  }

  edges = @animation.advance(elapsed) else return 0
  @canvas.repaint(edges, @canvas.highlight)
}

pub fn Chart.is_animating(self) -> Bool { @animation.move is not none }

// Highlights the slice that holds the target, by fading all of the others. The selection follows a
// category into the remainder and out of it, and ends once no slice holds it.
pub fn Chart.select(edit self, target: Target) fails BadSelection {
  claim succeeds == (old self).is_held(target)
  claim if fails reason {
    identical(self, old self) and match reason {
      :no_such_category(index) => target == :category(index) and @categories.get(index) is none
      :not_in_legend(index) => target == :category(index) and @categories.get(index) is not none
      :no_remainder => target is :remainder
    }
  }

  // It moves no boundary and changes no timing.
  claim if succeeds {
    identical(self, Chart { ..old self, selection: target, canvas: @canvas })
  }

  claim @canvas.edges == old @canvas.edges
  claim Canvas.repaint.calls.size <= 1
  claim never uses Ring.fill except [Canvas.repaint]

  proof due_slices_have_pixels(self, @shares.remainder_wedge)
  wedge =
    holder_of(target, @level.amounts, @shares) else fail why_not_held(target, @categories.size)
  @selection = target
  @canvas.set_highlight(wedge)
}

pub fn Chart.clear_selection(edit self) {
  claim identical(self, Chart { ..old self, selection: none, canvas: @canvas })
  claim @canvas.edges == old @canvas.edges
  claim Canvas.repaint.calls.size <= 1
  claim never uses Ring.fill except [Canvas.repaint]

  @selection = none
  @canvas.set_highlight(none)
}

// The slice of the legend that holds the selection, or none if nothing is selected.
pub fn Chart.highlighted(self) -> Slice? {
  claim (result is none) == (@selection is none)
  claim if result is some(slice) and @selection is some(target) {
    slice.holds(target) and @is_accurate(slice) and slice.pixel_count > 0
  }

  claim if result is some(slice) { @canvas.highlight == @wedge_of_slice(slice) }

  wedge = try @canvas.highlight
  proof due_slices_have_pixels(self, wedge)
  slice = @slice(wedge)
  proof only_the_holder_holds(self, slice, @selection else :remainder)
  slice
}

// Returns the column and row that a label should point at, for a category's own slice or for the
// remainder. It's a pixel that the slice has painted now, near its middle, or none if it has none.
pub fn Chart.anchor(self, target: Target) -> (Int, Int)? {
  // It's on the slice, and not just within reach of it.
  claim if result is some((x, y)) { @canvas.slice_wedge_at(x, y) is not none }

  // A tap there names the slice, and there's no anchor only if no tap would.
  claim if result is some((x, y)) { @slice_at(x, y) is some(slice) and slice.target() == target }
  claim every x: Int {
    every y: Int {
      if @slice_at(x, y) is some(slice) and slice.target() == target { result is not none }
    }
  }

  @canvas.anchor(try own_wedge(target, @shares))
}

// Shares the whole ring among the remainder's members, and animates as `animate_to` does. Members
// that are still too small form a new remainder, which can be opened in turn.
pub fn Chart.open_remainder(edit self, duration: Duration = 400ms) fails CannotOpen {
  require duration >= 0s
  spec had_remainder = (old self).is_due(old @shares.remainder_wedge)
  spec had_others = any index in 0..(old @categories).size { (old self).is_due(index) }
  claim succeeds == (had_remainder and had_others)
  claim if fails reason {
    (reason is :only_slice) == had_remainder and identical(self, old self)
  }

  claim if succeeds {
    @depth() == (old self).depth() + 1 and @sets_off_from(old self, duration)
  }

  // The ring now stands for the remainder's members and nobody else, and for exactly its money.
  claim if succeeds {
    every index, amount in @amounts {
      @level.amounts[index] == if (old self).is_combined(index) { amount } else { 0 }
    }
  }

  claim if succeeds { @total() == (old self).slice(@shares.remainder_wedge).amount }
  claim Canvas.repaint.calls.size <= 1
  claim never uses Ring.fill except [Canvas.repaint]

  proof remainder_decides_opening(self)
  combined = @shares.amounts[@shares.remainder_wedge]
  if combined == 0 { fail :no_remainder }
  if combined == @level.total { fail :only_slice }
  @move_to(@amounts, @level.depth + 1, duration) catch _ { never }
}

// Goes back one level, and animates as `animate_to` does.
pub fn Chart.close_remainder(edit self, duration: Duration = 400ms) fails NothingOpen {
  require duration >= 0s
  claim succeeds == ((old self).depth() > 0)
  claim if fails { identical(self, old self) }
  claim if succeeds {
    @depth() == (old self).depth() - 1 and @sets_off_from(old self, duration)
  }

  claim Canvas.repaint.calls.size <= 1
  claim never uses Ring.fill except [Canvas.repaint]

  if @level.depth == 0 { fail NothingOpen {} }
  @move_to(@amounts, @level.depth - 1, duration) catch _ { never }
}

// How many remainders are open, one inside another.
pub fn Chart.depth(self) -> Int { @level.depth }

// The money that the whole ring now stands for.
pub fn Chart.total(self) -> Int { @level.total }

pub fn Chart.category_count(self) -> Size { @categories.size }

// How many pixels the ring has.
pub fn Chart.pixel_count(self) -> Size { @canvas.ring.pixel_count() }

// Blends one of the picture's pixels over a background, for a screen that has no alpha.
pub fn blend(pixel: u32, background: Color) -> Color {
  alpha = pixel >> 24
  var color: u32 = 0
  for shift in [0, 8, 16] {
    (front, back) = ((pixel >> shift) & 0xff, (background >> shift) & 0xff)
    color |= ((front * alpha + back * (255 - alpha) + 127) / 255) << shift
  }

  color
}
