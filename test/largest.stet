// Animates a million categories on the largest ring, with nearly the largest total, and counts what
// was really painted. Then it opens the remainder as far as it goes, and counts again at each
// depth. A screen falls behind the first animation, and has to catch up.
import ringchart { Category, Chart, Options, Ring, Slice }
import /tests/fake_screen { FakeScreen }

const diameter = 4096
const count = 1_000_000

fn main() {
  // A slice's color is its position, so the remainder's is `count`.
  categories = List.filled_by(count, i => Category { label: "{i}", color: u32(i) })
  options = Options { visible_minimum: 3, remainder: Category { label: "{count}", color: count } }
  var chart = Chart.new(Ring.new(diameter, diameter / 2 - 1), categories, options)

  amounts = List.filled_by(count, i => i * 7919 % count * 18_000_000)
  chart.show(amounts.reversed())
  chart.animate_to(amounts)
  animate_on_slow_screen(edit chart)
  check_painting(chart, amounts.sum())

  start = copy chart.picture()
  smallest = amounts.find(18_000_000) else panic("some category should have spent that")
  chart.select(:category(smallest))
  while chart.highlighted() is some(Slice { owner: :remainder(_), amount, .. }) {
    chart.open_remainder()
    while chart.is_animating() { _ = chart.advance(100ms) }
    check_painting(chart, amount)
  }

  if chart.depth() < 2 or chart.highlighted()?.label != "{smallest}" {
    panic("opening didn't lead to the smallest category")
  }

  while chart.depth() > 0 { chart.close_remainder(0s) }
  chart.clear_selection()
  if chart.picture() != start { panic("closing didn't bring the first picture back") }
}

fn animate_on_slow_screen(edit chart: Chart) {
  // It takes less of each frame than of the last, so it ends with parts of them all.
  var screen = FakeScreen.new(diameter), room = chart.pixel_count()
  while chart.is_animating() {
    _ = chart.advance(100ms)
    room /= 2
    _ = screen.flush(edit chart, room) catch _ {}
  }

  for _ in 1..chart.pixel_count().ceil_div(room) {
    _ = screen.flush(edit chart, room) catch _ {}
  }

  _ = screen.flush(edit chart, room) catch _ { panic("the screen didn't catch up") }
  if screen.pixels != chart.picture() { panic("the screen doesn't match the picture") }
}

fn check_painting(chart: Chart, total: Int) {
  var painted = List.filled(count + 1, 0)
  for offset, pixel in chart.picture() {
    color = pixel & 0xff_ffff
    if pixel != 0 { painted[color] += 1 }
    if offset % 100_003 == 0 {
      expected: Text? = if pixel == 0 { none } else { "{color}" }
      tapped = chart.slice_at(offset % diameter, offset / diameter)
      if tapped?.label != expected { panic("the tap at offset {offset} names the wrong slice") }
    }
  }

  slices = chart.slices()
  if slices.sum(slice => slice.amount) != total { panic("some money is missing") }
  if slices.sum(slice => painted[slice.color]) != chart.pixel_count() {
    panic("the slices don't fill the ring")
  }

  for slice in slices {
    error = i128(painted[slice.color]) * total - i128(slice.amount) * chart.pixel_count()
    if error.abs() >= total {
      panic("slice {slice.label} is a pixel or more from its share")
    }

    (x, y) = chart.anchor(slice.target()) else panic("slice {slice.label} has no anchor")
    if chart.slice_at(x, y) != slice { panic("slice {slice.label}'s anchor is on another slice") }
  }
}
