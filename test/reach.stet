// Taps beside the largest rings at the largest reach, with a million categories, and checks each
// answer against the picture. It does that while the ring fills, and again at rest.
import ringchart { Category, Chart, Options, Ring }

const reach = 100
const count = 1_000_000

// A slice's color is its position, so the remainder's is `count`.
const empty_color = count + 1

fn main() {
  for (diameter, thickness) in [(4096, 1), (4096, 1950), (4095, 2047)] {
    categories = List.filled_by(count, i => Category { label: "", color: u32(i) })
    remainder = Category { label: "", color: count }
    options = Options { visible_minimum: 1, remainder, empty_color, reach }
    var chart = Chart.new(Ring.new(diameter, thickness), categories, options)

    // The larger amounts have slices of their own even on the thinnest ring.
    chart.animate_to(
      List.filled_by(count, i => i * 7919 % count * if i % 499 == 0 { 999 } else { 1 })
    )
    while chart.is_animating() {
      _ = chart.advance(200ms)
      check_taps(chart, diameter)
    }
  }
}

fn check_taps(chart: Chart, diameter: Int) {
  var painted = List.filled(empty_color + 1, 0)
  for pixel in chart.picture() {
    if pixel != 0 { painted[pixel & 0xff_ffff] += 1 }
  }

  center = diameter / 2
  var stops: List<Int> = [-101, -100, -1, 0, 520, 540, 590, center - 90, center - 3, center]
  stops += stops.map(stop => diameter - 1 - stop)
  for y in stops {
    for x in stops {
      if chart.slice_at(x, y)?.color != expected_color(chart, diameter, painted, x, y) {
        panic("the tap at ({x}, {y}) names the wrong slice")
      }
    }
  }
}

fn expected_color(chart: Chart, diameter: Int, painted: [Int], x: Int, y: Int) -> u32? {
  if slice_color(chart, diameter, x, y) is some(color) { return color }

  var near = List<u32>()
  for down in -reach..=reach {
    for across in -reach..=reach {
      color = slice_color(chart, diameter, x + across, y + down) else continue
      if F64(across * across + down * down).sqrt() <= F64(reach) { near.push(color) }
    }
  }

  near.min_by(color => (painted[color], color))
}

fn slice_color(chart: Chart, diameter: Int, x: Int, y: Int) -> u32? {
  if not (0 <= x < diameter and 0 <= y < diameter) { return none }

  pixel = chart.picture()[y * diameter + x]
  color = pixel & 0xff_ffff
  if pixel == 0 or color == empty_color { none } else { color }
}
