// Slides a slice of twice the ring's thickness around rings of every size, and measures how far its
// anchor is from its middle. No thinner slice is promised an anchor within two pixels.
import ringchart { Category, Chart, Options, Ring }

fn main() {
  var worst = 0.0
  for diameter in 3..=72 {
    for thickness in 1..=(diameter - 1) / 2 { worst = max(worst, worst_miss(diameter, thickness)) }
  }

  for diameter in [255, 1024, 4095, 4096] {
    for thickness in [1, 5, diameter / 6, (diameter - 1) / 2] {
      worst = max(worst, worst_miss(diameter, thickness))
    }
  }

  Console.print("The farthest anchor was {worst.to_fixed(2)} pixels from its slice's middle.")
  if worst > 2.0 { panic("an anchor is too far from its slice's middle") }
}

fn worst_miss(diameter: Int, thickness: Int) -> F64 {
  categories = List.filled(3, Category { label: "", color: 0 })
  var chart = Chart.new(Ring.new(diameter, thickness), categories, Options { visible_minimum: 1 })

  // On a large ring, these stops include the axes and the diagonals, where many pixels share a ray.
  pixels = chart.pixel_count()
  stops = min(pixels, 8000)
  var worst = 0.0
  for stop in 0..stops {
    middle = pixels * stop / stops
    start = middle - (thickness - 1)
    if start < 0 or start + 2 * thickness > pixels { continue }

    (ray_x, ray_y) = anchor_of(middle, 1, diameter, edit chart)
    (x, y) = anchor_of(start, 2 * thickness, diameter, edit chart)
    scale = F64(diameter - thickness) / 2.0 / ray_x.hypot(ray_y)
    worst = max(worst, (x - ray_x * scale).hypot(y - ray_y * scale))
  }

  worst
}

// Shows a slice of `size` pixels after `start` others, and returns its anchor, from the center.
fn anchor_of(start: Int, size: Int, diameter: Int, edit chart: Chart) -> (F64, F64) {
  chart.show([start, size, chart.pixel_count() - start - size])
  (x, y) = chart.anchor(:category(1)) else panic("a painted slice has no anchor")
  if chart.slice_at(x, y)?.owner != :category(1) { panic("a tap on an anchor names another slice") }

  radius = F64(diameter) / 2.0
  (F64(x) + 0.5 - radius, F64(y) + 0.5 - radius)
}
