// Times each call on rings from an icon's size up to the largest one.
import ringchart { Category, Chart, Ring }
import extra/timing

const category_count = 12

fn main() {
  categories = List.filled_by(category_count, i => Category { label: "{i}", color: u32(i) })
  rising = List.filled_by(category_count, i => 5_000 + 731 * i)
  months = timing.inputs([rising, rising.reversed()])
  indexes = timing.inputs(List.filled_by(category_count, i => i))

  for (diameter, thickness) in [(64, 10), (256, 40), (1024, 160), (4096, 2047)] {
    ring = Ring.new(diameter, thickness)
    shapes = timing.inputs([(diameter, thickness)])
    columns = timing.inputs(List.filled_by(thickness, x => x))
    var chart = Chart.new(ring, categories), selected = Chart.new(ring, categories)
    selected.show(rising)
    report = timing.run(timing.Options { rounds: 5 }, (edit bench) => {
      bench.time("rank", shapes, shape => Ring.new(shape.0, shape.1).pixel_count())
      bench.time("first paint", months, amounts => {
        var fresh = Chart.new(ring, categories)
        fresh.show(amounts)
        fresh.picture()[diameter / 2]
      })

      bench.time("25 frames", months, amounts => play(edit chart, amounts))
      bench.time("tap", columns, x => chart.slice_at(x, diameter / 2))
      bench.time("anchor", indexes, index => chart.anchor(:category(index)))
      bench.time("select", indexes, index => {
        selected.select(:category(index))
        selected.picture()[diameter / 2]
      })
    })

    Console.print("{diameter} across, {thickness} thick, {ring.pixel_count()} pixels")
    Console.print(report.text())
  }
}

// Returns how many pixels the whole animation rewrote.
fn play(edit chart: Chart, amounts: [Int]) -> Int {
  var rewritten = 0
  chart.animate_to(amounts, 400ms)
  while chart.is_animating() { rewritten += chart.advance(16ms) }
  rewritten
}
