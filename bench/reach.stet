// Times a dragged finger that misses, on the largest ring at the largest reach.
import ringchart { Category, Chart, Options, Ring }
import extra/timing

// At 4096 across, the thickest ring has no pixel in its hole. This one has one, in the very center,
// where a tap has the most pixels and slices within reach.
const diameter = 4095
const center = diameter / 2

fn main() {
  ring = Ring.new(diameter, center)
  columns = timing.inputs(List.filled_by(200, step => center + 3 * step))
  hole = timing.inputs([center])
  for count in [12, 3000, 1_000_000] {
    categories = List.filled(count, Category { label: "", color: 0 })
    empty = Chart.new(copy ring, categories, Options { visible_minimum: 1, reach: 100 })
    var full = copy empty
    full.show(List.filled_by(count, i => 5_000 + 731 * (i % 12)))
    report = timing.run(timing.Options { rounds: 5 }, (edit bench) => {
      bench.time("beyond the rim", columns, x => full.slice_at(x, -1))
      bench.time("on the empty ring", columns, x => empty.slice_at(x, center))
      bench.time("in the hole", hole, x => full.slice_at(x, center))
    })

    Console.print("{count} categories")
    Console.print(report.text())
  }
}
