// Times a flush that has nothing to send, and one that follows a change of selection.
import ringchart { Category, Chart, Options, Ring }
import extra/timing

fn main() {
  for (diameter, thickness, count) in [(64, 10, 12), (4096, 2047, 12), (4096, 2047, 1_000_000)] {
    categories = List.filled_by(count, i => Category { label: "{i}", color: u32(i) })
    var chart = Chart.new(Ring.new(diameter, thickness), categories, Options { visible_minimum: 1 })
    chart.show(List.filled(count, 1))
    indexes = timing.inputs([0, 1])
    report = timing.run(timing.Options { rounds: 5 }, (edit bench) => {
      bench.time("nothing owed", indexes, _ => flush(edit chart))
      bench.time("select and flush", indexes, index => {
        chart.select(:category(index))
        flush(edit chart)
      })
    })

    Console.print("{diameter} across, {count} slices")
    Console.print(report.text())
  }
}

fn flush(edit chart: Chart) -> Int {
  var checksum = 0
  chart.flush((x, y, pixel) => { checksum ^= x ^ y ^ Int(pixel) })
  checksum
}
