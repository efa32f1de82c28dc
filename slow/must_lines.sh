#!/bin/sh
# Releases apps that import this package under a `must` line. Each app proves the parts that it uses
# for itself, and that can fail even when the package's own proof passes.
set -e
package=$(cd "$(dirname "$0")/.." && pwd)
app=$(mktemp -d)
trap 'rm -rf "$app"' EXIT
cd "$app"

stet new . tool empty
stet add "$package" charts/ringchart > log.txt 2>&1 || { cat log.txt; exit 1; }
if grep 'may not terminate' log.txt; then exit 1; fi
rm -f src/main.tests

# Takes the `must` line, the calls to make on a chart of just Rent, and the total that they leave.
release() {
  echo "$1: $2"
  cat > src/main.stet <<END
$1

import charts/ringchart { Category, Chart, Ring }

fn main() {
  var chart = Chart.new(Ring.new(64, 10), [Category { label: "Rent", color: 0x4f8ff7 }])
  $2
  Console.print("{chart.total()}")
}
END
  stet release > log.txt 2>&1 || { cat log.txt; exit 1; }
  [ "$(out/main)" = "$3" ]
}

# Each of the package's other calls, with none of the caller's mistakes.
calls='chart.animate_to([0])
  _ = chart.advance(16ms)
  chart.select(:category(0)) catch e { Log.line("{e}") }
  chart.clear_selection()
  chart.open_remainder() catch e { Log.line("{e}") }
  chart.close_remainder() catch e { Log.line("{e}") }
  chart.flush((_, _, pixel) => { _ = ringchart.blend(pixel, 0xffffff) })
  chart.forget_screen()
  _ = chart.slices()
  _ = chart.slice_at(58, 32)
  _ = chart.anchor(:category(0))
  _ = chart.highlighted()?.target()
  _ = (chart.picture(), chart.is_animating(), chart.depth(), chart.pixel_count(), chart.category_count())'

release 'must terminate' 'chart.show([100])' 100
release 'must terminate' "$calls
  chart.show([100])" 100
release 'must not panic' 'chart.show([100])' 100
