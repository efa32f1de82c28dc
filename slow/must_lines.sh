#!/bin/sh
# Releases apps that import this package under a `must` line. CONTRIBUTING.md says when to run it.
set -e
. "$(dirname "$0")/common/new_app.sh"

# Takes the `must` line, the calls to make on a chart of just Rent, and the total that they leave.
release() {
  echo "$1: $2"
  cat > src/main.stet <<END
$1

import charts/ringchart { Category, Chart, Ring }

fn main() {
  var chart = Chart.new(Ring.new(64, 10), [Category { label: "Rent", color: 0x4f8ff7 }])
  $2
  Console.print("{chart.total()}")
}
END
  stet release > log.txt 2>&1 || { cat log.txt; exit 1; }
  [ "$(out/main)" = "$3" ]
}

# The package's calls. Each line makes none of the caller's mistakes, and leaves a total of 0.
calls='chart.show([0])
  chart.animate_to([Env.args().size])
  _ = chart.advance(16ms)
  chart.select(:category(Env.args().size)) catch e { Log.line("{e}") }
  chart.clear_selection()
  chart.open_remainder() catch e { Log.line("{e}") }
  chart.close_remainder() catch e { Log.line("{e}") }
  chart.flush((_, _, pixel) => { _ = ringchart.blend(pixel, 0xffffff) })
  chart.flush((_, y, _) => if y > 9 { fail ringchart.NothingOpen {} }) catch _ {}
  chart.forget_screen()
  _ = chart.slices()
  _ = chart.slice_at(Env.args().size, 32)
  _ = chart.anchor(:category(Env.args().size))
  _ = chart.highlighted()?.target()
  _ = (chart.picture(), chart.is_animating(), chart.depth())
  _ = (chart.pixel_count(), chart.category_count())'

for must in 'must terminate' 'must not panic'; do
  release "$must" 'chart.show([100])' 100
  release "$must" "$calls" 0
done

# The package's claims name these too, and it can matter whether an app really calls them.
release 'must not panic' "$calls
  (n, xs) = (Env.args().size, List.filled(Env.args().size, 1))
  _ = (Int.max_value(), Int.min_value(), min(n, 1), max(n, 1), n.abs(), n.ceil_div(3))
  _ = (xs.all(x => x > 0), xs.count(x => x > 0), xs.get(n), xs.has(n), xs.find_where(x => x > 0))" 0

# An app that makes fewer calls proves fewer claims, so each proof has less to go on.
echo "$calls" | while read -r call; do
  release "$(printf 'must not panic\nmust terminate')" "$call" 0
done
