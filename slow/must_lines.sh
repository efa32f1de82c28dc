#!/bin/sh
# Releases apps that import this package under a `must` line. Each app proves the parts that it uses
# for itself, and that can fail even when the package's own proof passes.
set -e
package=$(cd "$(dirname "$0")/.." && pwd)
app=$(mktemp -d)
trap 'rm -rf "$app"' EXIT
cd "$app"

stet new . tool empty
stet add "$package" charts/ringchart > log.txt 2>&1 || { cat log.txt; exit 1; }
rm -f src/main.tests

# Takes the `must` line, the calls to make on a chart of just Rent, and the total that they leave.
release() {
  echo "$1: $2"
  cat > src/main.stet <<END
$1

import charts/ringchart { Category, Chart, Ring }

fn main() {
  var chart = Chart.new(Ring.new(64, 10), [Category { label: "Rent", color: 0x4f8ff7 }])
  $2
  Console.print("{chart.total()}")
}
END
  stet release > log.txt 2>&1 || { cat log.txt; exit 1; }
  [ "$(out/main)" = "$3" ]
}

release 'must terminate' 'chart.show([100])' 100
