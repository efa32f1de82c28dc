#!/bin/sh
# Runs and proves README.md's example as an app of its own. Because of `must not panic`, an app
# proves part of this package again, and that can fail even when the package's own proof passes.
set -e
package=$(cd "$(dirname "$0")/.." && pwd)
app=$(mktemp -d)
trap 'rm -rf "$app"' EXIT
cd "$app"

block() { awk -v fence="\`\`\`$1" '$0 == fence { on = 1; next } /^```/ { on = 0 } on' "$package/README.md"; }

stet new . tool empty
stet add "$package" charts/ringchart > added.txt 2>&1 || { cat added.txt; exit 1; }
if grep 'could panic' added.txt; then exit 1; fi
rm -f src/main.tests
block stet > src/main.stet
[ "$(stet run src/main.stet)" = "$(block text)" ]
stet prove --fresh
