#!/bin/sh
# Runs and proves README.md's example as an app of its own. Because of `must not panic`, an app
# proves part of this package again, and that can fail even when the package's own proof passes.
set -e
. "$(dirname "$0")/common/new_app.sh"

block() { awk -v fence="\`\`\`$1" '$0 == fence { on = 1; next } /^```/ { on = 0 } on' "$package/README.md"; }

block stet > src/main.stet
[ "$(stet run src/main.stet)" = "$(block text)" ]
stet prove --fresh
