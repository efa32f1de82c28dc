#!/bin/sh
# Runs and proves README.md's example as an app of its own. CONTRIBUTING.md says when to run it.
set -e
. "$(dirname "$0")/common/new_app.sh"

block() { awk -v fence="\`\`\`$1" '$0 == fence { on = 1; next } /^```/ { on = 0 } on' "$package/README.md"; }

block stet > src/main.stet
[ "$(stet run src/main.stet)" = "$(block text)" ]
stet prove --fresh
