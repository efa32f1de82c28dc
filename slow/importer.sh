#!/bin/sh
# Runs and proves each of README.md's examples as an app. CONTRIBUTING.md says when to run it.
set -e
. "$(dirname "$0")/common/new_app.sh"

# Takes a language and a number, and prints that one of README.md's blocks in the language.
block() {
  awk -v fence="\`\`\`$1" -v wanted="$2" \
    '$0 == fence { on = (++seen == wanted); next } /^```/ { on = 0 } on' "$package/README.md"
}

for example in $(seq "$(grep -c '^```stet$' "$package/README.md")"); do
  block stet "$example" > src/main.stet
  stet run src/main.stet > printed.txt
  block text "$example" | diff - printed.txt
  rm -rf proofs  # Each example has to be proved without what the last one found.
  stet prove --fresh
done
