# The scripts in slow/ source this. It makes an empty app that imports this package, in a folder
# that's removed on exit, and moves there. It sets $package to the package's own folder.
package=$(cd "$(dirname "$0")/.." && pwd)
app=$(mktemp -d)
trap 'rm -rf "$app"' EXIT
cd "$app"

stet new . tool empty
stet add "$package" charts/ringchart > log.txt 2>&1 || { cat log.txt; exit 1; }
if grep 'may not terminate\|could panic' log.txt; then exit 1; fi
rm -f src/main.tests
