#!/bin/sh
# Follows README.md as a new user would. Its first example has to print what its comments say.
set -eu

package=$PWD
work=$(mktemp -d)
trap 'rm -rf "$work"' EXIT

stet new "$work/user" tool empty
cd "$work/user"
stet add "$package" geometry/axes
awk '/^```/ { if (inside) exit; inside = 1; next } inside' "$package/README.md" > src/main.stet
sed -n 's|.*Console.print.*// ||p' src/main.stet > "$work/expected"
test -s "$work/expected"
stet run > "$work/printed"
diff "$work/expected" "$work/printed"
