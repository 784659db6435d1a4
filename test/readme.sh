#!/bin/sh
# Follows README.md in a new project, and checks that its example prints what it shows.
set -eu

package=$(pwd)
work=$(mktemp -d)
trap 'rm -rf "$work"' EXIT

# Prints README.md's block of code in a language.
block() { sed -n '/^```'"$1"'$/,/^```$/p' "$package/README.md" | sed '1d;$d'; }

cd "$work"
stet new user tool empty
cd user
stet add "$package" graphs/bundling
block stet > src/main.stet
stet run > ../printed.svg
block svg | diff - ../printed.svg
