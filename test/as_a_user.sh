#!/bin/sh
# Adds the package to a new project, and releases and runs the README's example there. A `must`
# line in the package can pass here and still make a user's release fail.
set -eu

package=$PWD
project=$(mktemp -d)
trap 'rm -rf "$project"' EXIT

# Prints the README's block of code in this language.
readme_block() {
  awk -v fence='```'"$1" '/^```/ { inside = ($0 == fence); next } inside' "$package/README.md"
}

cd "$project"
stet new user tool empty
cd user
stet add "$package" lab/framesets
rm -f src/main.tests
readme_block stet > src/main.stet
stet release
out/main > printed.txt
readme_block text | diff - printed.txt
