#!/bin/sh
# Follows README.md's steps in a new program, which has to print just what README.md shows.
set -e
package=$PWD
folder=$(mktemp -d)
trap 'rm -rf "$folder"' EXIT

# The first block of README.md that's in this language.
block() {
  awk -v start="\`\`\`$1" 'is_inside && /^```/ { exit } is_inside; $0 == start { is_inside = 1 }' \
    "$package/README.md"
}

cd "$folder"
stet new beach tool empty
cd beach
stet add "$package" local/directlinks
block stet > src/main.stet
stet run > printed.txt
block text | diff - printed.txt
