#!/bin/sh
# Follows README.md's first example as a new user would, and compares what it prints.
set -eu

package=$PWD
work=$(mktemp -d)
trap 'rm -rf "$work"' EXIT

# Prints README.md's first block of code in this language.
block() {
  awk -v fence='```'"$1" 'inside && /^```/ { exit } inside; $0 == fence { inside = 1 }' \
    "$package/README.md"
}

mkdir "$work/downlink"
cp -R ./*.stet core "$work/downlink"
cd "$work"
eval "$(block sh)"
block stet > src/main.stet
stet run > "$work/printed"
block text | diff - "$work/printed"
