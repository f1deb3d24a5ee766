#!/bin/sh
# Runs the README's examples, and checks that each prints what the README shows. They run inside the
# package, since adding it to a new program is slow. slow/release.sh does that.
set -eu

mkdir -p tmp
work=$(mktemp -d tmp/readme_XXXXXX)
trap 'rm -rf "$work"' EXIT

readme_block() {
  awk -v heading="$1" -v wanted="$2" -f test/readme_block.awk README.md
}

for heading in "A first example" "An example with a tie"; do
  readme_block "$heading" 1 | sed 's|^import local/rulebook|import rulebook|' > "$work/main.stet"
  readme_block "$heading" 2 > "$work/expected"
  stet run "$work/main.stet" > "$work/printed"
  diff "$work/expected" "$work/printed"
done
