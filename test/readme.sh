#!/bin/sh
# Runs the README's examples as a user would, and checks that each prints what the README shows.
set -eu

package=$PWD
work=$(mktemp -d)
trap 'rm -rf "$work"' EXIT

stet new "$work/program" tool empty > /dev/null
cd "$work/program"
stet add "$package" local/rulebook > /dev/null

readme_block() {
  awk -v heading="$1" -v wanted="$2" -f "$package/test/readme_block.awk" "$package/README.md"
}

for heading in "A first example" "An example with a tie"; do
  readme_block "$heading" 1 > src/main.stet
  readme_block "$heading" 2 > "$work/expected"
  stet run src/main.stet > "$work/printed"
  diff "$work/expected" "$work/printed"
done
