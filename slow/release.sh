#!/bin/sh
# Releases programs that import the package and rely on its claims, as a user would on a machine
# that has never proved it. Run this from the package's folder. It takes a few minutes.
# proofs/README.md says why the package's own proof isn't enough.
set -eu

package=$PWD
work=$(mktemp -d)
trap 'rm -rf "$work"' EXIT

# Releases the program on standard input, and checks that it prints what's in $work/expected.
release() {
  cat > "$work/main.stet"
  (
    export STET_CACHE="$work/$1.cache"
    stet new "$work/$1" tool empty > /dev/null
    cd "$work/$1"
    stet add "$package" local/rulebook > /dev/null
    cp "$work/main.stet" src/main.stet
    stet release
    out/main | diff "$work/expected" -
  )
  echo "$1: released"
}

# The README's example with a tie, which is followed there by what it prints.
readme_block() {
  awk -v heading="An example with a tie" -v wanted="$1" -f test/readme_block.awk README.md
}

readme_block 2 > "$work/expected"
{ printf 'must not panic\n\n'; readme_block 1; } | release readme

echo 1 > "$work/expected"
release count <<'END'
import local/rulebook { Book, Facts, Shelf, decide }

fn count(shelf: Shelf, issues: [Text], facts: Facts) -> Int {
  claim if succeeds { result == issues.size }

  decide(shelf, "Club", issues, facts).size
}

fn main() {
  shelf = Shelf(["fees"], [Book { name: "Club", on_circle: :keep }])
  Console.print("{count(shelf, ["fees"], Facts())}")
}
END

echo Club > "$work/expected"
sed 's|^import rulebook|import local/rulebook|' slow/importer/main.stet | release promises
