#!/bin/sh
# Checks that each lemma is proved just as it's stated. proofs/README.md says why that matters,
# and how to mend one that isn't.
set -eu

report=$(stet prove --thorough -v 2>&1) || { echo "$report"; exit 1; }
if echo "$report" | grep 'for values that code can hold'; then exit 1; fi
