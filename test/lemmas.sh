#!/bin/sh
# Checks that each lemma is proved just as it's stated.
#
# A proof's lists and strings have no size limit, and code's do. If a lemma only holds within that
# limit, `stet prove` still passes here, and says that it's proved "for values that code can hold".
# But the release of a program that imports the package may fail on it. To mend such a lemma, have
# it `require` the limit, or range over a `spec data` type, which has none.
set -eu

report=$(stet prove --thorough -v 2>&1) || { echo "$report"; exit 1; }
if echo "$report" | grep 'for values that code can hold'; then exit 1; fi
