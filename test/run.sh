#!/bin/sh
# Runs the built program, $PROGRAM, on the example that README.md uses.
set -eu
examples=$(dirname "$0")/../examples

"$PROGRAM" "$examples/triplet.json" "$examples/triplet.csv" > out
test "$(grep -c '^Kit ' out)" = 12
grep -qx 'Old sorted pairing: 2 of 12 lenses pass' out
grep -qx 'New matching:       12 of 12 lenses pass' out

code=0
"$PROGRAM" "$examples/triplet.json" missing 2> err || code=$?
test "$code" = 2
grep -q 'no such file or folder' err

# A save that the system refuses prints no cards.
code=0
"$PROGRAM" "$examples/triplet.json" "$examples/triplet.csv" --save missing/kits.csv > out 2> err || code=$?
test "$code" = 3
test ! -s out
