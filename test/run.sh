#!/bin/sh
# Runs the built program, $PROGRAM, in an empty folder.
set -eu

"$PROGRAM" --help | grep -q usage
"$PROGRAM" --seed 1 < /dev/null > out
grep -q 'seed 1' out

# A line of ten million bytes is just another typo.
{ printf 'offer '; head -c 10000000 /dev/zero | tr '\0' 9; echo; } | "$PROGRAM" --seed 1 > out
grep -q 'whole number of morsels' out
{ printf 'ask '; head -c 10000000 /dev/zero | tr '\0' 9; echo; } | "$PROGRAM" --seed 72 > out
grep -q 'Ask for more than 11, and at most 60' out
