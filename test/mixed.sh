#!/bin/sh
# Runs the built program, $PROGRAM, on comparisons that nearly all go the fast way. Each takes a few
# seconds, and would take minutes if the few lines that can't sent the others the plain way.
set -eu

# Prints the lines of totals, without their heading.
lines() {
  timeout 60 "$PROGRAM" compare --csv "$@" > totals
  tail -n +2 totals
}

# One flock is too large for the fast way.
options="--scheme 3 --slots 40000 --runs 192"
lines $options --sheep 8..32768:8 > apart
lines $options --sheep 32769 >> apart
lines $options --sheep 8..32768:8,32769 > together
cmp apart together

# One scheme has too many copies for it.
options="--sheep 10..1200:10 --runs 384"
fast=$(seq -f '--scheme 2:%g,3:100' 300)
lines $options --scheme 2:90,17:10 > apart
lines $options $fast >> apart
lines $options --scheme 2:90,17:10 $fast > together
cmp apart together
