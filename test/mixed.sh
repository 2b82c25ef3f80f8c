#!/bin/sh
# Runs the built program, $PROGRAM, on comparisons that have many quick rows and a few slow ones. Each
# takes a few seconds, and would take minutes if the slow rows sent the others the plain way.
set -eu

# Prints the rows of totals, without their heading.
rows() {
  timeout 60 "$PROGRAM" compare --csv "$@" > totals
  tail -n +2 totals
}

# One flock is too large for the fast way.
options="--scheme 3 --slots 40000 --runs 192"
rows $options --sheep 8..32768:8 > apart
rows $options --sheep 32769 >> apart
rows $options --sheep 8..32768:8,32769 > together
cmp apart together

# One scheme has too many copies for it.
options="--sheep 10..1200:10 --runs 384"
quick=$(seq -f '--scheme 2:%g,3:100' 300)
rows $options --scheme 2:90,17:10 > apart
rows $options $quick >> apart
rows $options --scheme 2:90,17:10 $quick > together
cmp apart together
