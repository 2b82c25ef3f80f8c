#!/bin/sh
# Runs the built program, $PROGRAM, on the oddities of backing off that README.md warns of. They
# need too many stampedes for the other tests.
set -eu

# Backing off hears 99% of 260 sheep, but not of 180, so the capacity is the size before 180.
timeout 120 "$PROGRAM" compare --scheme 3 --slots 100 --sheep 20..1000:20 --tries 6 --backoff > dip
tail -n 1 dip | grep -q ' 160$'

# These are the sheep missed in README.md's warning about an even --chatty.
missed_with() {
  timeout 60 "$PROGRAM" compare --csv --scheme 3 --sheep 1000 --slots 50 --tries 48 --backoff \
    --runs 500 --chatty "$1" | tail -n 1 | cut -d , -f 7
}
test "$(missed_with 15) $(missed_with 16) $(missed_with 17)" = "1061 3021 946"
