#!/bin/sh
# Runs the built program, $PROGRAM, at the size that the spec speaks of.
set -eu

# This is 140,000 frames, 10,000 of them with a thousand sheep.
timeout 60 "$PROGRAM" > report

# With one copy, 1000 * 0.999^999 = 368.06 of a thousand sheep should be heard, give or take 0.35.
grep -Eq '^ 1000  36[678]\.[0-9] ' report

# The irregular scheme still hears 99% of 850 sheep, where three copies give up after 750.
grep -Eq '^ +3 +3\.00 .* 750$' report
grep -Eq '^2:50,3:28,8:22 +3\.60 .* 850$' report

# One core gives the same report as all of them.
if command -v taskset > /dev/null; then
  first_core=$(taskset -cp $$ | sed 's/.*: //; s/[-,].*//')
  timeout 120 taskset -c "$first_core" "$PROGRAM" > one_core
  cmp report one_core
fi

# Backing off hears 99% of 260 sheep, but not of 180, so the capacity is the size before 180.
timeout 120 "$PROGRAM" compare --scheme 3 --slots 100 --sheep 20..1000:20 --tries 6 --backoff > dip
tail -n 1 dip | grep -q ' 160$'

# These are the sheep missed in README.md's warning about an even --chatty.
missed_with() {
  timeout 60 "$PROGRAM" compare --csv --scheme 3 --sheep 1000 --slots 50 --tries 48 --backoff \
    --runs 500 --chatty "$1" | tail -n 1 | cut -d , -f 7
}
test "$(missed_with 15) $(missed_with 16) $(missed_with 17)" = "1061 3021 946"
