#!/bin/sh
# Runs the built program, $PROGRAM, on the largest flock and frame. It needs about 1.5 GB.
set -eu
largest=67108863

# The whole flock in one slot is still a collision, and doesn't carry into a false identity.
"$PROGRAM" compare --csv --scheme 1 --sheep $largest --slots 1 --runs 1 > jammed
grep -qx "1,$largest,1,1,1,0,$largest,0,1" jammed

# With a slot for each sheep, 1/e of them are heard. That's 24,687,971, give or take 4,000.
"$PROGRAM" compare --csv --scheme 1 --sheep $largest --slots $largest --runs 1 > full
heard=$(tail -n 1 full | cut -d , -f 6)
missed=$(tail -n 1 full | cut -d , -f 7)
test $((heard + missed)) = $largest
test "$heard" -gt 24672000
test "$heard" -lt 24704000
