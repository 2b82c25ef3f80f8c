#!/bin/sh
# Runs the built program, $PROGRAM, on long streams. Each takes a few seconds at most, and would take
# many minutes if a frame paid for the sheep that aren't in range.
set -eu

# Prints the one line of totals.
totals() { timeout 60 "$PROGRAM" compare --csv --runs 1 "$@" | tail -n 1; }

# Checks that a line has every sheep once, and at least this many frames.
check() {
  IFS=, read -r _ sheep _ _ _ heard missed _ frames _
  test $((heard + missed)) = "$sheep" && test "$frames" -ge "$1"
}

# Five thousand frames of a thousand sheep each.
totals --scheme 3 --sheep 5000000 --slots 1400 --spread 5000 --tries 3 --backoff | check 5000

# The largest flock, over the most frames.
totals --scheme 3 --sheep 67108863 --slots 200 --spread 1000000 --tries 2 --backoff | check 1000000

# Sheep that have been heard cost nothing, though their time in range never ends.
totals --scheme 1 --sheep 5000000 --slots 30 --spread 1000000 --tries 9223372036854775807 | check 1000000

# Chatty tags cost nothing once they've gone, even when the largest flock has no others.
totals --scheme 3 --sheep 67108863 --slots 200 --spread 1000000 --tries 2 --chatty 1 | check 1000000

# Five chatty tags stay in range for good, and the millions that fall silent around them cost nothing.
totals --scheme 1 --sheep 5000000 --slots 30 --spread 1000000 --tries 9223372036854775807 \
  --chatty 1000000 | check 1000000
