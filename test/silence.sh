#!/bin/sh
# Runs the built program, $PROGRAM, on thin streams in wide frames. Each takes a second or so, and would
# take many minutes if a silent frame paid for its slots.
set -eu

# Each of the ten sheep sends in one frame, and the other 899,991 are silent.
for options in "" "--backoff" "--chatty 1" "--backoff --chatty 2" "--slots 67108863"; do
  thin="--scheme 3 --sheep 10 --slots 1000000 --spread 1000000 $options"

  timeout 60 "$PROGRAM" watch $thin > story
  test "$(grep -cx '  0 tags send' story)" = 899991
  test "$(tail -n 1 story)" = "Heard 10 of 10 sheep, and missed 0."

  timeout 60 "$PROGRAM" compare --csv --runs 1 $thin > totals
  test "$(tail -n 1 totals | cut -d , -f 6-9)" = 10,0,1,900001
done
