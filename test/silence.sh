#!/bin/sh
# Runs the built program, $PROGRAM, on thin streams in wide frames. Each takes a second or so, and would
# take many minutes if a silent frame paid for its slots.
set -eu

thin="--scheme 3 --sheep 10 --slots 1000000 --spread 1000000"

timeout 60 "$PROGRAM" watch $thin > story
test "$(grep -cx '  0 tags send' story)" = 899991
test "$(tail -n 1 story)" = "Heard 10 of 10 sheep, and missed 0."
