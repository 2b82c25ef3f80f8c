#!/bin/sh
# Runs the built program, $PROGRAM, on thin streams in wide frames. Each takes a second or so, and would
# take many minutes if a silent frame paid for its slots.
set -eu

# Takes more options, and the line of totals that they should give. Each of the ten sheep sends in
# one frame, and the other 899,991 are silent.
check() {
  thin="--scheme 3 --sheep 10 --spread 1000000 $1"

  timeout 60 "$PROGRAM" watch $thin > story
  test "$(grep -cx '  0 tags send' story)" = 899991
  test "$(tail -n 1 story)" = "Heard 10 of 10 sheep, and missed 0."

  timeout 60 "$PROGRAM" compare --csv --runs 1 $thin > totals
  test "$(tail -n 1 totals)" = "$2"
}

check "--slots 1000000" 3,10,1000000,1,1,10,0,1,900001,1000000,0,30,0
check "--slots 1000000 --backoff" 3,10,1000000,1,1,10,0,1,900001,1000000,1,30,0
check "--slots 1000000 --chatty 1" 3,10,1000000,1,1,10,0,1,900001,1000000,0,30,0,1
check "--slots 1000000 --backoff --chatty 2" 3,10,1000000,1,1,10,0,1,900001,1000000,1,30,0,2
check "--slots 67108863" 3,10,67108863,1,1,10,0,1,900001,1000000,0,30,0
