#!/bin/sh
# Checks the fast way's vector code in the built program, $PROGRAM. Other tests run it a lane at a
# time.
set -eu

# --spread 1 sends the whole comparison the plain way, and adds four columns.
compare_both_ways() {
  schemes="--scheme 1 --scheme 2 --scheme 3 --scheme 4 --scheme 2:50,3:28,8:22 --scheme 1:9,5:1,16:1"
  "$PROGRAM" compare --csv $schemes "$@" > fast
  "$PROGRAM" compare --csv $schemes --spread 1 "$@" > plain
  sed -E 's/(,[^,]*){4}$//' plain | cmp - fast
}

compare_both_ways --runs 200
compare_both_ways --sheep 700..1300:50 --slots 1200 --tries 3 --runs 100
compare_both_ways --sheep 1..40:1 --slots 17 --tries 9 --runs 200
compare_both_ways --sheep 5,30000,32768 --slots 65280 --tries 2 --runs 4

# These are the totals of a designer's two long comparisons, from before there was a fast way.
timeout 60 "$PROGRAM" compare --csv --runs 20000 > totals
test "$(cksum < totals)" = "1701652626 3341"
timeout 60 "$PROGRAM" compare --csv --sheep 700..1300:50 --slots 1200 --tries 3 --runs 10000 > totals
test "$(cksum < totals)" = "3333431914 3029"
