#!/bin/sh
# Runs the built program, $PROGRAM, with no options, which is the size that the spec speaks of. It
# checks the report against known figures, and against one core's.
set -eu

# This is 140,000 frames, 10,000 of them with a thousand sheep.
timeout 60 "$PROGRAM" > report

# With one copy, 1000 * 0.999^999 = 368.06 of a thousand sheep should be heard, give or take 0.35.
grep -Eq '^ 1000  36[678]\.[0-9] ' report

# The irregular scheme still hears 99% of 850 sheep, where three copies give up after 750.
grep -Eq '^ +3 +3\.00 .* 750$' report
grep -Eq '^2:50,3:28,8:22 +3\.60 .* 850$' report

# One core gives the same report as all of them.
if command -v taskset > /dev/null; then
  first_core=$(taskset -cp $$ | sed 's/.*: //; s/[-,].*//')
  timeout 120 taskset -c "$first_core" "$PROGRAM" > one_core
  cmp report one_core
fi
