#!/bin/sh
# Runs the built program, $PROGRAM, at the size that the spec speaks of.
set -eu

# This is 140,000 frames, 10,000 of them with a thousand sheep. It takes a few seconds.
timeout 60 "$PROGRAM" > report
grep -q 'Sheep missed' report
