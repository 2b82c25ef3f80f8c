#!/bin/sh
# Runs the built program, $PROGRAM, on README.md's first comparison, which has to print as shown there.
set -eu

timeout 60 "$PROGRAM" compare --scheme 2 --scheme 3 --slots 100 --sheep 20..80:20 > report
diff - report <<'END'
Each flock gets 1 frame of 100 slots. Each figure is from 2,000 stampedes, with seed 1.
A scheme is the number of copies that a tag sends, or a mixture of COPIES:WEIGHT.

Sheep heard, on average
sheep            2            3
   20  19.8 █▉      19.9 ██
   40  39.0 ███▉    39.9 ████
   60  52.8 █████▎  59.9 ██████
   80  48.0 ████▊   55.3 █████▌

Sheep missed, on average
sheep      2      3
   20   0.11  <0.01
   40   0.99   0.02
   60   7.12   0.08
   80  31.99  24.67

Stampedes in which every sheep was heard
sheep      2      3
   20  94.9%  99.8%
   40  72.6%  99.4%
   60  21.5%  98.5%
   80   0.0%  35.6%

Among the flocks that were tried
scheme  mean copies  most heard  99% heard up to
     2         2.00  52.8 of 60               20
     3         3.00  59.9 of 60               60
END
