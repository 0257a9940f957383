#!/bin/sh
# Runs the built program, $PROGRAM, on a dense track with a wide margin. It takes about a second,
# and the time limit is there for work that grows with the points times the tiles in the margin.
set -eu

mkdir map
awk 'BEGIN { for (i = 0; i <= 60000; i++) printf "%.4f 200.5\n", 200.5 + i / 2000 }' > track
code=0
timeout 20 "$PROGRAM" map track -z 18 -m 50 > out || code=$?
test "$code" = 1
grep -qx 'Weak stretches: 0 blurry, 1 blank.' out
