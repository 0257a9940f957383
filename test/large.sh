#!/bin/sh
# Runs the built program, $PROGRAM, on a dense track and on one very long leg.
set -eu

hills=$(dirname "$0")/../src/samples/hills.png

# 200,001 points run east along row 7, over 2,000 columns. Two tiles beside them are empty, and a
# coarser tile covers the first.
awk 'BEGIN { for (i = 0; i <= 200000; i++) printf "%.2f 7.5\n", 10.5 + i / 100 }' > track
seq 9 2011 | sed 's|^|map/12/|' | xargs mkdir -p
for column in $(seq 9 2011); do
  tee "map/12/$column/6.png" "map/12/$column/7.png" < "$hills" > "map/12/$column/8.png"
done
: > map/12/100/6.png
: > map/12/1500/8.png
mkdir -p map/10/25
cp "$hills" map/10/25/1.png

code=0
"$PROGRAM" map track -z 12 -m 1.3 > out || code=$?
test "$code" = 1
sed -n '/^Stretch/,$p' out > tables
diff - tables <<'END'
Stretch      From        To  Starts at       Ends at
sharp       0.000    88.300  10.500,7.500    98.800,7.500
blurry     88.300    91.700  98.800,7.500    102.200,7.500
sharp      91.700  1488.300  102.200,7.500   1498.800,7.500
blank    1488.300  1491.700  1498.800,7.500  1502.200,7.500
sharp    1491.700  2000.000  1502.200,7.500  2010.500,7.500

Tiles to fetch: 2 of 6009 checked
  12/100/6.png   empty file  blurry, from zoom 10
  12/1500/8.png  empty file  blank
END

# This diagonal passes through 100,000 corners, and clips two more tiles at each.
code=0
printf '0.5 0.5\n100000.5 100000.5\n' | "$PROGRAM" map - -z 30 -m 0 > out || code=$?
test "$code" = 1
grep -qx 'Weak stretches: 0 blurry, 1 blank.' out
grep -qx 'Tiles to fetch: 300001 of 300001 checked' out
