#!/bin/sh
# Runs the built program, $PROGRAM, on dense tracks with a wide margin. However finely a route is
# recorded, it has to get the same report in about the same time. Each run takes about a second, and
# the time limit is there for work that grows with the points times the tiles in the margin.
set -eu

hills=$(dirname "$0")/../src/samples/hills.png

# Every column is a link to one folder, which has the rows that both zooms need.
mkdir -p blank blurry/14 sharp/18 column
for row in $(seq 8 16); do cp "$hills" "column/$row.png"; done
for column in $(seq 8 18); do ln -s ../../column "blurry/14/$column"; done
for row in $(seq 140 260); do cp "$hills" "column/$row.png"; done
for column in $(seq 140 290); do ln -s ../../column "sharp/18/$column"; done

# All three qualities: one column is missing, and only its north end has no cover.
cp -R sharp mixed
rm mixed/18/265
mkdir -p mixed/14/16
for row in 12 13 14 15; do cp "$hills" "mixed/14/16/$row.png"; done

# Prints a route that goes 30 tiles east and back $1 times, in $2 legs each way.
route() {
  awk -v trips="$1" -v legs="$2" 'BEGIN {
    for (i = 0; i <= 2 * trips * legs; i++) {
      along = i % (2 * legs)
      printf "%.4f 200.5\n", 200.5 + 30 * (along < legs ? along : 2 * legs - along) / legs
    }
  }'
}

report() { timeout 20 "$PROGRAM" "$1" "$2" -z 18 -m 50 || test $? = 1; }

# Compares the routes in the files `dense` and `plain` on each map.
compare() {
  for map in blank blurry sharp mixed; do
    report "$map" plain > expected
    report "$map" dense > out || { echo "$1, on the $map map: too slow, or failed"; exit 1; }
    diff expected out
  done
}

route 1 1 > plain
route 1 30000 > dense
compare 'a slow walk'
grep -qx 'Weak stretches: 2 blurry, 1 blank.' out
report blurry plain > out
grep -qx 'Weak stretches: 1 blurry, 0 blank.' out

route 100 1 > plain
route 100 150 > dense
compare 'a fast patrol'

echo '220.5 200.5' > plain
yes '220.5 200.5' | head -n 60000 > dense
compare 'standing still'
