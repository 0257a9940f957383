#!/bin/sh
# Runs the built program, $PROGRAM, with --fold on tracks that wobble over the edge of a gap at
# each of their 200,000 legs.
set -eu

report() { timeout 30 "$PROGRAM" map "$@" -z 16 -m 0 --suffix .pbf || test $? = 1; }

# The prime meridian is the left edge of column 32768, which is missing.
mkdir -p map/16/32767
echo hills > map/16/32767/32767.pbf

awk 'BEGIN { for (i = 0; i <= 200000; i++) print (i % 2 ? "32768.01" : "32767.99"), 32767.5 }' > grid
report grid --fold 0.05 > out
grep -qx 'Weak stretches: 0 blurry, 1 blank.' out
grep -qx 'Folding saved 199998 rows.' out

awk 'BEGIN {
  print "<gpx><rte>"
  for (i = 0; i <= 200000; i++) printf "<rtept lat=\"0.002\" lon=\"%s0.0001\"/>\n", i % 2 ? "" : "-"
  print "</rte></gpx>"
}' > track.gpx
report track.gpx --fold 50m > out
grep -qx 'Folding saved 199998 rows.' out

# A leg is 0.0002 degrees long, or 22.264 m, and half of it is over the gap.
sed -n '/^Part/,$p' out > tables
diff - tables <<'END'
Part 1
Stretch      From        To  Starts at         Ends at
sharp       0.000     0.011  0.00200,-0.00010  0.00200,0.00000
blank       0.011  4452.768  0.00200,0.00000   0.00200,0.00000
sharp    4452.768  4452.780  0.00200,0.00000   0.00200,-0.00010

In all: 4452.780 km, 0.000 blurry, 2226.390 blank.

Tiles to fetch: 1 of 2 checked
  16/32768/32767.pbf  missing  blank
END
