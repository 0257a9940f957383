#!/bin/sh
# Runs the built program, $PROGRAM, on GPX files of 200,000 points. Each run takes about a second.
set -eu

# Prints a track that goes two degrees north from the equator, with $1 between its points.
track() {
  awk -v between="$1" 'BEGIN {
    print "<gpx xmlns=\"http://www.topografix.com/GPX/1/1\"><trk><name>North</name><trkseg>"
    for (i = 0; i <= 200000; i++) {
      printf "<trkpt lat=\"%.5f\" lon=\"10\"><ele>1650.2</ele></trkpt>%s\n", i / 100000, between
    }
    print "</trkseg></trk></gpx>"
  }'
}

report() { timeout 20 "$PROGRAM" map "$1" -z 16 -m 200m --suffix .pbf || test $? = 1; }

# The track is in column 34588, and runs from row 32768 to row 32403. One tile on it is missing.
mkdir -p map/16/34588
for row in $(seq 32400 32770); do echo hills > "map/16/34588/$row.pbf"; done
rm map/16/34588/32600.pbf

track '' > dense.gpx
report dense.gpx > out
sed -n '/^Part/,$p' out > tables
diff - tables <<'END'
Part 1: North
Stretch     From       To  Starts at         Ends at
sharp      0.000  101.915  0.00000,10.00000  0.91552,10.00000
blank    101.915  102.927  0.91552,10.00000  0.92461,10.00000
sharp    102.927  222.639  0.92461,10.00000  2.00000,10.00000

In all: 222.639 km, 0.000 blurry, 1.012 blank.

Tiles to fetch: 1 of 366 checked
  16/34588/32600.pbf  missing  blank
END

{ echo '<!DOCTYPE gpx [<!ENTITY note "<!-- a point -->">]>'; track '&note;'; } > entities.gpx
report entities.gpx | diff out -

track '</trkseg><trkseg>' > parts.gpx
report parts.gpx > out
test "$(grep -c '^Part [0-9]*: North$' out)" = 200001
grep -qx 'Tiles to fetch: 1 of 366 checked' out
