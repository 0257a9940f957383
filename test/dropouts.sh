#!/bin/sh
# Runs the built program, $PROGRAM, on a day's track whose logger wrote 0,0 each time that it lost
# its fix. Its 200 longest legs each touch some 60,000 tiles. The report has to take about as long
# as the list of tiles, which is about 3 s.
set -eu

# Prints the track, with a dropout at point $1 of every 300.
track() {
  awk -v lost="$1" 'BEGIN {
    print "<gpx><trk><trkseg>"
    for (i = 1; i <= 30000; i++) {
      if (i % 300 == lost) print "<trkpt lat=\"0\" lon=\"0\"/>"
      else printf "<trkpt lat=\"46.85\" lon=\"%.5f\"/>\n", -121.76 + i / 100000
    }
    print "</trkseg></trk></gpx>"
  }'
}

# Checks the route $3 on the map $2, and gives up after $1 seconds.
check() {
  seconds=$1
  shift
  timeout "$seconds" "$PROGRAM" "$@" -z 16 -m 200m --suffix .pbf || test $? = 1
}

# Writes the report for the map $1 to `out`.
report() {
  start=$(date +%s)
  check 60 "$1" dropouts.gpx --fetch-list > list
  limit=$((3 * ($(date +%s) - start) + 3))
  check "$limit" "$1" dropouts.gpx > out || { echo "the $1 map: over $limit s, or failed"; exit 1; }
  sed -n 's/^  \([^ ]*\) .*/\1/p' out | diff list -
}

track 150 > dropouts.gpx
track -1 > clean.gpx
mkdir empty
for tile in $(check 60 empty clean.gpx --fetch-list) 12/662/1443.pbf; do
  mkdir -p "trail/${tile%/*}"
  echo hills > "trail/$tile"
done

report empty
sed -n '/^Part/,/^Tiles to fetch/p' out > tables
diff - tables <<'END'
Part 1
Stretch   From           To  Starts at            Ends at
blank    0.000  2604222.255  46.85000,-121.75999  46.85000,-121.46000

In all: 2604222.255 km, 0.000 blurry, 2604222.255 blank.

Tiles to fetch: 316597 of 316597 checked
END

report trail
grep -E '^(Weak|In all|Tiles to)' out > totals
diff - totals <<'END'
Weak stretches: 14 blurry, 100 blank.
In all: 2604222.255 km, 9.837 blurry, 2604022.029 blank.
Tiles to fetch: 316483 of 316597 checked
END
