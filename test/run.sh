#!/bin/sh
# Runs the built program, $PROGRAM, on real links, pipes and devices. It starts in an empty folder.
set -eu

hills=$(dirname "$0")/../src/samples/hills.png

mkdir -p map/4/0 map/4/1 map/4/2 map/4/3 map/4/4 map/4/5 map/4/6 map/4/7 map/4/9 other-disk/8
printf error > error.png
cp "$hills" map/4/0/0.png
ln -s ../0/0.png map/4/1/0.png
ln -s /no/such/place map/4/2/0.png
ln -s 0.png map/4/3/0.png
ln -s "$PWD/error.png" map/4/4/0.png
mkfifo map/4/5/0.png
ln -s /dev/zero map/4/6/0.png
: > map/4/7/0.png
cp "$hills" other-disk/8/0.png
ln -s "$PWD/other-disk/8" map/4/8
ln error.png map/4/9/0.png
ln -s gone map/4/10
mkdir map/4/12 map/4/13
printf '\211PNG\r\n\032\n' > map/4/12/0.png
truncate -s 1G map/4/13/0.png
ls -lR --full-time map > before

code=0
printf '0.5 0.5\n13.5 0.5\n' | "$PROGRAM" map - -z 4 -m 0.25 -e error.png > out || code=$?
test "$code" = 1
sed -n '/^Tiles to fetch/,$p' out > tiles
diff - tiles <<'END'
Tiles to fetch: 11 of 14 checked
  4/2/0.png   broken link  blank
  4/3/0.png   broken link  blank
  4/4/0.png   error tile   blank
  4/5/0.png   not a file   blank
  4/6/0.png   not a file   blank
  4/7/0.png   empty file   blank
  4/9/0.png   error tile   blank
  4/10/0.png  broken link  blank
  4/11/0.png  missing      blank
  4/12/0.png  cut short    blank
  4/13/0.png  unreadable   blank
END
ls -lR --full-time map | diff before -

# A report that is lost mustn't look like a pass.
printf '0.5 0.5\n' > route
"$PROGRAM" map route -z 4 -m 0.25 > out
code=0
"$PROGRAM" map route -z 4 -m 0.25 > /dev/full 2> err || code=$?
test "$code" = 2
