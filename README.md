# trailtiles

Checks an offline map folder along a route. It tells which stretches will be sharp, blurry or blank,
and which tiles to fetch. It only reads.

Build it with `stet release -o out/trailtiles`, and put out/ on your PATH.

    trailtiles MAP ROUTE --zoom ZOOM [--margin TILES] [--error-tile FILE]... [--suffix TEXT] [--fetch-list]

- **MAP** holds tiles named `ZOOM/COLUMN/ROW.png`. For another ending, give `--suffix .jpg`.
- **ROUTE** is a file, or `-` for standard input. Each line has a column and a row at the checked
  zoom (0 to 30), with a space or a comma between them, so `2.5 0.5` is the middle of the tile in
  column 2 and row 0. Nine decimal places are read, and `#` starts a comment.
- **`--margin`** is how far to check on each side, in tile widths and not in metres. It's 0.5 by
  default.
- **`--error-tile`** names a copy of the server's error tile, and can be repeated. Files with the
  same bytes count as absent, as do empty files and broken links.
- **`--fetch-list`** prints only the paths of the tiles to fetch, one on each line.

The exit code is 0 if the whole route is sharp, 1 if it isn't, and 2 if it couldn't be checked.

## An example

```sh
mkdir -p map/3/0 map/3/1 map/3/2 map/3/3 map/3/4 map/2/1
for tile in 3/0/0 3/1/0 3/3/0 2/1/0; do echo hills > map/$tile.png; done
echo 'no data' > error.png
touch map/3/2/0.png
cp error.png map/3/4/0.png
printf '0.5 0.5\n5.5 0.5\n' > route.txt
trailtiles map route.txt --zoom 3 --margin 0.25 --error-tile error.png
```

```text
Weak stretches: 1 blurry, 1 blank.
Checked at zoom 3 with a margin of 0.25. Distances are in tiles.

Stretch   From     To  Starts at    Ends at
sharp    0.000  1.250  0.500,0.500  1.750,0.500
blurry   1.250  2.750  1.750,0.500  3.250,0.500
sharp    2.750  3.250  3.250,0.500  3.750,0.500
blank    3.250  5.000  3.750,0.500  5.500,0.500

Tiles to fetch: 3 of 6 checked
  3/2/0.png  empty file  blurry, from zoom 2
  3/4/0.png  error tile  blank
  3/5/0.png  missing     blank
```

From and To are distances along the route. A track of a million points over 60,000 tiles takes a
second or two. Time and memory grow with the number of tiles touched, to about 7 s and 400 MB for a
million absent ones, so a margin of thousands of tiles can run out of memory.

## What's proved
Given the route's points, and what was found in each file:
- Every tile that the margin touches is among those to check, once, even if only its corner is
  clipped.
- Of those, the ones to fetch are exactly the ones not found usable.
- A tile is sharp only if it was found usable, and blurry only if a coarser tile that covers it was.
- No gap goes unreported. If the margin touches a blank tile, some stretch is blank, and if it
  touches a blurry one, some stretch is blurry or blank.

The program has no way to change a file.

## What's only tested
- That no tile outside the margin is listed, and where each stretch starts and ends. Both are
  compared with a slow, plain model on generated routes and maps.
- Telling a usable file from an empty one, a broken link or an error tile, on a simulated disk and
  a real one, and looking up the coarser tiles over an absent one.
- Reading the route and the options, joining the steps above, the report's text and the exit codes.

Overflow and indexes are checked at run time wherever the compiler didn't rule them out. Pictures
aren't decoded, so a tile that was cut off partway passes as usable.
