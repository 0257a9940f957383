# trailtiles

An interrupted download can leave gaps in an offline map, and nobody notices until a hiker walks
into one. Before you lend out a trail tablet, trailtiles checks its map folder along a route. It
tells you which stretches of the route will be sharp, blurry or blank, and which tiles to fetch. It
only reads, so it never changes the map or downloads anything.

## Tiles, zooms and stretches
A map is stored as small square pictures, which are called **tiles**. The **zoom** says how detailed
they are. At zoom 0 one tile shows the whole world, and each tile splits into four at the next zoom.
At zoom 16, which suits walking, a tile is about 600 m wide at the equator. Each tile is a file
that's named by its zoom, its column and its row, such as `16/10602/23090.png`.

You choose a zoom and a **margin**, which is how far to look on each side of the route. Every tile
that the margin touches is checked. A tile is **absent** if its file is missing or of no use, as an
empty or half-downloaded one is. So is a copy of the **error tile**, which a map server sends when
it has no tile to give. The route is then divided into stretches of three qualities:

- A stretch is **sharp** if every tile within its margin is usable.
- It's **blurry** if a tile is absent, but a usable one from a lower, coarser zoom **covers** the
  same ground. The tablet can enlarge that one, with less detail.
- It's **blank** if an absent tile has no such cover, so that the tablet has nothing to show there.

Blank is worse than blurry, and each point is as bad as the worst tile within its margin.

## Checking a trail
Build the program with `stet release -o out/trailtiles`, and put out/ on your PATH.

It needs a map folder, and a trail in a GPX file such as GPS devices and route planners write. These
commands make a tiny map with two gaps and a trail of four points. The last one checks the trail at
zoom 16, with 50 m on each side. The map's tiles are only stand-ins for pictures, so they end in
`.pbf`. For a real map of `.png` tiles, leave out `--suffix`.

```sh
for tile in 16/10602/23090 16/10604/23088 16/10604/23089 16/10604/23090 15/5301/11545; do
  mkdir -p "hills/${tile%/*}" && echo hills > "hills/$tile.pbf"
done
cat > ridge.gpx <<'END'
<gpx version="1.1" creator="handheld" xmlns="http://www.topografix.com/GPX/1/1">
  <trk><name>Ridge Trail</name><trkseg>
    <trkpt lat="46.8500" lon="-121.7600"/>
    <trkpt lat="46.8512" lon="-121.7531"/>
    <trkpt lat="46.8523" lon="-121.7462"/>
    <trkpt lat="46.8561" lon="-121.7455"/>
  </trkseg></trk>
</gpx>
END
trailtiles hills ridge.gpx --zoom 16 --margin 50m --suffix .pbf
```

```text
Weak stretches: 1 blurry, 1 blank.
Checked at zoom 16 with a margin of 50 m. Distances are in km.
Tiles coarser than zoom 12 don't count as cover.
No --error-tile was given, so copies of one would pass as usable.

Part 1: Ridge Trail
Stretch   From     To  Starts at            Ends at
sharp    0.000  0.264  46.85000,-121.76000  46.85058,-121.75664
blurry   0.264  0.798  46.85058,-121.75664  46.85172,-121.74983
sharp    0.798  1.415  46.85172,-121.74983  46.85528,-121.74565
blank    1.415  1.508  46.85528,-121.74565  46.85610,-121.74550

In all: 1.508 km, 0.533 blurry, 0.093 blank.

Tiles to fetch: 2 of 6 checked
  16/10603/23090.pbf  missing  blurry, from zoom 15
  16/10605/23089.pbf  missing  blank
```

The trail is blurry from 0.264 km to 0.798 km, where a tile from zoom 15 stands in, and it's blank
for its last 93 m. Each segment of a GPX file is a **part**, with a table of its own. From and To
are kilometres from the part's start, and positions are `latitude,longitude`.

To list just the tiles to fetch, for a program that downloads them, add `--fetch-list`:

```sh
trailtiles hills ridge.gpx --zoom 16 --margin 50m --suffix .pbf --fetch-list
```

```text
16/10603/23090.pbf
16/10605/23089.pbf
```

Once those tiles are in the folder, the report begins "The whole route is sharp."

The exit code is 0 if the whole route is sharp, 1 if it isn't, and 2 if it couldn't be checked. A
code above 2 also means that there's no verdict. For example, it's 102 if the system refuses the
program memory or another resource.

## How a map can pass and still fail a hiker
"The whole route is sharp." says that every tile within the margin has a file that looks usable. The
program gives that verdict in these cases too, although the tablet may show a gap.

- **A link leads out of the map.** A link that works is judged by the file that it leads to,
  wherever that is, and the report doesn't mention it. The tablet may lack that file.
- **The margin stops at the date line.** For a trail that comes close to it, the tiles on the far
  side aren't checked, even if they're only a few metres away.
- **A grid route was cut short.** Such a file has no end mark. If the cut leaves a valid last line,
  the rest of the route goes unchecked. A GPX file that was cut short is refused.
- **A Garmin `rpt` is outside `extensions`.** It's ignored there, as in a GPX 1.0 file, which has no
  `extensions`. Such a route is checked only along the straight lines between its `rtept` points.
- **A picture is broken in a way that only decoding would show.** Pictures aren't decoded, and JPEGs
  and WebPs have no checksums. So one of those that's damaged in the middle passes, and so does a
  WebP that was cut short and filled out with zeros.
- **The tiles aren't named as pictures.** Under a suffix such as `.pbf`, or none, other formats are
  taken on trust, whole or not. Even a web page passes there.
- **An error tile isn't recognized.** Only a file with the same bytes as one that `--error-tile`
  names counts as a copy. So copies can pass if that option is left out, or if the server puts a
  time stamp in each.

## Options
    trailtiles MAP ROUTE --zoom ZOOM [--margin WIDTH] [--max-overzoom ZOOMS]
               [--error-tile FILE]... [--suffix TEXT] [--fold LENGTH] [--fetch-list]

- **MAP** holds tiles named `ZOOM/COLUMN/ROW.png`. For another ending, give `--suffix .jpg`.
  If the suffix ends in `.png`, `.jpg`, `.jpeg` or `.webp`, in any mix of capitals, a tile has to
  begin as a PNG, a JPEG or a WebP, and any of the three will do. Anything else, such as a web page,
  is absent as `not a picture`.
- **ROUTE** is a file, or `-` for standard input. It's GPX if it begins with `<`, after any byte
  order mark and white space, and otherwise it's in grid coordinates.
  - **GPX** is version 1.0 or 1.1, in UTF-8. Each `trkseg` or `rte` that has points is a part, with
    a table of its own, and nothing joins one part to the next. Garmin's planners keep the path
    after an `rtept` in its `extensions`, as `rpt` elements in a `RoutePointExtension`, and those
    are points of the part too. Waypoints, heights, times and all other extensions are ignored.
  - A GPX file is refused if it isn't well-formed or has no parts, or if a `trkpt` or `rtept`
    outside `extensions` is out of place or in another namespace. It's also refused if a point lacks
    a latitude within ±85.05 or a longitude within ±180, or is over 180 degrees of longitude from
    the one before it in its part. So split a trail where it crosses the date line.
  - **In grid coordinates,** each line has a column and a row at the checked zoom, with a space or a
    comma between them, so `2.5 0.5` is the middle of the tile in column 2 and row 0. Nine decimal
    places are read, and `#` starts a comment. The grid doesn't wrap, so a leg across the date line
    goes the long way round.
- **`--zoom`** is the zoom to check, from 0 to 30.
- **`--margin`** is how far to check on each side. A bare number is in tile widths at the checked
  zoom, and the default is 0.5. For GPX it may be in metres, as in `200m` or `12.5m`. Those become
  one width in tiles for the whole file, taken where tiles are narrowest: at the parts' farthest
  latitude from the equator, moved poleward by the margin. A margin that's over 100 tiles, or
  reaches a pole, is refused.
- **`--max-overzoom`** is the limit on cover: how many zooms coarser a tile may be, and still make
  an absent one blurry and not blank. It's from 0 to 30, and 4 by default. With 0 nothing is blurry,
  and with 30 every zoom counts. The report names the coarsest zoom that counts, if that's above 0.
- **`--error-tile`** names a copy of the server's error tile, and can be repeated. Files with the
  same bytes count as absent, as do empty files, broken links, PNG, JPEG or WebP pictures that were
  cut short, and PNGs that are `damaged`, with a wrong checksum in any chunk up to their end mark.
  The error tile needn't be a picture.
- **`--fold`** clears slivers out of the tables, such as those that a wobbling track leaves at the
  edge of a gap. LENGTH is metres on the ground for GPX, as in `50m`, and a bare number of tiles for
  grid coordinates. It may be 0 or have decimals.
  - A sliver is a stretch that's shorter than LENGTH before rounding, and lies between two stretches
    of the same quality in its own part. Folding makes one row of all three, with the neighbours'
    quality. A row may take in several slivers, but isn't itself folded again.
  - In grid coordinates, a sliver has to be shorter than LENGTH by more than a millionth of a tile.
    So a stretch of exactly LENGTH keeps its row.
  - **A sliver that's worse than its neighbours keeps its row.** So a gap is never shown as sharp,
    or a blank stretch as blurry, however short it is.
  - The first line counts the weak rows that are shown, and the third says how many rows were saved.
    `In all:`, the tiles to fetch and the exit code stay the same, so the weak rows may add up to
    more than `In all:` says.
- **`--fetch-list`** prints only the paths of the tiles to fetch, one on each line.

Only `--error-tile` and `--fetch-list` may be repeated. A second use of any other option is refused,
even with the same value, so check each zoom in a run of its own.

Distances for GPX are measured on a sphere of radius 6,378,137 m. They follow the **legs**, which
are the lines from each point to the next, and are straight on the grid of tiles.

## A route in grid coordinates
A route can also be a list of columns and rows. This one runs east along the top row at zoom 3, on a
map that has an empty file and a copy of the error tile.

```sh
mkdir -p map/3/0 map/3/1 map/3/2 map/3/3 map/3/4 map/2/1
dot=iVBORw0KGgoAAAANSUhEUgAAAAEAAAABCAAAAAA6fptVAAAACklEQVR4nGNoAAAAggCBd81ytgAAAABJRU5ErkJggg==
for tile in 3/0/0 3/1/0 3/3/0 2/1/0; do echo $dot | base64 -d > map/$tile.png; done
echo 'no data' > error.png
touch map/3/2/0.png
cp error.png map/3/4/0.png
printf '0.5 0.5\n5.5 0.5\n' > route.txt
trailtiles map route.txt --zoom 3 --margin 0.25 --error-tile error.png
```

```text
Weak stretches: 1 blurry, 1 blank.
Checked at zoom 3 with a margin of 0.25. Distances are in tiles.

Stretch   From     To  Starts at    Ends at
sharp    0.000  1.250  0.500,0.500  1.750,0.500
blurry   1.250  2.750  1.750,0.500  3.250,0.500
sharp    2.750  3.250  3.250,0.500  3.750,0.500
blank    3.250  5.000  3.750,0.500  5.500,0.500

Tiles to fetch: 3 of 6 checked
  3/2/0.png  empty file  blurry, from zoom 2
  3/4/0.png  error tile  blank
  3/5/0.png  missing     blank
```

Here From and To are distances along the route in tile widths, and positions are `column,row`.

## How long it takes
Each tile along the route is read in full, which sets the pace on a slow card. Apart from that, a
GPX track of 200,000 points takes about a second. A grid route of a million points over 60,000 tiles
takes a second or two, and so does a day's track with a margin of 50 tiles. A million absent tiles
take about 7 s and 400 MB.

Some GPS loggers write the point 0,0 when they lose their fix. Such a dropout is a point like any
other, so the tiles on the way there and back are checked too. With 100 of them in a day's track,
that's 300,000 tiles at zoom 16, and the report takes about 3 s, as `--fetch-list` does. It can take
ten times that if usable tiles are scattered all along that way.

## What's proved
The program is written in Stet, whose compiler proves that the claims in the code hold for every
input. In short, it's proved that the right tiles are checked, that each stretch has the quality of
its worst tile, and that the verdict agrees with the tiles to fetch. Reading the route, judging a
picture and working out metres are only tested, which means that they're tried on many cases.
`stet prove` checks the proofs, and `stet test --scripts` runs the tests and this page's examples.

The proofs start from the route's points and the margin's width in tiles, once those have been read
and put on the grid. They stop at the lists of stretches, rows and tiles, before those are printed.
Reading and printing are only tested, except where it says otherwise here. The proofs cover runs
that finish.

**Parts.** All that's said below of a route's stretches holds for each part of a GPX file.
- A straight leg joins each point of a part to the next, and there are no other legs. So no point
  that was read is dropped, and no tile is checked for the gap between two parts.
- A longitude that was read becomes the nearest billionth of a column.
- The latitude that's picked for a margin in metres is the farthest from the equator in any part.
  Working out the width from it is only tested.

**Tiles**
- The tiles that are checked are exactly those that the margin touches, each once, even if only a
  corner is clipped. Each is looked up, and the ones to fetch are exactly those not found usable,
  whatever the limit on cover is.
- No search for tiles starts with a margin of over 100 tiles.
- A tile is never usable if its file wasn't found or couldn't be read.
- A file that was read, and didn't change meanwhile, is absent exactly if it's empty, is a copy of
  an error tile, or was judged to be cut short, damaged or not a picture. That judging is only
  tested.
- A file that begins with `<` or `{` is never usable under a suffix that's judged to be a picture's.
- A usable tile is sharp. An absent one is blurry if a usable coarser tile covers it, within the
  limit on cover. Otherwise it's blank, and every such coarser tile was looked up and found absent.

**Stretches.** Each leg is cut into equal steps, about a billionth of a tile long.
- The stretches run from the route's first point to its last. Each starts where the one before it
  ends, and has another quality, so every step is in exactly one.
- A step's stretch has the quality of the worst tile within the margin of any point in that step.
  So no gap is too short to be reported, and no warning is in the wrong place.
- The points where a stretch starts and ends are those at its distances along the route, to within
  a billionth of a tile in each coordinate.

**Folding.** These hold for the rows that folding makes. That `--fold` turns it on, and which
stretches count as short, are only tested.
- A part's rows run from its first point to its last. Each starts where the one before it ends, and
  has another quality.
- A short stretch between two worse ones of the same quality takes their quality, and every other
  stretch keeps its own. So nothing is shown as better than it is.
- Nothing is folded without `--fold`.
- The rules for tiles and for the verdict hold with or without `--fold`.

**The verdict**
- Once a check has finished, the exit code is 0 if there's nothing to fetch, and 1 otherwise.
- The printed report begins "The whole route is sharp." exactly when there's nothing to fetch.
- A check that's stopped by an error, such as a route that can't be read, exits with 2.

The program has no way to change a file.

## What's only tested
These jobs have tests, and no proofs.
- Finding a tile's file by its name and through links, and keeping the findings in order as several
  cores look. These are tested on a simulated disk, which also fails, and on a real one.
- Judging whether a picture was cut short. Samples of each format are cut at every byte.
- Judging whether a PNG is damaged. Generated ones have a byte of each chunk changed, and a sample
  has holes put at every byte.
- Judging whether a suffix is a picture's, and whether a file begins as one. Every mix of capitals
  is tried, and so is every wrong value in each byte that marks a format.
- Which reason is given for an absent tile, and which unreadable tiles get a warning.
- Reading the route, the options and the error tiles, and handing those tiles and the suffix to the
  lookup.
- Reading GPX: that each point is found, in its own part, and that a bad file is refused. Samples
  are cut at every byte, and generated files have decoy points in comments, CDATA and extensions.
  Others have Garmin's paths, or slips in the elements and namespaces around a point.
- A latitude's row, which is compared with values worked out to 80 digits.
- That a margin in metres is wide enough. Tests walk that far over the ground from generated routes,
  in 24 directions, and expect each tile that they reach to be checked.
- Kilometres and the degrees of positions, which are worked out in floating point.
- A leg's length, which is worked out in floating point. It sets the distances and the steps' size.
- Reading the length for `--fold` and comparing stretches with it, the positions where folded rows
  meet, the count of saved rows, and that `In all:` stays the same. Folded reports are compared with
  a plain model on generated GPX files, and generated grid routes are tried at and around a tie.
- The rest of the report, and `--fetch-list`: that they show those lists, with the right numbers.

Tiles and stretches are also compared with two slow, plain models. One is a small world in which
routes often hit borders and corners. The other is mostly at zooms 14 to 18, with nine decimals,
short legs, cover from any zoom and any limit on it, and its maps also go through the whole command.

Overflow and indexes are checked at run time wherever the compiler didn't rule them out.
