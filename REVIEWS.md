# Reviews

## 2027-01-07, at a6a6db6 (after `--fold`)
**No bug found.**

### What was tried
- The 16 examples and the ticket's 7 cases all pass on the built program.
- 4,000 random routes, GPX and grid, at zooms 5 to 20, were compared with a model written for this
  review. Rows, lengths, totals, counts, tiles to fetch and exit codes agreed, with and without
  `--fold`, which saved rows on 1,226 of them.
- Some 30 odd values of LENGTH were accepted or refused as the ticket says.
- 20,000 GPX files with small edits were compared with another XML reader. Where both read a file,
  they found the same parts, with the same ends. On what's well-formed, they differed only over the
  `<?xml …?>` line and a colon in a processing instruction's name, which passes here.
- Two GPX files that are joined, or one inside another, are refused.
- In a tile's place: pipes, sockets, devices, folders, loops of links, a 1 GB file, pictures cut
  short, and a file that's replaced or rewritten during the check. Also a map, a route and an error
  tile through links and pipes, the program's own output as a route, and a full output device.
- A GPX track of a million points takes 3 s, and a day's track with a margin of 100 tiles about 1 s.
  The slowest was 10,000 parts with a margin of 90 tiles, at 38 s. With 2,000 m it takes 3 s.
- Not tried: a tile that the user has no permission to read, since the review ran as root.

### For the owner to decide
Each of these follows from a rule in README.md or NOTES.md, so none counts as a bug. In the first
five, the program says "The whole route is sharp." of a map that may fail a hiker.

1. **A damaged picture passes.** Each of these was the only tile, and was called sharp:
   - `src/samples/dot.webp` cut to 16 bytes and filled back to 34 with zeros, as a downloader that
     reserves space leaves it. Rule 2 in NOTES.md says that a WebP that was cut short never passes.
   - `hills.png` with bytes 100 to 299 zeroed, as an interrupted download in several pieces leaves
     it. The PNG's own checksums show the damage.
   - The first 200 bytes of `hills.jpg` and then all of it, as after a download that was resumed
     from the start.
2. **Under other suffixes, almost anything passes.** A gzip file cut to 100 bytes does under
   `--suffix .pbf`, and so does `<html>429` under `--suffix .png.tile`. The report doesn't say
   that the tiles were taken on trust.
3. **Points in an extension or another namespace are left out without a word.** With only
   `1/0/0.pbf` in the map and `-z 1 -m 0 --suffix .pbf`, both of these are sharp, though they reach
   the missing `1/1/0.pbf`:
   - An `rte` from 40,-1 to 42,-1 that bends through 41,1 in a Garmin `rpt` extension, where
     Garmin's planners keep the path between route points. Only the straight line is checked.
   - A track at 40,-90 and a second one at 40,90 whose `trk` has
     `xmlns="https://www.topografix.com/GPX/1/1"`, with `https` for `http`.
4. **A margin stops at the date line.** For a point at -16.8,179.9999 with `-z 16 -m 200m`, only
   column 65535 is checked, though column 0 is 11 m away.
5. **A grid route that was cut short can pass.** It has no end mark, so if the cut leaves a valid
   last line, the rest of the route goes unchecked.
6. **`--fold` leaves a short gap between sharp stretches,** which the ticket's words would fold.
   It's the open question in NOTES.md. A track that dips twice into an absent tile, for 0.002 tiles
   each time, keeps all five rows with `--fold 0.1`. That's safe, but some clutter stays.
7. **A sharp stretch of exactly LENGTH is folded,** though the ticket says "shorter than". Take
   `0.5 0.5` to `5.5 0.5` with `-z 3 -m 0 --fold 2`, and columns 1 and 4 absent. The two whole sharp
   tiles between them are shown as blank, since that stretch counts as a billionth or two under 2.
   Such ties are common on a hand-written grid route, and err toward a warning.

## 2027-01-07, at 9d51af6 (a second look at the same code)
**One bug, and it's about time.** No wrong answer was found.

### Bug: a day's track with GPS dropouts takes minutes
Some loggers write `0,0` when they lose their fix. This makes a walk of 23 km in 30,000 points, of
which 100 are such dropouts:

```sh
mkdir map
awk 'BEGIN { print "<gpx><trk><trkseg>"
  for (i = 1; i <= 30000; i++)
    if (i % 300 == 150) print "<trkpt lat=\"0\" lon=\"0\"/>"
    else printf "<trkpt lat=\"46.85\" lon=\"%.5f\"/>\n", -121.76 + i / 100000
  print "</trkseg></trk></gpx>" }' > walk.gpx
trailtiles map walk.gpx -z 16 -m 200m
trailtiles map walk.gpx -z 18
```

- **The right answer** is one blank row and the tiles to fetch, in seconds. The GPX ticket says that
  200,000 points "should take a few seconds at most", and README.md gives about 7 s for a million
  absent tiles. The first check has 316,597 tiles, which `--fetch-list` lists in 3 s.
- **What it did.** The first check took 53 s. The second, with 4.4 million tiles, took 244 s. Nothing
  is printed until the end, so the ranger can't tell that the file is at fault. With just 20
  dropouts, `-z 18 -m 200m` took 119 s, against 19 s with `--fetch-list` and 0.1 s with none.

### What was tried
- A tile that can't be read, which the last review left out. `strace` made its lookup, opening or
  reading fail in 13 ways, among them no permission and a bad disk. It was then absent, unless a
  second try read it.
- Signals at 20 moments of a check, a stop and a resume, a leased tile and a cold cache. Each run
  gave the whole, right report or none.
- 80 PNGs and JPEGs from Go's test data, with progressive, CMYK and interlaced ones. Only three
  that are broken on purpose were absent. All 6,400 cut copies were absent, zero-filled or not.
- 1,500 GPX routes at zooms 0 to 4 and 21 to 30, many on the grid's edges, with and without `--fold`.
  Totals matched a formula of the review's own, rows met, and fetching the list made each sharp.
- Odd names for the map and the suffix (not UTF-8, with a newline, `..` after a link), odd and
  repeated options, a grid route with a byte order mark, and trail names in other scripts.
- 200,000 points with Garmin's extensions take 1 s, and 200,000 parts 2 s. Files with 500,000
  waypoints, a million comments or 100,000 prefixes each take under a second.
- Slow, but unlike a real track: 200,000 points scattered around one spot, with `-m 50` and a map
  that ends at the margin. A scatter of a tile took 35 s, and one of ten tiles was stopped at 60 s.

### For the owner to decide
These are in addition to the seven above. In the first three, the exit code is 0 for a map that may
fail a hiker.

8. **A link out of the map passes, though the tablet may lack what it leads to.** With `3/0/0.png`
   as a link to a picture elsewhere on the desk's computer, `0.5 0.5` with `-z 3 -m 0` is sharp.
   NOTES.md says so, but the report doesn't mention the link, which breaks once the card is moved.
9. **An error tile that differs by a time stamp passes.** `hills.png` with a `tIME` chunk added is
   sharp under `--error-tile hills.png`, since only the same bytes count as a copy. A server that
   stamps each picture defeats the option, and the report no longer cautions about error tiles.
10. **Of two zooms, only the last is checked.** On a map with only `3/0/0.png`, `0.5 0.5` with
    `-z 4 -z 3 -m 0 --fetch-list` prints nothing. The full report at least names the zoom. A second
    `--margin` replaces the first too, while `--error-tile` adds up.
11. **Exit code 102 isn't in README.md.** It comes with a message and no report when the program
    can't start a thread, or has `ulimit -n 10`. A script that tests for 1 or 2 would miss it.
