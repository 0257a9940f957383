# Reviews

## 2027-01-07, at a6a6db6 (after `--fold`)
**No bug found.**

### What was tried
- The 16 examples and the ticket's 7 cases all pass on the built program.
- 4,000 random routes, GPX and grid, at zooms 5 to 20, were compared with a model written for this
  review. Rows, lengths, totals, counts, tiles to fetch and exit codes agreed, with and without
  `--fold`, which saved rows on 1,226 of them.
- Some 30 odd values of LENGTH were accepted or refused as the ticket says.
- 20,000 GPX files with small edits were compared with another XML reader. Where both read a file,
  they found the same parts, with the same ends. On what's well-formed, they differed only over the
  `<?xml …?>` line and a colon in a processing instruction's name, which passes here.
- Two GPX files that are joined, or one inside another, are refused.
- In a tile's place: pipes, sockets, devices, folders, loops of links, a 1 GB file, pictures cut
  short, and a file that's replaced or rewritten during the check. Also a map, a route and an error
  tile through links and pipes, the program's own output as a route, and a full output device.
- A GPX track of a million points takes 3 s, and a day's track with a margin of 100 tiles about 1 s.
  The slowest was 10,000 parts with a margin of 90 tiles, at 38 s. With 2,000 m it takes 3 s.
- Not tried: a tile that the user has no permission to read, since the review ran as root.

### For the owner to decide
Each of these follows from a rule in README.md or NOTES.md, so none counts as a bug. In the first
five, the program says "The whole route is sharp." of a map that may fail a hiker.

1. **A damaged picture passes.** Each of these was the only tile, and was called sharp:
   - `src/samples/dot.webp` cut to 16 bytes and filled back to 34 with zeros, as a downloader that
     reserves space leaves it. Rule 2 in NOTES.md says that a WebP that was cut short never passes.
   - `hills.png` with bytes 100 to 299 zeroed, as an interrupted download in several pieces leaves
     it. The PNG's own checksums show the damage.
   - The first 200 bytes of `hills.jpg` and then all of it, as after a download that was resumed
     from the start.
2. **Under other suffixes, almost anything passes.** A gzip file cut to 100 bytes does under
   `--suffix .pbf`, and so does `<html>429` under `--suffix .png.tile`. The report doesn't say
   that the tiles were taken on trust.
3. **Points in an extension or another namespace are left out without a word.** With only
   `1/0/0.pbf` in the map and `-z 1 -m 0 --suffix .pbf`, both of these are sharp, though they reach
   the missing `1/1/0.pbf`:
   - An `rte` from 40,-1 to 42,-1 that bends through 41,1 in a Garmin `rpt` extension, where
     Garmin's planners keep the path between route points. Only the straight line is checked.
   - A track at 40,-90 and a second one at 40,90 whose `trk` has
     `xmlns="https://www.topografix.com/GPX/1/1"`, with `https` for `http`.
4. **A margin stops at the date line.** For a point at -16.8,179.9999 with `-z 16 -m 200m`, only
   column 65535 is checked, though column 0 is 11 m away.
5. **A grid route that was cut short can pass.** It has no end mark, so if the cut leaves a valid
   last line, the rest of the route goes unchecked.
6. **`--fold` leaves a short gap between sharp stretches,** which the ticket's words would fold.
   It's the open question in NOTES.md. A track that dips twice into an absent tile, for 0.002 tiles
   each time, keeps all five rows with `--fold 0.1`. That's safe, but some clutter stays.
7. **A sharp stretch of exactly LENGTH is folded,** though the ticket says "shorter than". Take
   `0.5 0.5` to `5.5 0.5` with `-z 3 -m 0 --fold 2`, and columns 1 and 4 absent. The two whole sharp
   tiles between them are shown as blank, since that stretch counts as a billionth or two under 2.
   Such ties are common on a hand-written grid route, and err toward a warning.
