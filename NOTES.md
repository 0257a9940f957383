# Notes

## Open questions about the spec
None.

## Rules that must always hold
1. Every tile that my route's margin touches is checked, even if it's only clipped at a corner.
2. An empty file, a broken link, a copy of the error tile or a PNG, JPEG or WebP that was cut short
   never passes for a tile.
3. A stretch is sharp only if every tile within its margin is usable. An absent tile is blurry
   exactly when a usable coarser tile within my limit covers it, and blank otherwise.
4. Every part of my route is in exactly one stretch, and no gap is too short to be reported.
5. I'm told to fetch each absent tile that the margin touches, once, and no others.
6. Checking a map never changes it.
7. The report's first line, the exit code and the tiles to fetch agree on whether my route is sharp.
8. A tile that's named as a picture, and doesn't begin as one, never makes a stretch sharp or blurry.
9. The limit on cover never changes which tiles I'm told to fetch, or the exit code of a check.

## Other rules
- Coordinates and the margin are in tiles at the checked zoom.
- The grid doesn't wrap: a margin stops at all four edges.
- A tile that was cut short is absent under any suffix. That's a PNG, a JPEG or a WebP that lacks
  its end, or a file of only zeros.
- A tile includes its edges and corners, so a route along a border needs the tiles on both sides.
- The margin is round at the route's ends and bends.
- Finer tiles never stand in for a coarser one. Of the tiles that count as cover, the finest usable
  one is named.
- A link that works is judged by the file that it leads to, even outside the map folder.
- A folder, a pipe or a device in a tile's place counts as absent, and so does a file that can't be
  read or is over 256 MiB.
- An unreadable tile gets a warning on standard error, unless it's too coarse to count as cover.
- A file's reason is the first that fits of `empty file`, `error tile`, `cut short` and
  `not a picture`.
- A WebP begins with `RIFF`, a size and `WEBP`, so another kind of RIFF file isn't a picture.
- The map has to be an existing folder, and an error tile mustn't be empty or cut short. Otherwise
  nothing is checked, and the exit code is 2.
- A route's lines may end with LF, CR LF or CR.
- Tiles to fetch are listed by column, and then by row.
- A point of the route is as bad as the worst tile within its margin, and blank is worse than blurry.
- The route is judged in steps of a billionth of a tile, each as bad as its worst point. A repeated
  point counts as one step. So a tile that's only clipped gives a stretch of a step or two, which
  prints with no length, and it's still listed.
