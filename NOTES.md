# Notes

## Rules that must always hold
1. Every tile that my route's margin touches is checked, even if it's only clipped at a corner. A
   margin in metres reaches at least that far over the ground, short of crossing the grid's edge.
2. None of these ever makes a stretch sharp or blurry:
   - An empty file, a broken link or a copy of the error tile.
   - A PNG with a wrong checksum.
   - A tile that's named as a picture, and doesn't begin as one.
   - A PNG or a JPEG that lacks its end mark, or a WebP that's shorter than its header says. A WebP
     has no end mark, so one that was cut short and filled out with zeros passes.
3. A stretch is sharp only if every tile within its margin is usable. An absent tile is blurry
   exactly when a usable coarser tile within my limit covers it, and blank otherwise.
4. Every bit of every part of my route is in exactly one stretch, and no gap in the map is too short
   to be reported.
5. I'm told to fetch each absent tile that the margin touches, once, whatever the limit on cover is
   and whatever is folded. I'm told to fetch no others, so none for the way between two parts.
6. The report's first line, the exit code and the tiles to fetch agree on whether my route is sharp.
   The totals are those of the stretches, however they're folded.
7. A GPX file is checked whole or refused, with the path that Garmin keeps in the `extensions` of a
   route's points. No point of a part is ever skipped.
8. No value that I give for an option is silently replaced by another.
9. Checking a map never changes it.

## Other rules
### Tiles
- A file that's cut short or damaged is absent under any suffix. A file of only zeros counts as cut
  short, and so does any RIFF file that's shorter than its header says.
- A PNG's end mark is a whole `IEND` chunk with the right checksum, and is found by the lengths of
  the chunks before it. So a hole in that mark, or in a length, may be called `cut short`.
- A WebP begins with `RIFF`, a size and `WEBP`, so another kind of RIFF file isn't a picture.
- A file's reason is the first that fits of `empty file`, `error tile`, `cut short`, `damaged` and
  `not a picture`.
- A folder, a pipe or a device in a tile's place counts as absent, and so does a file that can't be
  read or is over 256 MiB.
- An unreadable tile gets a warning on standard error, unless it's too coarse to count as cover.
- Finer tiles never stand in for a coarser one. Of the tiles that count as cover, the finest usable
  one is named.
- The map has to be an existing folder, and an error tile mustn't be empty, cut short or damaged.
  Otherwise nothing is checked, and the exit code is 2.
- Tiles to fetch are listed by column, and then by row.

### Routes and stretches
- A route's lines may end with LF, CR LF or CR.
- A tile includes its edges and corners, so a route along a border needs the tiles on both sides.
- The margin is round at the route's ends and bends, and stops at all four edges of the grid.
- A repeated point counts as one step. A tile that's only clipped gives a stretch of a step or two,
  which prints with no length, and it's still listed.
- A sliver's length is counted in steps. In grid coordinates, that includes the step at each end,
  which its worse neighbour took. So two whole tiles are folded only above `--fold 2.000001`.
- `--fold` has no upper limit, and its length is read to about 16 significant digits. A wrong one is
  refused even with `--fetch-list`, and 0 needs the route's unit like any other length.

### GPX
- A file is GPX if its root is `gpx`, in the namespace of GPX 1.0 or 1.1 or in none, whatever its
  `version` says. Those three namespaces count as one throughout the file.
- A GPX file is read as UTF-8 whatever encoding it declares, and is refused if it isn't that.
- White space may come before a GPX file's `<?xml …?>`, though XML forbids it.
- A prefix that isn't declared is a reason to refuse a GPX file, even in an extension.
- Only GPX's own `extensions` can hide a `trkpt` or `rtept`. In any other element, even one of
  another namespace that's named `extensions`, it's out of place and refuses the file.
- An `rpt` is a point only straight in a `RoutePointExtension` that's straight in an `rtept`'s
  `extensions`, with both in the namespace `http://www.garmin.com/xmlschemas/GpxExtensions/v3`.
- A GPX file's DOCTYPE is obeyed, with its entities and its defaults for attributes, as far as the
  first use of a parameter entity. No other file is read, so using an entity from one is refused.
- A GPX file is refused if its DOCTYPE adds over 100 MB, or its entities nest over 100 deep.
- A few slips that can't affect a point pass in a DOCTYPE: a character that's out of place in a
  public identifier or an unused default, or a wrong mix of `,` and `|` in a list of elements.
- A `lat` or `lon` may have a sign, an exponent and white space around it. 24 decimal places are
  read, and the point goes to the nearest billionth of a tile.
- A GPX report's positions and distances are those of the points as they lie on the grid.
- If a `trk` or `rte` has several names, the first that isn't empty counts. White space in a name is
  Unicode's, and a character that could control a terminal is shown as U+FFFD.
