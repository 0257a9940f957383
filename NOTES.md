# Notes

## Open questions about the spec
- Should a Garmin `rpt` outside `extensions` be read, or refuse the file? GPX 1.0 has no
  `extensions`, so a `RoutePointExtension` could stand straight in an `rtept`. The ticket names
  neither, so it's ignored, and such a route is checked along its straight lines.

## Rules that must always hold
1. Every tile that my route's margin touches is checked, even if it's only clipped at a corner.
2. An empty file, a broken link, a copy of the error tile or a PNG, JPEG or WebP that was cut short
   never passes for a tile.
3. A stretch is sharp only if every tile within its margin is usable. An absent tile is blurry
   exactly when a usable coarser tile within my limit covers it, and blank otherwise.
4. Every bit of my route is in exactly one stretch, and no gap is too short to be reported.
5. I'm told to fetch each absent tile that the margin touches, once, and no others.
6. Checking a map never changes it.
7. The report's first line, the exit code and the tiles to fetch agree on whether my route is sharp.
8. A tile that's named as a picture, and doesn't begin as one, never makes a stretch sharp or
   blurry.
9. The limit on cover never changes which tiles I'm told to fetch, or the exit code of a check.
10. Every tile within my margin in metres of any part, measured on the ground without crossing the
    grid's edge, is checked.
11. Every part of a GPX file is reported from end to end, and no tile is asked for because of the
    gap between two parts.
12. A GPX file is checked whole or refused, with the path between a Garmin route's points. No point
    of a part is ever skipped.
13. Folding never changes the tiles to fetch, the totals or the exit code.
14. A PNG with a wrong checksum never makes a stretch sharp or blurry.
15. No value that I give for an option is silently replaced by another.

## Other rules
- Grid coordinates, and a margin that's a bare number, are in tiles at the checked zoom.
- The grid doesn't wrap: a margin stops at all four edges.
- A tile that was cut short is absent under any suffix. That's a PNG, a JPEG or a WebP that lacks
  its end, or a file of only zeros. A damaged PNG is absent under any suffix too.
- A PNG's end mark is a whole `IEND` chunk with the right checksum, and is found by the lengths of
  the chunks before it. So a hole in that mark, or in a length, may be called `cut short`.
- A tile includes its edges and corners, so a route along a border needs the tiles on both sides.
- The margin is round at the route's ends and bends.
- Finer tiles never stand in for a coarser one. Of the tiles that count as cover, the finest usable
  one is named.
- A link that works is judged by the file that it leads to, even outside the map folder.
- A folder, a pipe or a device in a tile's place counts as absent, and so does a file that can't be
  read or is over 256 MiB.
- An unreadable tile gets a warning on standard error, unless it's too coarse to count as cover.
- A file's reason is the first that fits of `empty file`, `error tile`, `cut short`, `damaged` and
  `not a picture`.
- A WebP begins with `RIFF`, a size and `WEBP`, so another kind of RIFF file isn't a picture.
- The map has to be an existing folder, and an error tile mustn't be empty, cut short or damaged.
  Otherwise nothing is checked, and the exit code is 2.
- A route's lines may end with LF, CR LF or CR.
- Tiles to fetch are listed by column, and then by row.
- A point of the route is as bad as the worst tile within its margin, and blank is worse than
  blurry.
- The route is judged in steps of a billionth of a tile, each as bad as its worst point. A repeated
  point counts as one step. So a tile that's only clipped gives a stretch of a step or two, which
  prints with no length, and it's still listed.
- A sliver's length is counted in those steps. In grid coordinates, that includes the step at each
  end, which its worse neighbour took. So two whole tiles are folded only above `--fold 2.000001`.
- `--fold` has no upper limit, and its length is read to about 16 significant digits. A wrong one is
  refused even with `--fetch-list`, and 0 needs the route's unit like any other length.
- White space may come before a GPX file's `<?xml …?>`, though XML forbids it.
- Only GPX's own `extensions` can hide a `trkpt` or `rtept`. In any other element, even one of
  another namespace that's named `extensions`, it's out of place and refuses the file.
- An `rpt` is a point only straight in a `RoutePointExtension` that's straight in an `rtept`'s
  `extensions`, with both in the namespace `http://www.garmin.com/xmlschemas/GpxExtensions/v3`.
- A GPX file is refused if its DOCTYPE adds over 100 MB, or its entities nest over 100 deep.
- A file is GPX if its root is `gpx`, in the namespace of GPX 1.0 or 1.1 or in none, whatever its
  `version` says. Those three namespaces count as one throughout the file.
- A GPX file's DOCTYPE is obeyed, with its entities and its defaults for attributes, as far as the
  first use of a parameter entity. No other file is read, so using an entity from one is refused.
- A few slips that can't affect a point pass in a DOCTYPE: a character that's out of place in a
  public identifier or an unused default, or a wrong mix of `,` and `|` in a list of elements.
- A prefix that isn't declared is a reason to refuse a GPX file, even in an extension.
- A GPX file is read as UTF-8 whatever encoding it declares, and is refused if it isn't that.
- A `lat` or `lon` may have a sign, an exponent and white space around it. 24 decimal places are
  read, and the point goes to the nearest billionth of a tile.
- A GPX report's positions and distances are those of the points as they lie on the grid.
- If a `trk` or `rte` has several names, the first that isn't empty counts. White space in a name is
  Unicode's, and a character that could control a terminal is shown as U+FFFD.
