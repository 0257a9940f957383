// trailtiles MAP ROUTE --zoom Z
//
// Checks an offline map folder along a route.
import cli
import io
import system
import ./corridor
import ./fold { Row }
import ./folder { Folder }
import ./gpx
import ./grid { Coordinate, Tile, Zoom }
import ./margin { Margin }
import ./picture
import ./report
import ./route { Part, Route }
import ./stretches
import ./survey { Survey }

// Tells which stretches of a route will be sharp, blurry or blank on an offline map, and which
// tiles to fetch. Exits with 0 if all of it is sharp, 1 if not, and 2 if it couldn't be checked.
data Options {
  map: cli.File,  // the folder that holds ZOOM/COLUMN/ROW.png
  route: cli.FileOrDash,  // a GPX file, or a column and a row on each line, as in 12.5 7.25
  zoom: Zoom,  // the zoom to check, at which any columns and rows are given
  margin: Text = "0.5",  // how far to check on each side: up to 100 tiles, or metres as in 200m
  max_overzoom: Zoom = 4,  // how many zooms coarser a tile may be, and count as cover
  error_tiles: List<cli.File>,  // a copy of the server's error tile
  suffix: Suffix = ".png",  // what follows the row in a tile's file name
  fold: Text?,  // fold stretches shorter than this into worse neighbours: tiles, or 50m for GPX
  fetch_list: Bool,  // print only the paths of the tiles to fetch
}

Options is cli.Cli {
  map as "MAP",
  route as "ROUTE",
  zoom as "-z --zoom ZOOM",
  margin as "-m --margin WIDTH",
  max_overzoom as "--max-overzoom ZOOMS",
  error_tiles as "-e --error-tile FILE",
  fold as "--fold LENGTH"
}

type Suffix = Text where not it.has('/'), "can't contain a slash"

// No search for tiles starts with a margin of over 100 tiles, wherever that margin came from.
claim before corridor.section_at(_, _, margin, _, _) { margin <= 100 * grid.tile_width }

// Input that can't be checked, with the message for the user.
type BadInput { message: Text }

fn read_route(file: cli.FileOrDash, zoom: Zoom) -> Route {
  claim if succeeds {
    every part in result.parts { route.is_route(part.legs) }
  }

  // Every part that was read is passed on, and counts toward the margin's latitude.
  claim if succeeds {
    every gpx.parse(_) returned segments {
      result.parts.size == segments.size
        and (every i, segment in segments { result.parts[i] == segment.on_grid(zoom) })
        and result.kind == :gpx(gpx.farthest_latitude(segments))
    }
  }

  contents = io.reader_or_stdin(file.path()).read_all()
  if gpx.is_markup(contents) {
    segments = gpx.parse(contents) catch e { fail BadInput { message: "{file.text()}: {e}" } }
    parts = segments.map(segment => segment.on_grid(zoom))
    return Route { kind: :gpx(gpx.farthest_latitude(segments)), parts }
  }

  // Only a comment can hold other characters than ASCII, so its encoding doesn't matter.
  text = contents.utf8_lossy()
  legs = route.parse(text, zoom) catch e { fail BadInput { message: "{file.text()}: {e}" } }
  Route { kind: :grid, parts: [Part { name: "", legs }] }
}

fn read_error_tile(file: cli.File) -> List<u8> {
  contents = io.read(file.path())

  // An empty, partial or damaged sample is a failed copy, and would let the real error tile pass.
  if contents.is_empty() {
    fail BadInput { message: "{file.text()}: the error tile is empty" }
  }

  if picture.is_cut_short(contents) {
    fail BadInput { message: "{file.text()}: the error tile is cut short" }
  }

  if picture.is_damaged(contents) {
    fail BadInput { message: "{file.text()}: the error tile is damaged" }
  }

  contents
}

// The fault may lie with this user's permissions, which no download would mend.
fn warn_of_unreadable(survey: Survey, folder: Folder) {
  for tile, finding in survey.findings {
    if finding == :unreadable {
      io.print_error("trailtiles: {folder.name_of(tile)} can't be read, and counts as absent")
    }
  }
}

spec fn is_needed(tile: Tile, parts: [Part], margin: Coordinate, zoom: Zoom) -> Bool {
  any part in parts {
    any leg in part.legs { corridor.is_touched(tile, leg, margin, zoom) }
  }
}

// Whether each tile that the margin touches was looked up, and those not usable are `absent`.
spec fn are_gaps(
  absent: [Tile],
  parts: [Part],
  margin: Coordinate,
  zoom: Zoom,
  survey: Survey,
) -> Bool {
  every tile: Tile {
    if is_needed(tile, parts, margin, zoom) {
      survey.findings.get(tile) is some(finding) and absent.has(tile) == (finding != :usable)
    } else {
      not absent.has(tile)
    }
  }
}

// Returns whether the whole route is sharp.
fn check(options: Options) -> Bool {
  // The answer is about the route, margin and zoom that were asked for.
  claim if succeeds {
    any read_route(file, zoom) returned trail {
      any Margin.parse(text) returned asked {
        any Margin.width(converted, kind, width_zoom) returned width {
          any Survey.absent_among(survey, _) returned absent {
            file == options.route
              and zoom == options.zoom
              and text == options.margin
              and identical(converted, asked)
              and kind == trail.kind
              and width_zoom == zoom
              and survey.coarsest == max(zoom - options.max_overzoom, 0)
              and are_gaps(absent, trail.parts, width, zoom, survey)
              and result == absent.is_empty()
          }
        }
      }
    }
  }

  // The report's first line comes from the stretches, and still agrees with the tiles to fetch.
  claim if succeeds and not options.fetch_list {
    io.printed() is some(output) and output.starts_with(report.all_sharp) == result
  }

  claim if options.fold is none { fold.fold_parts never called }

  asked = Margin.parse(options.margin)
  trail = read_route(options.route, options.zoom)
  width = asked.width(trail.kind, options.zoom)
  fold_limit = options.fold.map(text => fold.Limit.parse(text, trail.kind))
  error_tiles = options.error_tiles.map(file => read_error_tile(file))
  folder = Folder.open(options.map.path(), options.suffix, error_tiles)

  touched = corridor.route_tiles(route.all_legs(trail.parts), width, options.zoom)
  coarsest = max(options.zoom - options.max_overzoom, 0)
  survey = Survey.gather(touched, coarsest, tiles => folder.examine_all(tiles))
  absent = survey.absent_among(touched)
  prove are_gaps(absent, trail.parts, width, options.zoom, survey)
  warn_of_unreadable(survey, folder)

  output = if options.fetch_list {
    report.fetch_list(absent, folder)
  } else {
    stretches_by_part = stretches.trace_parts(trail.parts, width, options.zoom, survey)
    prove (every each in stretches_by_part { stretches.is_all_sharp(each) })
        == absent.is_empty() by {
      if absent.is_empty() {
        prove every part in trail.parts {
          stretches.has_no_gap(part.legs, width, options.zoom, survey)
        }
      } else {
        prove absent.has(absent[0]) and touched.has(absent[0])
        prove is_needed(absent[0], trail.parts, width, options.zoom)
        prove any part in trail.parts {
          not stretches.has_no_gap(part.legs, width, options.zoom, survey)
        }
      }
    }

    folded =
      fold_limit.map(limit => fold.fold_parts(trail.parts, stretches_by_part, limit, options.zoom))
    saved_rows =
      folded.map(all => stretches_by_part.sum(each => each.size) - all.sum(rows => rows.size))
    rows_by_part: [List<Row>] = folded else stretches_by_part
    sections = [
      report.summary(
        rows_by_part, saved_rows, options.zoom, asked, trail.kind, survey.coarsest, folder,
      ),
      match trail.kind {
        :grid => report.grid_tables(rows_by_part)
        :gpx(_) => report.gpx_tables(trail.parts, rows_by_part, stretches_by_part, options.zoom)
      },
      report.absent_tiles(absent, touched.size, survey, folder),
    ]
    sections.join("\n")
  }

  io.write_stdout(output)
  absent.is_empty()
}

fn main() -> u8 {
  claim never uses files except [files.read]

  // Only a check can pass a route. The other way to 0 is --help, which `cli.read` fails with.
  claim if result == 0 { check(_) called or cli.read<Options>(_, _, _, _, _) failed _ }
  claim every check(_) returned is_sharp {
    result == if is_sharp { 0 } else { 1 }
  }

  claim if check(_) failed _ { result == 2 }

  options = cli.read<Options>("trailtiles", reject_repeats: true) catch e { return cli.report(e) }
  is_sharp = check(options) catch e {
    message = match e {
      BadInput(bad) => bad.message
      margin.Error(error) => "{error}"
      fold.Error(error) => "{error}"
      io.Error(error) => error.unquoted()
    }

    return io.report(2, "trailtiles: {system.unquoted_line(message)}")
  }

  if is_sharp { 0 } else { 1 }
}
