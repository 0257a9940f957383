// trailtiles MAP ROUTE --zoom Z
//
// Checks an offline map folder along a route.
import cli
import io
import system
import ./corridor
import ./fold
import ./folder { Folder }
import ./gpx
import ./grid { Zoom }
import ./inspection { Request, are_gaps, inspect, tabulate }
import ./margin { Margin }
import ./picture
import ./report
import ./route { Part, Route }
import ./survey { Survey }

// Tells which stretches of a route will be sharp, blurry or blank on an offline map, and which
// tiles to fetch. Exits with 0 if all of it is sharp, 1 if not, and 2 if it couldn't be checked.
data Options {
  map: cli.File,  // the folder that holds ZOOM/COLUMN/ROW.png
  route: cli.FileOrDash,  // a GPX file, or a column and a row on each line, as in 12.5 7.25
  zoom: Zoom,  // the zoom to check, at which any columns and rows are given
  margin: Text = "0.5",  // how far to check on each side: up to 100 tiles, or metres as in 200m
  max_overzoom: Zoom = 4,  // how many zooms coarser a tile may be, and count as cover
  error_tiles: List<cli.File>,  // a copy of the server's error tile
  suffix: Suffix = ".png",  // what follows the row in a tile's file name
  fold: Text?,  // fold stretches shorter than this into worse neighbours: tiles, or 50m for GPX
  fetch_list: Bool,  // print only the paths of the tiles to fetch
}

Options is cli.Cli {
  map as "MAP",
  route as "ROUTE",
  zoom as "-z --zoom ZOOM",
  margin as "-m --margin WIDTH",
  max_overzoom as "--max-overzoom ZOOMS",
  error_tiles as "-e --error-tile FILE",
  fold as "--fold LENGTH"
}

type Suffix = Text where not it.has('/'), "can't contain a slash"

// No search for tiles starts with a margin of over 100 tiles, wherever that margin came from.
claim before corridor.section_at(_, _, margin, _, _) { margin <= 100 * grid.tile_width }

// Input that can't be checked, with the message for the user.
type BadInput { message: Text }

fn read_request(options: Options) -> Request {
  margin = Margin.parse(options.margin)
  route = read_route(options.route, options.zoom)
  width = margin.width(route.kind, options.zoom)
  fold_limit = options.fold.map(text => fold.Limit.parse(text, route.kind))
  coarsest = max(options.zoom - options.max_overzoom, 0)
  Request { route, zoom: options.zoom, margin, width, coarsest, fold_limit }
}

fn read_route(file: cli.FileOrDash, zoom: Zoom) -> Route {
  claim if succeeds {
    every part in result.parts { route.is_route(part.legs) }
  }

  // Every part that was read is passed on, and counts toward the margin's latitude.
  claim if succeeds {
    every gpx.parse(_) returned segments {
      result.parts.size == segments.size
        and (every i, segment in segments { result.parts[i] == segment.on_grid(zoom) })
        and result.kind == :gpx(gpx.farthest_latitude(segments))
    }
  }

  contents = io.reader_or_stdin(file.path()).read_all()
  if gpx.is_markup(contents) {
    segments = gpx.parse(contents) catch e { fail BadInput { message: "{file.text()}: {e}" } }
    parts = segments.map(segment => segment.on_grid(zoom))
    return Route { kind: :gpx(gpx.farthest_latitude(segments)), parts }
  }

  // Only a comment can hold other characters than ASCII, so its encoding doesn't matter.
  text = contents.utf8_lossy()
  legs = route.parse(text, zoom) catch e { fail BadInput { message: "{file.text()}: {e}" } }
  Route { kind: :grid, parts: [Part { name: "", legs }] }
}

fn read_error_tile(file: cli.File) -> List<u8> {
  contents = io.read(file.path())

  // An empty, partial or damaged sample is a failed copy, and would let the real error tile pass.
  if picture.fault_in(contents) is some(fault) {
    fail BadInput { message: "{file.text()}: the error tile is {fault.text}" }
  }

  contents
}

// The fault may lie with this user's permissions, which no download would mend.
fn warn_of_unreadable(survey: Survey, folder: Folder) {
  for tile, finding in survey.findings {
    if finding == :unreadable {
      io.print_error("trailtiles: {folder.name_of(tile)} can't be read, and counts as absent")
    }
  }
}

// Returns whether the whole route is sharp.
fn check(options: Options) -> Bool {
  // The answer is about the route, margin and zoom that were asked for.
  claim if succeeds {
    any read_route(file, zoom) returned asked_route {
      any Margin.parse(text) returned asked_margin {
        any Margin.width(converted, kind, width_zoom) returned width {
          any Survey.absent_among(survey, _) returned absent {
            file == options.route
              and zoom == options.zoom
              and text == options.margin
              and identical(converted, asked_margin)
              and kind == asked_route.kind
              and width_zoom == zoom
              and survey.coarsest == max(zoom - options.max_overzoom, 0)
              and are_gaps(absent, asked_route.parts, width, zoom, survey)
              and result == absent.is_empty()
          }
        }
      }
    }
  }

  // The report's first line comes from the stretches, and still agrees with the tiles to fetch.
  claim if succeeds and not options.fetch_list {
    io.printed() is some(output) and output.starts_with(report.all_sharp) == result
  }

  claim if options.fold is none { fold.fold_parts never called }

  request = read_request(options)
  error_tiles = options.error_tiles.map(file => read_error_tile(file))
  folder = Folder.open(options.map.path(), options.suffix, error_tiles)
  inspection = inspect(request, folder)
  warn_of_unreadable(inspection.survey, folder)

  output = if options.fetch_list {
    report.fetch_list(inspection.absent, folder)
  } else {
    report.in_full(request, inspection, tabulate(request, inspection), folder)
  }

  io.write_stdout(output)
  inspection.absent.is_empty()
}

fn main() -> u8 {
  claim never uses files except [files.read]

  // Only a check can pass a route. The other way to 0 is --help, which `cli.read` fails with.
  claim if result == 0 { check(_) called or cli.read<Options>(_, _, _, _, _) failed _ }
  claim every check(_) returned is_sharp {
    result == if is_sharp { 0 } else { 1 }
  }

  claim if check(_) failed _ { result == 2 }

  options = cli.read<Options>("trailtiles", reject_repeats: true) catch e { return cli.report(e) }
  is_sharp = check(options) catch e {
    message = match e {
      BadInput(bad) => bad.message
      margin.Error(error) => "{error}"
      fold.Error(error) => "{error}"
      io.Error(error) => error.unquoted()
    }

    return io.report(2, "trailtiles: {system.unquoted_line(message)}")
  }

  if is_sharp { 0 } else { 1 }
}
