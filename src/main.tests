// These tests run the real main on a simulated machine.
import server/scenarios { CommandResult, main_host, run_command, write_file }
import ./trails
import ./stretches

pub const png: [u8] = embed "samples/hills.png"

pub data File { path: Text, contents: List<u8> }

pub fn file_of(path: Str, contents: [u8]) -> File { File { path, contents } }

// Runs a scene on a machine that has the program, a folder named `map`, and these files.
pub fn with_map(files: [File], scene: fn()) {
  scenarios.run(main, autostart: false, files: [("map/README", "")], () => {
    for file in files { write_file(file.path, file.contents) }
    scene()
  })
}

// Tiles that are usable under `--suffix .pbf`, named as in "3/0/0 2/1/0".
pub fn pbf_tiles(names: Str) -> List<File> {
  names.words().map(name => file_of("map/{name}.pbf", "hills\n"))
}

// The route runs east along row 0 at zoom 3, from column 0 to column 5.
pub fn usual_files() -> List<File> {
  usable = ["3/0/0", "3/1/0", "3/3/0", "2/1/0"].map(name => file_of("map/{name}.png", png))
  usable + [
    file_of("route", "0.5 0.5\n5.5 0.5\n"),
    file_of("error.png", "error"),
    file_of("map/3/2/0.png", ""),
    file_of("map/3/4/0.png", "error"),
    file_of("map/2/2/0.png", "error"),
  ]
}

pub const usual = "map route --zoom 3 --margin 0.25 --error-tile error.png"

test "the report has the stretches, and what's wrong with each absent tile" with scenarios {
  expected = """
    Weak stretches: 1 blurry, 1 blank.
    Checked at zoom 3 with a margin of 0.25. Distances are in tiles.

    Stretch   From     To  Starts at    Ends at
    sharp    0.000  1.250  0.500,0.500  1.750,0.500
    blurry   1.250  2.750  1.750,0.500  3.250,0.500
    sharp    2.750  3.250  3.250,0.500  3.750,0.500
    blank    3.250  5.000  3.750,0.500  5.500,0.500

    Tiles to fetch: 3 of 6 checked
      3/2/0.png  empty file  blurry, from zoom 2
      3/4/0.png  error tile  blank
      3/5/0.png  missing     blank

    """
  with_map(usual_files(), () => {
    expect run_command(usual) == CommandResult { exit_code: 1, stdout: expected }
  })
}

test "a sharp route ends with 0, and the report says if no error tile was sought" with scenarios {
  expected = """
    The whole route is sharp.
    Checked at zoom 3 with a margin of 0. Distances are in tiles.
    No --error-tile was given, so copies of one would pass as usable.

    Stretch   From     To  Starts at    Ends at
    sharp    0.000  1.000  0.500,0.500  1.500,0.500

    Tiles to fetch: 0 of 2 checked

    """
  with_map(usual_files(), () => {
    expect run_command("map - -z 3 -m 0", input: "0.5 0.5\n1.5 0.5")
      == CommandResult { stdout: expected }
  })
}

test "a stretch starts where the last one ends, even halfway between thousandths" with scenarios {
  with_map(usual_files(), () => {
    result = run_command("map - -z 3 -m 0", input: "0.4995 0.5\n3.5 0.5")
    expect result.stdout.lines()[4..8] == [
      "Stretch   From     To  Starts at    Ends at",
      "sharp    0.000  1.500  0.500,0.500  2.000,0.500",
      "blurry   1.500  2.501  2.000,0.500  3.000,0.500",
      "sharp    2.501  3.001  3.000,0.500  3.500,0.500",
    ]
  })
}

test "a tile that's only clipped at a corner has a row of no length" with scenarios {
  expected = """
    Weak stretches: 1 blurry, 0 blank.
    Checked at zoom 3 with a margin of 0. Distances are in tiles.
    No --error-tile was given, so copies of one would pass as usable.

    Stretch   From     To  Starts at    Ends at
    sharp    0.000  0.500  0.600,0.700  1.000,1.000
    blurry   0.500  0.500  1.000,1.000  1.000,1.000
    sharp    0.500  2.000  1.000,1.000  2.400,1.300

    Tiles to fetch: 1 of 5 checked
      3/1/0.pbf  missing  blurry, from zoom 2

    """
  input = "# Ridge loop\r\n0.6, 0.7 # car park\r1.4,1.3\n\n2.4 1.3\n"
  with_map(pbf_tiles("3/0/0 3/0/1 3/1/1 3/2/1 2/0/0"), () => {
    expect run_command("map - -z 3 -m 0 --suffix .pbf", input: input)
      == CommandResult { exit_code: 1, stdout: expected }
  })
}

test "fetching what's listed makes the route sharp" with scenarios {
  with_map(usual_files(), () => {
    result = run_command("{usual} --fetch-list")
    expect result == CommandResult { exit_code: 1, stdout: "3/2/0.png\n3/4/0.png\n3/5/0.png\n" }

    for name in result.stdout.lines() { write_file("map/{name}", png) }
    expect run_command("{usual} --fetch-list") == CommandResult {}
  })
}

test "the route may come from standard input, and the margin is half a tile" with scenarios {
  with_map(usual_files(), () => {
    expect run_command("map - -z 3 --fetch-list", input: "0.1 0.499") == CommandResult {}
    expect run_command("map - -z 3 --fetch-list", input: "0.1 0.5")
      == CommandResult { exit_code: 1, stdout: "3/0/1.png\n" }
  })
}

test "a leg across the date line goes the long way round" with scenarios {
  with_map(usual_files(), () => {
    expect run_command("map - -z 2 -m 0.25 --fetch-list", input: "3.9 1.5\n0.1 1.5")
      == CommandResult { exit_code: 1, stdout: "2/0/1.png\n2/1/1.png\n2/2/1.png\n2/3/1.png\n" }
  })
}

test "a point that's a billionth off the grid is refused by its line" with scenarios {
  message = "line 3: off the grid, which runs from 0 to 8 at zoom 3"
  with_map(pbf_tiles("3/0/0"), () => {
    expect run_command(
      "map - -z 3 -m 0 --suffix .pbf",
      input: "# start\n0.5 0.5\n8.000000001 0.5\n",
    ) == CommandResult { exit_code: 2, stderr: "trailtiles: -: {message}\n" }
  })
}

test "a comment doesn't hide the rest of a route whose lines end with CR" with scenarios {
  with_map(usual_files(), () => {
    write_file("route", "0.5 0.5 # car park\r5.5 0.5 # summit\r")
    expect run_command("{usual} --fetch-list")
      == CommandResult { exit_code: 1, stdout: "3/2/0.png\n3/4/0.png\n3/5/0.png\n" }
  })
}

pub const web_page = "<!DOCTYPE html>\n<title>429 Too Many Requests</title>\n"

fn in_tile_widths(distance: Int) -> Text {
  "{distance / 1_000_000_000}.{(distance % 1_000_000_000).zero_pad(9)}"
}

pub fn tile_name(tile: grid.Tile) -> Text { "{tile.zoom}/{tile.column}/{tile.row}.png" }

// What stands in the place of a tile that the map lacks, and how the report names it.
table Absence | contents: Str? | reason: Str {
  missing     | none           | "missing"
  empty       | ""             | "empty file"
  error_tile  | "error"        | "error tile"
  page        | web_page       | "not a picture"
}

fn absence_of(tile: grid.Tile) -> Absence {
  Absence.all[(tile.zoom + tile.column + 2 * tile.row) % Absence.all.size]
}

pub fn files_of(trail: trails.Trail) -> List<File> {
  lines = trail.points.map(point => "{in_tile_widths(point.x)} {in_tile_widths(point.y)}\n")
  var files: List<File> = [file_of("route", lines.join("")), file_of("error.png", "error")]
  for tile in trail.tiles_that_matter() {
    path = "map/{tile_name(tile)}"
    if trail.usable.has(tile) {
      files.push(file_of(path, png))
    } else if absence_of(tile).contents is some(contents) {
      files.push(file_of(path, contents))
    }
  }

  files
}

pub fn arguments_for(trail: trails.Trail) -> Text {
  margin = in_tile_widths(trail.margin)
  "map route -z {trail.zoom} -m {margin} --max-overzoom {trail.max_overzoom} -e error.png"
}

test "the verdict, the exit code and the tiles to fetch are as in the model" (seed: u64)
    with scenarios {
  trail = trails.from_seed(seed)
  touched = trail.touched_tiles()
  absent = touched.filter(tile => not trail.usable.has(tile))
  exit_code: u8 = if absent.is_empty() { 0 } else { 1 }
  arguments = arguments_for(trail)
  rows = absent.map(tile => {
    effect = trail.shown_zoom(tile).map(zoom => "blurry, from zoom {zoom}") else "blank"
    "{tile_name(tile)} {absence_of(tile).reason} {effect}"
  })

  with_map(files_of(trail), () => {
    expect run_command("{arguments} --fetch-list")
      == CommandResult { exit_code, stdout: absent.map(tile => "{tile_name(tile)}\n").join("") }

    result = run_command(arguments)
    lines = result.stdout.lines().map(line => line.words().list().join(" "))
    expect result.exit_code == exit_code
    expect (lines[0] == "The whole route is sharp.") == absent.is_empty()
    expect lines[0].ends_with(" 0 blank.") == (trail.worst_of(touched) == :blurry)
    expect lines.last_items(rows.size + 1)
      == ["Tiles to fetch: {absent.size} of {touched.size} checked"] + rows
  })
}

fn in_thousandths(distance: Int) -> Text {
  rounded = (distance + 500_000) / 1_000_000
  "{rounded / 1000}.{(rounded % 1000).zero_pad(3)}"
}

fn position_of(place: stretches.Place) -> Text {
  "{in_thousandths(place.point.x)},{in_thousandths(place.point.y)}"
}

// What `trace_route` returns is proved, so this is about how it reaches the page.
test "the report counts and lists every stretch" (seed: u64) with scenarios {
  trail = trails.from_seed(seed)
  traced = stretches.trace_route(trail.legs(), trail.margin, trail.zoom, trail.survey())
  rows = traced.map(each => {
    distances = "{in_thousandths(each.from.distance)} {in_thousandths(each.to.distance)}"
    "{each.quality.name} {distances} {position_of(each.from)} {position_of(each.to)}"
  })

  blurry = rows.count(row => row.starts_with("blurry"))
  blank = rows.count(row => row.starts_with("blank"))
  with_map(files_of(trail), () => {
    result = run_command(arguments_for(trail))
    lines = result.stdout.lines().map(line => line.words().list().join(" "))
    top = if trail.zoom > trail.max_overzoom { 5 } else { 4 }
    expect lines[top..top + rows.size + 1] == rows + [""]
    expect blurry + blank == 0 or lines[0] == "Weak stretches: {blurry} blurry, {blank} blank."
  })
}

// The cells of each stretch in a part's table.
pub fn table_under(heading: Str, report: Str) -> List<List<Text>> {
  rest = report.cut_text("\n{heading}\n").1 else panic("the report has no {heading}")
  rest.cut_text("\n\n").0.lines()[1..].map(line => line.words().map(cell => copy cell))
}
