// What the tests in command/ share. Those run the real main on a simulated machine, and each file
// there has one subject.
import server/scenarios { write_file }
import ./trails

pub const png: [u8] = embed "samples/hills.png"
pub const web_page = "<!DOCTYPE html>\n<title>429 Too Many Requests</title>\n"

pub data File { path: Text, contents: List<u8> }

pub fn file_of(path: Str, contents: [u8]) -> File { File { path, contents } }

// Runs a scene on a machine that has the program, a folder named `map`, and these files.
pub fn with_map(files: [File], scene: fn()) {
  scenarios.run(main, autostart: false, files: [("map/README", "")], () => {
    for file in files { write_file(file.path, file.contents) }
    scene()
  })
}

// Tiles that are usable under `--suffix .pbf`, named as in "3/0/0 2/1/0".
pub fn pbf_tiles(names: Str) -> List<File> {
  names.words().map(name => file_of("map/{name}.pbf", "hills\n"))
}

// The route runs east along row 0 at zoom 3, from column 0 to column 5.
pub fn usual_files() -> List<File> {
  usable = ["3/0/0", "3/1/0", "3/3/0", "2/1/0"].map(name => file_of("map/{name}.png", png))
  usable + [
    file_of("route", "0.5 0.5\n5.5 0.5\n"),
    file_of("error.png", "error"),
    file_of("map/3/2/0.png", ""),
    file_of("map/3/4/0.png", "error"),
    file_of("map/2/2/0.png", "error"),
  ]
}

// The arguments that check that route.
pub const usual = "map route --zoom 3 --margin 0.25 --error-tile error.png"

fn in_tile_widths(distance: Int) -> Text {
  "{distance / 1_000_000_000}.{(distance % 1_000_000_000).zero_pad(9)}"
}

pub fn tile_name(tile: grid.Tile) -> Text { "{tile.zoom}/{tile.column}/{tile.row}.png" }

// What stands in the place of a tile that the map lacks, and how the report names it.
pub table Absence | contents: Str? | reason: Str {
  missing         | none           | "missing"
  empty           | ""             | "empty file"
  error_tile      | "error"        | "error tile"
  page            | web_page       | "not a picture"
}

pub fn absence_of(tile: grid.Tile) -> Absence {
  Absence.all[(tile.zoom + tile.column + 2 * tile.row) % Absence.all.size]
}

// The route, the map and the error tile of a generated trail.
pub fn files_of(trail: trails.Trail) -> List<File> {
  lines = trail.points.map(point => "{in_tile_widths(point.x)} {in_tile_widths(point.y)}\n")
  var files: List<File> = [file_of("route", lines.join("")), file_of("error.png", "error")]
  for tile in trail.tiles_that_matter() {
    path = "map/{tile_name(tile)}"
    if trail.usable.has(tile) {
      files.push(file_of(path, png))
    } else if absence_of(tile).contents is some(contents) {
      files.push(file_of(path, contents))
    }
  }

  files
}

pub fn arguments_for(trail: trails.Trail) -> Text {
  margin = in_tile_widths(trail.margin)
  "map route -z {trail.zoom} -m {margin} --max-overzoom {trail.max_overzoom} -e error.png"
}

// The cells of each stretch in a part's table.
pub fn table_under(heading: Str, report: Str) -> List<List<Text>> {
  rest = report.cut_text("\n{heading}\n").1 else panic("the report has no {heading}")
  rest.cut_text("\n\n").0.lines()[1..].map(line => line.words().map(cell => copy cell))
}
