// Words the result of a check.
import unicode
import ./earth
import ./fold { Row }
import ./folder { Folder }
import ./grid { Point, Tile, Zoom }
import ./inspection { Inspection, Request, Tables }
import ./margin { Margin }
import ./numbers
import ./route { Kind, Part }
import ./stretches { is_all_sharp }
import ./survey { Quality }

// One path on each line, for a program that downloads them.
pub fn fetch_list(absent: [Tile], folder: Folder) -> Text {
  absent.map(tile => "{folder.name_of(tile)}\n").join("")
}

pub const all_sharp = "The whole route is sharp.\n"

// The summary, a table for each part of the route, and the tiles to fetch.
pub fn in_full(request: Request, inspection: Inspection, tables: Tables, folder: Folder) -> Text {
  claim result.starts_with(all_sharp) == every rows in tables.rows_by_part() { is_all_sharp(rows) }

  sections = [
    summary(request, tables, folder),
    match request.route.kind {
      :grid => grid_tables(tables)
      :gpx(_) => gpx_tables(tables, request.route.parts, request.zoom)
    },
    absent_tiles(inspection, folder),
  ]
  sections.join("\n")
}

// The verdict on the rows of all tables, and what it rests on.
fn summary(request: Request, tables: Tables, folder: Folder) -> Text {
  claim result.size >= all_sharp.size
  claim result.starts_with(all_sharp) == every rows in tables.rows_by_part() { is_all_sharp(rows) }

  var text = verdict(tables.rows_by_part())
  width = margin_text(request.margin, request.route.kind)
  unit = match request.route.kind {
    :grid => "tiles"
    :gpx(_) => "km"
  }

  text.add("Checked at zoom {request.zoom} with a margin of {width}. Distances are in {unit}.\n")
  if tables.saved_rows() is some(count) { text.add("Folding saved {count} rows.\n") }
  if request.coarsest > 0 {
    text.add("Tiles coarser than zoom {request.coarsest} don't count as cover.\n")
  }

  if not folder.knows_error_tile() {
    text.add("No --error-tile was given, so copies of one would pass as usable.\n")
  }

  text
}

fn verdict(rows_by_part: [List<Row>]) -> Text {
  claim result.size >= all_sharp.size
  claim result.starts_with(all_sharp) == every rows in rows_by_part { is_all_sharp(rows) }

  blurry = count_of(:blurry, rows_by_part)
  blank = count_of(:blank, rows_by_part)
  if blurry + blank == 0 { return all_sharp }
  "Weak stretches: {blurry} blurry, {blank} blank.\n"
}

fn count_of(quality: Quality, rows_by_part: [List<Row>]) -> Int {
  claim result >= 0
  claim (result == 0) == every rows in rows_by_part {
    every row in rows { row.quality != quality }
  }

  rows_by_part.sum(rows => rows.count(row => row.quality == quality))
}

fn margin_text(margin: Margin, kind: Kind) -> Text {
  match margin {
    :metres(metres) => "{metres.without_exponent()} m"
    :tiles(width) => {
      number = numbers.TileWidths.units(width).text().without_trailing_zeros()
      match kind {
        :grid => "{number}"
        :gpx(_) => "{number} tiles"
      }
    }
  }
}

// A route in grid coordinates has only one part, so its table needs no heading.
fn grid_tables(tables: Tables) -> Text {
  tables.rows_by_part()
    .map(rows => table_of(rows, at => in_tiles(at), point => position(point)))
    .join("")
}

fn table_of(rows: [Row], distance: fn(Int) -> Text, place: fn(Point) -> Text) -> Text {
  var cells: List<List<Text>> = [["Stretch", "From", "To", "Starts at", "Ends at"]]
  for row in rows {
    cells.push([
      row.quality.name,
      distance(row.from.distance),
      distance(row.to.distance),
      place(row.from.point),
      place(row.to.point),
    ])
  }

  unicode.format_table(cells, [:left, :right, :right])
}

// A table of rows for each part of a GPX file, and then the totals of their unfolded stretches.
fn gpx_tables(tables: Tables, parts: [Part], zoom: Zoom) -> Text {
  var text = "", total = 0.0, blurry = 0.0, blank = 0.0
  for index, part in parts {
    odometer = earth.Odometer.along(part.legs, zoom)
    text.add(part_heading(index + 1, part.name))
    rows = tables.rows_by_part()[index]
    text.add(table_of(rows, at => in_km(odometer.metres_at(at)), point => in_degrees(point, zoom)))
    text.add("\n")

    for stretch in tables.stretches_by_part[index] {
      metres = odometer.metres_at(stretch.to.distance) - odometer.metres_at(stretch.from.distance)
      total += metres
      if stretch.quality == :blurry { blurry += metres }
      if stretch.quality == :blank { blank += metres }
    }
  }

  text + "In all: {in_km(total)} km, {in_km(blurry)} blurry, {in_km(blank)} blank.\n"
}

// As a table's cell, someone else's name can't control the terminal.
fn part_heading(number: Int, name: Str) -> Text {
  heading = if name.is_empty() { "Part {number}" } else { "Part {number}: {name}" }
  unicode.format_table([[heading]], [])
}

fn in_km(metres: F64) -> Text { rounded(metres / 1000.0, 3) }

fn in_degrees(point: Point, zoom: Zoom) -> Text {
  (latitude, longitude) = earth.degrees_of(point, zoom)
  "{rounded(latitude, 5)},{rounded(longitude, 5)}"
}

// `to_fixed` alone would print -0.000 for a tiny negative number.
fn rounded(number: F64, places: Int) -> Text { number.round_to(places).to_fixed(places) }

type Thousandths = Decimal(3)

fn in_tiles(distance: Int) -> Text {
  widths = Thousandths.from_decimal(numbers.TileWidths.units(distance), :half_up)
    else panic("a number with fewer places fits")
  widths.text()
}

fn position(point: Point) -> Text { "{in_tiles(point.x)},{in_tiles(point.y)}" }

// A table of the absent tiles, with what's wrong with each and what shows in its place.
fn absent_tiles(inspection: Inspection, folder: Folder) -> Text {
  Inspection { survey, touched_count, absent } = inspection
  heading = "Tiles to fetch: {absent.size} of {touched_count} checked\n"
  lines = absent.map(tile => {
    finding = survey.findings.get(tile) else panic("every touched tile was surveyed")
    effect = if survey.shown_zoom(tile) is some(zoom) {
      "blurry, from zoom {zoom}"
    } else {
      "blank"
    }

    cells: List<Text> = ["  {folder.name_of(tile)}", finding.text, effect]
    cells
  })

  heading + unicode.format_table(lines, [])
}
