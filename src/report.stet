// Words the result of a check.
import unicode
import ./folder { Folder }
import ./grid { Coordinate, Point, Tile, Zoom }
import ./stretches { Stretch }
import ./survey { Survey }

// One path on each line, for a program that downloads them.
pub fn fetch_list(absent: [Tile], folder: Folder) -> Text {
  absent.map(tile => "{folder.name_of(tile)}\n").join("")
}

pub const all_sharp = "The whole route is sharp.\n"

// The verdict, and what it rests on.
pub fn summary(
  stretches: [Stretch],
  zoom: Zoom,
  margin: Coordinate,
  coarsest: Zoom,
  folder: Folder,
) -> Text {
  claim result.size >= all_sharp.size
  claim result.starts_with(all_sharp) == every stretch in stretches { stretch.quality == :sharp }

  blurry = stretches.count(stretch => stretch.quality == :blurry)
  blank = stretches.count(stretch => stretch.quality == :blank)
  var text = if blurry + blank == 0 {
    "{all_sharp}"
  } else {
    "Weak stretches: {blurry} blurry, {blank} blank.\n"
  }

  width = grid.TileWidths.units(margin).text().without_trailing_zeros()
  text.add("Checked at zoom {zoom} with a margin of {width}. Distances are in tiles.\n")
  if coarsest > 0 {
    text.add("Tiles coarser than zoom {coarsest} don't count as cover.\n")
  }

  if not folder.knows_error_tile() {
    text.add("No --error-tile was given, so copies of one would pass as usable.\n")
  }

  text
}

// A table of the whole route, in the order that it's walked.
pub fn stretch_table(stretches: [Stretch]) -> Text {
  var rows: List<List<Text>> = [["Stretch", "From", "To", "Starts at", "Ends at"]]
  for stretch in stretches {
    rows.push([
      stretch.quality.name,
      in_tiles(stretch.from.distance),
      in_tiles(stretch.to.distance),
      position(stretch.from.point),
      position(stretch.to.point),
    ])
  }

  unicode.format_table(rows, [:left, :right, :right])
}

type Thousandths = Decimal(3)

fn in_tiles(distance: Int) -> Text {
  rounded = Thousandths.from_decimal(grid.TileWidths.units(distance), :half_up)
    else panic("a number with fewer places fits")
  rounded.text()
}

fn position(point: Point) -> Text { "{in_tiles(point.x)},{in_tiles(point.y)}" }

// A table of the absent tiles, with what's wrong with each and what shows in its place.
pub fn absent_tiles(absent: [Tile], touched_count: Int, survey: Survey, folder: Folder) -> Text {
  heading = "Tiles to fetch: {absent.size} of {touched_count} checked\n"
  rows = absent.map(tile => {
    finding = survey.findings.get(tile) else panic("every touched tile was surveyed")
    effect = if survey.shown_zoom(tile) is some(zoom) {
      "blurry, from zoom {zoom}"
    } else {
      "blank"
    }

    cells: List<Text> = ["  {folder.name_of(tile)}", finding.text, effect]
    cells
  })

  heading + unicode.format_table(rows, [])
}
