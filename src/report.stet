// Words the result of a check.
import unicode
import ./folder { Folder }
import ./grid { Tile }
import ./survey { Survey }

// One path on each line, for a program that downloads them.
pub fn fetch_list(absent: [Tile], folder: Folder) -> Text {
  absent.map(tile => "{folder.name_of(tile)}\n").join("")
}

// A table of the absent tiles, with what's wrong with each and what shows in its place.
pub fn absent_tiles(absent: [Tile], touched_count: Int, survey: Survey, folder: Folder) -> Text {
  heading = "Tiles to fetch: {absent.size} of {touched_count} checked\n"
  rows = absent.map(tile => {
    finding = survey.findings.get(tile) else panic("every touched tile was surveyed")
    effect = if survey.shown_zoom(tile) is some(zoom) {
      "blurry, from zoom {zoom}"
    } else {
      "blank"
    }

    cells: List<Text> = ["  {folder.name_of(tile)}", finding.text, effect]
    cells
  })

  heading + unicode.format_table(rows, [])
}
