// What was found in a map folder, and how each tile will look because of it.
import ./grid { Tile, Zoom }

// What's at a tile's place in the folder. All but the first count as absent.
pub table Finding | text: Str {
  usable          | "usable"
  missing         | "missing"
  empty           | "empty file"
  broken_link     | "broken link"
  error_tile      | "error tile"
  not_a_file      | "not a file"
  unreadable      | "unreadable"
}

pub type Quality = sharp | blurry | blank

pub data Survey { findings: Map<Tile, Finding> }

// Looks up each wanted tile, then the parents of those that are absent, and so on. The rest of the
// folder can't matter, and may hold millions of files. The wanted tiles are all at one zoom.
pub fn Survey.gather(wanted: [Tile], examine: fn([Tile]) -> List<Finding>) -> Survey {
  var findings = Map<Tile, Finding>(), tiles = copy wanted
  while not tiles.is_empty() {
    var parents = Set<Tile>()
    for at, finding in examine(tiles) {
      findings[tiles[at]] = finding
      if finding != :usable and tiles[at].parent() is some(parent) { parents.add(parent) }
    }

    tiles = parents.keys()
  }

  Survey { findings }
}

pub fn Survey.is_usable(self, tile: Tile) -> Bool { @findings.get(tile) == some(:usable) }

// The zoom of the finest usable tile that covers this one, which may be the tile itself.
pub fn Survey.shown_zoom(self, tile: Tile) -> Zoom? {
  var cover = tile
  while not @is_usable(cover) { cover = try cover.parent() }
  cover.zoom
}

pub fn Survey.quality(self, tile: Tile) -> Quality {
  zoom = @shown_zoom(tile) else return :blank
  if zoom == tile.zoom { :sharp } else { :blurry }
}
