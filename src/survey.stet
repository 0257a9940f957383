// What was found in a map folder, and how each tile will look because of it.
import ./grid { Tile, Zoom }

// What's at a tile's place in the folder. All but the first count as absent.
pub table Finding | text: Str {
  usable          | "usable"
  missing         | "missing"
  empty           | "empty file"
  broken_link     | "broken link"
  error_tile      | "error tile"
  not_a_file      | "not a file"
  unreadable      | "unreadable"
}

pub type Quality = sharp | blurry | blank

pub spec fn is_as_bad(quality: Quality, other: Quality) -> Bool {
  quality == other or quality == :blank or other == :sharp
}

pub data Survey { findings: Map<Tile, Finding> }

// Looks up each wanted tile, then the parents of those that are absent, and so on. The rest of the
// folder can't matter, and may hold millions of files. The wanted tiles are all at one zoom.
pub fn Survey.gather(wanted: [Tile], examine: fn([Tile]) -> List<Finding>) -> Survey {
  var findings = Map<Tile, Finding>(), tiles = copy wanted
  while not tiles.is_empty() {
    var parents = Set<Tile>()
    for at, finding in examine(tiles) {
      findings[tiles[at]] = finding
      if finding != :usable and tiles[at].parent() is some(parent) { parents.add(parent) }
    }

    tiles = parents.keys()
  }

  Survey { findings }
}

pub fn Survey.is_usable(self, tile: Tile) -> Bool { @findings.get(tile) == some(:usable) }

pub fn Survey.absent_among(self, tiles: [Tile]) -> List<Tile> {
  claim every tile: Tile {
    result.has(tile) == (tiles.has(tile) and @findings.get(tile) != some(:usable))
  }

  tiles.filter(tile => not @is_usable(tile))
}

// Each tile splits into four at the next zoom, so a tile covers itself and what its parts cover.
pub spec fn covers(cover: Tile, tile: Tile) -> Bool {
  claim if result { cover.zoom <= tile.zoom }
  decreases tile.zoom

  if tile.zoom <= cover.zoom { return tile == cover }
  covers(cover, Tile { zoom: tile.zoom - 1, column: tile.column / 2, row: tile.row / 2 })
}

// The zoom of the finest usable tile that covers this one, which may be the tile itself.
pub fn Survey.shown_zoom(self, tile: Tile) -> Zoom? {
  claim if result is some(zoom) {
    any cover: Tile {
      cover.zoom == zoom and covers(cover, tile) and @is_usable(cover)
    }
  }

  claim every cover: Tile {
    if covers(cover, tile) and @is_usable(cover) { result is some(zoom) and cover.zoom <= zoom }
  }

  claim if result is some(zoom) { zoom <= tile.zoom }
  decreases tile.zoom

  if @is_usable(tile) { return tile.zoom }
  @shown_zoom(try tile.parent())
}

pub fn Survey.quality(self, tile: Tile) -> Quality {
  claim (result == :sharp) == (@findings.get(tile) == some(:usable))
  claim (result == :blank) == not any cover: Tile { covers(cover, tile) and @is_usable(cover) }

  zoom = @shown_zoom(tile) else return :blank
  if zoom == tile.zoom { :sharp } else { :blurry }
}
