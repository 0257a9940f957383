// What was found in a map folder, and how each tile will look because of it.
import ./grid { Block, Tile, Zoom }

// What's at a tile's place in the folder. All but the first count as absent.
pub table Finding | text: Str {
  usable          | "usable"
  missing         | "missing"
  empty           | "empty file"
  cut_short       | "cut short"
  damaged         | "damaged"
  not_a_picture   | "not a picture"
  broken_link     | "broken link"
  error_tile      | "error tile"
  not_a_file      | "not a file"
  unreadable      | "unreadable"
}

pub type Quality = sharp | blurry | blank

pub spec fn is_as_bad(quality: Quality, other: Quality) -> Bool {
  quality == other or quality == :blank or other == :sharp
}

pub type Survey {
  pub readonly findings: Map<Tile, Finding>,
  pub readonly coarsest: Zoom,  // the last zoom that counts as cover
  over_usable: Set<Tile>,       // the tiles that cover a finer, usable one
}
  // Until that zoom, the search for cover never stops at an absent tile.
  claim every tile, finding in @findings {
    if finding != :usable and tile.zoom > @coarsest { @findings.has(above(tile)) }
  }

  claim every tile: Tile {
    if tile.zoom > 0 and (@findings.get(tile) == some(:usable) or @over_usable.has(tile)) {
      @over_usable.has(above(tile))
    }
  }

// Looks up each wanted tile, then the parents of those that are absent, and so on as far as the
// zoom `coarsest`. The rest of the folder can't matter, and may hold millions of files. The wanted
// tiles are all at one zoom.
pub fn Survey.gather(
  wanted: [Tile],
  coarsest: Zoom,
  examine: fn([Tile]) -> List<Finding>,
) -> Survey {
  claim result.coarsest == coarsest
  claim every tile in wanted { result.findings.has(tile) }

  // A tile that's too coarse to count has no finding, so there's nothing to warn of.
  claim every tile, _ in result.findings { tile.zoom >= coarsest or wanted.has(tile) }

  // Each finding is what `examine` said of that very tile.
  claim every tile, finding in result.findings {
    any ask(asked, _) returned found { is_answer(asked, found, tile, finding) }
  }

  var findings = Map<Tile, Finding>(), tiles = copy wanted
  while not tiles.is_empty() {
    invariant every tile, finding in findings {
      if finding != :usable and tile.zoom > coarsest {
        findings.has(above(tile)) or tiles.has(above(tile))
      }
    }

    var parents = Set<Tile>()
    found = ask(tiles, examine)
    for at, tile in tiles {
      invariant every other in wanted { findings.has(other) or tiles.has(other) }
      invariant every earlier in tiles[..at] { findings.has(earlier) }
      invariant every other, finding in findings {
        if finding != :usable and other.zoom > coarsest {
          findings.has(above(other)) or tiles.has(above(other)) or parents.has(above(other))
        }
      }

      findings[tile] = found[at]
      if found[at] != :usable and tile.zoom > coarsest and tile.parent() is some(parent) {
        parents.add(parent)
      }
    }

    tiles = parents.keys()
  }

  Survey { over_usable: tiles_over_usable(findings), findings, coarsest }
}

fn tiles_over_usable(findings: Map<Tile, Finding>) -> Set<Tile> {
  claim every tile: Tile {
    if tile.zoom > 0 and (findings.get(tile) == some(:usable) or result.has(tile)) {
      result.has(above(tile))
    }
  }

  var over = Set<Tile>()
  for tile, finding in findings {
    invariant every each in over { each.zoom == 0 or over.has(above(each)) }
    invariant every each, found in findings {
      if found == :usable and each.zoom > 0 and not _rest.has(each) { over.has(above(each)) }
    }

    if finding == :usable { add_covers(edit over, tile) }
  }

  over
}

// Adds the tiles that cover this one, up to the first that's there already.
fn add_covers(edit tiles: Set<Tile>, tile: Tile) {
  claim tile.zoom == 0 or tiles.has(above(tile))
  claim every each in old tiles { tiles.has(each) }
  claim every each in tiles {
    (old tiles).has(each) or each.zoom == 0 or tiles.has(above(each))
  }

  decreases tile.zoom

  parent = tile.parent() else return
  if tiles.has(parent) { return }
  tiles.add(parent)
  add_covers(edit tiles, parent)
}

// A claim can't name a callback's calls, but it can name these.
fn ask(tiles: [Tile], examine: fn([Tile]) -> List<Finding>) -> List<Finding> { examine(tiles) }

spec fn is_answer(asked: [Tile], found: [Finding], tile: Tile, finding: Finding) -> Bool {
  any at in 0..min(asked.size, found.size) { asked[at] == tile and found[at] == finding }
}

pub fn Survey.is_usable(self, tile: Tile) -> Bool { @findings.get(tile) == some(:usable) }

pub fn Survey.absent_among(self, tiles: [Tile]) -> List<Tile> {
  claim every tile: Tile {
    result.has(tile) == (tiles.has(tile) and @findings.get(tile) != some(:usable))
  }

  tiles.filter(tile => not @is_usable(tile))
}

// Each tile splits into four at the next zoom. This is the one that a tile is a quarter of.
pub spec fn above(tile: Tile) -> Tile {
  Tile { zoom: max(tile.zoom - 1, 0), column: tile.column / 2, row: tile.row / 2 }
}

// A tile covers itself and what its parts cover.
pub spec fn covers(cover: Tile, tile: Tile) -> Bool {
  claim if result { cover.zoom <= tile.zoom }
  decreases tile.zoom

  if tile.zoom <= cover.zoom { return tile == cover }
  covers(cover, above(tile))
}

// Whether `cover` is the tile itself, or covers it and isn't too coarse to count.
pub spec fn Survey.can_show(self, cover: Tile, tile: Tile) -> Bool {
  cover == tile or (covers(cover, tile) and cover.zoom >= @coarsest)
}

// The zoom of the finest usable tile that can show this one, which may be the tile itself.
pub fn Survey.shown_zoom(self, tile: Tile) -> Zoom? {
  claim if result is some(zoom) {
    any cover: Tile {
      cover.zoom == zoom and @can_show(cover, tile) and @is_usable(cover)
    }
  }

  claim every cover: Tile {
    if @can_show(cover, tile) and @is_usable(cover) { result is some(zoom) and cover.zoom <= zoom }
  }

  // No finer cover was passed over for not having been looked up.
  claim every cover: Tile {
    if @findings.has(tile) and @can_show(cover, tile) and cover.zoom >= (result else 0) {
      @findings.has(cover)
    }
  }

  claim if result is some(zoom) { zoom <= tile.zoom }
  decreases tile.zoom

  if @is_usable(tile) { return tile.zoom }
  if tile.zoom <= @coarsest { return none }
  @shown_zoom(try tile.parent())
}

// The rule for sharp, blurry and blank, which `quality` works out.
pub spec fn Survey.looks(self, tile: Tile) -> Quality {
  if @findings.get(tile) == some(:usable) { return :sharp }
  is_covered = any cover: Tile {
    @can_show(cover, tile) and @findings.get(cover) == some(:usable)
  }

  if is_covered { :blurry } else { :blank }
}

pub fn Survey.quality(self, tile: Tile) -> Quality {
  claim result == @looks(tile)
  claim (result == :sharp) == (@findings.get(tile) == some(:usable))
  claim (result == :blank) == not any cover: Tile { @can_show(cover, tile) and @is_usable(cover) }

  // A tile is called blank only after every tile that can show it was looked up, and was absent.
  claim every cover: Tile {
    if @findings.has(tile) and result == :blank and @can_show(cover, tile) {
      @findings.get(cover) is some(finding) and finding != :usable
    }
  }

  zoom = @shown_zoom(tile) else return :blank
  if zoom == tile.zoom { :sharp } else { :blurry }
}

// Whether a few lookups show that all of a block's tiles have the same quality, as they do in a
// wide gap, far from any usable tile. That lets a long leg cross the gap a block at a time. It's
// true only if they do, but it may be false of a uniform block too, such as a large one of usable
// tiles.
pub fn Survey.is_plainly_uniform(self, block: Block) -> Bool {
  claim every tile: Tile {
    if result and block.has(tile) {
      @looks(tile) == @looks(block.first_tile()) and not @over_usable.has(tile)
    }
  }

  decreases block.zoom

  // A tile that isn't usable gets its look from its parent.
  (columns, rows) = (block.columns, block.rows)
  if columns.size() > 2 or rows.size() > 2 {
    return block.parents() is some(parents) and @is_plainly_uniform(parents)
  }

  first = block.first_tile()
  corners = [
    first,
    Tile { ..first, column: columns.last },
    Tile { ..first, row: rows.last },
    Tile { ..first, column: columns.last, row: rows.last },
  ]
  if corners.any(tile => @over_usable.has(tile)) { return false }

  quality = @quality(first)
  corners.all(tile => @quality(tile) == quality)
}
