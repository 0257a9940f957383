fn tile_at(zoom: Zoom, column: grid.Index, row: grid.Index) -> Tile { Tile { zoom, column, row } }

// Surveys a stand-in for a folder, in which each tile that isn't usable is absent for one reason.
pub fn survey_of(
  wanted: [Tile],
  is_usable: fn(Tile) -> Bool,
  coarsest: Zoom = 0,
  absent: Finding = :missing,
) -> Survey {
  Survey.gather(wanted, coarsest, tiles => {
    tiles.map(tile => if is_usable(tile) { :usable } else { absent })
  })
}

test "a usable tile is sharp, and nothing else is looked up" {
  tile = tile_at(3, 5, 2)
  survey = survey_of([tile], stored => stored == tile)
  expect survey.quality(tile) == :sharp
  expect survey.findings.size == 1
}

test "an absent tile is blurry by the finest usable tile over it, past any that are absent" {
  tile = tile_at(3, 5, 2)
  absent = each(Finding.all.filter(finding => finding != :usable))
  usable = [tile_at(1, 1, 0), tile_at(0, 0, 0)]
  survey = survey_of([tile], stored => usable.has(stored), absent: absent)
  expect survey.quality(tile) == :blurry
  expect survey.shown_zoom(tile) == 1
}

test "a coarser tile elsewhere, or a finer one, leaves a tile blank" {
  tile = tile_at(3, 5, 2)
  other = each(tile_at(2, 3, 1), tile_at(2, 2, 0), tile_at(3, 4, 2), tile_at(4, 10, 4))
  expect survey_of([tile], stored => stored == other).quality(tile) == :blank
}

test "with no limit, the tile at zoom 0 covers everything" {
  tile = tile_at(30, grid.max_tiles_across - 1, 0)
  expect survey_of([tile], stored => stored == tile_at(0, 0, 0)).shown_zoom(tile) == 0
}

test "an absent tile's cover is found at every zoom within the limit" {
  depth = each(1..=18)
  tile = tile_at(18, 136_613, 92_762)
  cover = tile_at(18 - depth, tile.column >> depth, tile.row >> depth)
  for coarsest in 0..=18 {
    expect survey_of([tile], stored => stored == cover, coarsest).shown_zoom(tile)
      == if cover.zoom >= coarsest { some(cover.zoom) } else { none }
  }
}
