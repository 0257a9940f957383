fn tile_at(zoom: Zoom, column: grid.Index, row: grid.Index) -> Tile { Tile { zoom, column, row } }

fn survey_of(wanted: [Tile], stored: [(Tile, Finding)], coarsest: Zoom = 0) -> Survey {
  folder = Map.of_pairs(stored)
  Survey.gather(wanted, coarsest, tiles => tiles.map(tile => folder.get(tile) else :missing))
}

test "a usable tile is sharp, and nothing else is looked up" {
  tile = tile_at(3, 5, 2)
  survey = survey_of([tile], [(tile, :usable)])
  expect survey.quality(tile) == :sharp
  expect survey.findings.size == 1
}

test "an absent tile is blurry by the finest usable tile over it, past any that are absent" {
  tile = tile_at(3, 5, 2)
  absent = each(Finding.all.filter(finding => finding != :usable))
  survey = survey_of(
    [tile],
    [
      (tile, absent),
      (tile_at(2, 2, 1), absent),
      (tile_at(1, 1, 0), :usable),
      (tile_at(0, 0, 0), :usable),
    ],
  )

  expect survey.quality(tile) == :blurry
  expect survey.shown_zoom(tile) == 1
}

test "a coarser tile elsewhere, or a finer one, leaves a tile blank" {
  tile = tile_at(3, 5, 2)
  other = each(tile_at(2, 3, 1), tile_at(2, 2, 0), tile_at(3, 4, 2), tile_at(4, 10, 4))
  expect survey_of([tile], [(other, :usable)]).quality(tile) == :blank
}

test "with no limit, the tile at zoom 0 covers everything" {
  tile = tile_at(30, grid.max_tiles_across - 1, 0)
  expect survey_of([tile], [(tile_at(0, 0, 0), :usable)]).shown_zoom(tile) == 0
}

test "an absent tile's cover is found at every zoom within the limit" {
  depth = each(1..=18)
  tile = tile_at(18, 136_613, 92_762)
  cover = tile_at(18 - depth, tile.column >> depth, tile.row >> depth)
  for coarsest in 0..=18 {
    expect survey_of([tile], [(cover, :usable)], coarsest).shown_zoom(tile)
      == if cover.zoom >= coarsest { some(cover.zoom) } else { none }
  }
}
