// The tile grid, and positions on it.
//
// Positions and distances are whole numbers of billionths of a tile, so that whether a margin
// touches a tile is decided exactly.

pub const tile_width = 1_000_000_000

// The width of the grid at this zoom is the largest that leaves room in an Int for a margin.
pub const max_zoom = 30
pub const max_tiles_across = 1 << max_zoom
pub const max_coordinate = max_tiles_across * tile_width

pub type Zoom = Int where 0 <= it <= max_zoom, "has to be from 0 to 30"
pub type Coordinate = Int where 0 <= it <= max_coordinate
pub type Index = Int where 0 <= it < max_tiles_across

// x grows with the column and y with the row, both from the grid's top left corner.
pub data Point { x: Coordinate, y: Coordinate }

// An upright rectangle, which includes its edges and corners.
pub data Area { left: Coordinate, top: Coordinate, right: Coordinate, bottom: Coordinate }
  where left <= right and top <= bottom

// The smallest area that holds both.
pub fn Area.join(self, other: Area) -> Area {
  Area {
    left: min(@left, other.left),
    top: min(@top, other.top),
    right: max(@right, other.right),
    bottom: max(@bottom, other.bottom),
  }
}

pub fn Area.longer_side(self) -> Int { max(@right - @left, @bottom - @top) }

pub data Tile { zoom: Zoom, column: Index, row: Index }

pub fn tiles_across(zoom: Zoom) -> Int { 1 << zoom }

pub fn Tile.area(self) -> Area { @block().area() }

// The tile at the next coarser zoom, which splits into this one and three others.
pub fn Tile.parent(self) -> Tile? {
  if @zoom == 0 { return none }
  Tile { zoom: @zoom - 1, column: @column / 2, row: @row / 2 }
}

// Columns or rows that are next to each other.
pub data Run { first: Index, last: Index } where first <= last

pub fn Run.size(self) -> Int { @last - @first + 1 }

fn Run.halves(self) -> (Run, Run) {
  require @first < @last

  middle = (@first + @last) / 2
  (Run { first: @first, last: middle }, Run { first: middle + 1, last: @last })
}

// A rectangle of tiles.
pub data Block { zoom: Zoom, columns: Run, rows: Run }

pub fn Tile.block(self) -> Block {
  Block {
    zoom: @zoom,
    columns: Run { first: @column, last: @column },
    rows: Run { first: @row, last: @row },
  }
}

pub spec fn Block.has(self, tile: Tile) -> Bool {
  tile.zoom == @zoom
    and @columns.first <= tile.column <= @columns.last
    and @rows.first <= tile.row <= @rows.last
}

pub fn Block.is_one_tile(self) -> Bool { @columns.size() == 1 and @rows.size() == 1 }

pub fn Block.first_tile(self) -> Tile {
  Tile { zoom: @zoom, column: @columns.first, row: @rows.first }
}

pub fn Block.only_tile(self) -> Tile {
  proved require @is_one_tile()

  @first_tile()
}

pub fn Block.area(self) -> Area {
  Area {
    left: @columns.first * tile_width,
    top: @rows.first * tile_width,
    right: (@columns.last + 1) * tile_width,
    bottom: (@rows.last + 1) * tile_width,
  }
}

// Cuts the block across its longer side.
pub fn Block.halves(self) -> (Block, Block) {
  require not @is_one_tile()

  if @columns.size() > @rows.size() {
    (west, east) = @columns.halves()
    (Block { ..self, columns: west }, Block { ..self, columns: east })
  } else {
    (north, south) = @rows.halves()
    (Block { ..self, rows: north }, Block { ..self, rows: south })
  }
}

// The parents of the block's tiles.
pub fn Block.parents(self) -> Block? {
  if @zoom == 0 { return none }
  Block {
    zoom: @zoom - 1,
    columns: Run { first: @columns.first / 2, last: @columns.last / 2 },
    rows: Run { first: @rows.first / 2, last: @rows.last / 2 },
  }
}
