// The tile grid, and positions on it.
//
// Positions and distances are whole numbers of billionths of a tile, so that whether a margin
// touches a tile is decided exactly.

pub const tile_width = 1_000_000_000

// The width of the grid at this zoom is the largest that leaves room in an Int for a margin.
pub const max_zoom = 30
pub const max_tiles_across = 1 << max_zoom
pub const max_coordinate = max_tiles_across * tile_width

pub type Zoom = Int where 0 <= it <= max_zoom, "has to be from 0 to 30"
pub type Coordinate = Int where 0 <= it <= max_coordinate
pub type Index = Int where 0 <= it < max_tiles_across

// x grows with the column and y with the row, both from the grid's top left corner.
pub data Point { x: Coordinate, y: Coordinate }

// An upright rectangle, which includes its edges and corners.
pub data Area { left: Coordinate, top: Coordinate, right: Coordinate, bottom: Coordinate }
  where left <= right and top <= bottom

// The smallest area that holds both.
pub fn Area.join(self, other: Area) -> Area {
  Area {
    left: min(@left, other.left),
    top: min(@top, other.top),
    right: max(@right, other.right),
    bottom: max(@bottom, other.bottom),
  }
}

pub fn Area.longer_side(self) -> Int { max(@right - @left, @bottom - @top) }

pub data Tile { zoom: Zoom, column: Index, row: Index }

pub fn tiles_across(zoom: Zoom) -> Int { 1 << zoom }

pub fn Tile.area(self) -> Area {
  Area {
    left: @column * tile_width,
    top: @row * tile_width,
    right: (@column + 1) * tile_width,
    bottom: (@row + 1) * tile_width,
  }
}

// A distance as people write it. Its units are the billionths used everywhere else.
pub type TileWidths = Decimal(9)

// Reads a number of tile widths, such as 12.5. Digits past the ninth decimal place are dropped,
// since programs that convert a GPS track print more than that.
pub fn parse_coordinate(text: Str) -> Coordinate? {
  (whole, fraction) = try split_number(text)
  widths = try TileWidths.read("{whole}.{fraction.first_bytes(9)}")
  Coordinate.of(widths.units)
}

// Whether the text is digits with at most one point, however large the number is.
pub fn is_number(text: Str) -> Bool { split_number(text) is not none }

// The digits before and after the point.
pub fn split_number(text: Str) -> (Str, Str)? {
  (whole, after_point) = text.cut('.')
  fraction = after_point else ""
  if whole.is_empty() and fraction.is_empty() { return none }
  if not (is_digits(whole) and is_digits(fraction)) { return none }
  (whole, fraction)
}

fn is_digits(text: Str) -> Bool { text.bytes.all(byte => byte.is_digit()) }

// The tile at the next coarser zoom, which splits into this one and three others.
pub fn Tile.parent(self) -> Tile? {
  if @zoom == 0 { return none }
  Tile { zoom: @zoom - 1, column: @column / 2, row: @row / 2 }
}
