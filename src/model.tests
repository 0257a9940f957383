// A small world for generated tests, and slow, plain answers about it. Nothing here calls the
// program's geometry. The world is 8 tiles across, and is measured in tenths of a tile, so that
// routes often run along borders and through corners.
import ./grid { Point, Tile }
import ./route { Leg }
import ./survey { Quality }

pub const zoom = 3
pub const tenth = 100_000_000

pub type Tenths = Int where 0 <= it <= 80
pub type Margin = Int where 0 <= it <= 25
pub data Spot { x: Tenths, y: Tenths }

pub fn leg(a: Spot, b: Spot) -> Leg {
  Leg {
    from: Point { x: a.x * tenth, y: a.y * tenth },
    to: Point { x: b.x * tenth, y: b.y * tenth },
  }
}

// Tries every tile in the world. A leg is near a square if it's near one of the square's corners,
// if one of its ends is in the square or near a side, or if it crosses a side.
pub fn touched_tiles(a: Spot, b: Spot, margin: Int) -> List<Tile> {
  var touched = List<Tile>()
  for column in 0..8 {
    for row in 0..8 {
      (x, y) = (column * 10, row * 10)
      corners =
        [(0, 0), (10, 0), (10, 10), (0, 10)].map(((dx, dy)) => Spot { x: x + dx, y: y + dy })
      is_inside = x <= a.x <= x + 10 and y <= a.y <= y + 10
      is_near_a_side = [0, 1, 2, 3].any(side => {
        (c, d) = (corners[side], corners[(side + 1) % 4])
        is_near(c, a, b, margin)
          or is_near(a, c, d, margin)
          or is_near(b, c, d, margin)
          or (turn(a, b, c) * turn(a, b, d) < 0 and turn(c, d, a) * turn(c, d, b) < 0)
      })

      if is_inside or is_near_a_side { touched.push(Tile { zoom, column, row }) }
    }
  }

  touched
}

// Whether p is within the margin of the segment from a to b.
fn is_near(p: Spot, a: Spot, b: Spot, margin: Int) -> Bool {
  along = (p.x - a.x) * (b.x - a.x) + (p.y - a.y) * (b.y - a.y)
  if along <= 0 { return distance_squared(p, a) <= margin * margin }
  if along >= distance_squared(a, b) { return distance_squared(p, b) <= margin * margin }
  turn(a, b, p).pow(2) <= margin * margin * distance_squared(a, b)
}

fn distance_squared(a: Spot, b: Spot) -> Int { (a.x - b.x).pow(2) + (a.y - b.y).pow(2) }

fn turn(a: Spot, b: Spot, p: Spot) -> Int { (b.x - a.x) * (p.y - a.y) - (b.y - a.y) * (p.x - a.x) }

// A map has every tile at zoom 3 but those that are absent, and at zoom 2 only what covers a cell.
pub type Cell = Int where 0 <= it < 8
pub data Gaps { absent: List<(Cell, Cell)>, covered: List<(Cell, Cell)> }

pub fn Gaps.has(self, tile: Tile) -> Bool {
  match tile.zoom {
    3 => not @absent.any(((x, y)) => x == tile.column and y == tile.row)
    2 => @covered.any(((x, y)) => x / 2 == tile.column and y / 2 == tile.row)
    else => false
  }
}

pub fn Gaps.worst_of(self, tiles: [Tile]) -> Quality {
  absent = tiles.filter(tile => not @has(tile))
  if absent.is_empty() { return :sharp }
  is_covered =
    absent.all(tile => @has(Tile { zoom: 2, column: tile.column / 2, row: tile.row / 2 }))
  if is_covered { :blurry } else { :blank }
}

// The tiles within the margin of the point that is `step` out of `steps` from a to b.
pub fn tiles_near(a: Spot, b: Spot, step: Int, steps: Int, margin: Int) -> List<Tile> {
  (x, y) = (a.x * steps + (b.x - a.x) * step, a.y * steps + (b.y - a.y) * step)
  width = 10 * steps
  var near = List<Tile>()
  for column in 0..8 {
    for row in 0..8 {
      dx = max(0, max(column * width - x, x - (column + 1) * width))
      dy = max(0, max(row * width - y, y - (row + 1) * width))
      if dx * dx + dy * dy <= (margin * steps).pow(2) { near.push(Tile { zoom, column, row }) }
    }
  }

  near
}
