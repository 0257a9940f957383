// A small world for generated tests, and slow, plain answers about it. Nothing here calls the
// program's geometry. The world is 8 tiles across, and is measured in tenths of a tile, so that
// routes often run along borders and through corners.
import ./grid { Point, Tile }
import ./route { Leg }

pub const zoom = 3
pub const tenth = 100_000_000

pub type Tenths = Int where 0 <= it <= 80
pub type Margin = Int where 0 <= it <= 25
pub data Spot { x: Tenths, y: Tenths }

pub fn leg(a: Spot, b: Spot) -> Leg {
  Leg {
    from: Point { x: a.x * tenth, y: a.y * tenth },
    to: Point { x: b.x * tenth, y: b.y * tenth },
  }
}

// Tries every tile in the world. A leg is near a square if it's near one of the square's corners,
// if one of its ends is in the square or near a side, or if it crosses a side.
pub fn touched_tiles(a: Spot, b: Spot, margin: Int) -> List<Tile> {
  var touched = List<Tile>()
  for column in 0..8 {
    for row in 0..8 {
      (x, y) = (column * 10, row * 10)
      corners =
        [(0, 0), (10, 0), (10, 10), (0, 10)].map(((dx, dy)) => Spot { x: x + dx, y: y + dy })
      is_inside = x <= a.x <= x + 10 and y <= a.y <= y + 10
      is_near_a_side = [0, 1, 2, 3].any(side => {
        (c, d) = (corners[side], corners[(side + 1) % 4])
        is_near(c, a, b, margin)
          or is_near(a, c, d, margin)
          or is_near(b, c, d, margin)
          or (turn(a, b, c) * turn(a, b, d) < 0 and turn(c, d, a) * turn(c, d, b) < 0)
      })

      if is_inside or is_near_a_side { touched.push(Tile { zoom, column, row }) }
    }
  }

  touched
}

// Whether p is within the margin of the segment from a to b.
fn is_near(p: Spot, a: Spot, b: Spot, margin: Int) -> Bool {
  along = (p.x - a.x) * (b.x - a.x) + (p.y - a.y) * (b.y - a.y)
  if along <= 0 { return distance_squared(p, a) <= margin * margin }
  if along >= distance_squared(a, b) { return distance_squared(p, b) <= margin * margin }
  turn(a, b, p).pow(2) <= margin * margin * distance_squared(a, b)
}

fn distance_squared(a: Spot, b: Spot) -> Int { (a.x - b.x).pow(2) + (a.y - b.y).pow(2) }

fn turn(a: Spot, b: Spot, p: Spot) -> Int { (b.x - a.x) * (p.y - a.y) - (b.y - a.y) * (p.x - a.x) }
