import ./grid { Index }
import ./model { Margin, Spot }
import ./numbers
import ./trails

// The column and row of each tile that is touched. A semicolon separates the route's points.
fn touched(points: Str, margin: Str, zoom: Zoom = 3) -> List<(Int, Int)> {
  legs = route.parse(points.replace(";", "\n"), zoom)
  width = numbers.parse_coordinate(margin) else panic("the test's margin is a number")
  route_tiles(legs, width, zoom).map(tile => (tile.column, tile.row))
}

test "a route with no margin touches the tiles that it crosses" {
  expect touched("0.5 0.5; 2.5 0.5; 2.5 1.5", "0") == [(0, 0), (1, 0), (2, 0), (2, 1)]
}

test "a route along a border touches both sides" {
  expect touched("1 0.2; 1 0.8", "0") == [(0, 0), (1, 0)]
}

test "a route through a corner touches all four tiles" {
  expect touched("0.5 0.5; 1.5 1.5", "0") == [(0, 0), (0, 1), (1, 0), (1, 1)]
  expect touched("0.5 0.5; 1.5 1.500000001", "0") == [(0, 0), (0, 1), (1, 1)]
}

test "the margin is round at an end" {
  expect touched("0.7 0.6", "0.5").has((1, 1))
  expect not touched("0.7 0.6", "0.499999999").has((1, 1))
}

test "a corner that the margin's side only just reaches is touched, even far out on the grid" {
  // The corner 1000000004, 1000000003 is exactly 0.5 from the middle of this leg.
  leg = "1000000000.3 1000000006.4; 1000000008.3 1000000000.4"
  expect touched(leg, "0.5", zoom: 30).has((1_000_000_003, 1_000_000_002))
  expect not touched(leg, "0.499999999", zoom: 30).has((1_000_000_003, 1_000_000_002))
}

test "the margin stops at the grid's edges" {
  expect touched("0 0", "0.5") == [(0, 0)]
  expect touched("8 8", "0.5") == [(7, 7)]
  expect touched("0 0; 2 2", "1073741824", zoom: 1) == [(0, 0), (0, 1), (1, 0), (1, 1)]
}

test "a long diagonal leg doesn't try the whole rectangle around it" {
  expect touched("0.5 0.5; 20000.5 20000.5", "0", zoom: 20).size == 60_001
}

test "any leg touches an area that holds one of its ends, without overflow" (
  leg: Leg,
  margin: Coordinate,
  corner: Point,
) {
  end = each(leg.from, leg.to)
  (left, right) = (min(end.x, corner.x), max(end.x, corner.x))
  (top, bottom) = (min(end.y, corner.y), max(end.y, corner.y))
  expect touches(leg, margin, Area { left, top, right, bottom })
}

test "a leg touches the same tiles as in the model" (a: Spot, b: Spot, margin: Margin) {
  blocks = leg_blocks(model.leg(a, b), margin * model.tenth, model.zoom, _ => false)
  tiles = blocks.map(block => block.only_tile())
  expect tiles.sorted_by(tile => (tile.column, tile.row)) == model.touched_tiles(a, b, margin)
}

test "a route at a real zoom touches the same tiles as in the model" (seed: u64) {
  trail = trails.from_seed(seed)
  expect route_tiles(trail.legs(), trail.margin, trail.zoom) == trail.touched_tiles()
}

// Where the first step on a tile starts and the last one ends, in tile widths along a leg. A step
// that only starts or ends on the tile counts.
fn contact_of(points: Str, margin: Str, column: Index, row: Index) -> (F64, F64) {
  leg = route.parse(points.replace(";", "\n"), 3)[0]
  width = numbers.parse_coordinate(margin) else panic("the test's margin is a number")
  (first, last) = contact(leg, width, Tile { zoom: 3, column, row }.block())
  (F64(first) / 1e9, F64(last + 1) / 1e9)
}

test "contact with a tile lasts from a margin before it to a margin after it" {
  expect contact_of("0.5 0.5; 5.5 0.5", "0.25", 2, 0) == (1.249999999, 2.750000001)
  expect contact_of("5.5 0.5; 0.5 0.5", "0.25", 2, 0) == (2.249999999, 3.750000001)
}

test "contact with a tile to one side is shorter, since the margin is round" {
  expect contact_of("0 0.7; 5 0.7", "0.5", 2, 1) == (1.599999999, 3.400000001)
}

test "contact is cut off at the ends of the leg" {
  expect contact_of("0.2 0.5; 0.7 0.5", "0", 0, 0) == (0.0, 0.5)
  expect contact_of("0.2 0.5", "0", 0, 0) == (0.0, 0.000000001)
}

test "a clipped corner makes contact in the two steps that meet there" {
  expect contact_of("0.6 0.7; 1.4 1.3", "0", 1, 0) == (0.499999999, 0.500000001)
}

test "a corner that's clipped in the middle of a step makes contact in that step" {
  expect contact_of("0.5 0.5; 2 2", "0", 1, 0) == (0.707106781, 0.707106782)
}

test "a leg that barely drifts off a border leaves the tile where it crosses" {
  expect contact_of("0.5 1.000000001; 5.5 0.999999999", "0", 3, 1) == (2.499999999, 2.500000001)
}

test "any leg is in contact with the tile that it starts on, without overflow" (
  leg: Leg,
  margin: Coordinate,
) {
  (column, row) = (max(leg.from.x - 1, 0) / tile_width, max(leg.from.y - 1, 0) / tile_width)
  expect contact(leg, margin, Tile { zoom: 30, column, row }.block()).0 == 0
}

test "contact is exact on the longest leg, with the widest margin" {
  leg = Leg { from: Point { x: max_coordinate, y: max_coordinate }, to: Point { x: 0, y: 0 } }
  (first, last) = contact(leg, max_coordinate, Tile { zoom: 30, column: 0, row: 0 }.block())
  trail = trails.Trail {
    zoom: 0,
    margin: max_coordinate,
    max_overzoom: 0,
    points: [],
    usable: Set(),
  }

  expect trail.touched_on(leg, first - 1, leg.length()).is_empty()
  expect not trail.touched_on(leg, first, leg.length()).is_empty()
  expect last == leg.length() - 1
}
