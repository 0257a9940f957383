// Routes and maps like real ones, for generated tests, and slow, plain answers about them. Unlike
// the small world in model.tests, these are at deep zooms, use all nine decimal places, have legs
// far shorter than a tile, and are covered from any zoom. Nothing here calls the program's
// geometry.
import big { Integer }
import random { Rng }
import ./grid { Point, Tile, Zoom }
import ./route { Leg }
import ./survey { Quality, Survey, survey_of }

const width = 1_000_000_000

pub data Trail {
  zoom: Zoom,
  margin: Int,
  max_overzoom: Int,
  points: List<Point>,
  usable: Set<Tile>,
}

// A walk around one corner of a tile, on a map with gaps.
pub fn from_seed(seed: u64) -> Trail {
  var rng = random.new(seed)
  zoom = if rng.chance(0.8) { rng.between(14, 18) } else { rng.between(1, 30) }
  margin = [0, width / 2, rng.below(1000), rng.below(width), rng.below(width)][rng.below(5)]

  // The corner is also one at a coarser zoom, so the tiles around it don't all share their cover.
  depth = rng.between(1, zoom)
  var x = (rng.between(0, 1 << (zoom - depth)) << depth) * width
  var y = (rng.between(0, 1 << (zoom - depth)) << depth) * width
  var points = List<Point>()
  for _ in 0..rng.between(2, 8) {
    stride = 10.pow([1, 4, 6, 7, 8, 8, 9][rng.below(7)]) * rng.between(1, 3)
    x = wander(edit rng, x, stride, margin).clamp(0, width << zoom)
    y = wander(edit rng, y, stride, margin).clamp(0, width << zoom)
    points.push(Point { x, y })
  }

  // The limit on cover is often just enough for the zoom that has most of it, or just too little.
  max_overzoom = [0, 4, 30, depth, depth - 1, rng.between(0, 30)][rng.below(6)]
  var trail = Trail { zoom, margin, max_overzoom, points, usable: Set() }
  var chances = List.filled(zoom + 1, 0.02)
  chances[1] = 0.2
  chances[depth] = 0.5
  chances[0] = [0.4, 0.7, 0.95][rng.below(3)]
  for tile in trail.tiles_that_matter() {
    if rng.chance(chances[zoom - tile.zoom]) { trail.usable.add(tile) }
  }

  trail
}

// Often stops within a few billionths of where the margin meets a border.
fn wander(edit rng: Rng, from: Int, stride: Int, margin: Int) -> Int {
  to = from + rng.between(-stride, stride)
  if rng.chance(0.7) { return to }

  side = if rng.chance(0.5) { margin } else { -margin }
  (to + side + width / 2).floor_div(width) * width - side + rng.between(-2, 2)
}

pub fn Trail.legs(self) -> List<Leg> {
  List.filled_by(@points.size - 1, at => Leg { from: @points[at], to: @points[at + 1] })
}

// The tiles in a rectangle that holds the points' margins with room to spare, by column and row.
fn Trail.tiles_around(self, points: [Point]) -> List<Tile> {
  var tiles = List<Tile>()
  for column in @lines_around(points.map(point => point.x)) {
    for row in @lines_around(points.map(point => point.y)) {
      tiles.push(Tile { zoom: @zoom, column, row })
    }
  }

  tiles
}

fn Trail.lines_around(self, coordinates: [Int]) -> List<Int> {
  sorted = coordinates.sorted()
  first = max((sorted[0] - @margin) / width - 1, 0)
  last = min((sorted[sorted.size - 1] + @margin) / width + 1, (1 << @zoom) - 1)
  List.filled_by(last - first + 1, at => first + at)
}

// The tiles around the route, and all that cover them.
pub fn Trail.tiles_that_matter(self) -> List<Tile> {
  Set.of(@tiles_around(@points).flat_map(tile => covers_of(tile))).keys()
}

// From the tile itself to the one at zoom 0.
fn covers_of(tile: Tile) -> List<Tile> {
  List.filled_by(tile.zoom + 1, depth => Tile {
    zoom: tile.zoom - depth,
    column: tile.column >> depth,
    row: tile.row >> depth,
  })
}

pub fn Trail.shown_zoom(self, tile: Tile) -> Zoom? {
  covers_of(tile)
    .first_where(cover => @usable.has(cover) and cover.zoom >= @zoom - @max_overzoom)?.zoom
}

// Not part of the model: this gives the map to the program's own survey.
pub fn Trail.survey(self) -> Survey {
  survey_of(@tiles_around(@points), tile => @usable.has(tile), max(@zoom - @max_overzoom, 0))
}

pub fn Trail.worst_of(self, tiles: [Tile]) -> Quality {
  if tiles.all(tile => @usable.has(tile)) { return :sharp }
  if tiles.all(tile => @shown_zoom(tile) is not none) { :blurry } else { :blank }
}

pub fn Trail.touched_tiles(self) -> List<Tile> {
  touched = @legs().flat_map(leg => @touched_on(leg, 0, 1))
  @tiles_around(@points).filter(tile => touched.has(tile))
}

// The tiles that the margin touches on one of a leg's equal parts, counted from 0.
pub fn Trail.touched_on(self, leg: Leg, part: Int, parts: Int) -> List<Tile> {
  // Everything is enlarged `parts` times, so that the part's ends are whole numbers.
  from = vector(leg.from.x, leg.from.y)
  heading = vector(leg.to.x, leg.to.y).minus(from)
  a = from.times(parts).minus(heading.times(-part))
  b = from.times(parts).minus(heading.times(-part - 1))
  margin = Integer.from_int(@margin).mul_int(parts)

  @tiles_around([leg.from, leg.to]).filter(tile => {
    corners = [(0, 0), (1, 0), (1, 1), (0, 1)].map(
      ((x, y)) => vector((tile.column + x) * width, (tile.row + y) * width).times(parts)
    )
    is_near_square(a, b, corners, margin)
  })
}

// A segment is near a square if it starts inside it, if it's near one of the corners, if one of its
// ends is near a side, or if it crosses a side.
fn is_near_square(a: Vector, b: Vector, corners: [Vector], margin: Integer) -> Bool {
  is_inside = [0, 1, 2, 3].all(side => turn(corners[side], corners[(side + 1) % 4], a).sign() >= 0)
  is_inside or [0, 1, 2, 3].any(side => {
    (c, d) = (corners[side], corners[(side + 1) % 4])
    is_near(c, a, b, margin)
      or is_near(a, c, d, margin)
      or is_near(b, c, d, margin)
      or (divides(a, b, c, d) and divides(c, d, a, b))
  })
}

// Whether p is within the margin of the segment from a to b.
fn is_near(p: Vector, a: Vector, b: Vector, margin: Integer) -> Bool {
  limit = margin.pow(2)
  along = p.minus(a).dot(b.minus(a))
  if along.sign() <= 0 { return distance_squared(p, a).compare(limit) <= 0 }
  if along.compare(distance_squared(a, b)) >= 0 {
    return distance_squared(p, b).compare(limit) <= 0
  }

  turn(a, b, p).pow(2).compare(limit.mul(distance_squared(a, b))) <= 0
}

// Whether the line through a and b has p on one side and q on the other.
fn divides(a: Vector, b: Vector, p: Vector, q: Vector) -> Bool {
  turn(a, b, p).sign() * turn(a, b, q).sign() < 0
}

fn turn(a: Vector, b: Vector, p: Vector) -> Integer {
  (u, v) = (b.minus(a), p.minus(a))
  u.x.mul(v.y).sub(u.y.mul(v.x))
}

fn distance_squared(a: Vector, b: Vector) -> Integer { a.minus(b).dot(a.minus(b)) }

data Vector { x: Integer, y: Integer }

fn vector(x: Int, y: Int) -> Vector { Vector { x: Integer.from_int(x), y: Integer.from_int(y) } }

fn Vector.minus(self, other: Vector) -> Vector { Vector { x: @x.sub(other.x), y: @y.sub(other.y) } }

fn Vector.times(self, n: Int) -> Vector { Vector { x: @x.mul_int(n), y: @y.mul_int(n) } }

fn Vector.dot(self, other: Vector) -> Integer { @x.mul(other.x).add(@y.mul(other.y)) }
