// A route, and the file that it's read from.
import ./earth { Latitude }
import ./grid { Area, Point, Zoom }
import ./numbers

// A straight part of a route.
pub data Leg { from: Point, to: Point }

// The smallest area that holds the leg.
pub fn Leg.bounds(self) -> Area {
  Area {
    left: min(@from.x, @to.x),
    top: min(@from.y, @to.y),
    right: max(@from.x, @to.x),
    bottom: max(@from.y, @to.y),
  }
}

// Whether there's a leg, and each starts where the one before it ends.
pub spec fn is_route(legs: [Leg]) -> Bool {
  legs.size > 0 and every i in 1..legs.size { legs[i].from == legs[i - 1].to }
}

// Nothing joins one part of a route to the next. The name may be empty.
pub data Part { name: Text, legs: List<Leg> }

// How a route was written, which sets the units of its options and its report. Only GPX tells where
// on the earth a route is, so only there can a length be in metres.
pub type Kind = grid | gpx(farthest_latitude: Latitude)

// A route in grid coordinates has one part.
pub data Route { kind: Kind, parts: List<Part> }

pub fn all_legs(parts: [Part]) -> List<Leg> {
  claim every part in parts {
    every leg in part.legs { result.has(leg) }
  }

  claim every leg in result {
    any part in parts { part.legs.has(leg) }
  }

  parts.flat_map(part => part.legs)
}

// A route of one point has one leg, of no length.
pub fn legs_through(points: [Point]) -> List<Leg> {
  require points.size > 0
  claim is_route(result)
  claim result.size == max(points.size - 1, 1)
  claim every i, leg in result {
    leg.from == points[i] and leg.to == points[min(i + 1, points.size - 1)]
  }

  if points is [only] { return [Leg { from: only, to: only }] }
  List.filled_by(points.size - 1, at => Leg { from: points[at], to: points[at + 1] })
}

pub type Error = no_points | not_a_point(line: Int) | off_grid(line: Int, zoom: Zoom)

pub Error is Shown {
  fn text(self) -> LogLine {
    match self {
      :no_points => "the route has no points"
      :not_a_point(line) => "line {line}: expected a column and a row, such as 12.5 7.25"
      :off_grid(line, zoom) =>
        "line {line}: off the grid, which runs from 0 to {grid.tiles_across(zoom)} at zoom {zoom}"
    }
  }
}

// Reads one point from each line, and returns the legs between them.
pub fn parse(text: Str, zoom: Zoom) -> List<Leg> {
  claim if succeeds { is_route(result) }

  edge = grid.tiles_across(zoom) * grid.tile_width
  var points = List<Point>()
  for index, line in with_lf_endings(text).lines() {
    (content, _comment) = line.cut('#')
    if content.is_blank() { continue }

    point = parse_point(content) else fail Error.not_a_point(index + 1)
    if point.x > edge or point.y > edge { fail Error.off_grid(index + 1, zoom) }
    points.push(point)
  }

  if points.is_empty() { fail Error.no_points }
  legs_through(points)
}

// `lines` doesn't split at a bare CR, and a comment would then hide the points after it.
fn with_lf_endings(text: Str) -> Text { text.replace("\r\n", "\n").replace("\r", "\n") }

fn parse_point(text: Str) -> Point? {
  fields = if text.has(',') { text.split(',').list() } else { text.words().list() }
  [x, y] = fields else return none
  Point { x: try numbers.parse_coordinate(x.trim()), y: try numbers.parse_coordinate(y.trim()) }
}

// A distance along one leg. No leg is longer than the grid's diagonal.
pub type Distance = Int where 0 <= it <= 2 * grid.max_coordinate

pub type Length = Int where 1 <= it <= 2 * grid.max_coordinate

// A leg is walked in this many equal steps, each about a billionth of a tile. Step n runs from
// distance n to distance n + 1. A leg that stands still has one step, so that it's in a stretch.
pub fn Leg.length(self) -> Length {
  claim never panics

  F64(@to.x - @from.x)
    .hypot(F64(@to.y - @from.y))
    .round()
    .to_int_clamped(1, 2 * grid.max_coordinate)
}

pub spec fn length_of(legs: [Leg]) -> Int { legs.sum(leg => leg.length()) }

// Whether a point is less than a billionth of a tile, in x and in y, from the one at that distance.
pub spec fn is_point_at(point: Point, leg: Leg, distance: Int, length: Int) -> Bool {
  x = point.x * length - (leg.from.x * length + (leg.to.x - leg.from.x) * distance)
  y = point.y * length - (leg.from.y * length + (leg.to.y - leg.from.y) * distance)
  0 <= distance <= length and -length < x < length and -length < y < length
}

// The point at a distance along a leg, to within a billionth of a tile. The caller keeps the leg's
// length, since it asks for many points.
pub fn Leg.point_at(self, distance: Distance, length: Length) -> Point {
  require distance <= length
  claim is_point_at(result, self, distance, length)
  claim if distance == 0 { result == @from }
  claim if distance == length { result == @to }

  if distance == length { return @to }
  Point {
    x: @from.x + Int(i128(@to.x - @from.x) * distance / length),
    y: @from.y + Int(i128(@to.y - @from.y) * distance / length),
  }
}
