// A route, and the file that it's read from.
import ./grid { Point, Zoom }

// A straight part of a route.
pub data Leg { from: Point, to: Point }

pub type Error = no_points | not_a_point(line: Int) | off_grid(line: Int, zoom: Zoom)

pub Error is Shown {
  fn text(self) -> LogLine {
    match self {
      :no_points => "the route has no points"
      :not_a_point(line) => "line {line}: expected a column and a row, such as 12.5 7.25"
      :off_grid(line, zoom) =>
        "line {line}: off the grid, which runs from 0 to {grid.tiles_across(zoom)} at zoom {zoom}"
    }
  }
}

// Reads one point from each line, and returns the legs between them. A route of one point has one
// leg, of no length.
pub fn parse(text: Str, zoom: Zoom) -> List<Leg> {
  edge = grid.tiles_across(zoom) * grid.tile_width
  var points = List<Point>()
  for index, line in text.trim_prefix("\u{feff}").lines() {
    (content, _comment) = line.cut('#')
    if content.is_blank() { continue }

    point = parse_point(content) else fail Error.not_a_point(index + 1)
    if point.x > edge or point.y > edge { fail Error.off_grid(index + 1, zoom) }
    points.push(point)
  }

  match points {
    [] => fail Error.no_points
    [only] => [Leg { from: only, to: only }]
    else => List.filled_by(points.size - 1, at => Leg { from: points[at], to: points[at + 1] })
  }
}

fn parse_point(text: Str) -> Point? {
  fields = if text.has(',') { text.split(',').list() } else { text.words().list() }
  [x, y] = fields else return none
  Point { x: try grid.parse_coordinate(x.trim()), y: try grid.parse_coordinate(y.trim()) }
}

// A distance along one leg. No leg is longer than the grid's diagonal.
pub type Distance = Int where 0 <= it <= 2 * grid.max_coordinate

pub type Length = Int where 1 <= it <= 2 * grid.max_coordinate

// A leg is walked in this many equal steps, each about a billionth of a tile. Step n runs from
// distance n to distance n + 1. A leg that stands still has one step, so that it's in a stretch.
pub fn Leg.length(self) -> Length {
  claim never panics

  F64(@to.x - @from.x)
    .hypot(F64(@to.y - @from.y))
    .round()
    .to_int_clamped(1, 2 * grid.max_coordinate)
}

// The point at a distance along a leg, to within a billionth of a tile. The caller keeps the leg's
// length, since it asks for many points.
pub fn Leg.point_at(self, distance: Distance, length: Length) -> Point {
  require distance <= length

  if distance == length { return @to }
  Point {
    x: @from.x + Int(i128(@to.x - @from.x) * distance / length),
    y: @from.y + Int(i128(@to.y - @from.y) * distance / length),
  }
}
