import big { Integer }

fn point(x: Int, y: Int) -> Point { Point { x: x * grid.tile_width, y: y * grid.tile_width } }

test "each pair of points in a row makes a leg" {
  expect parse("0 1\n2 3\n4 4", 2)
    == [Leg { from: point(0, 1), to: point(2, 3) }, Leg { from: point(2, 3), to: point(4, 4) }]
}

test "a single point is a route" {
  expect parse("1 2\n", 2) == [Leg { from: point(1, 2), to: point(1, 2) }]
}

test "commas, comments, blank lines and files from Windows are accepted" {
  expect parse("\u{feff}# Ridge loop\r\n\r\n0, 1 # car park\r\n\t2\t3\r\n", 2)
    == [Leg { from: point(0, 1), to: point(2, 3) }]
}

test "a line that isn't a point is refused, by its number" {
  line = each("1", "1 2 3", "1,5 2,5", "1,,2", "x y", "-1 2")
  expect parse("# start\n0 0\n{line}\n", 2) fails Error.not_a_point(3)
}

test "a point past the grid's edge is refused" {
  expect parse(each("4.000000001 0", "0 4.000000001"), 2) fails Error.off_grid(1, 2)
}

test "a route needs a point" {
  expect parse(each("", "# nothing\n\n"), 2) fails Error.no_points
}

test "points along a leg are found by their distance" {
  leg = Leg { from: point(8, 0), to: point(0, 6) }
  expect leg.length() == 10 * grid.tile_width
  expect leg.point_at(5 * grid.tile_width, leg.length()) == point(4, 3)
}

test "any leg starts and ends at its points" (leg: Leg) {
  expect leg.point_at(0, leg.length()) == leg.from
  expect leg.point_at(leg.length(), leg.length()) == leg.to
}

test "a leg's length is right to a billionth of a tile, or to 15 digits" (leg: Leg) {
  (dx, dy) = (Integer.from_int(leg.to.x - leg.from.x), Integer.from_int(leg.to.y - leg.from.y))
  root = dx.pow(2).add(dy.pow(2)).magnitude.sqrt().to_integer().to_int() else panic("it fits")
  expect (leg.length() - root).abs() <= 1 + root / 10.pow(15)
}

type Coordinate = Int where 0 <= it <= 4
type Comment = bare | words | numbers
type Ending = lf | cr_lf | cr

// A line of a route's file, as an editor shows it.
data Line { point: (Coordinate, Coordinate)?, has_comma: Bool, comment: Comment?, ending: Ending }

fn written(line: Line) -> Text {
  between = if line.has_comma { "," } else { " " }
  content = line.point.map(((x, y)) => "{x}{between}{y}") else " "
  comment = match line.comment {
    none => ""
    some(:bare) => "#"
    some(:words) => " # car park, café"
    some(:numbers) => "#1 2"
  }

  ending = match line.ending {
    :lf => "\n"
    :cr_lf => "\r\n"
    :cr => "\r"
  }

  "{content}{comment}{ending}"
}

test "every point that's written is read, in order, however the lines end" (lines: List<Line>) {
  points = [point(0, 0)] + lines.filter_map(line => line.point.map(((x, y)) => point(x, y)))
  legs = parse("0 0\n{lines.map(line => written(line)).join("")}4 4", 2)
  expect legs.map(leg => leg.from) == points
}

test "a bad line has the number that an editor shows, however the lines end" (lines: List<Line>) {
  text = "{lines.map(line => written(line)).join("")}summit"
  expect parse(text, 2) fails Error.not_a_point(lines.size + 1)
}
