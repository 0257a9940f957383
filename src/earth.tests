fn location(latitude: Str, longitude: Str) -> Location {
  Location {
    latitude: parse_latitude(latitude) else panic("the test's latitude is in range"),
    longitude: parse_longitude(longitude) else panic("the test's longitude is in range"),
  }
}

test "degrees are read exactly, however they're written" {
  text = each("12.5", "+12.5", "0012.500", "1.25e1", "1.25E+1", "125E-1", ".125e2", "125.e-1")
  expect parse_degrees(text) == 25 * degree / 2
  expect parse_degrees("-" + text.trim_prefix("+")) == -25 * degree / 2
}

test "digits past the 24th place are dropped" {
  expect parse_degrees("0.{"0".repeat(23)}1{"9".repeat(400)}") == 1
  expect parse_degrees(each("-0", "0e9223372036854775807", "1e-9223372036854775808")) == 0
}

test "what isn't a number of degrees is refused" {
  text = each("", "-", ".", "e1", "1e", "1e1E1", "-+1", "1,5", "1 2", "NaN", "INF", "0x10", "46°")
  expect parse_degrees(text) is none
}

test "a number of more than a full turn is too large" {
  text = each("360.1", "-361", "9".repeat(400), "1e9223372036854775807")
  expect parse_degrees(text) is none
}

// These were worked out to 80 digits by Python's decimal module.
test "a location goes to the nearest billionth of a tile, even at zoom 30" {
  (latitude, longitude, zoom, x, y) = each(
    ("0", "0", 0, 500_000_000, 500_000_000),
    ("46.85", "-121.76", 16, 10_602_268_444_444, 23_090_712_918_254),
    ("46.85", "-121.76", 30, 173_707_566_193_777_778, 378_318_240_452_679_355),
    ("-41.295", "174.795", 30, 1_058_217_306_794_666_667, 672_336_534_331_988_782),
    ("0", "180", 30, 1_073_741_824_000_000_000, 536_870_912_000_000_000),
    ("85.05", "-180", 30, 0, 39_022_386_107_032),
    ("-85.05", "179.999999999999999", 30, 1_073_741_823_999_999_997, 1_073_702_801_613_892_968),
    ("1e-15", "-1e-15", 30, 536_870_911_999_999_997, 536_870_911_999_999_997),
    ("66.513260443111861234", "0.1", 30, 537_169_173_617_777_778, 268_435_455_999_999_967),
  )

  expect location(latitude, longitude).point(zoom) == Point { x, y }
}

fn roughly(angle: i128) -> F64 { F64(Int(angle / 100_000_000)) / 1e16 }

test "any location is where the formulas put it, as far as an F64 can tell" (
  place: Location,
  zoom: Zoom,
) {
  width = F64(1 << zoom) * 1e9
  x = (roughly(place.longitude) + 180.0) / 360.0 * width
  y = (1.0 - roughly(place.latitude).to_radians().tan().asinh() / pi) / 2.0 * width
  point = place.point(zoom)
  expect (F64(point.x) - x).abs() <= 0.5 + width * 1e-15
  expect (F64(point.y) - y).abs() <= 0.5 + width * 1e-15
}

test "the south is the north's mirror image, to the last billionth" (latitude: Latitude) {
  expect y_of(latitude, 30) + y_of(-latitude, 30) == grid.max_coordinate
}

test "a point gives back the degrees that it came from" (place: Location) {
  (latitude, longitude) = degrees_of(place.point(18), 18)
  expect (latitude - roughly(place.latitude)).abs() < 1e-11
  expect (longitude - roughly(place.longitude)).abs() < 1e-11
}

fn leg_between(from: Location, to: Location, zoom: Zoom) -> Leg {
  Leg { from: from.point(zoom), to: to.point(zoom) }
}

test "a degree is 111,319.49 m along a meridian, and half of that along the 60th parallel" {
  (from, to, metres) = each(
    (location("0", "10"), location("0", "11"), 111_319.490_8),
    (location("-84", "10"), location("-85", "10"), 111_319.490_8),
    (location("60", "11"), location("60", "10"), 55_659.745_4),
    (location("60", "11"), location("60.000000000000001", "10"), 55_659.745_4),
    (location("60", "11"), location("60", "11"), 0.0),
  )

  expect (metres_along(leg_between(from, to, 30), 1.0, 30) - metres).abs() < 0.001
}

// The shortest way over the ground between two points, by the haversine formula.
fn metres_between(a: Point, b: Point, zoom: Zoom) -> F64 {
  ((a_lat, a_lon), (b_lat, b_lon)) = (degrees_of(a, zoom), degrees_of(b, zoom))
  across = ((a_lon - b_lon).to_radians() / 2.0).sin().powi(2)
  along = ((a_lat - b_lat).to_radians() / 2.0).sin().powi(2)
  2.0 * 6_378_137.0
    * (along + a_lat.to_radians().cos() * b_lat.to_radians().cos() * across).sqrt().asin()
}

type Thousandths = Int where 0 <= it <= 1000

test "the distance along a leg is the sum of many short hops" (
  from: Location,
  to: Location,
  hops: Thousandths,
) {
  leg = leg_between(from, to, 20)
  stops = List.filled_by(hops + 1, hop => leg.point_at(leg.length() * hop / 1000, leg.length()))
  var sum = 0.0
  for hop in 0..hops { sum += metres_between(stops[hop], stops[hop + 1], 20) }
  expect (metres_along(leg, F64(hops) / 1000.0, 20) - sum).abs() <= 1e-4 + sum * 1e-5
}
