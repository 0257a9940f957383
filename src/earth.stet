// Places on the earth, where they lie on the grid, and how far apart they are on the ground.
//
// At zoom 30 a coordinate has 60 bits, and an F64 only 53. So degrees are read exactly, and are put
// on the grid in wider arithmetic.
import math { pi }
import ./grid { Coordinate, Point, Zoom }
import ./numbers
import ./route { Leg }
import ./wide { Fixed, fixed_one, fixed_product }

const radius_metres = 6_378_137.0

// Angles are counted in units of the 24th decimal place of a degree.
const degree_places = 24
pub const degree: i128 = 1_000_000_000_000_000_000_000_000

pub type Latitude = i128 where -8505 * (degree / 100) <= it <= 8505 * (degree / 100)
pub type Longitude = i128 where -180 * degree <= it <= 180 * degree

pub data Location { latitude: Latitude, longitude: Longitude }

pub fn parse_latitude(text: Str) -> Latitude? { Latitude.of(try parse_degrees(text)) }

pub fn parse_longitude(text: Str) -> Longitude? { Longitude.of(try parse_degrees(text)) }

// Reads a number of degrees up to a full turn, such as -121.76 or 1.0E-4.
fn parse_degrees(text: Str) -> i128? {
  (mantissa, exponent_text) = if text.has('E') { text.cut('E') } else { text.cut('e') }
  exponent = try (exponent_text else "0").to_int()
  unsigned = mantissa.strip_prefix("-") else mantissa.trim_prefix("+")
  (whole, fraction) = try numbers.split_number(unsigned)

  digits = whole + fraction
  end = i128(exponent) + whole.size + degree_places
  var units: i128 = 0, at = 0

  // Zeros follow the digits, and a huge exponent may ask for any number of them.
  while at < end and (at < digits.size or units > 0) {
    units = units * 10 + ((digits.get(at) else '0') - '0')
    if units > 360 * degree { return none }
    at += 1
  }

  if mantissa.starts_with("-") { -units } else { units }
}

// The nearest point of the grid.
pub fn Location.point(self, zoom: Zoom) -> Point {
  // x is within half a billionth of a tile of (longitude + 180) / 360 × 2^zoom.
  claim -180 * degree
    <= result.x * 360 * degree
      - (@longitude + 180 * degree) * grid.tiles_across(zoom) * 1_000_000_000
    <= 180 * degree

  Point { x: x_of(@longitude, zoom), y: y_of(@latitude, zoom) }
}

fn x_of(longitude: Longitude, zoom: Zoom) -> Coordinate {
  turn = 360 * degree / grid.tile_width
  Int(((longitude + 180 * degree) * grid.tiles_across(zoom) + turn / 2) / turn)
}

const inverse_pi: Fixed = 394_048_553_007_286_747_913_539_248

// The radians in one unit of an angle, times `fixed_one` twice over.
const radians_per_unit: Fixed = 26_747_092_960_241_073_353_944_408_317

fn y_of(latitude: Latitude, zoom: Zoom) -> Coordinate {
  height = grid.tiles_across(zoom) * grid.tile_width
  northing = northing_of(fixed_product(latitude, radians_per_unit))
  doubled = fixed_product(height, fixed_one - fixed_product(northing, inverse_pi))
  Int((doubled + 1) / 2)
}

// Returns asinh(tan angle). An F64 gives half of the digits, and a step of Newton's method the
// rest. That solves sinh(x) × cos(angle) = sin(angle), whose slope at the answer is 1.
fn northing_of(angle: Fixed) -> Fixed {
  rough = to_float(angle).tan().asinh()
  guess = i128(rough.ldexp(60).to_int() else panic("a northing is less than pi")) << 30
  minus_square = -fixed_product(angle, angle)
  sin = series(angle, 1, minus_square)
  cos = series(fixed_one, 0, minus_square)
  sinh = series(guess, 1, fixed_product(guess, guess))
  guess + sin - fixed_product(sinh, cos)
}

fn to_float(angle: Fixed) -> F64 { F64(Int(angle >> 30)).ldexp(-60) }

// Sums a Taylor series that has every other power of x, from the term `first`, which is x^power.
// `step` is x squared, and is negated if the terms' signs alternate.
fn series(first: Fixed, power: Int, step: Fixed) -> Fixed {
  var sum: i128 = 0, term: i128 = first, n = power
  while term != 0 {
    sum += term
    term = fixed_product(term, step) / ((n + 1) * (n + 2))
    n += 2
  }

  sum
}

// A distance on the grid, in radians at the equator.
fn in_radians(distance: Int, zoom: Zoom) -> F64 {
  2.0 * pi * F64(distance) / F64(grid.tiles_across(zoom) * grid.tile_width)
}

// A point's latitude and longitude, in degrees.
pub fn degrees_of(point: Point, zoom: Zoom) -> (F64, F64) {
  latitude = (pi - in_radians(point.y, zoom)).sinh().atan()
  (latitude.to_degrees(), (in_radians(point.x, zoom) - pi).to_degrees())
}

// The width in metres of the narrowest tile within some metres of a latitude, or none if a pole is.
pub fn narrowest_tile(latitude: Latitude, metres: F64, zoom: Zoom) -> F64? {
  poleward = to_float(fixed_product(latitude.abs(), radians_per_unit)) + metres / radius_metres
  if poleward >= pi / 2.0 { return none }
  radius_metres * poleward.cos() * in_radians(grid.tile_width, zoom)
}

// Turns distances along a route on the grid into metres on the ground.
pub type Odometer { legs: [Leg], zoom: Zoom, starts: List<Reading> }

// How far along the route a leg starts.
data Reading { distance: Int, metres: F64 }

pub fn Odometer.along(legs: [Leg], zoom: Zoom) -> Odometer {
  var starts = List<Reading>(), distance = 0, metres = 0.0
  for leg in legs {
    starts.push(Reading { distance, metres })
    distance += leg.length()
    metres += metres_along(leg, 1.0, zoom)
  }

  Odometer { legs, zoom, starts }
}

pub fn Odometer.metres_at(self, distance: Int) -> F64 {
  at = @starts.partition_point(start => start.distance <= distance) - 1
  fraction = F64(distance - @starts[at].distance) / F64(@legs[at].length())
  @starts[at].metres + metres_along(@legs[at], fraction, @zoom)
}

// The distance on the ground from a leg's start to a fraction of the way along it on the grid.
fn metres_along(leg: Leg, fraction: F64, zoom: Zoom) -> F64 {
  east = in_radians(leg.to.x - leg.from.x, zoom) * fraction
  north = in_radians(leg.from.y - leg.to.y, zoom) * fraction
  middle = pi - in_radians(leg.from.y, zoom) + north / 2.0

  // The ground is smaller than the grid by the change in latitude over the change in northing. The
  // two latitudes aren't subtracted, as that loses every digit on a leg that runs nearly east.
  scale = if north == 0.0 {
    1.0 / middle.cosh()
  } else {
    2.0 * ((north / 2.0).sinh() / middle.cosh()).atan() / north
  }

  radius_metres * scale * east.hypot(north)
}
