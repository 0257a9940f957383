// GPX files for generated tests, and plain answers about the ground around them. Nothing here calls
// the program.
import math { pi }
import random

const radius = 6_378_137.0

// In degrees.
pub data Spot { lat: F64, lon: F64 }

pub data Hike { zoom: Int, metres: Int, parts: List<List<Spot>> }

// A few parts that lie some tiles apart. At a low zoom, they span many degrees of latitude.
pub fn from_seed(seed: u64) -> Hike {
  var rng = random.new(seed)
  zoom = if rng.chance(0.5) { rng.between(3, 8) } else { rng.between(9, 22) }
  lat = [85.0, -85.0, 0.0, rng.float() * 170.0 - 85.0, rng.float() * 170.0 - 85.0][rng.below(5)]
  lon = [180.0, -180.0, rng.float() * 360.0 - 180.0, rng.float() * 360.0 - 180.0][rng.below(4)]
  tile_degrees = 360.0 / F64(1 << zoom)
  shrink = lat.to_radians().cos()
  var parts = List<List<Spot>>()
  for _ in 0..rng.between(1, 3) {
    (north, east) = (rng.float() * 6.0 - 3.0, rng.float() * 6.0 - 3.0)
    parts.push(List.filled_by(rng.between(1, 4), _ => Spot {
      lat: (lat + (north + rng.float() * 2.0 - 1.0) * tile_degrees * shrink).clamp(-85.05, 85.05),
      lon: (lon + (east + rng.float() * 2.0 - 1.0) * tile_degrees).clamp(-180.0, 180.0),
    }))
  }

  // Up to two of the narrowest tiles, and well short of a pole.
  farthest = parts.flat_map(part => part.map(spot => spot.lat.abs())).max() else panic("a point")
  narrowest = radius * tile_degrees.to_radians() * farthest.to_radians().cos()
  widest = min(2.0 * narrowest, radius * (90.0 - farthest).to_radians() / 2.0)
  Hike { zoom, metres: (widest * rng.float()).ceil().to_int() else panic("it fits"), parts }
}

pub fn gpx_of(parts: [List<Spot>]) -> Text {
  routes =
    parts.map(part => part.map(spot => "<rtept lat='{spot.lat}' lon='{spot.lon}'/>").join(""))
  "<gpx><rte>{routes.join("</rte><rte>")}</rte></gpx>"
}

fn northing(spot: Spot) -> F64 { (pi / 4.0 + spot.lat.to_radians() / 2.0).tan().ln() }

// The spot that's a fraction of the way from a to b on the grid.
fn between(a: Spot, b: Spot, fraction: F64) -> Spot {
  north = northing(a) + (northing(b) - northing(a)) * fraction
  Spot {
    lat: (2.0 * north.exp().atan() - pi / 2.0).to_degrees(),
    lon: a.lon + (b.lon - a.lon) * fraction,
  }
}

// Where a walk along a great circle ends. Its longitude isn't wrapped.
fn walk(from: Spot, bearing: F64, metres: F64) -> Spot {
  (lat, arc) = (from.lat.to_radians(), metres / radius)
  up = lat.sin() * arc.cos() + lat.cos() * arc.sin() * bearing.cos()
  out = lat.cos() * arc.cos() - lat.sin() * arc.sin() * bearing.cos()
  east = arc.sin() * bearing.sin()
  Spot { lat: up.atan2(out.hypot(east)).to_degrees(), lon: from.lon + east.atan2(out).to_degrees() }
}

// The names of the tiles that are reached by walking the margin's length from the parts, in 24
// directions from 9 spots on each leg.
pub fn Hike.tiles_reached(self) -> Set<Text> {
  across = F64(1 << @zoom)
  var reached = Set<Text>()
  for part in @parts {
    for at, from in part {
      for eighths in 0..=8 {
        start = between(part[max(at - 1, 0)], from, F64(eighths) / 8.0)
        for hour in 0..24 {
          end = walk(start, F64(hour) * pi / 12.0, F64(@metres))
          column = ((end.lon + 180.0) / 360.0 * across).floor()
          row = ((1.0 - northing(end) / pi) / 2.0 * across).floor()
          if 0.0 <= column < across and 0.0 <= row < across {
            reached.add("{@zoom}/{column}/{row}.png")
          }
        }
      }
    }
  }

  reached
}
