// How far to check on each side of a route, as it was asked for, and how wide that is on the grid.
import ./earth
import ./grid { Zoom }
import ./numbers
import ./route { Kind }

// The work grows with the square of the margin, so one that was meant as metres would run away.
const max_tiles = 100

pub type Width = Int where 0 <= it <= max_tiles * grid.tile_width

pub type Margin = tiles(Width) | metres(F64)

pub type Error = not_a_number | too_many_tiles | too_many_metres | reaches_pole | needs_gpx

pub Error is Shown {
  fn text(self) -> LogLine {
    match self {
      :not_a_number =>
        "--margin has to be a number of tiles, such as 0.5, or of metres, such as 200m"
      :too_many_tiles => "--margin is in tiles, and can be {max_tiles} at most"
      :too_many_metres =>
        "--margin comes to over {max_tiles} tiles at this zoom, which is the limit"
      :reaches_pole => "--margin reaches a pole, and can come to {max_tiles} tiles at most"
      :needs_gpx => "--margin can be in metres only for a GPX route"
    }
  }
}

pub fn Margin.parse(text: Str) -> Margin {
  if text.strip_suffix("m") is some(metres) and numbers.is_number(metres) {
    // A number that isn't an F64 is longer than any meridian.
    return :metres(metres.to_float() else fail Error.reaches_pole)
  }

  if not numbers.is_number(text) { fail Error.not_a_number }

  // A number that isn't a Coordinate is wider than any grid.
  width = numbers.parse_coordinate(text) else fail Error.too_many_tiles
  :tiles(Width.of(width) else fail Error.too_many_tiles)
}

// The one width for a whole route. Metres are measured where its tiles are narrowest.
pub fn Margin.width(self, kind: Kind, zoom: Zoom) -> Width {
  match self {
    :tiles(width) => width
    :metres(metres) => {
      :gpx(latitude) = kind else fail Error.needs_gpx
      tile_metres = earth.narrowest_tile(latitude, metres, zoom) else fail Error.reaches_pole
      billionths = (metres / tile_metres * F64(grid.tile_width)).ceil()
      billionths.to_int(0, max_tiles * grid.tile_width) else fail Error.too_many_metres
    }
  }
}
