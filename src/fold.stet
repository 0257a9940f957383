// Folds the slivers of a table into their neighbours. A row is a stretch that may hold several.
import ./earth { Odometer }
import ./grid { Zoom }
import ./route { Leg, Part }
import ./stretches { Stretch }

// A sliver is shorter than this.
pub type Limit = tiles(F64) | metres(F64)

pub type Error = needs_tiles | needs_metres

pub Error is Shown {
  fn text(self) -> LogLine {
    match self {
      :needs_tiles => "--fold has to be a number of tiles for grid coordinates, such as 0.5"
      :needs_metres => "--fold has to be a number of metres for a GPX route, such as 50m"
    }
  }
}

pub fn Limit.parse(text: Str, is_gpx: Bool) -> Limit {
  if not is_gpx {
    return :tiles(parse_length(text) else fail Error.needs_tiles)
  }

  number = text.strip_suffix("m") else fail Error.needs_metres
  :metres(parse_length(number) else fail Error.needs_metres)
}

fn parse_length(text: Str) -> F64? {
  if not grid.is_number(text) { return none }

  // A number that isn't an F64 is longer than any route.
  text.to_float() else F64.infinity()
}

// Which of the stretches along these legs are shorter than the limit.
fn Limit.find_short(self, walk: [Stretch], legs: [Leg], zoom: Zoom) -> List<Bool> {
  match self {
    :tiles(tiles) =>
      walk.map(each => F64(each.to.distance - each.from.distance) / F64(grid.tile_width) < tiles)
    :metres(metres) => {
      odometer = Odometer.along(legs, zoom)

      // Far along a route, rounding can put two readings that are a step apart in either order.
      walk.map(each => {
        (odometer.metres_at(each.to.distance) - odometer.metres_at(each.from.distance)).abs()
          < metres
      })
    }
  }
}

// Returns each part's rows, given each one's stretches.
pub fn fold_parts(
  parts: [Part],
  walks: [List<Stretch>],
  limit: Limit,
  zoom: Zoom,
) -> List<List<Stretch>> {
  require walks.size == parts.size

  List.filled_by(
    parts.size,
    i => rows_of(walks[i], limit.find_short(walks[i], parts[i].legs, zoom)),
  )
}

// Returns one part's rows, given its stretches and which of them are short.
fn rows_of(walk: [Stretch], is_short: [Bool]) -> List<Stretch> {
  require is_short.size == walk.size

  var rows = List<Stretch>()
  for at, stretch in walk {
    is_folded = is_short[at] and is_between_worse(walk, at)
    quality = if is_folded { walk[at - 1].quality } else { stretch.quality }
    stretches.add_or_extend(edit rows, Stretch { ..stretch, quality })
  }

  rows
}

// A sliver between better neighbours has to keep its row, or the table would hide a gap. It follows
// that no two stretches side by side are both folded, so one fold never stands in another's way.
fn is_between_worse(walk: [Stretch], at: Int) -> Bool {
  0 < at < walk.size - 1
    and walk[at - 1].quality == walk[at + 1].quality
    and Int(walk[at - 1].quality) > Int(walk[at].quality)
}
