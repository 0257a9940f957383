// Makes the rows of a table from a part's stretches, by folding slivers into their neighbours.
import ./earth { Odometer }
import ./grid { Zoom }
import ./numbers
import ./route { Kind, Leg, Part }
import ./stretches { Stretch, add_or_extend, is_all_sharp, is_called, lead, spans_route }
import ./survey { Quality, is_as_bad }

// What a table shows on one line: a stretch, or several that were folded into one. Only what's
// called a row can have been folded, and what's called a stretch is as it was traced.
pub type Row = Stretch

// A sliver is shorter than this.
pub type Limit = tiles(F64) | metres(F64)

pub type Error = needs_tiles | needs_metres

pub Error is Shown {
  fn text(self) -> LogLine {
    match self {
      :needs_tiles => "--fold has to be a number of tiles for grid coordinates, such as 0.5"
      :needs_metres => "--fold has to be a number of metres for a GPX route, such as 50m"
    }
  }
}

pub fn Limit.parse(text: Str, kind: Kind) -> Limit {
  match kind {
    :grid => :tiles(parse_length(text) else fail Error.needs_tiles)
    :gpx(_) => {
      number = text.strip_suffix("m") else fail Error.needs_metres
      :metres(parse_length(number) else fail Error.needs_metres)
    }
  }
}

fn parse_length(text: Str) -> F64? {
  if not numbers.is_number(text) { return none }

  // A number that isn't an F64 is longer than any route.
  text.to_float() else F64.infinity()
}

// Routes that are written by hand often tie with the limit, and rounding mustn't settle a tie.
const tolerance = grid.tile_width / 1_000_000

fn is_under_tiles(stretch: Stretch, tiles: F64) -> Bool {
  // The step at each end of a sliver went to its worse neighbour, even if they only touch.
  length = stretch.to.distance - stretch.from.distance + 2
  F64(length + tolerance) / F64(grid.tile_width) < tiles
}

// Which of the stretches along these legs are shorter than the limit.
fn Limit.find_short(self, stretches: [Stretch], legs: [Leg], zoom: Zoom) -> List<Bool> {
  match self {
    :tiles(tiles) => stretches.map(each => is_under_tiles(each, tiles))
    :metres(metres) => {
      odometer = Odometer.along(legs, zoom)

      // Far along a route, rounding can put two readings that are a step apart in either order.
      stretches.map(each => {
        (odometer.metres_at(each.to.distance) - odometer.metres_at(each.from.distance)).abs()
          < metres
      })
    }
  }
}

// The quality of the row that a stretch belongs in.
spec fn shown_as(stretches: [Stretch], is_short: [Bool], at: Int) -> Quality {
  if at == 0 or at == stretches.size - 1 or not is_short[at] { return stretches[at].quality }
  (before, own, after) =
    (stretches[at - 1].quality, stretches[at].quality, stretches[at + 1].quality)
  if before == after and is_as_bad(before, own) { before } else { own }
}

// Whether the rows lead from the start of the stretches to their end.
spec fn is_unbroken(rows: [Row], stretches: [Stretch]) -> Bool {
  end = stretches[stretches.size - 1].to
  lead(rows, stretches[0].from, end.distance, end.point)
}

// Whether each stretch lies within a row that's at least as bad.
spec fn hide_nothing(rows: [Row], stretches: [Stretch]) -> Bool {
  every stretch in stretches {
    any row in rows {
      row.from.distance <= stretch.from.distance
        and stretch.to.distance <= row.to.distance
        and is_as_bad(row.quality, stretch.quality)
    }
  }
}

// Returns each part's rows, given each one's stretches.
pub fn fold_parts(
  parts: [Part],
  stretches_by_part: [List<Stretch>],
  limit: Limit,
  zoom: Zoom,
) -> List<List<Row>> {
  require stretches_by_part.size == parts.size
  proved require every i, part in parts { spans_route(stretches_by_part[i], part.legs) }

  // Each part is folded by itself, and its rows still cover it from end to end.
  claim result.size == parts.size
  claim every i, part in parts {
    result[i]
      == rows_of(stretches_by_part[i], limit.find_short(stretches_by_part[i], part.legs, zoom))
  }

  claim every i, part in parts { spans_route(result[i], part.legs) }
  claim every i, stretches in stretches_by_part { hide_nothing(result[i], stretches) }
  claim every i, stretches in stretches_by_part {
    is_all_sharp(result[i]) == is_all_sharp(stretches)
  }

  List.filled_by(
    parts.size,
    i => rows_of(stretches_by_part[i], limit.find_short(stretches_by_part[i], parts[i].legs, zoom)),
  )
}

// Returns one part's rows, given its stretches and which of them are short.
fn rows_of(stretches: [Stretch], is_short: [Bool]) -> List<Row> {
  require is_short.size == stretches.size
  proved require stretches.size > 0 and is_unbroken(stretches, stretches)

  // The rows cover what the stretches do, and no two in a row have the same quality.
  claim is_unbroken(result, stretches)

  // Every sliver between worse neighbours takes their quality, and all else keeps its own.
  claim every at, stretch in stretches {
    every distance in stretch.from.distance..stretch.to.distance {
      every quality: Quality {
        is_called(quality, distance, result) == (quality == shown_as(stretches, is_short, at))
      }
    }
  }

  // No gap is hidden or made to sound better than it is, and a sharp route stays sharp.
  claim hide_nothing(result, stretches)
  claim is_all_sharp(result) == is_all_sharp(stretches)

  var rows = List<Row>()
  for at, stretch in stretches {
    invariant if at == 0 { rows.is_empty() } else { is_unbroken(rows, stretches[..at]) }
    invariant hide_nothing(rows, stretches[..at])

    // Adding a stretch leaves all before it as it was, so the earlier ones keep their rows'
    // quality.
    invariant every i in 0..at {
      every distance in stretches[i].from.distance..stretches[i].to.distance {
        every quality: Quality {
          is_called(quality, distance, rows) == (quality == shown_as(stretches, is_short, i))
        }
      }
    }

    is_folded = is_short[at] and is_between_worse(stretches, at)
    quality = if is_folded { stretches[at - 1].quality } else { stretch.quality }
    add_or_extend(edit rows, Row { ..stretch, quality })
  }

  rows
}

// A sliver between better neighbours has to keep its row, or the table would hide a gap. It follows
// that no two stretches side by side are both folded, so one fold never stands in another's way.
fn is_between_worse(stretches: [Stretch], at: Int) -> Bool {
  0 < at < stretches.size - 1
    and stretches[at - 1].quality == stretches[at + 1].quality
    and Int(stretches[at - 1].quality) > Int(stretches[at].quality)
}
