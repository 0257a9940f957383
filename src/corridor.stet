// Finds the tiles in a route's corridor: all that lies within the margin of any point on it.
part proofs/contact, proofs/corridor

import ./grid { Area, Coordinate, Index, Point, Tile, Zoom, max_coordinate, tile_width }
import ./route { Distance, Leg, Length }
import ./wide

// Evidence that a margin touches something: the place (x / scale, y / scale), and the point that is
// along / scale of the way along the leg. The scale has no limit, so these may be any fractions.
pub spec data Probe { x: Int, y: Int, along: Int, scale: Int }

pub spec fn is_in_margin(probe: Probe, leg: Leg, margin: Int) -> Bool {
  x = probe.x - (leg.from.x * probe.scale + (leg.to.x - leg.from.x) * probe.along)
  y = probe.y - (leg.from.y * probe.scale + (leg.to.y - leg.from.y) * probe.along)
  0 < probe.scale
    and 0 <= probe.along <= probe.scale
    and x * x + y * y <= margin * margin * probe.scale * probe.scale
}

pub spec fn is_in_area(probe: Probe, left: Int, top: Int, right: Int, bottom: Int) -> Bool {
  left * probe.scale <= probe.x <= right * probe.scale
    and top * probe.scale <= probe.y <= bottom * probe.scale
}

// Whether any place in a rectangle, edges included, is within the margin of any point on the leg.
pub spec fn reaches(leg: Leg, margin: Int, left: Int, top: Int, right: Int, bottom: Int) -> Bool {
  any probe: Probe {
    is_in_margin(probe, leg, margin) and is_in_area(probe, left, top, right, bottom)
  }
}

pub spec fn is_on_grid(tile: Tile, zoom: Zoom) -> Bool {
  tile.zoom == zoom and tile.column < (1 << zoom) and tile.row < (1 << zoom)
}

pub spec fn is_touched(tile: Tile, leg: Leg, margin: Int, zoom: Zoom) -> Bool {
  (left, top) = (tile.column * tile_width, tile.row * tile_width)
  is_on_grid(tile, zoom) and reaches(leg, margin, left, top, left + tile_width, top + tile_width)
}

// Whether the probe's point on the leg is in one step, ends included, of a leg that has `length`.
pub spec fn is_in_step(probe: Probe, step: Int, length: Int) -> Bool {
  step * probe.scale <= probe.along * length <= (step + 1) * probe.scale
}

pub spec fn is_in_tile(probe: Probe, tile: Tile) -> Bool {
  (left, top) = (tile.column * tile_width, tile.row * tile_width)
  is_in_area(probe, left, top, left + tile_width, top + tile_width)
}

// Whether the tile is within the margin of any point in one step of the leg.
pub spec fn is_touched_during(tile: Tile, leg: Leg, margin: Int, step: Int) -> Bool {
  any probe: Probe {
    is_in_margin(probe, leg, margin)
      and is_in_tile(probe, tile)
      and is_in_step(probe, step, leg.length())
  }
}

type Difference = Int where -max_coordinate <= it <= max_coordinate
data Offset { x: Difference, y: Difference }

fn Offset.dot(self, other: Offset) -> i128 { i128(@x) * other.x + i128(@y) * other.y }

fn Offset.is_within(self, margin: Coordinate) -> Bool { @dot(self) <= i128(margin) * margin }

fn heading_of(leg: Leg) -> Offset {
  Offset { x: leg.to.x - leg.from.x, y: leg.to.y - leg.from.y }
}

// The shortest way from a point to an area.
fn gap(point: Point, area: Area) -> Offset {
  Offset {
    x: point.x.clamp(area.left, area.right) - point.x,
    y: point.y.clamp(area.top, area.bottom) - point.y,
  }
}

// How far apart two areas are, across and down.
fn gap_between(a: Area, b: Area) -> Offset {
  Offset {
    x: max(max(a.left, b.left) - min(a.right, b.right), 0),
    y: max(max(a.top, b.top) - min(a.bottom, b.bottom), 0),
  }
}

// Along a straight line, the distance to an area only falls and then rises. So the leg is nearest
// at its start if it heads away from the area, and at its end if it's still approaching there.
// Otherwise it's as near as the endless line through it.
fn touches(leg: Leg, margin: Coordinate, area: Area) -> Bool {
  claim result == reaches(leg, margin, area.left, area.top, area.right, area.bottom)

  proof nearest_end_decides(leg, margin, area)
  proof line_decides(leg, margin, area)
  heading = heading_of(leg)
  at_start = gap(leg.from, area)
  if at_start.dot(heading) <= 0 { return at_start.is_within(margin) }

  at_end = gap(leg.to, area)
  if at_end.dot(heading) >= 0 { return at_end.is_within(margin) }

  prove at_start.dot(heading) == approach(leg, area, 0, 1)
  prove at_end.dot(heading) == approach(leg, area, 1, 1)
  backward = Offset { x: -heading.x, y: -heading.y }
  not is_far_right(leg.from, heading, margin, area)
    and not is_far_right(leg.from, backward, margin, area)
}

// Whether all of the area is more than the margin to the right of an endless line.
fn is_far_right(origin: Point, heading: Offset, margin: Coordinate, area: Area) -> Bool {
  claim result == clears(origin, heading.x, heading.y, margin, area)

  leftmost_corner = Offset {
    x: (if heading.y >= 0 { area.right } else { area.left }) - origin.x,
    y: (if heading.x >= 0 { area.top } else { area.bottom }) - origin.y,
  }

  rightward = Offset { x: -heading.y, y: heading.x }
  scaled_distance = leftmost_corner.dot(rightward)
  if scaled_distance <= 0 { return false }

  // The dot product is the distance times the heading's length. Squaring both sides of the
  // comparison avoids a square root, but takes more than 128 bits.
  scaled_margin_squared = wide.product(heading.dot(heading), i128(margin) * margin)
  wide.product(scaled_distance, scaled_distance).exceeds(scaled_margin_squared)
}

// Columns or rows that are next to each other.
data Run { first: Index, last: Index } where first <= last

fn Run.size(self) -> Int { @last - @first + 1 }

fn Run.halves(self) -> (Run, Run) {
  require @first < @last

  middle = (@first + @last) / 2
  (Run { first: @first, last: middle }, Run { first: middle + 1, last: @last })
}

// The columns or rows of the grid that could be within the margin of anything from a to b.
fn run_around(a: Coordinate, b: Coordinate, margin: Coordinate, zoom: Zoom) -> Run {
  grid_last = grid.tiles_across(zoom) - 1
  Run {
    first: ((min(a, b) - margin - 1) / tile_width).clamp(0, grid_last),
    last: min((max(a, b) + margin) / tile_width, grid_last),
  }
}

// Returns the tiles that one leg's margin touches, each once.
fn leg_tiles(leg: Leg, margin: Coordinate, zoom: Zoom) -> List<Tile> {
  claim every tile: Tile { result.has(tile) == is_touched(tile, leg, margin, zoom) }

  columns = run_around(leg.from.x, leg.to.x, margin, zoom)
  rows = run_around(leg.from.y, leg.to.y, margin, zoom)
  prove every tile: Tile {
    if is_touched(tile, leg, margin, zoom) { is_in_block(tile, columns, rows) }
  } by {
    (left, top) = (tile.column * tile_width, tile.row * tile_width)
    reach_stays_near_the_ends(leg, margin, left, top, left + tile_width, top + tile_width)
  }

  var found = List<Tile>()
  search(leg, margin, zoom, columns, rows, edit found)
  found
}

// Halves a block of tiles until it's one tile or out of reach, so that a long diagonal leg costs
// in proportion to its length, and not to the rectangle around it.
fn search(
  leg: Leg,
  margin: Coordinate,
  zoom: Zoom,
  columns: Run,
  rows: Run,
  edit found: List<Tile>,
) {
  proved require columns.last < (1 << zoom) and rows.last < (1 << zoom)
  claim every tile in old found { found.has(tile) }
  claim every tile in found { (old found).has(tile) or is_touched(tile, leg, margin, zoom) }
  claim every tile: Tile {
    if is_in_block(tile, columns, rows) and is_touched(tile, leg, margin, zoom) { found.has(tile) }
  }

  decreases columns.last - columns.first + rows.last - rows.first

  block = Area {
    left: columns.first * tile_width,
    top: rows.first * tile_width,
    right: (columns.last + 1) * tile_width,
    bottom: (rows.last + 1) * tile_width,
  }

  if not touches(leg, margin, block) { return }

  if columns.size() > rows.size() {
    (west, east) = columns.halves()
    search(leg, margin, zoom, west, rows, edit found)
    search(leg, margin, zoom, east, rows, edit found)
  } else if rows.size() > 1 {
    (north, south) = rows.halves()
    search(leg, margin, zoom, columns, north, edit found)
    search(leg, margin, zoom, columns, south, edit found)
  } else {
    found.push(Tile { zoom, column: columns.first, row: rows.first })
  }
}

pub fn touches_tile(leg: Leg, margin: Coordinate, tile: Tile) -> Bool {
  proved require is_on_grid(tile, tile.zoom)
  claim result == is_touched(tile, leg, margin, tile.zoom)

  touches(leg, margin, tile.area())
}

// Legs in a row that lie close together, up to the one at `end`, and the tiles that their margins
// may touch. A recorded track's legs have nearly the same tiles, so those are found just once.
pub data Section { end: Int, tiles: List<Tile> }

// Whether the tiles are on the grid, and include all that the leg's margin touches.
pub spec fn surround(tiles: [Tile], leg: Leg, margin: Int, zoom: Zoom) -> Bool {
  (every tile in tiles { is_on_grid(tile, zoom) }) and every tile: Tile {
    if is_touched(tile, leg, margin, zoom) { tiles.has(tile) }
  }
}

// More legs share the cost of finding the tiles, but each then has more at the rim to try.
const max_section_legs = 256

// Returns the section that begins with the leg at `start`.
pub fn section_at(legs: [Leg], start: Int, margin: Coordinate, zoom: Zoom) -> Section {
  require 0 <= start < legs.size
  claim start < result.end <= legs.size
  claim every i in start..result.end { surround(result.tiles, legs[i], margin, zoom) }

  var bounds = legs[start].bounds(), end = start + 1
  while end < legs.size and end - start < max_section_legs {
    invariant every i in start..end { lies_in(legs[i], bounds) }

    wider = bounds.join(legs[end].bounds())
    if wider.longer_side() > margin { break }
    bounds = wider
    end += 1
  }

  // A leg by itself may be long, with far fewer tiles than the rectangle around it.
  if end == start + 1 {
    return Section { end, tiles: leg_tiles(legs[start], margin, zoom) }
  }

  Section { end, tiles: tiles_near(bounds, margin, zoom) }
}

// Returns the tiles that are within the margin of an area.
fn tiles_near(area: Area, margin: Coordinate, zoom: Zoom) -> List<Tile> {
  claim every leg: Leg {
    if lies_in(leg, area) { surround(result, leg, margin, zoom) }
  }

  columns = run_around(area.left, area.right, margin, zoom)
  rows = run_around(area.top, area.bottom, margin, zoom)
  var tiles = List<Tile>()
  for column in columns.first..columns.last + 1 {
    invariant every tile in tiles { is_on_grid(tile, zoom) }
    invariant every tile: Tile {
      if tile.zoom == zoom
          and is_in_block(tile, columns, rows)
          and tile.column < column
          and is_in_reach(tile, area, margin) {
        tiles.has(tile)
      }
    }

    for row in rows.first..rows.last + 1 {
      next = Tile { zoom, column, row }
      if is_in_reach(next, area, margin) { tiles.push(next) }
    }
  }

  prove every leg: Leg {
    every tile: Tile {
      if lies_in(leg, area) and is_touched(tile, leg, margin, zoom) {
        is_in_block(tile, columns, rows) and is_in_reach(tile, area, margin)
      }
    }
  } by {
    (left, top) = (tile.column * tile_width, tile.row * tile_width)
    reach_stays_near_the_ends(leg, margin, left, top, left + tile_width, top + tile_width)
    reach_stays_near_the_area(leg, margin, area, tile)
  }

  tiles
}

fn is_in_reach(tile: Tile, area: Area, margin: Coordinate) -> Bool {
  gap_between(area, tile.area()).is_within(margin)
}

// Returns the tiles that a whole route's margin touches, each once, by column and then by row.
pub fn route_tiles(legs: [Leg], margin: Coordinate, zoom: Zoom) -> List<Tile> {
  claim every leg in legs {
    every tile: Tile {
      if is_touched(tile, leg, margin, zoom) { result.has(tile) }
    }
  }

  claim every tile in result {
    any leg in legs { is_touched(tile, leg, margin, zoom) }
  }

  claim every i in 0..result.size {
    every j in 0..i { result[i] != result[j] }
  }

  var touched = Set<Tile>(), start = 0
  while start < legs.size {
    invariant 0 <= start <= legs.size
    invariant every i in 0..start {
      every tile: Tile {
        if is_touched(tile, legs[i], margin, zoom) { touched.has(tile) }
      }
    }

    invariant every tile in touched {
      any leg in legs { is_touched(tile, leg, margin, zoom) }
    }

    section = section_at(legs, start, margin, zoom)
    for done, tile in section.tiles {
      invariant every i in 0..start {
        every each: Tile {
          if is_touched(each, legs[i], margin, zoom) { touched.has(each) }
        }
      }

      invariant every each in touched {
        any leg in legs { is_touched(each, leg, margin, zoom) }
      }

      invariant every each in section.tiles[..done] {
        every i in start..section.end {
          if is_touched(each, legs[i], margin, zoom) { touched.has(each) }
        }
      }

      if touched.has(tile) { continue }
      if legs[start..section.end].any(leg => touches_tile(leg, margin, tile)) { touched.add(tile) }
    }

    start = section.end
  }

  touched.keys().sorted_by(tile => (tile.column, tile.row))
}

// Returns the first and last step of a leg during which its margin is on a tile that it touches.
pub fn contact(leg: Leg, margin: Coordinate, tile: Tile) -> (Distance, Distance) {
  proved require is_touched(tile, leg, margin, tile.zoom)
  claim result.0 <= result.1 < leg.length()
  claim every step in 0..leg.length() {
    is_touched_during(tile, leg, margin, step) == (result.0 <= step <= result.1)
  }

  length = leg.length()
  area = tile.area()

  // A recorded track's legs are so short that most start and end within reach of the tile.
  if gap(leg.from, area).is_within(margin) and gap(leg.to, area).is_within(margin) {
    proof ends_bracket_the_leg(leg, margin, area, length)
    proof contact_is_exact(tile, leg, margin, area, length, 0, length - 1)
    return (0, length - 1)
  }

  first = first_step(0, length - 1, step => bearing(leg, margin, area, step + 1, length) != :ahead)
  last =
    first_step(first, length - 1, step => bearing(leg, margin, area, step + 1, length) == :behind)
  proof contact_is_exact(tile, leg, margin, area, length, first, last)
  (first, last)
}

// Where an area lies, for the margin of one point on a leg.
type Bearing = ahead | within | behind

// Everything here is enlarged `length` times, so that the point needn't be rounded. On a leg that
// nearly follows a border, a billionth to one side can move a crossing by whole tiles.
fn bearing(
  leg: Leg,
  margin: Coordinate,
  area: Area,
  distance: Distance,
  length: Length,
) -> Bearing {
  require distance <= length
  claim (result == :ahead) == is_ahead(leg, margin, area, distance, length)
  claim (result == :behind) == is_behind(leg, margin, area, distance, length)

  heading = heading_of(leg)
  at_x = i128(leg.from.x) * length + i128(heading.x) * distance
  at_y = i128(leg.from.y) * length + i128(heading.y) * distance
  x = at_x.clamp(i128(area.left) * length, i128(area.right) * length) - at_x
  y = at_y.clamp(i128(area.top) * length, i128(area.bottom) * length) - at_y
  prove x == way_x(leg, area, distance, length) and y == way_y(leg, area, distance, length)
  if is_in_circle(x, y, i128(margin) * length) { return :within }
  if is_toward(x, y, heading) { :ahead } else { :behind }
}

// Here and in `is_toward`, most calls are settled without the slower wide products.
fn is_in_circle(x: wide.Factor, y: wide.Factor, radius: wide.Factor) -> Bool {
  proved require radius >= 0
  claim result == (x * x + y * y <= radius * radius)

  if x.abs() + y.abs() <= radius { return true }
  if x.abs() > radius or y.abs() > radius { return false }
  not wide.product(x, x).exceeds(wide.product(radius - y, radius + y))
}

// Whether going along the heading makes progress in the direction (x, y).
fn is_toward(x: wide.Factor, y: wide.Factor, heading: Offset) -> Bool {
  claim result == (x * heading.x + y * heading.y > 0)

  (x_sign, y_sign) = (x.sign() * heading.x.sign(), y.sign() * heading.y.sign())
  if x_sign + y_sign != 0 { return x_sign + y_sign > 0 }
  wide.product(x, heading.x).exceeds(wide.product(-y, heading.y))
}

// Bisects for the step in start..end from which the test holds, or returns end if it never does.
fn first_step(start: Distance, end: Distance, holds: fn(Distance) -> Bool) -> Distance {
  require start <= end
  claim start <= result <= end
  claim result == start or not holds(result - 1)
  claim result == end or holds(result)

  // On a short leg, the answer is often at one end.
  if start == end or holds(start) { return start }
  if not holds(end - 1) { return end }

  var low = start, high = end
  while low < high {
    // The test doesn't hold just before `low`.
    invariant low == start or not holds(low - 1)

    // So the test changes somewhere in low..=high.
    invariant high == end or holds(high)

    middle = low + (high - low) / 2
    if holds(middle) { high = middle } else { low = middle + 1 }
  }

  low
}
