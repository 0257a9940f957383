// Finds the tiles in a route's corridor: all that lies within the margin of any point on it.
//
// The search works on blocks, which are rectangles of tiles. It splits each down to single tiles,
// unless its caller would keep that block whole.
part proofs/contact, proofs/corridor

import ./grid { Area, Block, Coordinate, Point, Run, Tile, Zoom, max_coordinate, tile_width }
import ./route { Distance, Leg, Length }
import ./wide

// Evidence that a margin touches something: the place (x / scale, y / scale), and the point that is
// along / scale of the way along the leg. The scale has no limit, so these may be any fractions.
pub spec data Probe { x: Int, y: Int, along: Int, scale: Int }

pub spec fn is_in_margin(probe: Probe, leg: Leg, margin: Int) -> Bool {
  x = probe.x - (leg.from.x * probe.scale + (leg.to.x - leg.from.x) * probe.along)
  y = probe.y - (leg.from.y * probe.scale + (leg.to.y - leg.from.y) * probe.along)
  0 < probe.scale
    and 0 <= probe.along <= probe.scale
    and x * x + y * y <= margin * margin * probe.scale * probe.scale
}

pub spec fn is_in_area(probe: Probe, left: Int, top: Int, right: Int, bottom: Int) -> Bool {
  left * probe.scale <= probe.x <= right * probe.scale
    and top * probe.scale <= probe.y <= bottom * probe.scale
}

// Whether any place in a rectangle, edges included, is within the margin of any point on the leg.
pub spec fn reaches(leg: Leg, margin: Int, left: Int, top: Int, right: Int, bottom: Int) -> Bool {
  any probe: Probe {
    is_in_margin(probe, leg, margin) and is_in_area(probe, left, top, right, bottom)
  }
}

pub spec fn is_tile_on_grid(tile: Tile, zoom: Zoom) -> Bool {
  tile.zoom == zoom and tile.column < (1 << zoom) and tile.row < (1 << zoom)
}

pub spec fn is_touched(tile: Tile, leg: Leg, margin: Int, zoom: Zoom) -> Bool {
  (left, top) = (tile.column * tile_width, tile.row * tile_width)
  is_tile_on_grid(tile, zoom)
    and reaches(leg, margin, left, top, left + tile_width, top + tile_width)
}

// Whether the probe's point on the leg is in one step, ends included, of a leg that has `length`.
pub spec fn is_in_step(probe: Probe, step: Int, length: Int) -> Bool {
  step * probe.scale <= probe.along * length <= (step + 1) * probe.scale
}

pub spec fn is_in_tile(probe: Probe, tile: Tile) -> Bool {
  (left, top) = (tile.column * tile_width, tile.row * tile_width)
  is_in_area(probe, left, top, left + tile_width, top + tile_width)
}

// Whether the tile is within the margin of any point in one step of the leg.
pub spec fn is_touched_during(tile: Tile, leg: Leg, margin: Int, step: Int) -> Bool {
  any probe: Probe {
    is_in_margin(probe, leg, margin)
      and is_in_tile(probe, tile)
      and is_in_step(probe, step, leg.length())
  }
}

type Difference = Int where -max_coordinate <= it <= max_coordinate
data Offset { x: Difference, y: Difference }

fn Offset.dot(self, other: Offset) -> i128 { i128(@x) * other.x + i128(@y) * other.y }

fn Offset.is_within(self, margin: Coordinate) -> Bool { @dot(self) <= i128(margin) * margin }

fn heading_of(leg: Leg) -> Offset {
  Offset { x: leg.to.x - leg.from.x, y: leg.to.y - leg.from.y }
}

// The shortest way from a point to an area.
fn gap(point: Point, area: Area) -> Offset {
  Offset {
    x: point.x.clamp(area.left, area.right) - point.x,
    y: point.y.clamp(area.top, area.bottom) - point.y,
  }
}

// How far apart two areas are, across and down.
fn gap_between(a: Area, b: Area) -> Offset {
  Offset {
    x: max(max(a.left, b.left) - min(a.right, b.right), 0),
    y: max(max(a.top, b.top) - min(a.bottom, b.bottom), 0),
  }
}

// Along a straight line, the distance to an area only falls and then rises. So the leg is nearest
// at its start if it heads away from the area, and at its end if it's still approaching there.
// Otherwise it's as near as the endless line through it.
fn touches(leg: Leg, margin: Coordinate, area: Area) -> Bool {
  claim result == reaches(leg, margin, area.left, area.top, area.right, area.bottom)

  proof nearest_end_decides(leg, margin, area)
  proof line_decides(leg, margin, area)
  heading = heading_of(leg)
  at_start = gap(leg.from, area)
  if at_start.dot(heading) <= 0 { return at_start.is_within(margin) }

  at_end = gap(leg.to, area)
  if at_end.dot(heading) >= 0 { return at_end.is_within(margin) }

  prove at_start.dot(heading) == approach(leg, area, 0, 1)
  prove at_end.dot(heading) == approach(leg, area, 1, 1)
  backward = Offset { x: -heading.x, y: -heading.y }
  not is_far_right(leg.from, heading, margin, area)
    and not is_far_right(leg.from, backward, margin, area)
}

// Whether all of the area is more than the margin to the right of an endless line.
fn is_far_right(origin: Point, heading: Offset, margin: Coordinate, area: Area) -> Bool {
  claim result == clears(origin, heading.x, heading.y, margin, area)

  leftmost_corner = Offset {
    x: (if heading.y >= 0 { area.right } else { area.left }) - origin.x,
    y: (if heading.x >= 0 { area.top } else { area.bottom }) - origin.y,
  }

  rightward = Offset { x: -heading.y, y: heading.x }
  scaled_distance = leftmost_corner.dot(rightward)
  if scaled_distance <= 0 { return false }

  // The dot product is the distance times the heading's length. Squaring both sides of the
  // comparison avoids a square root, but takes more than 128 bits.
  scaled_margin_squared = wide.product(heading.dot(heading), i128(margin) * margin)
  wide.product(scaled_distance, scaled_distance).exceeds(scaled_margin_squared)
}

// The columns or rows of the grid that could be within the margin of anything from a to b.
fn run_around(a: Coordinate, b: Coordinate, margin: Coordinate, zoom: Zoom) -> Run {
  grid_last = grid.tiles_across(zoom) - 1
  Run {
    first: ((min(a, b) - margin - 1) / tile_width).clamp(0, grid_last),
    last: min((max(a, b) + margin) / tile_width, grid_last),
  }
}

// The tiles of the grid that could be within the margin of anything in an area.
fn block_around(area: Area, margin: Coordinate, zoom: Zoom) -> Block {
  Block {
    zoom,
    columns: run_around(area.left, area.right, margin, zoom),
    rows: run_around(area.top, area.bottom, margin, zoom),
  }
}

pub spec fn is_block_on_grid(block: Block, zoom: Zoom) -> Bool {
  block.zoom == zoom and block.columns.last < (1 << zoom) and block.rows.last < (1 << zoom)
}

pub spec fn is_tile_in_blocks(blocks: [Block], tile: Tile) -> Bool {
  any block in blocks { block.has(tile) }
}

// Whether the blocks are on the grid, and hold all tiles that the leg's margin touches.
pub spec fn blocks_hold_corridor(blocks: [Block], leg: Leg, margin: Int, zoom: Zoom) -> Bool {
  (every block in blocks { is_block_on_grid(block, zoom) }) and every tile: Tile {
    if is_touched(tile, leg, margin, zoom) { is_tile_in_blocks(blocks, tile) }
  }
}

// Returns blocks that one leg's margin touches. Each is one tile, or is one to keep whole.
fn leg_blocks(
  leg: Leg,
  margin: Coordinate,
  zoom: Zoom,
  keeps_whole: fn(Block) -> Bool,
) -> List<Block> {
  claim blocks_hold_corridor(result, leg, margin, zoom)
  claim every block in result { is_any_touched(block, leg, margin) }
  claim every block in result { block.is_one_tile() or keeps_whole(block) }

  around = block_around(leg.bounds(), margin, zoom)
  prove every tile: Tile {
    if is_touched(tile, leg, margin, zoom) { around.has(tile) }
  } by {
    (left, top) = (tile.column * tile_width, tile.row * tile_width)
    reach_stays_near_the_ends(leg, margin, left, top, left + tile_width, top + tile_width)
  }

  var found = List<Block>()
  search(leg, margin, around, keeps_whole, edit found)
  found
}

// Halves a block until it's one tile, out of reach or one to keep whole, so that a long diagonal
// leg costs at most in proportion to its length, and not to the rectangle around it.
fn search(
  leg: Leg,
  margin: Coordinate,
  block: Block,
  keeps_whole: fn(Block) -> Bool,
  edit found: List<Block>,
) {
  proved require is_block_on_grid(block, block.zoom)
  claim every each in old found { found.has(each) }
  claim every each in found { (old found).has(each) or is_any_touched(each, leg, margin) }
  claim every each in found {
    (old found).has(each)
      or (is_block_on_grid(each, block.zoom) and (each.is_one_tile() or keeps_whole(each)))
  }

  claim every tile: Tile {
    if block.has(tile) and is_touched(tile, leg, margin, block.zoom) {
      is_tile_in_blocks(found, tile)
    }
  }

  decreases block.columns.size() + block.rows.size()

  if not touches_block(leg, margin, block) { return }

  if block.is_one_tile() or keeps_whole(block) {
    found.push(block)
  } else {
    (first, second) = block.halves()
    search(leg, margin, first, keeps_whole, edit found)
    search(leg, margin, second, keeps_whole, edit found)
  }
}

pub spec fn is_any_touched(block: Block, leg: Leg, margin: Int) -> Bool {
  any tile: Tile {
    block.has(tile) and is_touched(tile, leg, margin, block.zoom)
  }
}

pub spec fn is_any_touched_during(block: Block, leg: Leg, margin: Int, step: Int) -> Bool {
  any tile: Tile {
    block.has(tile) and is_touched_during(tile, leg, margin, step)
  }
}

pub fn touches_block(leg: Leg, margin: Coordinate, block: Block) -> Bool {
  proved require is_block_on_grid(block, block.zoom)
  claim result == is_any_touched(block, leg, margin)

  proof block_is_its_tiles(block, leg, margin)
  touches(leg, margin, block.area())
}

// Legs in a row that lie close together, up to the one before `end`, and blocks that hold every
// tile that their margins touch. The blocks may hold other tiles too. A recorded track's legs touch
// nearly the same tiles, so the blocks are found just once for all of them.
pub data Section { end: Int, blocks: List<Block> }

// More legs share the cost of finding the blocks, but each then has more at the rim to try.
const max_section_legs = 256

// Returns the section that begins with the leg at `start`. Each of its blocks is one tile, or is
// one that the caller would keep whole.
pub fn section_at(
  legs: [Leg],
  start: Int,
  margin: Coordinate,
  zoom: Zoom,
  keeps_whole: fn(Block) -> Bool,
) -> Section {
  require 0 <= start < legs.size
  claim start < result.end <= legs.size
  claim every i in start..result.end { blocks_hold_corridor(result.blocks, legs[i], margin, zoom) }
  claim every block in result.blocks { block.is_one_tile() or keeps_whole(block) }

  var bounds = legs[start].bounds(), end = start + 1
  while end < legs.size and end - start < max_section_legs {
    invariant every i in start..end { lies_in(legs[i], bounds) }

    wider = bounds.join(legs[end].bounds())
    if wider.longer_side() > margin { break }
    bounds = wider
    end += 1
  }

  // A leg by itself may be long, with far fewer tiles than the rectangle around it.
  if end == start + 1 {
    return Section { end, blocks: leg_blocks(legs[start], margin, zoom, keeps_whole) }
  }

  Section { end, blocks: blocks_near(bounds, margin, zoom) }
}

// Returns a block of one tile for each tile that's within the margin of an area.
fn blocks_near(area: Area, margin: Coordinate, zoom: Zoom) -> List<Block> {
  claim every leg: Leg {
    if lies_in(leg, area) { blocks_hold_corridor(result, leg, margin, zoom) }
  }

  claim every block in result { block.is_one_tile() }

  around = block_around(area, margin, zoom)
  var blocks = List<Block>()
  for column in around.columns.first..around.columns.last + 1 {
    invariant every block in blocks { is_block_on_grid(block, zoom) and block.is_one_tile() }
    invariant every tile: Tile {
      if around.has(tile) and tile.column < column and is_in_reach(tile, area, margin) {
        blocks.has(tile.block())
      }
    }

    for row in around.rows.first..around.rows.last + 1 {
      next = Tile { zoom, column, row }
      if is_in_reach(next, area, margin) { blocks.push(next.block()) }
    }
  }

  prove every leg: Leg {
    every tile: Tile {
      if lies_in(leg, area) and is_touched(tile, leg, margin, zoom) {
        around.has(tile) and is_in_reach(tile, area, margin)
      }
    }
  } by {
    (left, top) = (tile.column * tile_width, tile.row * tile_width)
    reach_stays_near_the_ends(leg, margin, left, top, left + tile_width, top + tile_width)
    reach_stays_near_the_area(leg, margin, area, tile)
  }

  blocks
}

fn is_in_reach(tile: Tile, area: Area, margin: Coordinate) -> Bool {
  gap_between(area, tile.area()).is_within(margin)
}

// Returns the tiles that a whole route's margin touches, each once, by column and then by row.
pub fn route_tiles(legs: [Leg], margin: Coordinate, zoom: Zoom) -> List<Tile> {
  claim every leg in legs {
    every tile: Tile {
      if is_touched(tile, leg, margin, zoom) { result.has(tile) }
    }
  }

  claim every tile in result {
    any leg in legs { is_touched(tile, leg, margin, zoom) }
  }

  claim every i in 0..result.size {
    every j in 0..i { result[i] != result[j] }
  }

  var touched = Set<Tile>(), start = 0
  while start < legs.size {
    invariant 0 <= start <= legs.size
    invariant every i in 0..start {
      every tile: Tile {
        if is_touched(tile, legs[i], margin, zoom) { touched.has(tile) }
      }
    }

    invariant every tile in touched {
      any leg in legs { is_touched(tile, leg, margin, zoom) }
    }

    // Each tile has a file of its own to look up, so no block is kept whole.
    section = section_at(legs, start, margin, zoom, keeps_whole: _ => false)
    for done, block in section.blocks {
      invariant every i in 0..start {
        every each: Tile {
          if is_touched(each, legs[i], margin, zoom) { touched.has(each) }
        }
      }

      invariant every each in touched {
        any leg in legs { is_touched(each, leg, margin, zoom) }
      }

      invariant every each in section.blocks[..done] {
        every i in start..section.end {
          if is_touched(each.only_tile(), legs[i], margin, zoom) { touched.has(each.only_tile()) }
        }
      }

      tile = block.only_tile()
      if touched.has(tile) { continue }
      if legs[start..section.end].any(leg => touches_block(leg, margin, block)) {
        touched.add(tile)
      }
    }

    start = section.end
  }

  touched.keys().sorted_by(tile => (tile.column, tile.row))
}

// Returns the first and last step of a leg during which its margin is on a block that it touches.
pub fn contact(leg: Leg, margin: Coordinate, block: Block) -> (Distance, Distance) {
  proved require is_any_touched(block, leg, margin)
  claim result.0 <= result.1 < leg.length()
  claim every step in 0..leg.length() {
    is_any_touched_during(block, leg, margin, step) == (result.0 <= step <= result.1)
  }

  length = leg.length()
  area = block.area()

  // A recorded track's legs are so short that most start and end within reach of the block.
  if gap(leg.from, area).is_within(margin) and gap(leg.to, area).is_within(margin) {
    proof ends_bracket_the_leg(leg, margin, area, length)
    proof contact_is_exact(block, leg, margin, area, length, 0, length - 1)
    return (0, length - 1)
  }

  first = first_step(0, length - 1, step => bearing(leg, margin, area, step + 1, length) != :ahead)
  last =
    first_step(first, length - 1, step => bearing(leg, margin, area, step + 1, length) == :behind)
  proof contact_is_exact(block, leg, margin, area, length, first, last)
  (first, last)
}

// Where an area lies, for the margin of one point on a leg.
type Bearing = ahead | within | behind

// Everything here is enlarged `length` times, so that the point needn't be rounded. On a leg that
// nearly follows a border, a billionth to one side can move a crossing by whole tiles.
fn bearing(
  leg: Leg,
  margin: Coordinate,
  area: Area,
  distance: Distance,
  length: Length,
) -> Bearing {
  require distance <= length
  claim (result == :ahead) == is_ahead(leg, margin, area, distance, length)
  claim (result == :behind) == is_behind(leg, margin, area, distance, length)

  heading = heading_of(leg)
  at_x = i128(leg.from.x) * length + i128(heading.x) * distance
  at_y = i128(leg.from.y) * length + i128(heading.y) * distance
  x = at_x.clamp(i128(area.left) * length, i128(area.right) * length) - at_x
  y = at_y.clamp(i128(area.top) * length, i128(area.bottom) * length) - at_y
  prove x == way_x(leg, area, distance, length) and y == way_y(leg, area, distance, length)
  if is_in_circle(x, y, i128(margin) * length) { return :within }
  if is_toward(x, y, heading) { :ahead } else { :behind }
}

// Here and in `is_toward`, most calls are settled without the slower wide products.
fn is_in_circle(x: wide.Factor, y: wide.Factor, radius: wide.Factor) -> Bool {
  proved require radius >= 0
  claim result == (x * x + y * y <= radius * radius)

  if x.abs() + y.abs() <= radius { return true }
  if x.abs() > radius or y.abs() > radius { return false }
  not wide.product(x, x).exceeds(wide.product(radius - y, radius + y))
}

// Whether going along the heading makes progress in the direction (x, y).
fn is_toward(x: wide.Factor, y: wide.Factor, heading: Offset) -> Bool {
  claim result == (x * heading.x + y * heading.y > 0)

  (x_sign, y_sign) = (x.sign() * heading.x.sign(), y.sign() * heading.y.sign())
  if x_sign + y_sign != 0 { return x_sign + y_sign > 0 }
  wide.product(x, heading.x).exceeds(wide.product(-y, heading.y))
}

// Bisects for the step in start..end from which the test holds, or returns end if it never does.
fn first_step(start: Distance, end: Distance, holds: fn(Distance) -> Bool) -> Distance {
  require start <= end
  claim start <= result <= end
  claim result == start or not holds(result - 1)
  claim result == end or holds(result)

  // On a short leg, the answer is often at one end.
  if start == end or holds(start) { return start }
  if not holds(end - 1) { return end }

  var low = start, high = end
  while low < high {
    // The test doesn't hold just before `low`.
    invariant low == start or not holds(low - 1)

    // So the test changes somewhere in low..=high.
    invariant high == end or holds(high)

    middle = low + (high - low) / 2
    if holds(middle) { high = middle } else { low = middle + 1 }
  }

  low
}
