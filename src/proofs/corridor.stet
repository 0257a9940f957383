// Why no tile that the margin touches is passed over.
part of corridor

spec fn is_in_block(tile: Tile, columns: Run, rows: Run) -> Bool {
  columns.first <= tile.column <= columns.last and rows.first <= tile.row <= rows.last
}

// The shortest way from a number into a range.
spec fn way_in(at: Int, low: Int, high: Int) -> Int {
  if at < low { low - at } else if at > high { high - at } else { 0 }
}

// Whether an end of a leg is outside the margin of the area, and the rest of the leg leads away.
spec fn leads_away(end: Point, other: Point, margin: Int, area: Area) -> Bool {
  x = way_in(end.x, area.left, area.right)
  y = way_in(end.y, area.top, area.bottom)
  x * (other.x - end.x) + y * (other.y - end.y) <= 0 and x * x + y * y > margin * margin
}

// Whether the area's leftmost corner is more than the margin to the right of a line.
spec fn clears(origin: Point, dx: Int, dy: Int, margin: Int, area: Area) -> Bool {
  x = (if dy >= 0 { area.right } else { area.left }) - origin.x
  y = (if dx >= 0 { area.top } else { area.bottom }) - origin.y
  side = dx * y - dy * x
  side > 0 and side * side > (dx * dx + dy * dy) * margin * margin
}

// If (x, y) goes at least `far` in the direction (u, v), and that's past the margin, so is (x, y).
proof fn projection_is_shorter(x: Int, y: Int, u: Int, v: Int, far: Int, margin: Int, scale: Int) {
  require scale > 0, far > 0, u * x + v * y >= far * scale
  require far * far > (u * u + v * v) * margin * margin
  claim x * x + y * y > margin * margin * scale * scale

  (along, across) = (u * x + v * y, u * y - v * x)

  // Lagrange's identity, from which the Cauchy-Schwarz inequality follows.
  prove (u * u + v * v) * (x * x + y * y) == along * along + across * across
  product_grows(far * scale, far * scale, along, along)
  prove far * far * scale * scale > (u * u + v * v) * margin * margin * scale * scale
  prove across * across >= 0 and u * u + v * v >= 0
}

proof fn way_in_is_shortest(at: Int, low: Int, high: Int, place: Int, scale: Int) {
  require scale > 0, low * scale <= place <= high * scale

  spec way = way_in(at, low, high)
  claim way * (place - at * scale) >= way * way * scale
}

proof fn misses_past_the_start(probe: Probe, leg: Leg, margin: Coordinate, area: Area) {
  require leads_away(leg.from, leg.to, margin, area)
  require is_in_area(probe, area.left, area.top, area.right, area.bottom)
  claim not is_in_margin(probe, leg, margin)

  if probe.scale <= 0 or probe.step < 0 { return }
  (dx, dy) = (leg.to.x - leg.from.x, leg.to.y - leg.from.y)
  u = way_in(leg.from.x, area.left, area.right)
  v = way_in(leg.from.y, area.top, area.bottom)
  x = probe.x - (leg.from.x * probe.scale + dx * probe.step)
  y = probe.y - (leg.from.y * probe.scale + dy * probe.step)
  way_in_is_shortest(leg.from.x, area.left, area.right, probe.x, probe.scale)
  way_in_is_shortest(leg.from.y, area.top, area.bottom, probe.y, probe.scale)
  projection_is_shorter(x, y, u, v, u * u + v * v, margin, probe.scale)
}

proof fn misses_past_the_end(probe: Probe, leg: Leg, margin: Coordinate, area: Area) {
  require leads_away(leg.to, leg.from, margin, area)
  require is_in_area(probe, area.left, area.top, area.right, area.bottom)
  claim not is_in_margin(probe, leg, margin)

  from_the_end = Probe { ..probe, step: probe.scale - probe.step }
  misses_past_the_start(from_the_end, Leg { from: leg.to, to: leg.from }, margin, area)
}

proof fn nearest_end_decides(leg: Leg, margin: Coordinate, area: Area) {
  claim if leads_away(leg.from, leg.to, margin, area)
      or leads_away(leg.to, leg.from, margin, area) {
    not reaches(leg, margin, area.left, area.top, area.right, area.bottom)
  }

  if not (leads_away(leg.from, leg.to, margin, area)
      or leads_away(leg.to, leg.from, margin, area)) {
    return
  }

  prove every probe: Probe {
    if is_in_area(probe, area.left, area.top, area.right, area.bottom) {
      not is_in_margin(probe, leg, margin)
    }
  } by {
    if leads_away(leg.from, leg.to, margin, area) {
      misses_past_the_start(probe, leg, margin, area)
    } else {
      misses_past_the_end(probe, leg, margin, area)
    }
  }
}

// The line runs along the leg, either way.
proof fn misses_to_the_side(
  probe: Probe,
  leg: Leg,
  dx: Int,
  dy: Int,
  margin: Coordinate,
  area: Area,
) {
  require dx * (leg.to.y - leg.from.y) == dy * (leg.to.x - leg.from.x)
  require clears(leg.from, dx, dy, margin, area)
  require is_in_area(probe, area.left, area.top, area.right, area.bottom)
  claim not is_in_margin(probe, leg, margin)

  if probe.scale <= 0 { return }
  corner_x = if dy >= 0 { area.right } else { area.left }
  corner_y = if dx >= 0 { area.top } else { area.bottom }
  side = dx * (corner_y - leg.from.y) - dy * (corner_x - leg.from.x)
  x = probe.x - (leg.from.x * probe.scale + (leg.to.x - leg.from.x) * probe.step)
  y = probe.y - (leg.from.y * probe.scale + (leg.to.y - leg.from.y) * probe.step)
  projection_is_shorter(x, y, -dy, dx, side, margin, probe.scale)
}

proof fn far_side_is_out_of_reach(leg: Leg, margin: Coordinate, area: Area) {
  spec dx = leg.to.x - leg.from.x
  spec dy = leg.to.y - leg.from.y
  claim if clears(leg.from, dx, dy, margin, area) or clears(leg.from, -dx, -dy, margin, area) {
    not reaches(leg, margin, area.left, area.top, area.right, area.bottom)
  }

  if not (clears(leg.from, dx, dy, margin, area) or clears(leg.from, -dx, -dy, margin, area)) {
    return
  }

  prove every probe: Probe {
    if is_in_area(probe, area.left, area.top, area.right, area.bottom) {
      not is_in_margin(probe, leg, margin)
    }
  } by {
    if clears(leg.from, dx, dy, margin, area) {
      misses_to_the_side(probe, leg, dx, dy, margin, area)
    } else {
      misses_to_the_side(probe, leg, -dx, -dy, margin, area)
    }
  }
}

proof fn square_bounds_its_root(n: Int, limit: Int) {
  require limit >= 0, n * n <= limit * limit
  claim -limit <= n <= limit
}

// Along one axis, a place in the margin is no more than the margin beyond the leg's ends.
proof fn axis_stays_near_the_ends(
  from: Int,
  to: Int,
  margin: Int,
  low: Int,
  high: Int,
  place: Int,
  step: Int,
  scale: Int,
) {
  spec off = place - (from * scale + (to - from) * step)

  require margin >= 0, scale > 0, 0 <= step <= scale, low * scale <= place <= high * scale
  require off * off <= margin * margin * scale * scale

  claim low <= max(from, to) + margin and high >= min(from, to) - margin

  square_bounds_its_root(off, margin * scale)
}

proof fn reach_stays_near_the_ends(
  leg: Leg,
  margin: Coordinate,
  left: Int,
  top: Int,
  right: Int,
  bottom: Int,
) {
  spec is_near = left <= max(leg.from.x, leg.to.x) + margin
    and right >= min(leg.from.x, leg.to.x) - margin
    and top <= max(leg.from.y, leg.to.y) + margin
    and bottom >= min(leg.from.y, leg.to.y) - margin
  claim if reaches(leg, margin, left, top, right, bottom) { is_near }

  prove every probe: Probe {
    if is_in_margin(probe, leg, margin) and is_in_area(probe, left, top, right, bottom) { is_near }
  } by {
    axis_stays_near_the_ends(
      leg.from.x, leg.to.x, margin, left, right, probe.x, probe.step, probe.scale,
    )
    axis_stays_near_the_ends(
      leg.from.y, leg.to.y, margin, top, bottom, probe.y, probe.step, probe.scale,
    )
  }
}
