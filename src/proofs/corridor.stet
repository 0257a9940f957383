// Why the tiles that are found are exactly those that the margin touches.
part of corridor

spec fn lies_in(leg: Leg, area: Area) -> Bool {
  area.left <= leg.from.x <= area.right
    and area.left <= leg.to.x <= area.right
    and area.top <= leg.from.y <= area.bottom
    and area.top <= leg.to.y <= area.bottom
}

// The shortest way from a number into a range.
spec fn way_in(at: Int, low: Int, high: Int) -> Int {
  if at < low { low - at } else if at > high { high - at } else { 0 }
}

// The shortest way to the area from the point that is at / parts of the way along the leg, enlarged
// `parts` times.
spec fn way_x(leg: Leg, area: Area, at: Int, parts: Int) -> Int {
  way_in(leg.from.x * parts + (leg.to.x - leg.from.x) * at, area.left * parts, area.right * parts)
}

spec fn way_y(leg: Leg, area: Area, at: Int, parts: Int) -> Int {
  way_in(leg.from.y * parts + (leg.to.y - leg.from.y) * at, area.top * parts, area.bottom * parts)
}

// Whether the area is outside that point's margin.
spec fn is_out(leg: Leg, margin: Int, area: Area, at: Int, parts: Int) -> Bool {
  (x, y) = (way_x(leg, area, at, parts), way_y(leg, area, at, parts))
  x * x + y * y > (margin * parts) * (margin * parts)
}

// Positive if the leg is getting nearer to the area at that point, and negative if it's leaving.
spec fn approach(leg: Leg, area: Area, at: Int, parts: Int) -> Int {
  way_x(leg, area, at, parts) * (leg.to.x - leg.from.x)
    + way_y(leg, area, at, parts) * (leg.to.y - leg.from.y)
}

// As `is_in_margin`, but for the endless line through the leg.
spec fn is_near_line(probe: Probe, leg: Leg, margin: Int) -> Bool {
  x = probe.x - (leg.from.x * probe.scale + (leg.to.x - leg.from.x) * probe.along)
  y = probe.y - (leg.from.y * probe.scale + (leg.to.y - leg.from.y) * probe.along)
  0 < probe.scale and x * x + y * y <= margin * margin * probe.scale * probe.scale
}

// Whether the area's leftmost corner is more than the margin to the right of a line.
spec fn clears(origin: Point, dx: Int, dy: Int, margin: Int, area: Area) -> Bool {
  x = (if dy >= 0 { area.right } else { area.left }) - origin.x
  y = (if dx >= 0 { area.top } else { area.bottom }) - origin.y
  side = dx * y - dy * x
  side > 0 and side * side > (dx * dx + dy * dy) * margin * margin
}

// If (x, y) goes at least `far` in the direction (u, v), and that's past the margin, so is (x, y).
proof fn projection_is_shorter(x: Int, y: Int, u: Int, v: Int, far: Int, margin: Int, scale: Int) {
  require scale > 0, far > 0, u * x + v * y >= far * scale
  require far * far > (u * u + v * v) * margin * margin
  claim x * x + y * y > margin * margin * scale * scale

  (along, across) = (u * x + v * y, u * y - v * x)

  // Lagrange's identity, from which the Cauchy-Schwarz inequality follows.
  prove (u * u + v * v) * (x * x + y * y) == along * along + across * across
  product_grows(far * scale, far * scale, along, along)
  prove far * far * scale * scale > (u * u + v * v) * margin * margin * scale * scale
  prove across * across >= 0 and u * u + v * v >= 0
}

proof fn way_in_is_shortest(at: Int, low: Int, high: Int, place: Int, scale: Int) {
  require scale > 0, low * scale <= place <= high * scale

  spec way = way_in(at, low, high)
  claim way * (place - at * scale) >= way * way * scale
}

proof fn opposite_signs(a: Int, b: Int) {
  require (a <= 0 and b >= 0) or (a >= 0 and b <= 0)
  claim a * b <= 0
}

// If a point's margin misses the area, so does that of each point on the side that leads away.
proof fn misses_beyond(probe: Probe, leg: Leg, margin: Int, area: Area, at: Int, parts: Int) {
  spec later = probe.along * parts - at * probe.scale

  require parts > 0, is_out(leg, margin, area, at, parts)
  require is_in_area(probe, area.left, area.top, area.right, area.bottom)
  require (later >= 0 and approach(leg, area, at, parts) <= 0)
    or (later <= 0 and approach(leg, area, at, parts) >= 0)

  claim not is_near_line(probe, leg, margin)

  if probe.scale <= 0 { return }
  (dx, dy) = (leg.to.x - leg.from.x, leg.to.y - leg.from.y)
  (at_x, at_y) = (leg.from.x * parts + dx * at, leg.from.y * parts + dy * at)
  (u, v) = (way_x(leg, area, at, parts), way_y(leg, area, at, parts))
  x = probe.x - (leg.from.x * probe.scale + dx * probe.along)
  y = probe.y - (leg.from.y * probe.scale + dy * probe.along)
  way_in_is_shortest(at_x, area.left * parts, area.right * parts, probe.x * parts, probe.scale)
  way_in_is_shortest(at_y, area.top * parts, area.bottom * parts, probe.y * parts, probe.scale)
  opposite_signs(approach(leg, area, at, parts), later)
  prove u * (x * parts) + v * (y * parts) >= (u * u + v * v) * probe.scale
  projection_is_shorter(x * parts, y * parts, u, v, u * u + v * v, margin * parts, probe.scale)
}

// The place in the area that is nearest to a point of the leg.
spec fn nearest_probe(leg: Leg, area: Area, at: Int, parts: Int) -> Probe {
  Probe {
    x: leg.from.x * parts + (leg.to.x - leg.from.x) * at + way_x(leg, area, at, parts),
    y: leg.from.y * parts + (leg.to.y - leg.from.y) * at + way_y(leg, area, at, parts),
    along: at,
    scale: parts,
  }
}

proof fn nearest_probe_hits(leg: Leg, margin: Int, area: Area, at: Int, parts: Int) {
  spec probe = nearest_probe(leg, area, at, parts)

  require parts > 0, 0 <= at <= parts, not is_out(leg, margin, area, at, parts)

  claim is_in_margin(probe, leg, margin)
  claim is_in_area(probe, area.left, area.top, area.right, area.bottom)
}

proof fn nearest_end_decides(leg: Leg, margin: Coordinate, area: Area) {
  spec is_reached = reaches(leg, margin, area.left, area.top, area.right, area.bottom)
  claim if approach(leg, area, 0, 1) <= 0 { is_reached == not is_out(leg, margin, area, 0, 1) }
  claim if approach(leg, area, 1, 1) >= 0 { is_reached == not is_out(leg, margin, area, 1, 1) }

  // The two ends are alike.
  if approach(leg, area, 0, 1) <= 0 { end_decides(leg, margin, area, 0) }
  if approach(leg, area, 1, 1) >= 0 { end_decides(leg, margin, area, 1) }
}

proof fn end_decides(leg: Leg, margin: Coordinate, area: Area, end: Int) {
  require (end == 0 and approach(leg, area, end, 1) <= 0)
    or (end == 1 and approach(leg, area, end, 1) >= 0)

  claim reaches(leg, margin, area.left, area.top, area.right, area.bottom)
    == not is_out(leg, margin, area, end, 1)

  if not is_out(leg, margin, area, end, 1) {
    nearest_probe_hits(leg, margin, area, end, 1)
    return
  }

  prove every probe: Probe {
    if is_in_area(probe, area.left, area.top, area.right, area.bottom) {
      not is_in_margin(probe, leg, margin)
    }
  } by {
    if 0 <= probe.along <= probe.scale { misses_beyond(probe, leg, margin, area, end, 1) }
  }
}

// The line runs along the leg, either way.
proof fn misses_to_the_side(
  probe: Probe,
  leg: Leg,
  dx: Int,
  dy: Int,
  margin: Coordinate,
  area: Area,
) {
  require dx * (leg.to.y - leg.from.y) == dy * (leg.to.x - leg.from.x)
  require clears(leg.from, dx, dy, margin, area)
  require is_in_area(probe, area.left, area.top, area.right, area.bottom)
  claim not is_in_margin(probe, leg, margin)

  if probe.scale <= 0 { return }
  corner_x = if dy >= 0 { area.right } else { area.left }
  corner_y = if dx >= 0 { area.top } else { area.bottom }
  side = dx * (corner_y - leg.from.y) - dy * (corner_x - leg.from.x)
  x = probe.x - (leg.from.x * probe.scale + (leg.to.x - leg.from.x) * probe.along)
  y = probe.y - (leg.from.y * probe.scale + (leg.to.y - leg.from.y) * probe.along)
  projection_is_shorter(x, y, -dy, dx, side, margin, probe.scale)
}

proof fn far_side_is_out_of_reach(leg: Leg, margin: Coordinate, area: Area) {
  spec dx = leg.to.x - leg.from.x
  spec dy = leg.to.y - leg.from.y
  claim if clears(leg.from, dx, dy, margin, area) or clears(leg.from, -dx, -dy, margin, area) {
    not reaches(leg, margin, area.left, area.top, area.right, area.bottom)
  }

  if not (clears(leg.from, dx, dy, margin, area) or clears(leg.from, -dx, -dy, margin, area)) {
    return
  }

  prove every probe: Probe {
    if is_in_area(probe, area.left, area.top, area.right, area.bottom) {
      not is_in_margin(probe, leg, margin)
    }
  } by {
    if clears(leg.from, dx, dy, margin, area) {
      misses_to_the_side(probe, leg, dx, dy, margin, area)
    } else {
      misses_to_the_side(probe, leg, -dx, -dy, margin, area)
    }
  }
}

// How far the place (x / weight, y / weight) is to the right of the leg's line, times the weight
// and the leg's length.
spec fn side_of(leg: Leg, x: Int, y: Int, weight: Int) -> Int {
  (leg.to.x - leg.from.x) * (y - leg.from.y * weight)
    - (leg.to.y - leg.from.y) * (x - leg.from.x * weight)
}

spec fn length_squared(leg: Leg) -> Int {
  (dx, dy) = (leg.to.x - leg.from.x, leg.to.y - leg.from.y)
  dx * dx + dy * dy
}

// That place, with the foot of its perpendicular on the leg's line.
spec fn foot_probe(leg: Leg, x: Int, y: Int, weight: Int) -> Probe {
  Probe {
    x: x * length_squared(leg),
    y: y * length_squared(leg),
    along: (x - leg.from.x * weight) * (leg.to.x - leg.from.x)
      + (y - leg.from.y * weight) * (leg.to.y - leg.from.y),
    scale: weight * length_squared(leg),
  }
}

proof fn foot_is_near(leg: Leg, margin: Int, x: Int, y: Int, weight: Int) {
  spec side = side_of(leg, x, y, weight)

  require weight > 0, length_squared(leg) > 0
  require side * side <= length_squared(leg) * margin * margin * weight * weight

  claim is_near_line(foot_probe(leg, x, y, weight), leg, margin)

  (dx, dy) = (leg.to.x - leg.from.x, leg.to.y - leg.from.y)
  probe = foot_probe(leg, x, y, weight)
  off_x = probe.x - (leg.from.x * probe.scale + dx * probe.along)
  off_y = probe.y - (leg.from.y * probe.scale + dy * probe.along)
  prove off_x == -dy * side and off_y == dx * side
  prove off_x * off_x + off_y * off_y == side * side * length_squared(leg)
}

// Whether the leg heads toward the area at its start, and away from it at its end.
spec fn passes(leg: Leg, area: Area) -> Bool {
  approach(leg, area, 0, 1) > 0 and approach(leg, area, 1, 1) < 0
}

// If the foot is beyond an end of the leg, that end is nearer still.
proof fn place_near_line_is_reached(
  leg: Leg,
  margin: Int,
  area: Area,
  x: Int,
  y: Int,
  weight: Int,
) {
  spec side = side_of(leg, x, y, weight)

  require passes(leg, area), weight > 0, length_squared(leg) > 0
  require area.left * weight <= x <= area.right * weight
  require area.top * weight <= y <= area.bottom * weight
  require side * side <= length_squared(leg) * margin * margin * weight * weight

  claim reaches(leg, margin, area.left, area.top, area.right, area.bottom)

  probe = foot_probe(leg, x, y, weight)
  foot_is_near(leg, margin, x, y, weight)
  mul_monotonic(area.left * weight, x, length_squared(leg))
  mul_monotonic(x, area.right * weight, length_squared(leg))
  mul_monotonic(area.top * weight, y, length_squared(leg))
  mul_monotonic(y, area.bottom * weight, length_squared(leg))

  // A foot that's on the leg is the evidence itself.
  if 0 <= probe.along <= probe.scale { return }

  end = if probe.along < 0 { 0 } else { 1 }
  if is_out(leg, margin, area, end, 1) {
    misses_beyond(probe, leg, margin, area, end, 1)
  } else {
    nearest_probe_hits(leg, margin, area, end, 1)
  }
}

// A weighted mean of two numbers in a range is in that range.
proof fn mean_stays_in_range(low: Int, high: Int, a: Int, a_weight: Int, b: Int, b_weight: Int) {
  require low <= a <= high, low <= b <= high, a_weight >= 0, b_weight >= 0
  claim low * (a_weight + b_weight) <= a * a_weight + b * b_weight <= high * (a_weight + b_weight)
}

// The place nearest the line is a corner, or else is where the line crosses a diagonal.
proof fn line_decides(leg: Leg, margin: Coordinate, area: Area) {
  spec dx = leg.to.x - leg.from.x
  spec dy = leg.to.y - leg.from.y
  claim if passes(leg, area) {
    reaches(leg, margin, area.left, area.top, area.right, area.bottom)
      == not (clears(leg.from, dx, dy, margin, area) or clears(leg.from, -dx, -dy, margin, area))
  }

  far_side_is_out_of_reach(leg, margin, area)
  if not passes(leg, area)
      or clears(leg.from, dx, dy, margin, area)
      or clears(leg.from, -dx, -dy, margin, area) {
    return
  }

  prove length_squared(leg) > 0
  left_x = if dy >= 0 { area.right } else { area.left }
  left_y = if dx >= 0 { area.top } else { area.bottom }
  right_x = if -dy >= 0 { area.right } else { area.left }
  right_y = if -dx >= 0 { area.top } else { area.bottom }
  (least, most) = (side_of(leg, left_x, left_y, 1), side_of(leg, right_x, right_y, 1))
  if least >= 0 {
    place_near_line_is_reached(leg, margin, area, left_x, left_y, 1)
  } else if most <= 0 {
    place_near_line_is_reached(leg, margin, area, right_x, right_y, 1)
  } else {
    (x, y) = (left_x * most + right_x * -least, left_y * most + right_y * -least)
    mean_stays_in_range(area.left, area.right, left_x, most, right_x, -least)
    mean_stays_in_range(area.top, area.bottom, left_y, most, right_y, -least)
    prove side_of(leg, x, y, most - least) == 0
    place_near_line_is_reached(leg, margin, area, x, y, most - least)
  }
}

proof fn square_bounds_its_root(n: Int, limit: Int) {
  require limit >= 0, n * n <= limit * limit
  claim -limit <= n <= limit
}

// Along one axis, a place in the margin is no more than the margin beyond the leg's ends.
proof fn axis_stays_near_the_ends(
  from: Int,
  to: Int,
  margin: Int,
  low: Int,
  high: Int,
  place: Int,
  along: Int,
  scale: Int,
) {
  spec off = place - (from * scale + (to - from) * along)

  require margin >= 0, scale > 0, 0 <= along <= scale, low * scale <= place <= high * scale
  require off * off <= margin * margin * scale * scale

  claim low <= max(from, to) + margin and high >= min(from, to) - margin

  square_bounds_its_root(off, margin * scale)
}

proof fn reach_stays_near_the_ends(
  leg: Leg,
  margin: Coordinate,
  left: Int,
  top: Int,
  right: Int,
  bottom: Int,
) {
  spec is_near = left <= max(leg.from.x, leg.to.x) + margin
    and right >= min(leg.from.x, leg.to.x) - margin
    and top <= max(leg.from.y, leg.to.y) + margin
    and bottom >= min(leg.from.y, leg.to.y) - margin
  claim if reaches(leg, margin, left, top, right, bottom) { is_near }

  prove every probe: Probe {
    if is_in_margin(probe, leg, margin) and is_in_area(probe, left, top, right, bottom) { is_near }
  } by {
    axis_stays_near_the_ends(
      leg.from.x, leg.to.x, margin, left, right, probe.x, probe.along, probe.scale,
    )
    axis_stays_near_the_ends(
      leg.from.y, leg.to.y, margin, top, bottom, probe.y, probe.along, probe.scale,
    )
  }
}

// Along one axis, a place is at least as far from a point of the leg as their ranges are apart.
proof fn axis_is_as_far_as_the_gap(
  from: Int,
  to: Int,
  gap: Int,
  low: Int,
  high: Int,
  place: Int,
  along: Int,
  scale: Int,
) {
  spec off = place - (from * scale + (to - from) * along)

  require scale > 0, 0 <= along <= scale, low * scale <= place <= high * scale
  require gap == 0 or 0 < gap <= max(low - max(from, to), min(from, to) - high)

  claim gap * gap * scale * scale <= off * off

  if gap == 0 { return }
  mean_stays_in_range(min(from, to), max(from, to), from, scale - along, to, along)
  prove gap * scale <= off or gap * scale <= -off
  product_grows(gap * scale, gap * scale, max(off, -off), max(off, -off))
}

proof fn reach_stays_near_the_area(leg: Leg, margin: Coordinate, area: Area, tile: Tile) {
  claim if lies_in(leg, area) and is_touched(tile, leg, margin, tile.zoom) {
    is_in_reach(tile, area, margin)
  }

  if not lies_in(leg, area) { return }
  square = tile.area()
  apart = gap_between(area, square)
  prove every probe: Probe {
    if is_in_margin(probe, leg, margin) and is_in_tile(probe, tile) {
      apart.x * apart.x + apart.y * apart.y <= margin * margin
    }
  } by {
    axis_is_as_far_as_the_gap(
      leg.from.x, leg.to.x, apart.x, square.left, square.right, probe.x, probe.along, probe.scale,
    )
    axis_is_as_far_as_the_gap(
      leg.from.y, leg.to.y, apart.y, square.top, square.bottom, probe.y, probe.along, probe.scale,
    )
  }
}
