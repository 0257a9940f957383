// Why a margin is on a block during exactly the steps that `contact` finds.
part of corridor

spec fn is_ahead(leg: Leg, margin: Int, area: Area, distance: Int, length: Int) -> Bool {
  is_out(leg, margin, area, distance, length) and approach(leg, area, distance, length) > 0
}

spec fn is_behind(leg: Leg, margin: Int, area: Area, distance: Int, length: Int) -> Bool {
  is_out(leg, margin, area, distance, length) and approach(leg, area, distance, length) <= 0
}

spec fn hits(probe: Probe, leg: Leg, margin: Int, area: Area) -> Bool {
  is_in_margin(probe, leg, margin)
    and is_in_area(probe, area.left, area.top, area.right, area.bottom)
}

// Whether the probe's point comes before a distance along the leg, or after it.
spec fn is_before(probe: Probe, distance: Int, length: Int) -> Bool {
  probe.along * length < distance * probe.scale
}

spec fn is_after(probe: Probe, distance: Int, length: Int) -> Bool {
  probe.along * length > distance * probe.scale
}

proof fn bearing_places_a_hit(
  probe: Probe,
  leg: Leg,
  margin: Int,
  area: Area,
  distance: Int,
  length: Int,
) {
  require length > 0, hits(probe, leg, margin, area)
  claim if is_ahead(leg, margin, area, distance, length) { is_after(probe, distance, length) }
  claim if is_behind(leg, margin, area, distance, length) { is_before(probe, distance, length) }

  if (is_ahead(leg, margin, area, distance, length) and not is_after(probe, distance, length))
      or (is_behind(leg, margin, area, distance, length)
        and not is_before(probe, distance, length)) {
    misses_beyond(probe, leg, margin, area, distance, length)
  }
}

// Given one hit, an area that's out of reach at one distance stays so on the side away from it.
proof fn bearing_keeps_order(
  probe: Probe,
  leg: Leg,
  margin: Int,
  area: Area,
  early: Int,
  late: Int,
  length: Int,
) {
  require length > 0, 0 <= early <= late <= length, hits(probe, leg, margin, area)
  claim if is_ahead(leg, margin, area, late, length) { is_ahead(leg, margin, area, early, length) }
  claim if is_behind(leg, margin, area, early, length) {
    is_behind(leg, margin, area, late, length)
  }

  bearing_places_a_hit(probe, leg, margin, area, early, length)
  bearing_places_a_hit(probe, leg, margin, area, late, length)
  mul_monotonic(early, late, probe.scale)
  if not is_out(leg, margin, area, early, length) {
    nearest_probe_hits(leg, margin, area, early, length)
    bearing_places_a_hit(nearest_probe(leg, area, early, length), leg, margin, area, late, length)
  }

  if not is_out(leg, margin, area, late, length) {
    nearest_probe_hits(leg, margin, area, late, length)
    bearing_places_a_hit(nearest_probe(leg, area, late, length), leg, margin, area, early, length)
  }
}

// What the two bisections establish, with no assumption that their tests change only once.
spec fn brackets(leg: Leg, margin: Int, area: Area, length: Int, first: Int, last: Int) -> Bool {
  0 <= first <= last < length
    and (first == 0 or is_ahead(leg, margin, area, first, length))
    and (first == length - 1 or not is_ahead(leg, margin, area, first + 1, length))
    and (last == first or not is_behind(leg, margin, area, last, length))
    and (last == length - 1 or is_behind(leg, margin, area, last + 1, length))
}

proof fn ends_bracket_the_leg(leg: Leg, margin: Int, area: Area, length: Int) {
  require length > 0, not is_out(leg, margin, area, 0, 1), not is_out(leg, margin, area, 1, 1)
  claim brackets(leg, margin, area, length, 0, length - 1)

  // The leg's start is a hit, so the area isn't ahead of the first step.
  nearest_probe_hits(leg, margin, area, 0, 1)
  bearing_places_a_hit(nearest_probe(leg, area, 0, 1), leg, margin, area, 1, length)

  // The far end is alike.
  nearest_probe_hits(leg, margin, area, 1, 1)
  bearing_places_a_hit(nearest_probe(leg, area, 1, 1), leg, margin, area, length - 1, length)
}

// A hit's own steps are all in the brackets.
proof fn hit_is_in_brackets(
  probe: Probe,
  leg: Leg,
  margin: Int,
  area: Area,
  length: Int,
  first: Int,
  last: Int,
  step: Int,
) {
  require brackets(leg, margin, area, length, first, last), hits(probe, leg, margin, area)
  claim not is_before(probe, first, length) and not is_after(probe, last + 1, length)
  claim if 0 <= step < length and is_in_step(probe, step, length) { first <= step <= last }

  bearing_places_a_hit(probe, leg, margin, area, first, length)
  bearing_places_a_hit(probe, leg, margin, area, last + 1, length)
}

spec fn is_hit_during(leg: Leg, margin: Int, area: Area, step: Int, length: Int) -> Bool {
  any probe: Probe {
    hits(probe, leg, margin, area) and is_in_step(probe, step, length)
  }
}

// If there's one step in the brackets, it holds the hit. Otherwise each has an end within reach.
proof fn step_in_brackets_hits(
  probe: Probe,
  leg: Leg,
  margin: Int,
  area: Area,
  length: Int,
  first: Int,
  last: Int,
  step: Int,
) {
  require brackets(leg, margin, area, length, first, last), hits(probe, leg, margin, area)
  require first <= step <= last

  claim is_hit_during(leg, margin, area, step, length)

  if first == last {
    hit_is_in_brackets(probe, leg, margin, area, length, first, last, step)
    return
  }

  end = max(step, first + 1)
  bearing_keeps_order(probe, leg, margin, area, first + 1, end, length)
  bearing_keeps_order(probe, leg, margin, area, end, last, length)
  nearest_probe_hits(leg, margin, area, end, length)
}

proof fn step_is_hit_in_brackets_only(
  leg: Leg,
  margin: Int,
  area: Area,
  length: Int,
  first: Int,
  last: Int,
  step: Int,
) {
  require reaches(leg, margin, area.left, area.top, area.right, area.bottom)
  require brackets(leg, margin, area, length, first, last), 0 <= step < length

  claim is_hit_during(leg, margin, area, step, length) == (first <= step <= last)

  if first <= step <= last {
    prove every probe: Probe {
      if hits(probe, leg, margin, area) { is_hit_during(leg, margin, area, step, length) }
    } by {
      step_in_brackets_hits(probe, leg, margin, area, length, first, last, step)
    }
  } else {
    prove every probe: Probe {
      if hits(probe, leg, margin, area) { not is_in_step(probe, step, length) }
    } by {
      hit_is_in_brackets(probe, leg, margin, area, length, first, last, step)
    }
  }
}

proof fn place_is_in_a_tile(probe: Probe, block: Block) {
  require probe.scale > 0

  spec area = block.area()
  claim is_in_area(probe, area.left, area.top, area.right, area.bottom)
    == any tile: Tile { block.has(tile) and is_in_tile(probe, tile) }

  decreases block.columns.size() + block.rows.size()

  if block.is_one_tile() {
    prove block.has(block.first_tile())
    return
  }

  (first, second) = block.halves()
  place_is_in_a_tile(probe, first)
  place_is_in_a_tile(probe, second)
}

proof fn block_is_its_tiles(block: Block, leg: Leg, margin: Int) {
  spec area = block.area()
  claim if is_block_on_grid(block, block.zoom) {
    reaches(leg, margin, area.left, area.top, area.right, area.bottom)
      == is_any_touched(block, leg, margin)
  }

  prove every probe: Probe {
    if probe.scale > 0 {
      is_in_area(probe, area.left, area.top, area.right, area.bottom)
        == any tile: Tile { block.has(tile) and is_in_tile(probe, tile) }
    }
  } by {
    place_is_in_a_tile(probe, block)
  }
}

proof fn contact_is_exact(
  block: Block,
  leg: Leg,
  margin: Int,
  area: Area,
  length: Int,
  first: Int,
  last: Int,
) {
  require is_any_touched(block, leg, margin), area == block.area(), length == leg.length()
  require brackets(leg, margin, area, length, first, last)

  claim every step in 0..length {
    is_any_touched_during(block, leg, margin, step) == (first <= step <= last)
  }

  prove every probe: Probe {
    if probe.scale > 0 {
      is_in_area(probe, area.left, area.top, area.right, area.bottom)
        == any tile: Tile { block.has(tile) and is_in_tile(probe, tile) }
    }
  } by {
    place_is_in_a_tile(probe, block)
  }

  prove every step in 0..length {
    is_any_touched_during(block, leg, margin, step) == (first <= step <= last)
  } by {
    step_is_hit_in_brackets_only(leg, margin, area, length, first, last, step)
  }
}
