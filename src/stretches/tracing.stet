// Walks a route a leg at a time, and joins the legs' spans into stretches.
part of stretches

// Returns each part's stretches.
pub fn trace_parts(
  parts: [Part],
  margin: Coordinate,
  zoom: Zoom,
  survey: Survey,
) -> List<List<Stretch>> {
  proved require every part in parts { is_route(part.legs) }

  // Each part is traced by itself, so all that's claimed of a route holds of it.
  claim result.size == parts.size
  claim every i, part in parts { result[i] == trace_route(part.legs, margin, zoom, survey) }

  // Every part is covered from end to end.
  claim every i, part in parts { spans_route(result[i], part.legs) }

  claim every i, part in parts {
    is_all_sharp(result[i]) == has_no_gap(part.legs, margin, zoom, survey)
  }

  var stretches_by_part = List<List<Stretch>>()
  for done, part in parts {
    invariant stretches_by_part.size == done
    invariant every i in 0..done {
      stretches_by_part[i] == trace_route(parts[i].legs, margin, zoom, survey)
        and spans_route(stretches_by_part[i], parts[i].legs)
        and is_all_sharp(stretches_by_part[i]) == has_no_gap(parts[i].legs, margin, zoom, survey)
    }

    stretches = trace_route(part.legs, margin, zoom, survey)

    // Each weak stretch has a tile to blame, and each absent tile is warned of.
    prove is_all_sharp(stretches) == has_no_gap(part.legs, margin, zoom, survey)
    stretches_by_part.push(stretches)
  }

  stretches_by_part
}

// Returns the stretches in the order that they're walked.
pub fn trace_route(legs: [Leg], margin: Coordinate, zoom: Zoom, survey: Survey) -> List<Stretch> {
  proved require is_route(legs)

  // The stretches cover the route from end to end, with no gap and no overlap.
  claim spans_route(result, legs)
  claim every stretch in result { is_on_route(stretch.to, legs) }

  // Each step is in a stretch that's as bad as its worst tile, and no worse.
  claim every i, leg in legs {
    describe(result, leg, length_of(legs[..i]), margin, zoom, survey)
  }

  // The last two claims guard against harm, without relying on steps as `describe` does.
  // No warning is given without a tile to blame.
  claim every stretch in result {
    stretch.quality == :sharp
      or any leg in legs { has_cause(stretch.quality, leg, margin, zoom, survey) }
  }

  // No gap goes unreported, or is made to sound better than it is.
  claim every leg in legs {
    every tile: Tile {
      if is_touched(tile, leg, margin, zoom) and survey.quality(tile) != :sharp {
        warns_of(result, survey.quality(tile))
      }
    }
  }

  var stretches = List<Stretch>(), walked = 0
  var suspects = suspects_at(legs, 0, margin, zoom, survey)
  spec start = Place { distance: 0, point: legs[0].from }
  for done, leg in legs {
    invariant done <= suspects.end <= legs.size
    invariant every i in done..suspects.end { suspects.suit(legs[i], margin, zoom, survey) }
    invariant walked == length_of(legs[..done])

    // Adding a leg leaves all before `walked` as it was, so the earlier legs stay described.
    invariant every i in 0..done {
      describe(stretches, legs[i], length_of(legs[..i]), margin, zoom, survey)
    }

    prove lead(stretches, start, walked, leg.from)
    if done == suspects.end { suspects = suspects_at(legs, done, margin, zoom, survey) }
    add_leg(edit stretches, leg, walked, weak_spans(leg, margin, zoom, survey, suspects))
    walked += leg.length()
  }

  stretches
}

// Whether the last stretch ends at this distance, and none goes past it.
pub spec fn end_at(stretches: [Stretch], distance: Int) -> Bool {
  (stretches.is_empty() or stretches[stretches.size - 1].to.distance == distance)
    and every stretch in stretches { stretch.from.distance < stretch.to.distance <= distance }
}

// Adds a leg that starts `walked` along the route.
fn add_leg(edit stretches: List<Stretch>, leg: Leg, walked: Int, weak: [Span]) {
  proved require end_at(stretches, walked)
  proved require every span in weak { span.last < leg.length() }
  claim end_at(stretches, walked + leg.length())
  claim every distance: Int {
    every quality: Quality {
      is_called(quality, distance, stretches)
        == if distance < walked {
          is_called(quality, distance, old stretches)
        } else {
          distance < walked + leg.length() and quality == worst_at(weak, distance - walked)
        }
    }
  }

  claim every start: Place {
    if lead(old stretches, start, walked, leg.from) {
      lead(stretches, start, walked + leg.length(), leg.to)
    }
  }

  claim every stretch in stretches {
    (old stretches).has(stretch)
      or is_point_at(stretch.to.point, leg, stretch.to.distance - walked, leg.length())
  }

  // No warning is lost or made up, which `trace_route` needs for `warns_of` and `has_cause`.
  claim every quality: Quality {
    if warns_of(old stretches, quality) { warns_of(stretches, quality) }
  }

  claim every span in weak { warns_of(stretches, span.quality) }
  claim every stretch in stretches {
    stretch.quality == :sharp
      or (any earlier in old stretches { earlier.quality == stretch.quality })
      or any span in weak { span.quality == stretch.quality }
  }

  length = leg.length()
  flat = flatten(weak.sorted_by(span => span.first), length)
  for done, span in flat {
    invariant every earlier in flat[..done] { warns_of(stretches, earlier.quality) }

    invariant every distance: Int {
      every quality: Quality {
        is_called(quality, distance, stretches)
          == if distance < walked {
            is_called(quality, distance, old stretches)
          } else {
            distance < walked + end_of(flat[..done])
              and quality == worst_at(weak, distance - walked)
          }
      }
    }

    invariant every start: Place {
      if lead(old stretches, start, walked, leg.from) {
        at = if done == 0 { 0 } else { flat[done - 1].last + 1 }
        at <= length and lead(stretches, start, walked + at, leg.point_at(at, length))
      }
    }

    prove every step in span.first..=span.last { span.quality == worst_at(weak, step) }
    prove span.quality == worst_at(weak, span.first)
    from = Place { distance: walked + span.first, point: leg.point_at(span.first, length) }
    to = Place { distance: walked + span.last + 1, point: leg.point_at(span.last + 1, length) }
    add_or_extend(edit stretches, Stretch { quality: span.quality, from, to })
  }
}

// Adds a stretch, or makes it part of the last one if that has its quality.
pub fn add_or_extend(edit stretches: List<Stretch>, stretch: Stretch) {
  proved require end_at(stretches, stretch.from.distance)
  proved require stretch.from.distance < stretch.to.distance
  claim end_at(stretches, stretch.to.distance)
  claim every distance: Int {
    every quality: Quality {
      is_called(quality, distance, stretches)
        == if distance < stretch.from.distance {
          is_called(quality, distance, old stretches)
        } else {
          distance < stretch.to.distance and quality == stretch.quality
        }
    }
  }

  claim every start: Place {
    if lead(old stretches, start, stretch.from.distance, stretch.from.point) {
      lead(stretches, start, stretch.to.distance, stretch.to.point)
    }
  }

  claim every each in stretches { (old stretches).has(each) or each.to == stretch.to }

  // As in `add_leg`, no warning is lost or made up.
  claim every quality: Quality {
    if warns_of(old stretches, quality) { warns_of(stretches, quality) }
  }

  claim warns_of(stretches, stretch.quality)
  claim every each in stretches { (old stretches).has(each) or each.quality == stretch.quality }

  if edit stretches.last() is some(previous) and previous.quality == stretch.quality {
    previous.to = stretch.to
  } else {
    stretches.push(stretch)
  }
}
