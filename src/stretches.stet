// Divides a route into stretches. Each point is as bad as the worst tile within its margin.
part proofs/stretches

import ./corridor {
  is_any_touched, is_any_touched_during, is_block_on_grid, is_tile_in_blocks, is_tile_on_grid,
  is_touched, is_touched_during,
}
import ./grid { Block, Coordinate, Point, Tile, Zoom }
import ./route { Distance, Leg, Length, Part, is_point_at, is_route, length_of }
import ./survey { Quality, Survey, is_as_bad }

// A point on a route, and how far along the route it is.
pub data Place { distance: Int, point: Point }

// A stretch ends at the place where the next one starts.
pub data Stretch { quality: Quality, from: Place, to: Place }

// Some steps of one leg, from the first to the last.
data Span { quality: Quality, first: Distance, last: Distance } where first <= last

pub spec fn warns_of(stretches: [Stretch], quality: Quality) -> Bool {
  any stretch in stretches { is_as_bad(stretch.quality, quality) }
}

// Whether the stretches lead from one place to another, each going on from where the last ended,
// with another quality.
pub spec fn lead(stretches: [Stretch], from: Place, distance: Int, point: Point) -> Bool {
  if stretches.is_empty() { return from.distance == distance and from.point == point }

  end = stretches[stretches.size - 1].to
  stretches[0].from == from
    and end.distance == distance
    and end.point == point
    and (every stretch in stretches { stretch.from.distance < stretch.to.distance })
    and every i in 1..stretches.size {
      stretches[i].from == stretches[i - 1].to and stretches[i].quality != stretches[i - 1].quality
    }
}

// Whether a place's point is the one at its distance along the route.
pub spec fn is_on_route(place: Place, legs: [Leg]) -> Bool {
  any i, leg in legs {
    is_point_at(place.point, leg, place.distance - length_of(legs[..i]), leg.length())
  }
}

// Whether the margin touches a tile of this quality during one step of a leg.
pub spec fn meets(
  quality: Quality,
  leg: Leg,
  step: Int,
  margin: Int,
  zoom: Zoom,
  survey: Survey,
) -> Bool {
  any tile: Tile {
    is_tile_on_grid(tile, zoom)
      and is_touched_during(tile, leg, margin, step)
      and survey.looks(tile) == quality
  }
}

// A step is as bad as the worst tile that its margin touches.
pub spec fn quality_of(leg: Leg, step: Int, margin: Int, zoom: Zoom, survey: Survey) -> Quality {
  if meets(:blank, leg, step, margin, zoom, survey) { return :blank }
  if meets(:blurry, leg, step, margin, zoom, survey) { :blurry } else { :sharp }
}

// Whether the step that starts at this distance along the route is in a stretch of this quality.
pub spec fn is_called(quality: Quality, distance: Int, stretches: [Stretch]) -> Bool {
  any stretch in stretches {
    stretch.quality == quality and stretch.from.distance <= distance < stretch.to.distance
  }
}

// Whether each step of a leg that starts `walked` along the route is called what it is, and only
// that.
pub spec fn describe(
  stretches: [Stretch],
  leg: Leg,
  walked: Int,
  margin: Int,
  zoom: Zoom,
  survey: Survey,
) -> Bool {
  every distance in walked..walked + leg.length() {
    every quality: Quality {
      is_called(quality, distance, stretches)
        == (quality == quality_of(leg, distance - walked, margin, zoom, survey))
    }
  }
}

// Whether the margin touches a tile of this quality anywhere on the leg.
pub spec fn has_cause(quality: Quality, leg: Leg, margin: Int, zoom: Zoom, survey: Survey) -> Bool {
  any tile: Tile {
    is_touched(tile, leg, margin, zoom) and survey.looks(tile) == quality
  }
}

pub spec fn spans_route(stretches: [Stretch], legs: [Leg]) -> Bool {
  legs.size > 0
    and lead(
      stretches,
      Place { distance: 0, point: legs[0].from },
      length_of(legs),
      legs[legs.size - 1].to,
    )
}

pub spec fn is_all_sharp(stretches: [Stretch]) -> Bool {
  every stretch in stretches { stretch.quality == :sharp }
}

pub spec fn has_no_gap(legs: [Leg], margin: Int, zoom: Zoom, survey: Survey) -> Bool {
  every leg in legs {
    every tile: Tile {
      if is_touched(tile, leg, margin, zoom) { survey.quality(tile) == :sharp }
    }
  }
}

// Returns each part's stretches.
pub fn trace_parts(
  parts: [Part],
  margin: Coordinate,
  zoom: Zoom,
  survey: Survey,
) -> List<List<Stretch>> {
  proved require every part in parts { is_route(part.legs) }

  // Each part is traced by itself, so all that's claimed of a route holds of it.
  claim result.size == parts.size
  claim every i, part in parts { result[i] == trace_route(part.legs, margin, zoom, survey) }

  // Every part is covered from end to end.
  claim every i, part in parts { spans_route(result[i], part.legs) }

  claim every i, part in parts {
    is_all_sharp(result[i]) == has_no_gap(part.legs, margin, zoom, survey)
  }

  var stretches_by_part = List<List<Stretch>>()
  for done, part in parts {
    invariant stretches_by_part.size == done
    invariant every i in 0..done {
      stretches_by_part[i] == trace_route(parts[i].legs, margin, zoom, survey)
        and spans_route(stretches_by_part[i], parts[i].legs)
        and is_all_sharp(stretches_by_part[i]) == has_no_gap(parts[i].legs, margin, zoom, survey)
    }

    stretches = trace_route(part.legs, margin, zoom, survey)

    // Each weak stretch has a tile to blame, and each absent tile is warned of.
    prove is_all_sharp(stretches) == has_no_gap(part.legs, margin, zoom, survey)
    stretches_by_part.push(stretches)
  }

  stretches_by_part
}

// Returns the stretches in the order that they're walked.
pub fn trace_route(legs: [Leg], margin: Coordinate, zoom: Zoom, survey: Survey) -> List<Stretch> {
  proved require is_route(legs)

  // The stretches cover the route from end to end, with no gap and no overlap.
  claim lead(
    result,
    Place { distance: 0, point: legs[0].from },
    length_of(legs),
    legs[legs.size - 1].to,
  )

  claim every stretch in result { is_on_route(stretch.to, legs) }

  // Each step is in a stretch that's as bad as its worst tile, and no worse.
  claim every i, leg in legs {
    describe(result, leg, length_of(legs[..i]), margin, zoom, survey)
  }

  // No warning is given without a tile to blame.
  claim every stretch in result {
    stretch.quality == :sharp
      or any leg in legs { has_cause(stretch.quality, leg, margin, zoom, survey) }
  }

  // No gap goes unreported, or is made to sound better than it is.
  claim every leg in legs {
    every tile: Tile {
      if is_touched(tile, leg, margin, zoom) and survey.quality(tile) != :sharp {
        warns_of(result, survey.quality(tile))
      }
    }
  }

  var stretches = List<Stretch>(), walked = 0
  var suspects = suspects_at(legs, 0, margin, zoom, survey)
  spec start = Place { distance: 0, point: legs[0].from }
  for done, leg in legs {
    invariant done <= suspects.end <= legs.size
    invariant every i in done..suspects.end { suspects.suit(legs[i], margin, zoom, survey) }
    invariant walked == length_of(legs[..done])

    // Adding a leg leaves all before `walked` as it was, so the earlier legs stay described.
    invariant every i in 0..done {
      describe(stretches, legs[i], length_of(legs[..i]), margin, zoom, survey)
    }

    prove lead(stretches, start, walked, leg.from)
    if done == suspects.end { suspects = suspects_at(legs, done, margin, zoom, survey) }
    add_leg(edit stretches, leg, walked, weak_spans(leg, margin, zoom, survey, suspects))
    walked += leg.length()
  }

  stretches
}

// Adds a leg that starts `walked` along the route.
fn add_leg(edit stretches: List<Stretch>, leg: Leg, walked: Int, weak: [Span]) {
  proved require end_at(stretches, walked)
  proved require every span in weak { span.last < leg.length() }
  claim every quality: Quality {
    if warns_of(old stretches, quality) { warns_of(stretches, quality) }
  }

  claim every span in weak { warns_of(stretches, span.quality) }
  claim every stretch in stretches {
    stretch.quality == :sharp
      or (any earlier in old stretches { earlier.quality == stretch.quality })
      or any span in weak { span.quality == stretch.quality }
  }

  claim end_at(stretches, walked + leg.length())
  claim every distance: Int {
    every quality: Quality {
      is_called(quality, distance, stretches)
        == if distance < walked {
          is_called(quality, distance, old stretches)
        } else {
          distance < walked + leg.length() and quality == worst_at(weak, distance - walked)
        }
    }
  }

  claim every start: Place {
    if lead(old stretches, start, walked, leg.from) {
      lead(stretches, start, walked + leg.length(), leg.to)
    }
  }

  claim every stretch in stretches {
    (old stretches).has(stretch)
      or is_point_at(stretch.to.point, leg, stretch.to.distance - walked, leg.length())
  }

  length = leg.length()
  flat = flatten(weak.sorted_by(span => span.first), length)
  for done, span in flat {
    invariant every earlier in flat[..done] { warns_of(stretches, earlier.quality) }

    invariant every distance: Int {
      every quality: Quality {
        is_called(quality, distance, stretches)
          == if distance < walked {
            is_called(quality, distance, old stretches)
          } else {
            distance < walked + end_of(flat[..done])
              and quality == worst_at(weak, distance - walked)
          }
      }
    }

    invariant every start: Place {
      if lead(old stretches, start, walked, leg.from) {
        at = if done == 0 { 0 } else { flat[done - 1].last + 1 }
        at <= length and lead(stretches, start, walked + at, leg.point_at(at, length))
      }
    }

    prove every step in span.first..=span.last { span.quality == worst_at(weak, step) }
    prove span.quality == worst_at(weak, span.first)
    from = Place { distance: walked + span.first, point: leg.point_at(span.first, length) }
    to = Place { distance: walked + span.last + 1, point: leg.point_at(span.last + 1, length) }
    add_or_extend(edit stretches, Stretch { quality: span.quality, from, to })
  }
}

// Adds a stretch, or makes it part of the last one if that has its quality.
pub fn add_or_extend(edit stretches: List<Stretch>, stretch: Stretch) {
  proved require end_at(stretches, stretch.from.distance)
  proved require stretch.from.distance < stretch.to.distance
  claim end_at(stretches, stretch.to.distance)
  claim every each in stretches { (old stretches).has(each) or each.quality == stretch.quality }
  claim every distance: Int {
    every quality: Quality {
      is_called(quality, distance, stretches)
        == if distance < stretch.from.distance {
          is_called(quality, distance, old stretches)
        } else {
          distance < stretch.to.distance and quality == stretch.quality
        }
    }
  }

  claim every quality: Quality {
    if warns_of(old stretches, quality) { warns_of(stretches, quality) }
  }

  claim warns_of(stretches, stretch.quality)
  claim every start: Place {
    if lead(old stretches, start, stretch.from.distance, stretch.from.point)
        and stretch.from.distance < stretch.to.distance {
      lead(stretches, start, stretch.to.distance, stretch.to.point)
    }
  }

  claim every each in stretches { (old stretches).has(each) or each.to == stretch.to }

  if edit stretches.last() is some(previous) and previous.quality == stretch.quality {
    previous.to = stretch.to
  } else {
    stretches.push(stretch)
  }
}

// The weak tiles that a section's legs may touch, in blocks whose tiles all look alike. The
// section's last leg is the one before `end`.
data Suspects { end: Int, blurry: List<Block>, blank: List<Block> }

// Whether the block is on the grid, and all of its tiles have this quality.
spec fn is_block_of_quality(block: Block, quality: Quality, zoom: Zoom, survey: Survey) -> Bool {
  is_block_on_grid(block, zoom) and every tile: Tile {
    if block.has(tile) { survey.looks(tile) == quality }
  }
}

// Whether the blocks' tiles are all of one quality, and include each such tile that the leg's
// margin touches.
spec fn are_suspects(
  blocks: [Block],
  quality: Quality,
  leg: Leg,
  margin: Int,
  zoom: Zoom,
  survey: Survey,
) -> Bool {
  (every block in blocks { is_block_of_quality(block, quality, zoom, survey) })
    and every tile: Tile {
      if is_touched(tile, leg, margin, zoom) and survey.looks(tile) == quality {
        is_tile_in_blocks(blocks, tile)
      }
    }
}

spec fn Suspects.suit(self, leg: Leg, margin: Int, zoom: Zoom, survey: Survey) -> Bool {
  are_suspects(@blurry, :blurry, leg, margin, zoom, survey)
    and are_suspects(@blank, :blank, leg, margin, zoom, survey)
}

// A block that's no longer than this on either side is always split into its tiles. That's cheap,
// and on a map with no gaps it would cost more to ask of each one whether it's uniform.
const max_side_always_split = 8

// A GPS logger that loses its fix may write the point 0,0. The legs there and back can pass a
// million absent tiles, and finding where each of those is met would take minutes. So a large block
// whose tiles all look alike is kept whole, and is traced as if it were one big tile.
fn is_traced_whole(block: Block, survey: Survey) -> Bool {
  max(block.columns.size(), block.rows.size()) > max_side_always_split
    and survey.is_plainly_uniform(block)
}

fn suspects_at(
  legs: [Leg],
  start: Int,
  margin: Coordinate,
  zoom: Zoom,
  survey: Survey,
) -> Suspects {
  require 0 <= start < legs.size
  claim start < result.end <= legs.size
  claim every i in start..result.end { result.suit(legs[i], margin, zoom, survey) }

  section = corridor.section_at(legs, start, margin, zoom, block => is_traced_whole(block, survey))

  var blurry = List<Block>(), blank = List<Block>()
  for done, block in section.blocks {
    invariant every each in blurry { is_block_of_quality(each, :blurry, zoom, survey) }
    invariant every each in blank { is_block_of_quality(each, :blank, zoom, survey) }
    invariant every each in section.blocks[..done] {
      is_block_of_quality(each, :sharp, zoom, survey) or blurry.has(each) or blank.has(each)
    }

    quality = survey.quality(block.first_tile())
    prove is_block_of_quality(block, quality, zoom, survey)
    match quality {
      :sharp => {}
      :blurry => blurry.push(block)
      :blank => blank.push(block)
    }
  }

  Suspects { end: section.end, blurry, blank }
}

// Returns spans that cover the steps in which the leg's margin is on a weak tile.
fn weak_spans(
  leg: Leg,
  margin: Coordinate,
  zoom: Zoom,
  survey: Survey,
  suspects: Suspects,
) -> List<Span> {
  proved require suspects.suit(leg, margin, zoom, survey)
  claim every span in result { span.last < leg.length() }
  claim every tile: Tile {
    if is_touched(tile, leg, margin, zoom) and survey.quality(tile) != :sharp {
      any span in result { span.quality == survey.quality(tile) }
    }
  }

  claim every span in result { has_cause(span.quality, leg, margin, zoom, survey) }
  claim every step in 0..leg.length() {
    worst_at(result, step) == quality_of(leg, step, margin, zoom, survey)
  }

  blurry = spans_on(suspects.blurry, :blurry, leg, margin)
  blank = spans_on(suspects.blank, :blank, leg, margin)
  prove every tile: Tile {
    every step in 0..leg.length() {
      if is_tile_on_grid(tile, zoom) and is_touched_during(tile, leg, margin, step) {
        is_touched(tile, leg, margin, zoom)
      }
    }
  }

  prove every step in 0..leg.length() {
    is_in(blurry, :blurry, step) == meets(:blurry, leg, step, margin, zoom, survey)
  }

  prove every step in 0..leg.length() {
    is_in(blank, :blank, step) == meets(:blank, leg, step, margin, zoom, survey)
  }

  // Joining the two lists loses nothing of either.
  prove every step in 0..leg.length() {
    is_in(blurry + blank, :blank, step) == is_in(blank, :blank, step)
  }

  prove blurry.is_empty() or (blurry + blank)[0].quality == :blurry
  prove blank.is_empty() or (blurry + blank)[blurry.size].quality == :blank
  blurry + blank
}

// Returns spans that cover the steps in which the leg's margin is on any of these blocks.
fn spans_on(blocks: [Block], quality: Quality, leg: Leg, margin: Coordinate) -> List<Span> {
  proved require every block in blocks { is_block_on_grid(block, block.zoom) }
  claim every span in result { span.quality == quality and span.last < leg.length() }
  claim (result.size > 0) == any block in blocks { is_any_touched(block, leg, margin) }
  claim every step in 0..leg.length() {
    is_in(result, quality, step)
      == any block in blocks { is_any_touched_during(block, leg, margin, step) }
  }

  var spans = List<Span>()
  for done, block in blocks {
    invariant every earlier in blocks[..done] {
      every step in 0..leg.length() {
        if is_any_touched_during(earlier, leg, margin, step) { is_in(spans, quality, step) }
      }
    }

    if not corridor.touches_block(leg, margin, block) { continue }

    (first, last) = corridor.contact(leg, margin, block)
    spans.push(Span { quality, first, last })

    // The other blocks can add nothing, and a wide margin may have thousands.
    if first == 0 and last == leg.length() - 1 { break }
  }

  spans
}

spec fn is_in(spans: [Span], quality: Quality, step: Int) -> Bool {
  any span in spans { span.quality == quality and span.first <= step <= span.last }
}

spec fn worst_at(weak: [Span], step: Int) -> Quality {
  if is_in(weak, :blank, step) { return :blank }
  if is_in(weak, :blurry, step) { :blurry } else { :sharp }
}

// Whether the spans cover the steps below `end`, in order, each once.
spec fn fill_up_to(spans: [Span], end: Int) -> Bool {
  if spans.is_empty() { return end == 0 }
  spans[0].first == 0
    and spans[spans.size - 1].last + 1 == end
    and every i in 1..spans.size { spans[i].first == spans[i - 1].last + 1 }
}

// Turns weak spans that may overlap, sorted by their starts, into spans that cover a leg end to
// end.
fn flatten(weak: [Span], length: Length) -> List<Span> {
  proved require every i in 0..weak.size {
    every j in i..weak.size { weak[i].first <= weak[j].first }
  }

  proved require every span in weak { span.last < length }
  claim fill_up_to(result, length)
  claim every span in result { span.last < length }
  claim every span in weak {
    any part in result { is_as_bad(part.quality, span.quality) }
  }

  claim every span in result {
    every step in span.first..=span.last { span.quality == worst_at(weak, step) }
  }

  var flat = List<Span>(), at = 0

  // Each `until` is the first step past all such spans among those that have started.
  var started = 0, blank_until = 0, blurry_until = 0
  while at < length {
    // All of the leg before `at` is done.
    invariant fill_up_to(flat, at)
    invariant 0 <= started <= weak.size and 0 <= at <= length
    invariant every i in 0..started {
      weak[i].first <= at
        and (weak[i].quality != :blank or weak[i].last < blank_until)
        and (weak[i].quality != :blurry or weak[i].last < blurry_until)
    }

    invariant blank_until == 0 or any i in 0..started {
      weak[i].quality == :blank and weak[i].last + 1 == blank_until
    }

    invariant blurry_until == 0 or any i in 0..started {
      weak[i].quality == :blurry and weak[i].last + 1 == blurry_until
    }

    invariant every span in flat {
      every step in span.first..=span.last { span.quality == worst_at(weak, step) }
    }

    if started < weak.size and weak[started].first <= at {
      span = weak[started]
      if span.quality == :blank { blank_until = max(blank_until, span.last + 1) }
      if span.quality == :blurry { blurry_until = max(blurry_until, span.last + 1) }
      started += 1
      continue
    }

    next_start = if started < weak.size { weak[started].first } else { length }
    (quality, until) = if at < blank_until {
      (Quality.blank, min(blank_until, next_start))
    } else if at < blurry_until {
      (Quality.blurry, min(blurry_until, next_start))
    } else {
      (Quality.sharp, next_start)
    }

    flat.push(Span { quality, first: at, last: until - 1 })
    at = until
  }

  prove every span in weak {
    any part in flat { is_as_bad(part.quality, span.quality) }
  } by {
    filling_has_each_step(flat, length, span.first)
    prove is_as_bad(worst_at(weak, span.first), span.quality)
  }

  flat
}
