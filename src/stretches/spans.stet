// Works out the quality of each step of one leg, from its suspects.
part of stretches

// Some steps of one leg, from the first to the last.
data Span { quality: Quality, first: Distance, last: Distance } where first <= last

// Returns spans that cover the steps in which the leg's margin is on a weak tile.
fn weak_spans(
  leg: Leg,
  margin: Coordinate,
  zoom: Zoom,
  survey: Survey,
  suspects: Suspects,
) -> List<Span> {
  proved require suspects.suit(leg, margin, zoom, survey)
  claim every span in result { span.last < leg.length() }
  claim every step in 0..leg.length() {
    worst_at(result, step) == quality_of(leg, step, margin, zoom, survey)
  }

  // Each gap has a span and each span has a cause, for `trace_route`'s claims without steps.
  claim every tile: Tile {
    if is_touched(tile, leg, margin, zoom) and survey.quality(tile) != :sharp {
      any span in result { span.quality == survey.quality(tile) }
    }
  }

  claim every span in result { has_cause(span.quality, leg, margin, zoom, survey) }

  blurry = spans_on(suspects.blurry, :blurry, leg, margin)
  blank = spans_on(suspects.blank, :blank, leg, margin)
  prove every tile: Tile {
    every step in 0..leg.length() {
      if is_tile_on_grid(tile, zoom) and is_touched_during(tile, leg, margin, step) {
        is_touched(tile, leg, margin, zoom)
      }
    }
  }

  prove every step in 0..leg.length() {
    is_in(blurry, :blurry, step) == meets(:blurry, leg, step, margin, zoom, survey)
  }

  prove every step in 0..leg.length() {
    is_in(blank, :blank, step) == meets(:blank, leg, step, margin, zoom, survey)
  }

  // Joining the two lists loses nothing of either.
  prove every step in 0..leg.length() {
    is_in(blurry + blank, :blank, step) == is_in(blank, :blank, step)
  }

  prove blurry.is_empty() or (blurry + blank)[0].quality == :blurry
  prove blank.is_empty() or (blurry + blank)[blurry.size].quality == :blank
  blurry + blank
}

// Returns spans that cover the steps in which the leg's margin is on any of these blocks.
fn spans_on(blocks: [Block], quality: Quality, leg: Leg, margin: Coordinate) -> List<Span> {
  proved require every block in blocks { is_block_on_grid(block, block.zoom) }
  claim every span in result { span.quality == quality and span.last < leg.length() }
  claim (result.size > 0) == any block in blocks { is_any_touched(block, leg, margin) }
  claim every step in 0..leg.length() {
    is_in(result, quality, step)
      == any block in blocks { is_any_touched_during(block, leg, margin, step) }
  }

  var spans = List<Span>()
  for done, block in blocks {
    invariant every earlier in blocks[..done] {
      every step in 0..leg.length() {
        if is_any_touched_during(earlier, leg, margin, step) { is_in(spans, quality, step) }
      }
    }

    if not corridor.touches_block(leg, margin, block) { continue }

    (first, last) = corridor.contact(leg, margin, block)
    spans.push(Span { quality, first, last })

    // The other blocks can add nothing, and a wide margin may have thousands.
    if first == 0 and last == leg.length() - 1 { break }
  }

  spans
}

spec fn is_in(spans: [Span], quality: Quality, step: Int) -> Bool {
  any span in spans { span.quality == quality and span.first <= step <= span.last }
}

spec fn worst_at(weak: [Span], step: Int) -> Quality {
  if is_in(weak, :blank, step) { return :blank }
  if is_in(weak, :blurry, step) { :blurry } else { :sharp }
}

// Whether the spans cover the steps below `end`, in order, each once.
spec fn fill_up_to(spans: [Span], end: Int) -> Bool {
  if spans.is_empty() { return end == 0 }
  spans[0].first == 0
    and spans[spans.size - 1].last + 1 == end
    and every i in 1..spans.size { spans[i].first == spans[i - 1].last + 1 }
}

// The first step after spans that are in order.
spec fn end_of(spans: [Span]) -> Int {
  if spans.is_empty() { 0 } else { spans[spans.size - 1].last + 1 }
}

// Turns weak spans that may overlap, sorted by their starts, into spans that cover a leg end to
// end.
fn flatten(weak: [Span], length: Length) -> List<Span> {
  proved require every i in 0..weak.size {
    every j in i..weak.size { weak[i].first <= weak[j].first }
  }

  proved require every span in weak { span.last < length }
  claim fill_up_to(result, length)
  claim every span in result { span.last < length }
  claim every span in result {
    every step in span.first..=span.last { span.quality == worst_at(weak, step) }
  }

  // No warning is lost, which `add_leg` needs for `warns_of`.
  claim every span in weak {
    any part in result { is_as_bad(part.quality, span.quality) }
  }

  var flat = List<Span>(), at = 0

  // Each `until` is the first step past all such spans among those that have started.
  var started = 0, blank_until = 0, blurry_until = 0
  while at < length {
    // All of the leg before `at` is done.
    invariant fill_up_to(flat, at)
    invariant 0 <= started <= weak.size and 0 <= at <= length
    invariant every i in 0..started {
      weak[i].first <= at
        and (weak[i].quality != :blank or weak[i].last < blank_until)
        and (weak[i].quality != :blurry or weak[i].last < blurry_until)
    }

    invariant blank_until == 0 or any i in 0..started {
      weak[i].quality == :blank and weak[i].last + 1 == blank_until
    }

    invariant blurry_until == 0 or any i in 0..started {
      weak[i].quality == :blurry and weak[i].last + 1 == blurry_until
    }

    invariant every span in flat {
      every step in span.first..=span.last { span.quality == worst_at(weak, step) }
    }

    if started < weak.size and weak[started].first <= at {
      span = weak[started]
      if span.quality == :blank { blank_until = max(blank_until, span.last + 1) }
      if span.quality == :blurry { blurry_until = max(blurry_until, span.last + 1) }
      started += 1
      continue
    }

    next_start = if started < weak.size { weak[started].first } else { length }
    (quality, until) = if at < blank_until {
      (Quality.blank, min(blank_until, next_start))
    } else if at < blurry_until {
      (Quality.blurry, min(blurry_until, next_start))
    } else {
      (Quality.sharp, next_start)
    }

    flat.push(Span { quality, first: at, last: until - 1 })
    at = until
  }

  prove every span in weak {
    any part in flat { is_as_bad(part.quality, span.quality) }
  } by {
    filling_has_each_step(flat, length, span.first)
    prove is_as_bad(worst_at(weak, span.first), span.quality)
  }

  flat
}
