import random
import ./grid { Point, Tile, tile_width }
import ./stretches { Place, trace_route }
import ./survey { Quality, survey_of }
import ./corridor

fn place(distance: Int) -> Place { Place { distance, point: Point { x: distance, y: 0 } } }

// Stretches of these qualities, each one step long.
fn stretches_of(qualities: [Quality]) -> List<Stretch> {
  List.filled_by(qualities.size, at => Stretch {
    quality: qualities[at],
    from: place(at),
    to: place(at + 1),
  })
}

// The rows for some stretches, of which those with a * are short.
fn outline(text: Str) -> Text {
  words = text.words().list()
  qualities =
    words.map(word => Quality.from_name(word.trim_suffix("*")) else panic("it's a quality"))
  rows_of(stretches_of(qualities), words.map(word => word.ends_with("*")))
    .map(row => "{row.quality.name} {row.from.distance}-{row.to.distance}")
    .join(", ")
}

test "a sliver makes one row with its neighbours, and a row may take in several" {
  expect outline("blurry sharp* blurry") == "blurry 0-3"
  expect outline("blank sharp* blank blurry* blank sharp blank")
    == "blank 0-5, sharp 5-6, blank 6-7"
}

test "a short stretch stays if it's first or last, or its neighbours differ" {
  expect outline("sharp*") == "sharp 0-1"
  expect outline("sharp* blank sharp*") == "sharp 0-1, blank 1-2, sharp 2-3"
  expect outline("blurry sharp* blank") == "blurry 0-1, sharp 1-2, blank 2-3"
}

test "a sliver that's worse than its neighbours keeps its row" {
  (outer, inner) = each(("sharp", "blurry"), ("sharp", "blank"), ("blurry", "blank"))
  expect outline("{outer} {inner}* {outer}") == "{outer} 0-1, {inner} 1-2, {outer} 2-3"
}

test "a flicker becomes one weak row" {
  expect outline("sharp blank* sharp* blank* sharp* blank* sharp")
    == "sharp 0-1, blank 1-6, sharp 6-7"
}

test "a row that folding made isn't a sliver, and makes no other stretch one" {
  expect outline("blank blurry* sharp* blurry* blank") == "blank 0-1, blurry 1-4, blank 4-5"
}

// A slow model, which tries every choice of slivers to fold and returns the shortest table.
fn fewest_rows(stretches: [Stretch], is_short: [Bool]) -> List<Row> {
  var best = copy stretches
  for choice in 0..1 << stretches.size {
    if rows_for(choice, stretches, is_short) is some(rows) and rows.size < best.size { best = rows }
  }

  best
}

// Folds the stretches whose bits are set, or returns none if that isn't allowed.
fn rows_for(choice: Int, stretches: [Stretch], is_short: [Bool]) -> List<Row>? {
  var rows = copy stretches
  for at in reverse 0..stretches.size {
    if ((choice >> at) & 1) == 0 { continue }
    if at == 0 or at == stretches.size - 1 or not is_short[at] { return none }

    (before, sliver, after) =
      (stretches[at - 1].quality, stretches[at].quality, stretches[at + 1].quality)
    hides_a_gap = before == :sharp or sliver == :blank
    if before != after or hides_a_gap { return none }

    rows[at - 1].to = rows[at + 1].to
    rows.remove_range(at, at + 2)
  }

  rows
}

test "folding leaves as few rows as any choice of slivers that hides no gap" (
  steps: [(Quality, Bool); 12],
) {
  var distinct = steps.map(step => step)
  distinct.dedup_by(step => step.0)
  stretches = stretches_of(distinct.map(step => step.0))
  is_short = distinct.map(step => step.1)
  expect rows_of(stretches, is_short) == fewest_rows(stretches, is_short)
}

test "a limit is a bare number for grid coordinates, and is in metres for GPX" {
  (text, number) = each(("0", 0.0), ("050", 50.0), ("12.5", 12.5), (".5", 0.5), ("5.", 5.0))
  expect Limit.parse(text, :grid) == :tiles(number)
  expect Limit.parse("{text}m", :gpx(0)) == :metres(number)
  expect Limit.parse("{text}m", :grid) fails :needs_tiles
  expect Limit.parse(text, :gpx(0)) fails :needs_metres
}

test "any other limit is refused" {
  text =
    each("", ".", "-1", "-0", "+1", "1e3", "1,5", "1.2.3", " 1", "1 ", "inf", "nan", "1k", "1m")
  expect Limit.parse("{text}m", :gpx(0)) fails :needs_metres
  expect Limit.parse(text, :grid) fails :needs_tiles
}

test "a stretch that's just as long as the limit isn't short" {
  (text, is_short) = each(("0.3", false), ("0.300001", false), ("0.3000010000001", true))
  stretch = Stretch { quality: :sharp, from: place(100_000_001), to: place(399_999_999) }
  expect Limit.parse(text, :grid).find_short([stretch], [], 3) == [is_short]
}

// The route crosses some whole, usable columns between two absent ones, either way and in any
// number of legs. Its slope is one that gives the sharp stretch a length with few decimals.
test "a traced stretch is short only if its true length is over a millionth below the limit" (
  seed: u64,
) {
  var rng = random.new(seed)
  (east, south, length) = each((1, 0, 1), (4, 3, 5))
  (columns, margin) = (rng.between(1, 20), rng.below(500) * 1_000_000)
  true_length = (columns * tile_width - 2 * margin) * length / east

  var xs = List.filled_by(rng.below(50), _ => rng.between(1500, 2500 + columns * 1000))
  xs = Set.of(xs + [1500, 2500 + columns * 1000]).keys().sorted()
  if rng.chance(0.5) { xs.reverse() }
  legs =
    route.legs_through(xs.map(x => Point { x: x * 1_000_000, y: x * 1_000_000 * south / east }))

  touched = corridor.route_tiles(legs, margin, 5)
  survey = survey_of(touched, tile => 2 <= tile.column < 2 + columns, coarsest: 5)
  stretches = trace_route(legs, margin, 5, survey)
  expect stretches.map(stretch => stretch.quality) == [:blank, :sharp, :blank]

  // In billionths of a tile.
  for excess in [-1, 0, 1, 1000, 1001, tile_width] {
    limit = Limit.parse(numbers.TileWidths.units(true_length + excess).text(), :grid)
    expect limit.find_short(stretches, legs, 5)[1] == (excess > 1000)
  }
}
