import random
import ./model { Gaps, Margin, Spot }
import ./survey { survey_of }
import ./trails

fn stretches_of(spots: [Spot], margin: Margin, gaps: Gaps) -> List<Stretch> {
  legs = List.filled_by(spots.size - 1, at => model.leg(spots[at], spots[at + 1]))
  touched = corridor.route_tiles(legs, margin * model.tenth, model.zoom)
  survey = survey_of(touched, tile => gaps.has(tile))
  trace_route(legs, margin * model.tenth, model.zoom, survey)
}

// Each stretch's quality and its ends, in tenths of a tile along the route.
fn outline(spots: [(Int, Int)], margin: Margin, gaps: Gaps) -> Text {
  stretches_of(spots.map(((x, y)) => Spot { x, y }), margin, gaps)
    .map(stretch => "{stretch.quality.name} {tenths(stretch.from)}-{tenths(stretch.to)}")
    .join(", ")
}

fn tenths(place: Place) -> Int { (place.distance + model.tenth / 2) / model.tenth }

test "blank wins where the margin is on both a blurry and a blank tile" {
  gaps = Gaps { absent: [(1, 0), (2, 0)], covered: [(1, 0)] }
  expect outline([(5, 5), (55, 5)], 2, gaps) == "sharp 0-3, blurry 3-13, blank 13-27, sharp 27-50"
}

test "a stretch goes on around a bend, and past a repeated point" {
  gaps = Gaps { absent: [(2, 0), (2, 1)], covered: [] }
  expect outline([(5, 5), (25, 5), (25, 5), (25, 35)], 0, gaps)
    == "sharp 0-15, blank 15-35, sharp 35-50"
}

test "a gap that's passed twice is reported twice" {
  gaps = Gaps { absent: [(1, 0)], covered: [] }
  expect outline([(5, 5), (25, 5), (5, 5)], 0, gaps)
    == "sharp 0-5, blank 5-15, sharp 15-25, blank 25-35, sharp 35-40"
}

test "a clipped corner is a stretch of no length" {
  gaps = Gaps { absent: [(1, 0)], covered: [] }
  expect outline([(6, 7), (14, 13)], 0, gaps) == "sharp 0-5, blank 5-5, sharp 5-10"
}

test "stretches run from the route's start to its end, with nothing between them" (
  spots: [Spot; 4],
  margin: Margin,
  gaps: Gaps,
) {
  stretches = stretches_of(spots, margin, gaps)
  expect stretches[0].from == Place { distance: 0, point: model.leg(spots[0], spots[1]).from }
  expect stretches[stretches.size - 1].to.point == model.leg(spots[2], spots[3]).to
  for at in 1..stretches.size {
    expect stretches[at].quality != stretches[at - 1].quality
    expect stretches[at].from == stretches[at - 1].to
  }
}

test "the worst stretch is as bad as the worst tile in the model" (
  a: Spot,
  b: Spot,
  margin: Margin,
  gaps: Gaps,
) {
  worst = stretches_of([a, b], margin, gaps).max_by(stretch => Int(stretch.quality))
  expect worst?.quality == gaps.worst_of(model.touched_tiles(a, b, margin))
}

test "each point has the quality that it has in the model" (
  spots: [Spot; 3],
  margin: Margin,
  gaps: Gaps,
) {
  stretches = stretches_of(spots, margin, gaps)
  var walked = 0.0
  for at in 0..2 {
    (a, b) = (spots[at], spots[at + 1])
    length = F64((a.x - b.x).pow(2) + (a.y - b.y).pow(2)).sqrt() * F64(model.tenth)
    for step in 0..=20 {
      expected = gaps.worst_of(model.tiles_near(a, b, step, 20, margin))
      distance = walked + length * F64(step) / 20.0

      // Each of the two legs' lengths is rounded by up to a billionth of a tile.
      expect stretches.any(
        stretch => stretch.quality == expected
          and F64(stretch.from.distance - 2) <= distance <= F64(stretch.to.distance + 2)
      )
    }

    walked += length
  }
}

test "at a real zoom, the steps around each change have the model's quality" (seed: u64) {
  trail = trails.from_seed(seed)
  legs = trail.legs()
  stretches = trace_route(legs, trail.margin, trail.zoom, trail.survey())
  changes = stretches.flat_map(stretch => [stretch.from.distance, stretch.to.distance - 1])
  var walked = 0
  for leg in legs {
    length = leg.length()
    spread = List.filled_by(5, at => (length - 1) * at / 4)
    for step in spread + changes.map(at => at - walked).filter(at => 0 <= at < length) {
      around = stretches.filter(each => each.from.distance <= walked + step < each.to.distance)
      expect around.map(each => each.quality)
        == [trail.worst_of(trail.touched_on(leg, step, length))]
    }

    walked += length
  }

  expect stretches.last()?.to == Place { distance: walked, point: legs[legs.size - 1].to }
}

// Each suspect costs two bisections, so this is the time that a leg takes, without a clock.
test "a long leg's suspects grow with the usable tiles near it, and not with its length" (
  seed: u64,
) {
  var rng = random.new(seed)
  zoom = rng.between(13, 30)
  margin = rng.below(2) * rng.below(grid.tile_width)

  // Some legs follow the equator or the prime meridian, where the coarsest tiles meet.
  middle = grid.tiles_across(zoom) * grid.tile_width / 2
  far = 2000 * grid.tile_width
  (along, across) = ([-far, far][rng.below(2)], rng.below(2) * rng.between(-far, far))
  start = middle + rng.below(2) * rng.between(-far, far)
  leg = if rng.chance(0.5) {
    Leg { from: Point { x: middle, y: start }, to: Point { x: middle + along, y: start + across } }
  } else {
    Leg { from: Point { x: start, y: middle }, to: Point { x: start + across, y: middle + along } }
  }

  touched = corridor.route_tiles([leg], margin, zoom)
  usable = List.filled_by(rng.between(0, 3), _ => {
    (tile, depth) = (touched[rng.below(touched.size)], rng.between(0, 4))
    Tile { zoom: zoom - depth, column: tile.column >> depth, row: tile.row >> depth }
  })

  survey = survey_of(touched, tile => usable.has(tile), coarsest: zoom - 4)
  suspects = suspects_at([leg], 0, margin, zoom, survey)
  expect suspects.blurry.size + suspects.blank.size <= 1 + 150 * usable.size
}
