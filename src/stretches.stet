// Divides a route into stretches. Each point is as bad as the worst tile within its margin.
//
// This file defines what makes a route's stretches right, and `trace_route` is proved to meet it:
// - They run from the route's start to its end, by `spans_route` and `is_on_route`.
// - Each step is in a stretch of just the quality that it has, by `describe`.
// - Each warning has a cause and each gap has a warning, by `has_cause` and `warns_of`.
part stretches/tracing, stretches/suspects, stretches/spans, proofs/stretches

import ./corridor {
  is_any_touched, is_any_touched_during, is_block_on_grid, is_tile_in_blocks, is_tile_on_grid,
  is_touched, is_touched_during,
}
import ./grid { Block, Coordinate, Point, Tile, Zoom }
import ./route { Distance, Leg, Length, Part, is_point_at, is_route, length_of }
import ./survey { Quality, Survey, is_as_bad }

// A point on a route, and how far along the route it is.
pub data Place { distance: Int, point: Point }

// A stretch ends at the place where the next one starts.
pub data Stretch { quality: Quality, from: Place, to: Place }

// Whether the stretches lead from one place to another, each going on from where the last ended,
// with another quality.
pub spec fn lead(stretches: [Stretch], from: Place, distance: Int, point: Point) -> Bool {
  if stretches.is_empty() { return from.distance == distance and from.point == point }

  end = stretches[stretches.size - 1].to
  stretches[0].from == from
    and end.distance == distance
    and end.point == point
    and (every stretch in stretches { stretch.from.distance < stretch.to.distance })
    and every i in 1..stretches.size {
      stretches[i].from == stretches[i - 1].to and stretches[i].quality != stretches[i - 1].quality
    }
}

// Whether the stretches lead from the route's first point to its last.
pub spec fn spans_route(stretches: [Stretch], legs: [Leg]) -> Bool {
  legs.size > 0
    and lead(
      stretches,
      Place { distance: 0, point: legs[0].from },
      length_of(legs),
      legs[legs.size - 1].to,
    )
}

// Whether a place's point is the one at its distance along the route.
pub spec fn is_on_route(place: Place, legs: [Leg]) -> Bool {
  any i, leg in legs {
    is_point_at(place.point, leg, place.distance - length_of(legs[..i]), leg.length())
  }
}

// Whether the margin touches a tile of this quality during one step of a leg.
pub spec fn meets(
  quality: Quality,
  leg: Leg,
  step: Int,
  margin: Int,
  zoom: Zoom,
  survey: Survey,
) -> Bool {
  any tile: Tile {
    is_tile_on_grid(tile, zoom)
      and is_touched_during(tile, leg, margin, step)
      and survey.looks(tile) == quality
  }
}

// A step is as bad as the worst tile that its margin touches.
pub spec fn quality_of(leg: Leg, step: Int, margin: Int, zoom: Zoom, survey: Survey) -> Quality {
  if meets(:blank, leg, step, margin, zoom, survey) { return :blank }
  if meets(:blurry, leg, step, margin, zoom, survey) { :blurry } else { :sharp }
}

// Whether the step that starts at this distance along the route is in a stretch of this quality.
pub spec fn is_called(quality: Quality, distance: Int, stretches: [Stretch]) -> Bool {
  any stretch in stretches {
    stretch.quality == quality and stretch.from.distance <= distance < stretch.to.distance
  }
}

// Whether each step of a leg that starts `walked` along the route is called what it is, and only
// that.
pub spec fn describe(
  stretches: [Stretch],
  leg: Leg,
  walked: Int,
  margin: Int,
  zoom: Zoom,
  survey: Survey,
) -> Bool {
  every distance in walked..walked + leg.length() {
    every quality: Quality {
      is_called(quality, distance, stretches)
        == (quality == quality_of(leg, distance - walked, margin, zoom, survey))
    }
  }
}

// The definitions from here on say less than `describe`, and are kept beside it for two reasons.
// They don't speak of steps, so a slip in cutting a leg into steps couldn't lose a gap unnoticed.
// They're also what ties the report's verdict to the tiles to fetch.

// Whether the margin touches a tile of this quality anywhere on the leg.
pub spec fn has_cause(quality: Quality, leg: Leg, margin: Int, zoom: Zoom, survey: Survey) -> Bool {
  any tile: Tile {
    is_touched(tile, leg, margin, zoom) and survey.looks(tile) == quality
  }
}

// Whether some stretch is at least this bad.
pub spec fn warns_of(stretches: [Stretch], quality: Quality) -> Bool {
  any stretch in stretches { is_as_bad(stretch.quality, quality) }
}

pub spec fn is_all_sharp(stretches: [Stretch]) -> Bool {
  every stretch in stretches { stretch.quality == :sharp }
}

// Whether every tile that the margin touches is usable.
pub spec fn has_no_gap(legs: [Leg], margin: Int, zoom: Zoom, survey: Survey) -> Bool {
  every leg in legs {
    every tile: Tile {
      if is_touched(tile, leg, margin, zoom) { survey.quality(tile) == :sharp }
    }
  }
}
