// The work of a check, between reading what was asked and wording the result.
import ./corridor
import ./fold { Row }
import ./folder { Folder }
import ./grid { Coordinate, Tile, Zoom }
import ./margin { Margin, Width }
import ./route { Part, Route, all_legs, is_route }
import ./stretches { Stretch, has_no_gap, is_all_sharp, trace_parts }
import ./survey { Survey }

// What's to be checked, and how.
pub data Request {
  route: Route,
  zoom: Zoom,
  margin: Margin,  // as it was asked for
  width: Width,    // the margin on the grid
  coarsest: Zoom,  // the last zoom that counts as cover
  fold_limit: fold.Limit?,
}

// What a map has of the tiles that the margin touches. The absent ones are those to fetch.
pub data Inspection { survey: Survey, touched_count: Int, absent: List<Tile> }

spec fn is_needed(tile: Tile, parts: [Part], margin: Coordinate, zoom: Zoom) -> Bool {
  any part in parts {
    any leg in part.legs { corridor.is_touched(tile, leg, margin, zoom) }
  }
}

// Whether each tile that the margin touches was looked up, and those not usable are `absent`.
pub spec fn are_gaps(
  absent: [Tile],
  parts: [Part],
  margin: Coordinate,
  zoom: Zoom,
  survey: Survey,
) -> Bool {
  every tile: Tile {
    if is_needed(tile, parts, margin, zoom) {
      survey.findings.get(tile) is some(finding) and absent.has(tile) == (finding != :usable)
    } else {
      not absent.has(tile)
    }
  }
}

// Looks up each tile that the margin touches, and the cover of those that are absent.
pub fn inspect(request: Request, folder: Folder) -> Inspection {
  claim result.survey.coarsest == request.coarsest
  claim are_gaps(result.absent, request.route.parts, request.width, request.zoom, result.survey)

  touched = corridor.route_tiles(all_legs(request.route.parts), request.width, request.zoom)
  survey = Survey.gather(touched, request.coarsest, tiles => folder.examine_all(tiles))
  absent = survey.absent_among(touched)
  Inspection { survey, touched_count: touched.size, absent }
}

// What the report's tables are made from. There's one table for each part of the route.
pub data Tables {
  stretches_by_part: List<List<Stretch>>,
  folded_rows_by_part: List<List<Row>>?,  // none without --fold
}

// Without folding, each stretch is a row.
pub fn Tables.rows_by_part(self) -> [List<Row>] { @folded_rows_by_part else @stretches_by_part }

// How many rows folding saved, or none without --fold.
pub fn Tables.saved_rows(self) -> Int? {
  @folded_rows_by_part.map(
    folded => @stretches_by_part.sum(stretches => stretches.size) - folded.sum(rows => rows.size)
  )
}

// Traces each part of the route, and folds its stretches if that was asked for.
pub fn tabulate(request: Request, inspection: Inspection) -> Tables {
  spec absent = inspection.absent

  proved require every part in request.route.parts { is_route(part.legs) }
  proved require are_gaps(
    absent, request.route.parts, request.width, request.zoom, inspection.survey,
  )

  // The rows agree with the tiles to fetch, folded or not.
  claim (every rows in result.rows_by_part() { is_all_sharp(rows) }) == absent.is_empty()

  parts = request.route.parts
  (width, zoom) = (request.width, request.zoom)
  stretches_by_part = trace_parts(parts, width, zoom, inspection.survey)
  prove (every stretches in stretches_by_part { is_all_sharp(stretches) }) == absent.is_empty() by {
    if absent.is_empty() {
      prove every part in parts { has_no_gap(part.legs, width, zoom, inspection.survey) }
    } else {
      prove absent.has(absent[0])
      prove is_needed(absent[0], parts, width, zoom)
      prove any part in parts { not has_no_gap(part.legs, width, zoom, inspection.survey) }
    }
  }

  folded_rows_by_part =
    request.fold_limit.map(limit => fold.fold_parts(parts, stretches_by_part, limit, zoom))
  Tables { stretches_by_part, folded_rows_by_part }
}
