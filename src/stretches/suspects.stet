// Finds the weak tiles that are near enough to a leg to be worth trying.
part of stretches

// The weak tiles that a section's legs may touch, in blocks whose tiles all look alike. The
// section's last leg is the one before `end`.
data Suspects { end: Int, blurry: List<Block>, blank: List<Block> }

// Whether the block is on the grid, and all of its tiles have this quality.
spec fn is_block_of_quality(block: Block, quality: Quality, zoom: Zoom, survey: Survey) -> Bool {
  is_block_on_grid(block, zoom) and every tile: Tile {
    if block.has(tile) { survey.looks(tile) == quality }
  }
}

// Whether the blocks' tiles are all of one quality, and include each such tile that the leg's
// margin touches.
spec fn are_suspects(
  blocks: [Block],
  quality: Quality,
  leg: Leg,
  margin: Int,
  zoom: Zoom,
  survey: Survey,
) -> Bool {
  (every block in blocks { is_block_of_quality(block, quality, zoom, survey) })
    and every tile: Tile {
      if is_touched(tile, leg, margin, zoom) and survey.looks(tile) == quality {
        is_tile_in_blocks(blocks, tile)
      }
    }
}

spec fn Suspects.suit(self, leg: Leg, margin: Int, zoom: Zoom, survey: Survey) -> Bool {
  are_suspects(@blurry, :blurry, leg, margin, zoom, survey)
    and are_suspects(@blank, :blank, leg, margin, zoom, survey)
}

// A block that's no longer than this on either side is always split into its tiles. That's cheap,
// and on a map with no gaps it would cost more to ask of each one whether it's uniform.
const max_side_always_split = 8

// A GPS logger that loses its fix may write the point 0,0. The legs there and back can pass a
// million absent tiles, and finding where each of those is met would take minutes. So a large block
// whose tiles all look alike is kept whole, and is traced as if it were one big tile.
fn is_traced_whole(block: Block, survey: Survey) -> Bool {
  max(block.columns.size(), block.rows.size()) > max_side_always_split
    and survey.is_plainly_uniform(block)
}

fn suspects_at(
  legs: [Leg],
  start: Int,
  margin: Coordinate,
  zoom: Zoom,
  survey: Survey,
) -> Suspects {
  require 0 <= start < legs.size
  claim start < result.end <= legs.size
  claim every i in start..result.end { result.suit(legs[i], margin, zoom, survey) }

  section = corridor.section_at(legs, start, margin, zoom, block => is_traced_whole(block, survey))

  var blurry = List<Block>(), blank = List<Block>()
  for done, block in section.blocks {
    invariant every each in blurry { is_block_of_quality(each, :blurry, zoom, survey) }
    invariant every each in blank { is_block_of_quality(each, :blank, zoom, survey) }
    invariant every each in section.blocks[..done] {
      is_block_of_quality(each, :sharp, zoom, survey) or blurry.has(each) or blank.has(each)
    }

    quality = survey.quality(block.first_tile())
    prove is_block_of_quality(block, quality, zoom, survey)
    match quality {
      :sharp => {}
      :blurry => blurry.push(block)
      :blank => blank.push(block)
    }
  }

  Suspects { end: section.end, blurry, blank }
}
