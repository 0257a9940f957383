// Folds the slivers of a table into their neighbours. A row is a stretch that may hold several.
import ./stretches { Stretch }

// Returns one part's rows, given its stretches and which of them are short.
pub fn rows_of(walk: [Stretch], is_short: [Bool]) -> List<Stretch> {
  require is_short.size == walk.size

  var rows = List<Stretch>()
  for at, stretch in walk {
    is_folded = is_short[at] and is_between_worse(walk, at)
    quality = if is_folded { walk[at - 1].quality } else { stretch.quality }
    stretches.add_or_extend(edit rows, Stretch { ..stretch, quality })
  }

  rows
}

// A sliver between better neighbours has to keep its row, or the table would hide a gap. It follows
// that no two stretches side by side are both folded, so one fold never stands in another's way.
fn is_between_worse(walk: [Stretch], at: Int) -> Bool {
  0 < at < walk.size - 1
    and walk[at - 1].quality == walk[at + 1].quality
    and Int(walk[at - 1].quality) > Int(walk[at].quality)
}
