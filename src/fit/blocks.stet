// Isotonic regression, by pooling adjacent violators.
pub module

import ./points { Score }
import ./tallies { Entry, Tally }

// The points whose scores are from `low` to `high`, which share one fitted rate.
pub data Block { low: Score, high: Score, tally: Tally }

// Fits entries that are in order of score.
internal fn pool(entries: [Entry]) -> List<Block> {
  var blocks = List<Block>()
  for entry in entries {
    push(edit blocks, Block { low: entry.score, high: entry.score, tally: entry.tally })
  }

  blocks
}

// Fits two neighboring ranges of scores, given just the fit of each. Points that pool within their
// own range also pool in any wider one, so there's no need to look inside the blocks.
internal fn join(lower: [Block], upper: [Block]) -> List<Block> {
  var blocks = copy lower
  for block in upper { push(edit blocks, block) }
  blocks
}

// Blocks of equal rates are merged too, which gives any set of points just one list of blocks.
fn push(edit blocks: List<Block>, block: Block) {
  var merged = block
  while blocks.last() is some(last) and not last.tally.has_lower_rate(merged.tally) {
    merged = Block { low: last.low, high: merged.high, tally: last.tally.plus(merged.tally) }
    _ = blocks.pop()
  }

  blocks.push(merged)
}
