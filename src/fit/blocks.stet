// Isotonic regression, by pooling adjacent violators.
pub module

import ./points { Score }
import ./tallies { Entry, Measure, Part, Tally, all_positive, scores_rise, total }

part proofs/blocks, proofs/rules

// The points whose scores are from `low` to `high`, which share one fitted rate.
pub data Block { low: Score, high: Score, tally: Tally }

// A Block whose numbers have no limit.
pub spec data Pool { low: Int, high: Int, points: Int, weight: Int, hits: Int }

pub spec fn as_pool(block: Block) -> Pool {
  Pool {
    low: block.low,
    high: block.high,
    points: block.tally.points,
    weight: block.tally.weight,
    hits: block.tally.hits,
  }
}

pub spec fn as_pools(blocks: [Block]) -> [Pool] { blocks.map(block => as_pool(block)) }

pub spec fn single(entry: Entry) -> Pool {
  Pool {
    low: entry.score,
    high: entry.score,
    points: entry.tally.points,
    weight: entry.tally.weight,
    hits: entry.tally.hits,
  }
}

pub spec fn rate_rises(a: Pool, b: Pool) -> Bool { a.hits * b.weight < b.hits * a.weight }

pub spec fn merger(a: Pool, b: Pool) -> Pool {
  Pool {
    low: a.low,
    high: b.high,
    points: a.points + b.points,
    weight: a.weight + b.weight,
    hits: a.hits + b.hits,
  }
}

// Adds `next` at the end, merging it backward for as long as the rate wouldn't rise.
pub spec fn pushed(pools: [Pool], next: Pool) -> [Pool] {
  last = pools.last() else return [next]
  if rate_rises(last, next) { return pools + [next] }
  pushed(pools[..pools.size - 1], merger(last, next))
}

// The fit that one pass over all the entries gives.
pub spec fn from_scratch(entries: [Entry]) -> [Pool] {
  last = entries.last() else return []
  pushed(from_scratch(entries[..entries.size - 1]), single(last))
}

pub spec fn pushed_all(pools: [Pool], more: [Pool]) -> [Pool] {
  last = more.last() else return pools
  pushed(pushed_all(pools, more[..more.size - 1]), last)
}

// The next four say what a right fit is, without saying how to find one. They hold of `Fit.blocks`.

pub spec fn rates_rise(pools: [Pool]) -> Bool {
  every at in 1..pools.size {
    pools[at - 1].high < pools[at].low and rate_rises(pools[at - 1], pools[at])
  }
}

pub spec fn is_covered(entry: Entry, pools: [Pool]) -> Bool {
  any pool in pools { pool.low <= entry.score <= pool.high }
}

pub spec fn has_exact_totals(pool: Pool, entries: [Entry]) -> Bool {
  Pool { low, high, points, weight, hits } = pool
  low <= high
    and weight > 0
    and points == total(entries, Measure { part: :points, low, high })
    and weight == total(entries, Measure { part: :weight, low, high })
    and hits == total(entries, Measure { part: :hits, low, high })
}

// Whether the points up to `cut` have a lower rate than the pool, and so shouldn't be part of it.
pub spec fn splits_at(pool: Pool, cut: Int, entries: [Entry]) -> Bool {
  weight = total(entries, Measure { part: :weight, low: pool.low, high: cut })
  hits = total(entries, Measure { part: :hits, low: pool.low, high: cut })
  pool.low <= cut <= pool.high and hits * pool.weight < pool.hits * weight
}

// Fits entries that are in order of score.
internal fn pool(entries: [Entry]) -> List<Block> {
  claim as_pools(result) == from_scratch(entries)

  var blocks = List<Block>()
  for entry in entries {
    push(edit blocks, Block { low: entry.score, high: entry.score, tally: entry.tally })
  }

  blocks
}

// Fits two neighboring ranges of scores, given just the fit of each. Points that pool within their
// own range also pool in any wider one, so there's no need to look inside the blocks.
internal fn join(lower: [Block], upper: [Block]) -> List<Block> {
  claim as_pools(result) == pushed_all(as_pools(lower), as_pools(upper))

  var blocks = copy lower
  for block in upper { push(edit blocks, block) }

  blocks
}

// Blocks of equal rates are merged too, which gives any set of points just one list of blocks.
fn push(edit blocks: List<Block>, block: Block) {
  claim as_pools(blocks) == pushed(as_pools(old blocks), as_pool(block))

  var merged = block
  while blocks.last() is some(last) and not last.tally.has_lower_rate(merged.tally) {
    invariant pushed(as_pools(blocks), as_pool(merged))
      == pushed(as_pools(old blocks), as_pool(block))

    merged = Block { low: last.low, high: merged.high, tally: last.tally.plus(merged.tally) }
    _ = blocks.pop()
  }

  blocks.push(merged)
}
