// An isotonic fit that points can be added to and withdrawn from.
//
// It's a search tree over the scores, in which every node keeps the fit of its own range. A change
// pools its leaf again from the entries, which is what splits blocks apart, and then joins the fits
// on the way up. The rest of the history isn't looked at.
pub module

import ./blocks { Block, as_pools, from_scratch }
import ./points { Score }
import ./tallies { Entry, Measure, all_positive, scores_rise, total }

const max_leaf_size = 64

pub type Fit { root: Node }

// `size` counts the entries, which is the number of different scores.
type Node { size: Size, blocks: List<Block>, shape: Shape }
  claim scores_rise(entries_in(@shape)) and all_positive(entries_in(@shape))
  claim as_pools(@blocks) == from_scratch(entries_in(@shape))
  // Otherwise "a change reopens one leaf" could mean the whole history.
  claim if @shape is :leaf(entries) { entries.size <= 64 }
  claim if @shape is :branch(split, lower, upper) {
    is_split_at(split, entries_in(lower.shape), entries_in(upper.shape))
  }

type Shape = leaf(entries: List<Entry>) | branch(split: Score, lower: Node, upper: Node)

spec fn entries_in(shape: Shape) -> [Entry] {
  match shape {
    :leaf(entries) => entries
    :branch(_, lower, upper) => entries_in(lower.shape) + entries_in(upper.shape)
  }
}

spec fn is_split_at(split: Score, lower: [Entry], upper: [Entry]) -> Bool {
  (every entry in lower { entry.score < split }) and (every entry in upper { entry.score >= split })
}

// Whether the totals add up, and every score in `after` comes from `before` or from `changes`.
spec fn is_changed_by(before: [Entry], changes: [Entry], after: [Entry]) -> Bool {
  (every measure: Measure {
    total(after, measure) == total(before, measure) + total(changes, measure)
  })
    and (every entry in after {
      (any other in before { other.score == entry.score })
        or (any other in changes { other.score == entry.score })
    })
}

// The points that the fit holds, added up for each score.
pub spec fn Fit.entries(self) -> [Entry] { entries_in(@root.shape) }

pub fn Fit.new() -> Fit {
  claim result.entries().size == 0

  Fit { root: build([]) }
}

// Returns the blocks in order of score.
pub fn Fit.blocks(self) -> [Block] {
  claim as_pools(result) == from_scratch(@entries())
  claim blocks.rates_rise(as_pools(result))
  claim every entry in @entries() { blocks.is_covered(entry, as_pools(result)) }
  claim every pool in as_pools(result) { blocks.has_exact_totals(pool, @entries()) }
  claim every pool in as_pools(result) {
    every cut: Score { not blocks.splits_at(pool, cut, @entries()) }
  }

  proof blocks.from_scratch_is_right(@entries())
  @root.blocks
}

// The blocks depend only on the points that are held, and not on how they came to be.
pub proof fn history_does_not_matter(a: Fit, b: Fit) {
  require every measure: Measure { total(a.entries(), measure) == total(b.entries(), measure) }
  claim as_pools(a.blocks()) == as_pools(b.blocks())

  blocks.totals_decide_entries(a.entries(), b.entries())
}

// Adds and withdraws points, in any order. A point may be withdrawn only if it has been added.
pub fn Fit.apply(edit self, take changes: List<Entry>) {
  claim every measure: Measure {
    total(@entries(), measure) == total((old self).entries(), measure) + total(old changes, measure)
  }

  // However long the history, each change reopens at most one leaf. Rebalancing isn't counted.
  claim remaining.calls.size <= old changes.size

  root = replace(edit @root, build([]))
  @root = root.updated(tallies.net(changes))
}

fn Node.updated(take self, changes: [Entry]) -> Node {
  proved require scores_rise(changes)
  claim is_changed_by(entries_in((old self).shape), changes, entries_in(result.shape))
  claim remaining.calls.size <= changes.size

  if changes.is_empty() { return self }

  match take @shape {
    :leaf(entries) => build(remaining(entries, changes))
    :branch(split, lower, upper) => {
      at = changes.partition_point(change => change.score < split)
      balanced(split, lower.updated(changes[..at]), upper.updated(changes[at..]))
    }
  }
}

fn remaining(take entries: List<Entry>, changes: [Entry]) -> List<Entry> {
  claim scores_rise(result) and all_positive(result)
  claim is_changed_by(old entries, changes, result)

  entries.extend(changes)
  totals = tallies.net(entries)
  if totals.any(entry => entry.tally.points <= 0 or entry.tally.weight <= 0) {
    panic("a point was withdrawn that hadn't been added")
  }

  totals
}

// Rebuilds a branch that has become small or lopsided. That takes as long as the branch is large,
// but only follows changes to a fixed share of it.
fn balanced(split: Score, take lower: Node, take upper: Node) -> Node {
  proved require is_split_at(split, entries_in(lower.shape), entries_in(upper.shape))
  claim entries_in(result.shape) == entries_in((old lower).shape) + entries_in((old upper).shape)

  size = lower.size + upper.size
  if size > max_leaf_size / 2 and min(lower.size, upper.size) >= size / 4 {
    return branch(split, lower, upper)
  }

  var entries = List<Entry>()
  entries.reserve(size)
  lower.move_entries(edit entries)
  upper.move_entries(edit entries)
  build(entries)
}

fn Node.move_entries(take self, edit into: List<Entry>) {
  claim into == old into + entries_in((old self).shape)

  match take @shape {
    :leaf(entries) => into.extend(entries)
    :branch(_, lower, upper) => {
      lower.move_entries(edit into)
      upper.move_entries(edit into)
    }
  }
}

fn build(entries: [Entry]) -> Node {
  proved require scores_rise(entries) and all_positive(entries)
  claim entries_in(result.shape) == entries

  if entries.size <= max_leaf_size {
    return Node { size: entries.size, blocks: blocks.pool(entries), shape: :leaf(copy entries) }
  }

  middle = entries.size / 2
  branch(entries[middle].score, build(entries[..middle]), build(entries[middle..]))
}

fn branch(split: Score, take lower: Node, take upper: Node) -> Node {
  proved require is_split_at(split, entries_in(lower.shape), entries_in(upper.shape))
  claim entries_in(result.shape) == entries_in((old lower).shape) + entries_in((old upper).shape)

  proof blocks.fits_join(entries_in(lower.shape), entries_in(upper.shape))
  Node {
    size: lower.size + upper.size,
    blocks: blocks.join(lower.blocks, upper.blocks),
    shape: :branch(split, lower, upper),
  }
}
