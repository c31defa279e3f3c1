// An isotonic fit that points can be added to and withdrawn from.
//
// It's a search tree over the scores, in which every node keeps the fit of its own range. A change
// pools its leaf again from the entries, which is what splits blocks apart, and then joins the fits
// on the way up. The rest of the history isn't looked at.
pub module

import ./blocks { Block }
import ./points { Score }
import ./tallies { Entry }

const max_leaf_size = 64

pub type Fit { root: Node }

// `size` counts the entries, which is the number of different scores.
type Node { size: Size, blocks: List<Block>, shape: Shape }

// The scores in `lower` are below `split`, and those in `upper` aren't.
type Shape = leaf(entries: List<Entry>) | branch(split: Score, lower: Node, upper: Node)

pub fn Fit.new() -> Fit { Fit { root: build([]) } }

// Returns the blocks in order of score.
pub fn Fit.blocks(self) -> [Block] { @root.blocks }

// Adds and withdraws points, in any order. A point may be withdrawn only if it has been added.
pub fn Fit.apply(edit self, take changes: List<Entry>) {
  root = replace(edit @root, build([]))
  @root = root.updated(tallies.net(changes))
}

fn Node.updated(take self, changes: [Entry]) -> Node {
  if changes.is_empty() { return self }

  match take @shape {
    :leaf(entries) => build(remaining(entries, changes))
    :branch(split, lower, upper) => {
      at = changes.partition_point(change => change.score < split)
      balanced(split, lower.updated(changes[..at]), upper.updated(changes[at..]))
    }
  }
}

fn remaining(take entries: List<Entry>, changes: [Entry]) -> List<Entry> {
  entries.extend(changes)
  totals = tallies.net(entries)
  if totals.any(entry => entry.tally.points <= 0 or entry.tally.weight <= 0) {
    panic("a point was withdrawn that hadn't been added")
  }

  totals
}

// Rebuilds a branch that has become small or lopsided. That takes as long as the branch is large,
// but only follows changes to a fixed share of it.
fn balanced(split: Score, take lower: Node, take upper: Node) -> Node {
  size = lower.size + upper.size
  if size > max_leaf_size / 2 and min(lower.size, upper.size) >= size / 4 {
    return branch(split, lower, upper)
  }

  var entries = List<Entry>()
  entries.reserve(size)
  lower.move_entries(edit entries)
  upper.move_entries(edit entries)
  build(entries)
}

fn Node.move_entries(take self, edit into: List<Entry>) {
  match take @shape {
    :leaf(entries) => into.extend(entries)
    :branch(_, lower, upper) => {
      lower.move_entries(edit into)
      upper.move_entries(edit into)
    }
  }
}

fn build(entries: [Entry]) -> Node {
  if entries.size <= max_leaf_size {
    return Node { size: entries.size, blocks: blocks.pool(entries), shape: :leaf(copy entries) }
  }

  middle = entries.size / 2
  branch(entries[middle].score, build(entries[..middle]), build(entries[middle..]))
}

fn branch(split: Score, take lower: Node, take upper: Node) -> Node {
  Node {
    size: lower.size + upper.size,
    blocks: blocks.join(lower.blocks, upper.blocks),
    shape: :branch(split, lower, upper),
  }
}
