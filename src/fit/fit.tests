import random
import sim
import ./model { Sample }
import ./points { Exact, Outcome, Point, Weight }

fn point(score: Int, outcome: Outcome, weight: Weight = 1) -> Point {
  Point { score, outcome, weight }
}

fn Fit.ranges(self) -> List<(Score, Score)> { @blocks().map(block => (block.low, block.high)) }

fn Node.depth(self) -> Int {
  match @shape {
    :leaf(_) => 1
    :branch(_, lower, upper) => 1 + max(lower.depth(), upper.depth())
  }
}

test "withdrawing the point that merged a block splits it again" {
  var fit = Fit.new()
  fit.apply([point(1, 0.2), point(2, 0.4), point(3, 0.6)].map(each => Entry.adding(each)))
  outlier = point(4, 0, 100)
  fit.apply([Entry.adding(outlier)])
  expect fit.ranges() == [(1, 4)]
  fit.apply([Entry.withdrawing(outlier)])
  expect fit.ranges() == [(1, 1), (2, 2), (3, 3)]
}

type Step = add(List<Sample>) | withdraw(position: u8)

test "after any changes, it's the textbook fit of the points that remain" (steps: List<Step>) {
  var fit = Fit.new(), remaining = List<Sample>()
  for step in steps {
    match step {
      :add(samples) => {
        fit.apply(samples.map(sample => Entry.adding(sample.point())))
        remaining.extend(samples)
      }
      :withdraw(position) => if not remaining.is_empty() {
        sample = remaining.remove(Int(position) % remaining.size)
        fit.apply([Entry.withdrawing(sample.point())])
      }
    }

    expect fit.blocks() == model.fit(remaining)
  }
}

// The model is too slow for enough scores to need branches, so this compares with plain pooling.
test "a tree that grows and shrinks always has the fit from scratch" {
  var rng = random.new(u64(each(0..4))), fit = Fit.new(), files = List<List<Point>>()
  for round in 0..120 {
    if files.is_empty() or rng.below(120) > round {
      // Each file's scores are close together, which pushes the tree out of balance.
      start = rng.below(2000)
      file = List.filled_by(rng.below(150), _ => {
        score = start + rng.below(200)
        point(score, if rng.below(2200) < score { 1 } else { 0 }, Exact.units(1 + rng.below(999)))
      })

      fit.apply(file.map(each => Entry.adding(each)))
      files.push(file)
    } else {
      fit.apply(files.swap_remove(rng.below(files.size)).map(each => Entry.withdrawing(each)))
    }

    entries = files.flat_map(file => file.map(each => Entry.adding(each)))
    expect fit.blocks() == blocks.pool(tallies.net(entries))
  }

  for file in files { fit.apply(file.map(each => Entry.withdrawing(each))) }
  expect fit.blocks().is_empty() and fit.root.depth() == 1
}

test "scores that arrive in order don't make the tree deep" {
  var fit = Fit.new()
  direction = each(1, -1)
  for score in 0..4096 { fit.apply([Entry.adding(point(score * direction, 1))]) }
  expect fit.root.depth() <= 16
}

// Pooling, joining, rebuilding and copying all allocate, so this measures the work without a clock.
fn work_to_add_and_withdraw(history_size: Int) -> Int {
  var fit = Fit.new()
  fit.apply(List.filled_by(history_size, at => {
    Entry.adding(point(2 * at, if at % 10 < at * 10 / history_size { 1 } else { 0 }))
  }))

  sim.bytes_allocated(() => {
    for at in 0..8 {
      extra = point(at * history_size / 4 + 1, 1)
      fit.apply([Entry.adding(extra)])
      fit.apply([Entry.withdrawing(extra)])
    }
  })
}

test "with 64 times the history, a change takes less than twice the work" {
  expect work_to_add_and_withdraw(1 << 15) < 2 * work_to_add_and_withdraw(1 << 9)
}
