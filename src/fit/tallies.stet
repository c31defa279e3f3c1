// Exact totals over points.
pub module

import ./points { Point, Score }

// `weight` is in billionths, as a Weight's units are. `hits` adds up weight times outcome, so it's
// in billionths of those. Overflowing it takes over a hundred billion points of the largest weight.
// A tally of withdrawn points is negative.
pub data Tally { points: Int, weight: i128, hits: i128 }

// The total of some points that have the same score.
pub data Entry { score: Score, tally: Tally }

pub fn Entry.adding(point: Point) -> Entry {
  weight = i128(point.weight.units)
  hits = weight * point.outcome.units
  Entry { score: point.score, tally: Tally { points: 1, weight, hits } }
}

pub fn Entry.withdrawing(point: Point) -> Entry {
  Tally { points, weight, hits } = Entry.adding(point).tally
  Entry { score: point.score, tally: Tally { points: -points, weight: -weight, hits: -hits } }
}

pub fn Tally.plus(self, other: Tally) -> Tally {
  Tally { points: @points + other.points, weight: @weight + other.weight, hits: @hits + other.hits }
}

fn Tally.is_zero(self) -> Bool { @points == 0 and @weight == 0 and @hits == 0 }

// Compares the weighted means exactly.
internal fn Tally.has_lower_rate(self, other: Tally) -> Bool {
  require @weight > 0 and other.weight > 0

  if @hits.checked_mul(other.weight) is some(left)
      and other.hits.checked_mul(@weight) is some(right) {
    return left < right
  }

  // This is slower, but its product can't overflow.
  scaled_hits = @hits.mul_div(other.weight, @weight, :floor) else panic("an outcome is at most 1")
  scaled_hits < other.hits
}

// Returns one entry for each score, in order. A score whose entries cancel out is left out.
internal fn net(take entries: List<Entry>) -> List<Entry> {
  entries.sort_by_int(entry => entry.score)
  var totals = List<Entry>()
  totals.reserve(entries.size)
  for entry in entries {
    var tally = entry.tally
    if totals.last() is some(last) and last.score == entry.score {
      tally = tally.plus(last.tally)
      _ = totals.pop()
    }

    if not tally.is_zero() { totals.push(Entry { score: entry.score, tally }) }
  }

  totals
}

test "a withdrawal cancels its point exactly" (kept: Point, withdrawn: Point) {
  entries: List<Entry> = [Entry.adding(withdrawn), Entry.adding(kept), Entry.withdrawing(withdrawn)]
  expect net(entries) == [Entry.adding(kept)]
}

test "rates that differ by a hair are told apart, however large the totals" {
  weight = i128(1) << each(10, 60, 95)
  half = Tally { points: 1, weight, hits: weight * 500_000_000 }
  just_over = Tally { points: 2, weight: weight * 2, hits: half.hits * 2 + 1 }
  expect half.has_lower_rate(just_over) and not just_over.has_lower_rate(half)
  expect not half.has_lower_rate(half.plus(half)) and not half.plus(half).has_lower_rate(half)
}
