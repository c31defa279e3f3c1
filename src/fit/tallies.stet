// Exact totals over points.
pub module

import ./points { Point, Score }
import ./wide

// `weight` is in billionths, as a Weight's units are. `hits` adds up weight times outcome, so it's
// in billionths of those. Overflowing it takes over a hundred billion points of the largest weight.
// A tally of withdrawn points is negative.
pub data Tally { points: Int, weight: i128, hits: i128 }

// The total of some points that have the same score.
pub data Entry { score: Score, tally: Tally }

// One of the three totals, over the scores from `low` to `high`. A claim about every Measure covers
// the count, the weight and the hits of each score and each range of scores.
pub spec data Measure { part: Part, low: Score, high: Score }
pub type Part = points | weight | hits

pub spec fn share(entry: Entry, measure: Measure) -> Int {
  if not (measure.low <= entry.score <= measure.high) { return 0 }
  match measure.part {
    :points => entry.tally.points
    :weight => entry.tally.weight
    :hits => entry.tally.hits
  }
}

pub spec fn total(entries: [Entry], measure: Measure) -> Int {
  entries.sum(entry => share(entry, measure))
}

pub spec fn point_share(point: Point, measure: Measure) -> Int {
  if not (measure.low <= point.score <= measure.high) { return 0 }
  match measure.part {
    :points => 1
    :weight => point.weight.units
    :hits => point.weight.units * point.outcome.units
  }
}

pub spec fn point_total(points: [Point], measure: Measure) -> Int {
  points.sum(point => point_share(point, measure))
}

pub spec fn scores_rise(entries: [Entry]) -> Bool {
  every j in 0..entries.size {
    every i in 0..j { entries[i].score < entries[j].score }
  }
}

pub spec fn all_positive(entries: [Entry]) -> Bool {
  every entry in entries { entry.tally.points > 0 and entry.tally.weight > 0 }
}

pub fn Entry.adding(point: Point) -> Entry {
  claim result.score == point.score and result.tally.points == 1
  claim result.tally.weight == point.weight.units
  claim result.tally.hits == point.weight.units * point.outcome.units

  weight = i128(point.weight.units)
  hits = weight * point.outcome.units
  Entry { score: point.score, tally: Tally { points: 1, weight, hits } }
}

pub fn Entry.withdrawing(point: Point) -> Entry {
  claim every measure: Measure {
    share(result, measure) == -share(Entry.adding(point), measure)
  }

  Tally { points, weight, hits } = Entry.adding(point).tally
  Entry { score: point.score, tally: Tally { points: -points, weight: -weight, hits: -hits } }
}

pub fn Tally.plus(self, other: Tally) -> Tally {
  Tally { points: @points + other.points, weight: @weight + other.weight, hits: @hits + other.hits }
}

fn Tally.is_zero(self) -> Bool { @points == 0 and @weight == 0 and @hits == 0 }

// Compares the weighted means exactly, and in the same time however large the totals are.
internal fn Tally.has_lower_rate(self, other: Tally) -> Bool {
  require @weight > 0 and other.weight > 0
  claim result == (@hits * other.weight < other.hits * @weight)

  wide.product(@hits, other.weight).is_below(wide.product(other.hits, @weight))
}

// Returns one entry for each score, in order. A score whose entries cancel out is left out.
internal fn net(take entries: List<Entry>) -> List<Entry> {
  claim scores_rise(result) and result.size <= old entries.size
  claim every measure: Measure { total(result, measure) == total(old entries, measure) }
  claim every entry in result {
    any given in old entries { given.score == entry.score }
  }

  entries.sort_by_int(entry => entry.score)
  var totals = List<Entry>()
  totals.reserve(entries.size)
  for at, entry in entries {
    invariant every kept in totals {
      any i in 0..at { entries[i].score == kept.score }
    }

    invariant every measure: Measure { total(totals, measure) == total(entries[..at], measure) }

    var tally = entry.tally
    if totals.last() is some(last) and last.score == entry.score {
      tally = tally.plus(last.tally)
      _ = totals.pop()
    }

    if not tally.is_zero() { totals.push(Entry { score: entry.score, tally }) }
  }

  totals
}

test "a withdrawal cancels its point exactly" (kept: Point, withdrawn: Point) {
  entries: List<Entry> = [Entry.adding(withdrawn), Entry.adding(kept), Entry.withdrawing(withdrawn)]
  expect net(entries) == [Entry.adding(kept)]
}

test "rates that differ by a hair are told apart, however large the totals" {
  weight = i128(1) << each(10, 60, 95)
  half = Tally { points: 1, weight, hits: weight * 500_000_000 }
  just_over = Tally { points: 2, weight: weight * 2, hits: half.hits * 2 + 1 }
  expect half.has_lower_rate(just_over) and not just_over.has_lower_rate(half)
  expect not half.has_lower_rate(half.plus(half)) and not half.plus(half).has_lower_rate(half)
}
