// A slow fit that doesn't pool, for tests to compare with. It uses the textbook formula: the rate
// at a score is the greatest, over starts at or below it, of the least mean over ends at or above
// it.
pub module

import ./blocks { Block }
import ./points { Exact, Point }
import ./tallies { Tally }

// There are few values of each, so that scores and rates often tie.
pub type SmallScore = Int where -3 <= it <= 8
pub type Halves = Int where 0 <= it <= 2
pub type SmallWeight = Int where 1 <= it <= 3
pub data Sample { score: SmallScore, halves: Halves, weight: SmallWeight }

pub fn Sample.point(self) -> Point {
  Point {
    score: points.score_of(F64(@score)),
    outcome: Exact.units(@halves * 500_000_000),
    weight: Exact(@weight),
  }
}

data Mean { halves: Int, weight: Int }

fn Mean.is_below(self, other: Mean) -> Bool { @halves * other.weight < other.halves * @weight }

fn mean_between(samples: [Sample], low: Int, high: Int) -> Mean {
  inside = samples.filter(sample => low <= sample.score <= high)
  Mean {
    halves: inside.sum(sample => sample.halves * sample.weight),
    weight: inside.sum(sample => sample.weight),
  }
}

fn rate_at(samples: [Sample], scores: [Int], at: Int) -> Mean {
  var greatest = Mean { halves: 0, weight: 1 }
  for low in scores[..at + 1] {
    var least = Mean { halves: 2, weight: 1 }
    for high in scores[at..] {
      mean = mean_between(samples, low, high)
      if mean.is_below(least) { least = mean }
    }

    if greatest.is_below(least) { greatest = least }
  }

  greatest
}

fn block_between(samples: [Sample], low: Int, high: Int) -> Block {
  mean = mean_between(samples, low, high)
  Block {
    low: points.score_of(F64(low)),
    high: points.score_of(F64(high)),
    tally: Tally {
      points: samples.count(sample => low <= sample.score <= high),
      weight: i128(mean.weight) * 1_000_000_000,
      hits: i128(mean.halves) * 500_000_000_000_000_000,
    },
  }
}

// A block is a run of scores that have the same rate.
pub fn fit(samples: [Sample]) -> List<Block> {
  var scores: List<Int> = samples.map(sample => Int(sample.score)).sorted()
  scores.dedup()
  rates = List.filled_by(scores.size, at => rate_at(samples, scores, at))
  var runs = List<Block>(), start = 0
  for at, score in scores {
    if at + 1 == scores.size or rates[at].is_below(rates[at + 1]) {
      runs.push(block_between(samples, scores[start], score))
      start = at + 1
    }
  }

  runs
}
