// One prediction and how it turned out.
pub module

// Outcomes and weights are decimals and not floats, so that withdrawing a point undoes adding it
// exactly, in whatever order the two happen.
pub type Exact = Decimal(9)
pub type Outcome = Exact where 0 <= it <= 1
pub type Weight = Exact where 0 < it <= 1_000_000_000

// A float's position among all floats, so that scores sort and compare as whole numbers.
pub type Score = Int

pub data Point { score: Score, outcome: Outcome, weight: Weight }

const sign_bit: u64 = 1 << 63

// Zero and minus zero are the same score.
pub fn score_of(value: F64) -> Score {
  magnitude = Int(value.bits() & ~sign_bit)
  if value < 0.0 { -magnitude } else { magnitude }
}

pub fn value_of(score: Score) -> F64 {
  magnitude = F64.from_bits(u64(score.abs()))
  if score < 0 { -magnitude } else { magnitude }
}

expect score_of(-0.0) == score_of(0.0)

test "scores keep the order and the value of their floats" (a: F64, b: F64) {
  if a.is_nan() or b.is_nan() { return }  // A log can't hold one.
  expect (score_of(a) < score_of(b)) == (a < b)
  expect value_of(score_of(a)) == a
}
