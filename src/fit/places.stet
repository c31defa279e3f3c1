// Rounds and writes a score to a set number of decimal places.
pub module

pub type Places = Int where 0 <= it <= 9

// Whether `text` is digits, with perhaps a minus sign, and then just `places` decimal places.
pub spec fn has_places(text: [u8], places: Int) -> Bool {
  start = if text.first() == '-' { 1 } else { 0 }
  point = if places == 0 { text.size } else { text.size - places - 1 }
  start < point <= text.size and every at in start..text.size {
    if at == point { text[at] == '.' } else { '0' <= text[at] <= '9' }
  }
}

// Returns the number that `score` is written as, so that scores which are written alike are equal.
// It's none if the score isn't finite.
pub fn rounded(score: F64, places: Places) -> F64? {
  (digits, exponent) = try score.decimal_digits()
  if exponent >= -places { return score }
  F64.from_decimal(digits.sign() * round_off(digits.abs(), -exponent - places), -places)
}

// It rounds the decimal that the score prints as. `to_fixed` goes by the float's exact value, which
// for 0.145 is just below the tie, and for 1e23 isn't a 1 and zeros.
pub fn with_places(score: F64, places: Places) -> Text {
  claim has_places(result, places)

  (digits, exponent) = score.decimal_digits() else panic("a log's scores are finite")

  // Counted in units of the last place, the score is `kept` and then `zeros` zeros.
  zeros = max(exponent + places, 0)
  kept = round_off(digits.abs(), max(-exponent - places, 0))
  units = kept.zero_pad(places + 1 - zeros) + "0".repeat(zeros)

  sign = if digits < 0 and kept > 0 { "-" } else { "" }
  point = units.size - places
  if places == 0 { "{sign}{units}" } else { "{sign}{units[..point]}.{units[point..]}" }
}

// Drops the last `count` digits of `number`, and rounds a tie up.
fn round_off(number: Int, count: Int) -> Int {
  require 0 <= number < 100_000_000_000_000_000 and count >= 0
  claim result >= 0
  claim -(10.power(count)) < 2 * (result * 10.power(count) - number) <= 10.power(count)

  unit = 10.checked_pow(count) else return 0  // The number is far below half of that.
  (number + unit / 2) / unit
}
