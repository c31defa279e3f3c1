test "a score goes to the nearest number, and a tie in its decimal goes away from zero" {
  expect with_places(0.3449999, 2) == "0.34" and with_places(0.2071, 2) == "0.21"
  expect with_places(0.145, 2) == "0.15" and with_places(-0.125, 2) == "-0.13"
  expect with_places(0.14499999999999996, 2) == "0.14" and with_places(2.675, 2) == "2.68"
  expect with_places(0.5, 0) == "1" and with_places(-2.5, 0) == "-3"
  expect with_places(0.49999999999999994, 0) == "0"
  expect with_places(5e-10, 9) == "0.000000001" and with_places(-99.995, 2) == "-100.00"
}

test "a score that comes to zero has no minus sign" {
  score = each(0.0, -0.0, -4.9999999999999993e-10, -1e-27, -1e-28, 5e-324, -5e-324)
  expect with_places(score, 0) == "0" and with_places(score, 9) == "0.000000000"
}

test "a short score is filled with zeros, and a large one is written in full" {
  expect with_places(1e-7, 9) == "0.000000100" and with_places(-850.0, 3) == "-850.000"
  expect with_places(1e23, 0) == "1{"0".repeat(23)}"
  expect with_places(-F64.max_value(), 9) == "-17976931348623157{"0".repeat(292)}.000000000"
}

// A slow model, which rounds the printed decimal a digit at a time, as one would on paper.
fn on_paper(score: F64, places: Places) -> Text {
  printed = score.abs().without_exponent()
  (whole, rest) = printed.cut('.')
  fraction = (rest else "").pad_end(places + 1, '0')
  var digits = concat(["0", whole, fraction[..places]])
  if fraction[places] >= '5' {
    last = digits.find_last_where(digit => digit != '9') else panic("the first is a zero")
    digits[last] += 1
    for edit digit in digits[last + 1..] { digit = '0' }
  }

  is_negative = score < 0.0 and digits.any(digit => digit != '0')
  if digits[0] == '0' { _ = digits.remove(0) }
  if places > 0 { digits.insert(digits.size - places, '.') }
  if is_negative { digits.insert(0, '-') }
  digits.utf8_lossy()
}

// The fit's score has to be written as the log's would be, and to be the only one that is.
fn expect_as_on_paper(score: F64, places: Places) {
  written = on_paper(score, places)
  expect with_places(score, places) == written
  fitted = rounded(score, places) else panic("it's finite")
  expect with_places(fitted, places) == written and fitted == written.to_float()
}

test "any score is rounded as on paper" (score: F64, places: Places) {
  if not score.is_finite() { return }  // A log can't hold any other.
  expect_as_on_paper(score, places)
}

// Few floats are near a tie, so these tests make their own.
test "a tie and the floats beside it are rounded as on paper" (below: i32, places: Places) {
  tie = F64.from_decimal(10 * Int(below) + 5, -places - 1)
  for score in [tie.nextafter(-F64.infinity()), tie, tie.nextafter(F64.infinity())] {
    expect_as_on_paper(score, places)
  }
}

test "so is a score whose floats are about as far apart as its last place" (
  mantissa: u64,
  places: Places,
) {
  digits = Int(mantissa % 100_000_000_000_000_000)
  for extra in 0..=2 {
    expect_as_on_paper(F64.from_decimal(digits, -places - extra), places)
  }
}

// Otherwise a block could end before it begins, or a higher score could show a lower rate.
test "rounding never puts two scores out of order" (near: i32, other: F64, places: Places) {
  if not other.is_finite() { return }
  tie = F64.from_decimal(10 * Int(near) + 5, -places - 1)
  scores = [tie, tie.nextafter(0.0), tie.nextafter(2.0 * tie), other].sorted_by(score => score)
  shown = scores.map(score => with_places(score, places).to_float() else panic("it's a number"))
  for at in 1..shown.size { expect shown[at - 1] <= shown[at] }
}
