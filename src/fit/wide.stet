// Exact products of totals, which can need twice the bits of an i128.
import u128 { U128 }

internal data Wide { high: U128, low: U128 }

internal spec fn Wide.value(self) -> Int { @high.value() * (1 << 64) * (1 << 64) + @low.value() }

internal fn product(a: i128, b: i128) -> Wide {
  require a >= 0 and b >= 0
  claim result.value() == a * b

  (x, y) = (u128.wrap(a), u128.wrap(b))
  lowest = multiply_add(x.low, y.low, 0, 0)
  first_middle = multiply_add(x.high, y.low, lowest.high, 0)
  middle = multiply_add(x.low, y.high, first_middle.low, 0)
  Wide {
    high: multiply_add(x.high, y.high, first_middle.high, middle.high),
    low: U128 { high: middle.low, low: lowest.low },
  }
}

internal fn Wide.is_below(self, other: Wide) -> Bool {
  claim result == (@value() < other.value())

  if @high == other.high { @low < other.low } else { @high < other.high }
}

// Even the largest product leaves room for two carries, so nothing wraps.
fn multiply_add(a: u64, b: u64, carry: u64, other_carry: u64) -> U128 {
  claim result.value() == a * b + carry + other_carry

  u128.mul_wide(a, b).wrapping_add(U128 { low: carry }).wrapping_add(U128 { low: other_carry })
}
