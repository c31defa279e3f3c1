// The day that a log's name gives, and windows of days.
pub module

import time { Date }
import /src/fit/scopes { Days }

const date_size = "YYYY-MM-DD".size

// Returns the last real date in `name` that has no digit directly before or after it.
pub fn day_of(name: Str) -> Date? {
  bytes = name.bytes
  for end in reverse date_size..=bytes.size {
    start = end - date_size
    if is_digit_at(bytes, start - 1) or is_digit_at(bytes, end) { continue }
    if Date.parse(bytes[start..end]) is some(day) { return day }
  }

  none
}

fn is_digit_at(bytes: [u8], at: Int) -> Bool { bytes.get(at) is some(byte) and byte.is_digit() }

// Whether `day` is one of the `days` calendar days that end with `last_day`.
internal fn is_in_window(day: Date?, days: Days, last_day: Date?) -> Bool {
  day is some(date) and last_day is some(last) and 0 <= last.day_number() - date.day_number() < days
}

// Any day is later than none.
internal fn is_later(day: Date?, other: Date?) -> Bool {
  date = day else return false
  other_date = other else return true
  date.day_number() > other_date.day_number()
}
