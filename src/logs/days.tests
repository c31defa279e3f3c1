test "a name's day is its last real date that touches no other digit" {
  (name, day) = each(
    ("2027-01-07", "2027-01-07"),
    ("eu/2027-01-07/a.csv", "2027-01-07"),
    ("2027-01-09/eu_2027-01-07T09.log", "2027-01-07"),
    ("2027-01-07/2027-02-29.csv", "2027-01-07"),
    ("2027-01-07/2028-02-29.csv", "2028-02-29"),
    ("2027-01-07/2027-01-081.csv", "2027-01-07"),
    ("2027-01-06-2027-01-07-1.csv", "2027-01-07"),
    ("2027-01-2027-01-07.csv", "2027-01-07"),
    ("é2027-01-07é.csv", "2027-01-07"),
    ("0000-01-01.csv", "0000-01-01"),
    ("9999-12-31.csv", "9999-12-31"),
  )
  expect day_of(name) is some(found) and "{found}" == day
}

test "other names have no day" {
  name = each(
    "",
    "a.csv",
    "12027-01-08.csv",
    "2027-01-081.csv",
    "20270108.csv",
    "2027/01/08.csv",
    "2027-1-8.csv",
    "2027-13-01.csv",
    "2027-01-00.csv",
    "2100-02-29.csv",
    "+027-01-08.csv",
    "2027-+1-08.csv",
    "2027-01- 8.csv",
  )
  expect day_of(name) is none
}

test "any date is found again in a name" (day: Date, before: Text) {
  expect day_of("{before}_{day}.csv") == day
}

test "a window has its last day and the days before it, and no others" (last: Date, days: Days) {
  for offset in [-days - 1, -days, 1 - days, 0, 1] {
    day = last.plus_days(offset) else continue
    expect is_in_window(day, days, last) == (offset == 0 or offset == 1 - days)
  }

  expect not is_in_window(none, days, last) and not is_in_window(last, days, none)
}
