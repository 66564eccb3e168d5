fn is_own_date(word: Str, at: Str) -> Bool { day_named(word) == day_of(time.Timestamp.parse(at)) }

test "a line's own date is the one in UTC, with dashes or slashes" {
  for (date, at) in [
    ("2027-01-07", "2027-01-07T00:00:00Z"),
    ("2027-01-07", "2027-01-07T23:59:59.999999999Z"),
    ("2027-01-07", "2027-01-08T01:30:00+13:00"),
    ("2027-01-07", "2027-01-06T19:00:00-05:00"),
    ("2028-02-29", "2028-02-29T12:30:00Z"),
    ("1969-12-31", "1969-12-31T23:59:59.999999999Z"),
    ("0000-01-01", "0000-01-01T00:00:00Z"),
    ("9999-12-31", "9999-12-31T23:59:59.999999999Z"),
  ] {
    expect is_own_date(date, at) and is_own_date(date.replace("-", "/"), at)
  }

  for other in ["2027-01-06", "2027-01-08", "2027-07-01", "2026/01/07"] {
    expect not is_own_date(other, "2027-01-08T01:30:00+13:00")
  }
}

test "a date that's written in another way, or is part of a longer word, names no day" {
  for word in [
    "",
    "2027-01/07",
    "2027/01-07",
    "2027.01.07",
    "20270107",
    "2027-1-7",
    "07/01/2027",
    "27-01-07",
    "2027-+1-07",
    "+027-01-07",
    "2027-02-29",
    "2026-12-38",
    "2027-01-07.",
    "2027/01/07/",
    "2027-01-07T12:30:00Z",
    "app-2027-01-07.log",
    "2027-01-07 and the rest",
    "2027-01-é",
  ] {
    expect day_named(word) is none
  }
}

test "any line's timestamp begins with its own date" (day: DayNumber, seconds: u32) {
  at = time.Timestamp.of(Moment.from_seconds(day * 86_400 + seconds % 86_400)).text()
  expect is_own_date(at.first_bytes(10), at)
  expect is_own_date(at.first_bytes(10).replace("-", "/"), at)
}
