fn minute_at(text: Str) -> Minute { minute_of(time.Timestamp.parse(text)) }

expect minute_at("1970-01-01T00:01:59.999999999Z") == 1
expect minute_at("1969-12-31T23:59:59.999999999Z") == -1
expect minute_at("1970-01-01T01:00:00+01:00") == 0

test "the first and last timestamps have buckets" {
  expect start_of(Step.day.bucket(minute_at("0000-01-01T00:00:00Z"))).text()
    == "0000-01-01T00:00:00Z"
  expect start_of(Step.day.bucket(minute_at("9999-12-31T23:59:59Z"))).text()
    == "9999-12-31T00:00:00Z"
}

test "a long period is mostly whole days" {
  expect Period { from: 50, to: 4_390 }.spans() == [
    span(:minute, 50, 60),
    span(:minute, 4_380, 4_390),
    span(:hour, 60, 1_440),
    span(:day, 1_440, 4_320),
    span(:hour, 4_320, 4_380),
  ]
}
