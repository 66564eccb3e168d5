import ./fixtures { repeated }

// The before lines are from 1970-01-01, and the after lines from the next day.
fn found(
  before: [(Str, Int)],
  after: [(Str, Int)],
  min_count: MinCount = 1,
  min_percent: Percent = 1,
) -> List<Text> {
  (earlier, later) = (repeated(before), repeated(after))
  (days_before, days_after) =
    (List<DayNumber>.filled(earlier.size, 0), List<DayNumber>.filled(later.size, 1))
  find(
    Blank { values: earlier, days: days_before },
    Blank { values: later, days: days_after },
    Thresholds { factor: 2, min_count, min_percent },
  ).map(it => "{it.value} {it.verdict}: {it.before.count} to {it.after.count}, first at {it.first}")
}

expect found([("a", 3), ("b", 1), ("c", 4)], [("c", 1), ("b", 2), ("d", 1)]) == [
  "a vanished: 3 to 0, first at 0",
  "b surged: 1 to 2, first at 1",
  "d appeared: 0 to 1, first at 3",
]

expect found([("a", 3), ("b", 1)], [("b", 5), ("a", 15)]).is_empty()

// Both thresholds are asked of the period that has the evidence, and can be met exactly.
expect found([("a", 9), ("b", 1)], [("a", 3), ("b", 1)], min_percent: 25)
  == ["b surged: 1 to 1, first at 3"]

expect found([("a", 9), ("b", 1)], [("a", 3), ("b", 1)], min_percent: 26).is_empty()

expect found([("a", 3), ("b", 2)], [("a", 50)], min_count: 2, min_percent: 40)
  == ["b vanished: 2 to 0, first at 3"]

expect found([("a", 3), ("b", 2)], [("a", 50)], min_count: 3).is_empty()

// A value that's too rare to be listed is still there, so it neither vanishes nor appears later.
expect found([("a", 500), ("b", 500)], [("a", 999), ("b", 1)], min_count: 20).is_empty()

expect found([("a", 999), ("b", 1)], [("a", 500), ("b", 500)], min_count: 20)
  == ["b surged: 1 to 500, first at 500"]

expect found([("1970-01-01", 3)], [("1970-01-02", 2), ("1970/01/02", 2), ("1970-01-03", 1)])
  == ["1970-01-03 appeared: 0 to 1, first at 4"]

// A date that's its own line's in just one period is still there in both.
expect found([("1970-01-01", 3)], [("1970-01-01", 6)]).is_empty()
expect found([("1970-01-02", 3)], [("1970-01-02", 6)]).is_empty()

// Such a date surges with its true counts, but only on lines whose own date it isn't.
expect found([("1970-01-01", 1), ("a", 3)], [("1970-01-01", 3), ("a", 1)])
  == ["1970-01-01 surged: 1 to 3, first at 0"]

expect found([("1970-01-02", 1), ("a", 3)], [("1970-01-02", 3), ("a", 1)]).is_empty()
