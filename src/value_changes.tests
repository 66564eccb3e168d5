fn repeated(values: [(Str, Int)]) -> List<Str> {
  values.flat_map(((value, count)) => List.filled(count, value))
}

fn found(
  before: [(Str, Int)],
  after: [(Str, Int)],
  min_count: MinCount = 1,
  min_percent: Percent = 1,
) -> List<Text> {
  find(repeated(before), repeated(after), Thresholds { factor: 2, min_count, min_percent }).map(
    it => "{it.value} {it.verdict}: {it.before.count} to {it.after.count}, first at {it.first}"
  )
}

expect found([("a", 3), ("b", 1), ("c", 4)], [("c", 1), ("b", 2), ("d", 1)]) == [
  "a vanished: 3 to 0, first at 0",
  "b surged: 1 to 2, first at 1",
  "d appeared: 0 to 1, first at 3",
]

expect found([("a", 3), ("b", 1)], [("b", 5), ("a", 15)]).is_empty()

// Both thresholds are asked of the period that has the evidence, and can be met exactly.
expect found([("a", 9), ("b", 1)], [("a", 3), ("b", 1)], min_percent: 25)
  == ["b surged: 1 to 1, first at 3"]

expect found([("a", 9), ("b", 1)], [("a", 3), ("b", 1)], min_percent: 26).is_empty()

expect found([("a", 3), ("b", 2)], [("a", 50)], min_count: 2, min_percent: 40)
  == ["b vanished: 2 to 0, first at 3"]

expect found([("a", 3), ("b", 2)], [("a", 50)], min_count: 3).is_empty()

// A value that's too rare to be listed is still there, so it neither vanishes nor appears later.
expect found([("a", 500), ("b", 500)], [("a", 999), ("b", 1)], min_count: 20).is_empty()

expect found([("a", 999), ("b", 1)], [("a", 500), ("b", 500)], min_count: 20)
  == ["b surged: 1 to 500, first at 500"]
