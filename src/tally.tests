fn tally_of(values: [Str]) -> Tally {
  var tally = Tally {}
  tally.add(values)
  tally
}

test "a few values are counted exactly" {
  tally = tally_of(["b", "c", "a", "c"])
  expect tally.ranked() == [("c", 2), ("a", 1), ("b", 1)] and tally.slack == 0
}

test "a long value is cut between characters" {
  long = "a" + "é".repeat(200)
  expect tally_of([long, long + "b"]).ranked() == [("a{"é".repeat(99)}…", 2)]
}

test "a value of 200 bytes is kept whole" {
  longest = "a".repeat(200)
  expect tally_of([longest, longest + "b"]).ranked() == [(longest, 1), (longest + "…", 1)]
}

test "a common value outlasts a flood of unique ones" {
  var tally = Tally {}
  for i in 0..2_000 {
    tally.add([if i % 10 == 0 { "common" } else { "id-{i}" }])
  }

  expect tally.ranked()[0].0 == "common"
}

// A run of different values, which may overflow the tally by itself.
data Run { first: u8, size: u8, is_merged: Bool }

test "every true count is within the slack, after any adds and merges" (runs: List<Run>) {
  var tally = Tally {}, truth = Map<Text, Int>()
  for run in runs {
    values = List.filled_by(run.size % 40, i => "{(run.first + i * i) % 67}")
    for value in values { truth.increment(value) }
    if run.is_merged {
      tally.merge(tally_of(values.map(value => value[..])))
    } else {
      tally.add(values.map(value => value[..]))
    }
  }

  expect tally.counts.size <= 20 and tally.slack * 21 <= truth.values().sum()
  expect tally.counts.all((value, _) => truth.has(value))
  for value, count in truth {
    least = tally.counts.get(value) else 0
    expect least <= count <= least + tally.slack
  }
}
