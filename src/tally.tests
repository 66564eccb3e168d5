import random
import ./model { expect_fair }

fn tally_of(values: [Str]) -> Tally {
  var tally = Tally {}
  tally.add(values)
  tally
}

test "a few values are counted exactly" {
  tally = tally_of(["b", "c", "a", "c"])
  expect tally.ranked() == [("c", 2), ("a", 1), ("b", 1)] and tally.slack == 0
}

test "a long value is cut between characters" {
  long = "a" + "é".repeat(200)
  expect tally_of([long, long + "b"]).ranked() == [("a{"é".repeat(99)}…", 2)]
}

test "a value of 200 bytes is kept whole" {
  longest = "a".repeat(200)
  expect tally_of([longest, longest + "b"]).ranked() == [(longest, 1), (longest + "…", 1)]
}

test "a common value outlasts a flood of unique ones" {
  var tally = Tally {}
  for i in 0..2_000 {
    tally.add([if i % 10 == 0 { "common" } else { "id-{i}" }])
  }

  expect tally.ranked()[0].0 == "common"
}

test "a tally from an earlier release keeps its counts and its slack" {
  var tally = Tally.upgrade(TallyV1 { counts: Map.of_pairs([("été", 2), ("b", 5)]), slack: 3 })
  expect tally.ranked() == [("b", 5), ("été", 2)] and tally.slack == 3
  tally.add(["été", "c"])
  expect tally.ranked() == [("b", 5), ("été", 3), ("c", 1)] and tally.slack == 3
}

test "a tally that an earlier release emptied loses nothing more of up to 100 values" {
  var tally = Tally.upgrade(TallyV1 { slack: 100 })
  for i in 0..300 { tally.add(["web-{i % 100}"]) }
  expect tally.ranked().map(((_, count)) => count) == List.filled(100, 3) and tally.slack == 100
}

// Values that are drawn from about as many as fit, or from far more or fewer. Those that come in
// turn are all tied.
fn random_values(edit rng: random.Rng) -> List<Text> {
  kinds = rng.choice([1, 21, 67, 99, 100, 101, 102, 250, 1_000_000]) else panic("there are some")
  size = rng.choice([0, 1, 7, 100, 101, 202, 303, rng.below(400)]) else panic("there are some")
  (manner, first) = (rng.below(3), rng.below(kinds))
  List.filled_by(size, i => match manner {
    0 => "{(first + i) % kinds}"
    1 => "{rng.below(kinds)}"
    else => "{rng.below(1 + rng.below(kinds))}"
  })
}

test "what's shown is fair after any adds and merges" (seed: u64) {
  var rng = random.new(seed)
  var tallies = List.filled(3, Tally {}), truths = List.filled(3, Map<Text, Int>())
  for _ in 0..20 {
    (at, other) = (rng.below(3), rng.below(3))
    if at != other and rng.below(3) == 0 {
      tallies[at].merge(replace(edit tallies[other], Tally {}))
      for value, count in replace(edit truths[other], Map()) {
        truths[at].get_or_insert(value, 0) += count
      }
    } else {
      values = random_values(edit rng)
      tallies[at].add(values.map(value => value[..]))
      for value in values { truths[at].increment(value) }
    }

    expect_fair(tallies[at].ranked(), tallies[at].slack, truths[at])
  }
}
