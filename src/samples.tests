import ./fixtures { add_line }
import ./merging

// Each line comes in a batch of its own, and is stamped that many seconds after 1970.
fn state_with(sent: [(Int, Str)]) -> State {
  var state = State {}
  for (second, text) in sent { add_line(edit state, text, second) }
  state
}

const second_minute = Period { from: 1, to: 2 }

test "a word that was fixed when its line arrived is a value once the template has widened" {
  state = state_with([(60, "job 1 ran on alpha for 5s"), (61, "job 2 ran on beta for 6s")])
  sample = read(state, 1, second_minute)
  expect sample.values_in(0) == ["1", "2"]
  expect sample.values_in(1) == ["alpha", "beta"]
  expect sample.values_in(2) == ["5s", "6s"]
}

test "merged templates' lines are in order of timestamp and then of id, and only from the period" {
  var state = state_with([
    (59, "up 1"),
    (119, "up 2"),
    (70, "down 3"),
    (70, "up 4"),
    (60, "down 5"),
    (120, "down 6"),
    (70, "other 7"),
  ])

  merging.merge(edit state, 2, 1)
  sample = read(state, 1, second_minute)
  expect sample.values_in(0) == ["down", "down", "up", "up"]
  expect sample.values_in(1) == ["5", "3", "4", "2"]
  expect List.filled_by(4, i => sample.line_id(i)) == [5, 3, 4, 2]
}
