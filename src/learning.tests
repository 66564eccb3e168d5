import ./words

fn learn_all(edit state: State, lines: [Str]) -> List<TemplateId> {
  var ids = List<TemplateId>()
  for line in lines {
    ids.push(learn(edit state, pattern.narrowest(words.split(line))))
  }

  ids
}

fn texts(state: State) -> List<Text> {
  state.templates.all().values().map(each => each.pattern.text())
}

test "similar lines share a template, and others don't" {
  var state = State {}
  lines = [
    "user ann logged in", "disk 3 is full", "user bo logged in", "disk 4 is full", "user left",
  ]
  expect learn_all(edit state, lines) == [1, 2, 1, 2, 3]
  expect texts(state) == ["user <*> logged in", "disk <#> is full", "user left"]
  expect state.template(1).version == 2 and state.template(2).version == 1
}

test "a template doesn't wear away one word at a time" {
  var state = State {}
  expect learn_all(edit state, ["a b c d", "x b c d", "a x c d"]) == [1, 1, 2]
}

test "a line widens the template that it's most like, or else the oldest" {
  var state = State {}
  expect learn_all(edit state, ["a b c d e f", "a b c x y z", "a b c x y f"]) == [1, 2, 2]
  expect learn_all(edit state, ["p q r s", "p q x y", "p q r y"]) == [3, 4, 3]
}

test "a failure gets a template of its own" {
  var state = State {}
  lines = ["mail to relay sent", "mail to relay queued", "mail to relay failed"]
  expect learn_all(edit state, lines) == [1, 1, 2]
}
