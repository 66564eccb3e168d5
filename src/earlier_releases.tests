import ./fixtures { learn_all, pattern_of }
import ./state { State, Template }
import ./versions { Version }

// Adds a template as an earlier release left it.
fn save_as_earlier(edit state: State, saved: Pattern) {
  state.last_template_id += 1
  (id, version) = (state.last_template_id, state.versions.size() + 1)
  state.versions.insert(version, Version { template: id, pattern: saved })
  state.templates.insert(id, Template { pattern: saved, version })
}

// `*` stands for a blank.
fn earlier(text: Str, inner_alarms: List<InnerAlarms> = []) -> Pattern {
  split = words.split(text)
  slots = split.words.map(word => if word == "*" { Slot.value } else { :word(word) })
  Pattern { slots, gaps: split.gaps, inner_alarms }
}

test "an earlier release's template keeps the lines whose alarm words it couldn't see" {
  var state = State {}
  save_as_earlier(edit state, earlier("Job state changed to '*"))
  save_as_earlier(edit state, earlier("it can’t"))
  save_as_earlier(edit state, earlier("the relay said *", [(3, ["failed"])]))
  save_as_earlier(edit state, earlier("the relay said *"))
  jobs = [
    "Job state changed to 'done'.",
    "Job state changed to 'failed'.",
    "Job state changed to can’t",
  ]
  expect learn_all(edit state, jobs) == [1, 1, 1]
  expect learn_all(edit state, ["it can’t", "the relay said a:failed", `the relay said a\tfailed`])
    == [2, 3, 4]
  expect learn_all(edit state, ["Job state changed to a:failed"]) == [5]
}

test "an earlier release's template still widens, and its new blank takes no wrapped alarm word" {
  var state = State {}
  save_as_earlier(edit state, earlier("Job * of mine changed to 'done'."))
  expect learn_all(edit state, [
    "Job a of mine changed to 'queued'.",
    "Job a of mine changed to 'failed'.",
  ]) == [1, 2]
  expect learn_all(edit state, ["Job 'failed'. of mine changed to 'done'."]) == [1]
}

test "good news doesn't widen an earlier release's template for bad news" {
  (bad, good) = each(("'failed'.", "'done'."), ("can’t", "can"))
  var state = State {}
  save_as_earlier(edit state, earlier("the mail worker said {bad}"))
  expect learn_all(edit state, ["the mail worker said {good}", "the mail worker said {bad}"])
    == [2, 1]
}

// Moving its lines elsewhere would make a report show a change where there was none.
test "a template from before inner alarms keeps the lines that it covers, and gains no blank" {
  var state = State {}
  saved = Pattern {
    slots: [:value, :word("to"), :word("the"), :word("bank")],
    gaps: ["", " ", " ", " ", ""],
  }

  save_as_earlier(edit state, saved)
  expect learn_all(edit state, ["INFO:sent to the bank", "ERROR:sent to the bank"]) == [1, 1]
  save_as_earlier(edit state, Pattern { ..pattern_of("mail was sent"), inner_alarms: none })

  expect learn_all(edit state, ["mail was sent", "mail was queued"]) == [2, 3]
}
