// Takes the server through random steps, and checks all that it then says against model.tests.
import json { Json }
import random
import time
import server/scenarios { Reply, kill, start }
import ./model {
  LineView, Message, Minutes, Model, Report, Shipped, TemplateView, ValueQuery, ValueReport,
  date_of, expect_fair, nanos_in_minute, timestamp,
}
import ./scenes {
  Window, compare_between, compare_values_between, engineer, maintainer, shipper, with_server,
}

with scenarios

const vocabulary: List<Text> = [
  "go", "go", "go", "go", "stop", "été", "7", "x9", "error", "*", "a:error", "error/b", "7-error",
]

const spacings: List<Text> = [" ", " ", " ", "  ", "=", "\t[", ": ", "> <"]

// These are on both sides of 1970, of an hour and of a day.
const minutes: List<Int> = [-1_441, -1_440, -1, 0, 1, 59, 60, 61, 1_439, 1_440, 2_880, 2_941]

fn pick<T: Copy + Owned>(edit rng: random.Rng, choices: [T]) -> T {
  choices[rng.below(choices.size)]
}

fn random_messages(edit rng: random.Rng) -> List<Message> {
  var messages = List<Message>()
  for _ in 0..=rng.below(10) {
    var message = Message { gaps: [if rng.below(4) == 0 { " <" } else { "" }], words: [] }
    for _ in 0..pick(edit rng, [0, 1, 2, 2, 2, 3, 3, 4]) {
      message.words.push(pick(edit rng, vocabulary))
      message.gaps.push(pick(edit rng, spacings))
    }

    messages.push(message)
  }

  messages
}

// Lines of one kind, with many rare values that may be too many to keep, and maybe a common one.
fn flood(edit rng: random.Rng) -> List<Message> {
  var messages = List<Message>()
  (word, first, has_common) = (pick(edit rng, vocabulary), rng.below(60), rng.below(2) == 0)
  for i in 0..pick(edit rng, [15, 25, 40, 100, 140]) {
    value = if has_common and rng.below(4) == 0 { 7 } else { first + i }
    messages.push(Message { gaps: ["", " ", ""], words: [word, "{value}"] })
  }

  messages
}

fn random_spelling(edit rng: random.Rng, date: Str) -> Text {
  date.replace("-", if rng.below(3) == 0 { "/" } else { "-" })
}

// Lines of one kind, whose dates are those of the days in `minutes`.
fn dated(edit rng: random.Rng) -> List<Message> {
  word = pick(edit rng, vocabulary)
  dates = List.filled_by(3, _ => random_spelling(edit rng, date_of(pick(edit rng, minutes))))
  List.filled_by(1 + rng.below(40), _ => Message {
    gaps: ["", " ", ""],
    words: [word, pick(edit rng, dates)],
  })
}

fn random_period(edit rng: random.Rng) -> Minutes {
  (a, b) = (pick(edit rng, minutes), pick(edit rng, minutes))
  Minutes { from: min(a, b), to: max(a, b) + if a == b { 1 } else { rng.below(2) } }
}

fn get<T: Json + Owned>(path: Str) -> T { json.decode<T>(engineer().get(path).body) }

data SentLine is Json { at: time.Timestamp, text: Text }

fn ship(edit model: Model, edit rng: random.Rng, messages: [Message], at: [Int] = minutes) {
  var times = List<(Int, Int)>()
  for _ in messages {
    times.push((pick(edit rng, at), pick(edit rng, [0, 1, 2, nanos_in_minute - 1])))
  }

  sent = List.filled_by(messages.size, i => SentLine {
    at: timestamp(times[i].0, times[i].1),
    text: messages[i].text(),
  })

  reply = shipper().post("/lines", json.object().put("lines", sent).finish())
  for i, message in messages {
    (id, template) = (reply.int_at("lines.{i}.id"), reply.int_at("lines.{i}.template"))
    expect id == model.shipped.size + 1
    expect model.now_called.get_or_insert(template, template) == template
    if model.shipped.first_where(line => line.message.words == message.words) is some(earlier) {
      expect model.now_called[earlier.template] == template
    }

    model.shipped.push(Shipped { id, message, minute: times[i].0, nanos: times[i].1, template })
  }
}

fn expect_view(reply: Reply, model: Model, id: Int) {
  expect json.decode<TemplateView>(reply.body) == model.template_view(model.now_called[id])
}

fn pin(edit model: Model, id: Int) {
  current = model.now_called[id]
  model.pinned[current] = model.shape(current)
  expect_view(maintainer().put("/templates/{id}/pin", ""), model, id)
}

fn unpin(edit model: Model, id: Int) {
  _ = model.pinned.swap_remove(model.now_called[id])
  expect_view(maintainer().delete("/templates/{id}/pin"), model, id)
}

fn merge(edit model: Model, id: Int, into: Int, and_covered: Bool) {
  body = json.object().put("into", into).put("and_covered", and_covered).finish()
  reply = maintainer().post("/templates/{id}/merge", body)
  target = model.now_called[into]
  if model.merge(id, target) is some(refusal) {
    expect reply.status() == 409 and reply.text_at("error") == refusal
    return
  }

  if and_covered {
    for covered in model.covered_by(target) { expect model.merge(covered, target) is none }
  }

  expect reply.int_at("covered_left") == model.covered_by(target).size
  expect_view(reply, model, into)
}

// Templates are named by any id that they've ever had.
fn take_step(edit model: Model, edit rng: random.Rng) {
  ids = model.now_called.keys()
  id = pick(edit rng, ids)
  length = model.shape(model.now_called[id]).size()
  alike = ids.filter(other => model.shape(model.now_called[other]).size() == length)
  match rng.below(18) {
    0 | 1 => pin(edit model, id)
    2 => unpin(edit model, id)
    3 => unpin(edit model, rng.choice(model.pinned.keys()) else id)
    4 => merge(edit model, id, pick(edit rng, ids), and_covered: false)
    5..=9 => merge(edit model, id, pick(edit rng, alike), and_covered: rng.below(2) == 0)
    10 | 11 => ship(edit model, edit rng, flood(edit rng))
    12 => {
      kill()
      start([])
    }
    13 | 14 => ship(edit model, edit rng, dated(edit rng))
    else => ship(edit model, edit rng, random_messages(edit rng))
  }
}

data Templates is Json { templates: List<TemplateView> }
data Lines is Json { lines: List<LineView>, next: Int? }

fn check_lines(model: Model, edit rng: random.Rng, id: Int) {
  expected = model.line_views(model.now_called[id])
  limit = 1 + rng.below(expected.size.clamp(1, 200))
  var page = get<Lines>("/templates/{id}/lines?limit={limit}"), listed = copy page.lines
  while page.next is some(cursor) {
    page = get<Lines>("/templates/{id}/lines?limit=25&cursor={cursor}")
    listed.extend(page.lines)
  }

  expect listed == expected
  line = pick(edit rng, expected)
  expect get<LineView>("/lines/{line.id}") == line
}

data Value is Json { value: Text, count: Int }
data Blank is Json { common: List<Value>, undercount: Int }
data Blanks is Json { blanks: List<Blank> }

fn check_values(model: Model, id: Int) {
  current = model.now_called[id]
  (own, places) = (model.lines_of(current), model.blanks(current))
  blanks = get<Blanks>("/templates/{id}/values").blanks
  expect blanks.size == places.size
  for i, blank in blanks {
    var truth = Map<Text, Int>()
    for line in own { truth.increment(line.message.words[places[i]]) }
    expect_fair(blank.common.map(it => (copy it.value, it.count)), blank.undercount, truth)
  }
}

data Bucket is Json { at: time.Timestamp, count: Int }
data Series is Json { counts: List<Bucket> }

fn check_series(model: Model, edit rng: random.Rng, id: Int) {
  current = model.now_called[id]
  for (step, length) in [("minute", 1), ("hour", 60), ("day", 1_440)] {
    first = pick(edit rng, model.lines_of(current)).minute.floor_div(length) - rng.below(3)
    starts = List.filled_by(1 + rng.below(4), i => (first + i) * length)
    (from, to) = (timestamp(starts[0]), timestamp(starts[0] + starts.size * length))
    series = get<Series>("/templates/{id}/counts?from={from}&to={to}&step={step}")
    expect series.counts == starts.map(minute => Bucket {
      at: timestamp(minute),
      count: model.count(current, Minutes { from: minute, to: minute + length }),
    })
  }
}

fn window(period: Minutes) -> Window {
  (timestamp(period.from).text(), timestamp(period.to).text())
}

fn compare(before: Minutes, after: Minutes, options: Str) -> Report {
  json.decode<Report>(compare_between(window(before), window(after), "&{options}").body)
}

fn compare_values(before: Minutes, after: Minutes, options: Str) -> ValueReport {
  json.decode<ValueReport>(compare_values_between(window(before), window(after), "&{options}").body)
}

fn factor_of(percent: Int) -> Text { "{percent / 100}.{(percent % 100).zero_pad(2)}" }

fn check_report(model: Model, edit rng: random.Rng) {
  (before, after) = (random_period(edit rng), random_period(edit rng))
  percent = pick(edit rng, [101, 150, 200])
  factor = factor_of(percent)
  (min_count, limit) = (pick(edit rng, [1, 1, 2, 5]), pick(edit rng, [1, 3, 200]))
  expect compare(before, after, "factor={factor}&min_count={min_count}&limit={limit}")
    == model.report(before, after, percent, min_count, limit)
}

fn check_value_report(model: Model, edit rng: random.Rng) {
  (before, after) = (random_period(edit rng), random_period(edit rng))
  query = ValueQuery {
    percent: pick(edit rng, [101, 150, 200]),
    min_count: pick(edit rng, [1, 1, 2, 5]),
    min_percent: pick(edit rng, [1, 1, 10, 50, 100]),
    template: if rng.below(4) == 0 { pick(edit rng, model.now_called.keys()) } else { none },
    limit: pick(edit rng, [1, 3, 200]),
  }

  var options = "factor={factor_of(query.percent)}&limit={query.limit}"
  options += "&min_count={query.min_count}&min_percent={query.min_percent}"
  if query.template is some(id) { options += "&template={id}" }
  expect compare_values(before, after, options) == model.value_report(before, after, query)
}

fn check_template(model: Model, edit rng: random.Rng, id: Int) {
  expect_view(engineer().get("/templates/{id}"), model, id)
  check_lines(model, edit rng, id)
  check_values(model, id)
  check_series(model, edit rng, id)
}

test "lines, counts, values, ids, pins and reports survive any mix of steps" (seed: u64) {
  set_time_limit(5m)
  with_server(() => {
    var rng = random.new(seed), model = Model {}
    ship(edit model, edit rng, random_messages(edit rng))
    for _ in 0..15 {
      take_step(edit model, edit rng)
      for id, shape in model.pinned { expect model.shape(id) == shape }
      expect get<Templates>("/templates?limit=200").templates
        == model.current_ids().map(id => model.template_view(id))
      check_report(model, edit rng)
      for _ in 0..3 { check_value_report(model, edit rng) }
      check_template(model, edit rng, pick(edit rng, model.now_called.keys()))
    }

    for id in model.now_called.keys() { check_template(model, edit rng, id) }
  })
}

test "doubling everything flags nothing, whatever happens in between" (seed: u64) {
  set_time_limit(5m)
  with_server(() => {
    var rng = random.new(seed), model = Model {}
    usual = random_messages(edit rng) + random_messages(edit rng) + random_messages(edit rng)
    for minute in [5_000, 6_000, 6_001] {
      ship(edit model, edit rng, usual, at: [minute])
      for _ in 0..4 { take_step(edit model, edit rng) }
    }

    (before, after) = (Minutes { from: 5_000, to: 6_000 }, Minutes { from: 6_000, to: 7_000 })
    report = compare(before, after, "factor=1.01")
    expect report.lines_before == usual.size and report.lines_after == 2 * usual.size
    for it in [report, compare(after, before, "factor=1.01")] {
      expect it.appeared.total + it.vanished.total + it.surged.total + it.fell.total == 0
    }
  })
}

// The other traffic has another length, so that no merge can mix it in. The periods are on two of
// the days that `dated` names, and have none of `minutes`.
test "a multiple of a template's lines flags none of its values, whatever other traffic does" (
  seed: u64,
) {
  set_time_limit(5m)
  with_server(() => {
    var rng = random.new(seed), model = Model {}
    messages =
      flood(edit rng) + dated(edit rng) + random_messages(edit rng) + random_messages(edit rng)
    usual = messages.filter(message => message.words.size == 2)
    for minute in [100, 2_000] {
      for _ in 0..=rng.below(3) { ship(edit model, edit rng, usual, at: [minute]) }
      others = random_messages(edit rng).filter(message => message.words.size != 2)
      if not others.is_empty() { ship(edit model, edit rng, others, at: [minute]) }
      for _ in 0..4 { take_step(edit model, edit rng) }
    }

    (before, after) = (Minutes { from: 100, to: 1_100 }, Minutes { from: 2_000, to: 2_800 })
    for id in model.current_ids().filter(id => model.shape(id).size() == 2) {
      report = compare_values(before, after, "factor=1.01&min_count=1&template={id}")
      expect report.appeared.total + report.vanished.total + report.surged.total == 0
    }
  })
}

test "a blank that only holds its own line's date gives no row, whichever periods are compared" (
  seed: u64,
) {
  set_time_limit(5m)
  with_server(() => {
    var rng = random.new(seed), model = Model {}
    for minute in minutes {
      date = random_spelling(edit rng, date_of(minute))
      message = Message { gaps: ["", " ", ""], words: ["go", date] }
      ship(edit model, edit rng, List.filled(1 + rng.below(5), message), at: [minute])
    }

    for _ in 0..10 {
      report =
        compare_values(random_period(edit rng), random_period(edit rng), "factor=1.01&min_count=1")
      expect report.appeared.total + report.vanished.total + report.surged.total == 0
    }
  })
}
