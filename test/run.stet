// Runs the built server on real sockets and files, with the largest batches and replies that it
// allows.
import exec
import json { Json }
import random
import web
import ./driver { client, engineer_token, hour_and_next, in_hour, random_words, ship, start, stop }

data Line is Json { text: Text }
data Lines is Json { lines: List<Line> }
data Templates is Json { templates: List<Line>, next: Text? }
data Findings is Json { total: Int, templates: List<Line> }
data Value is Json { value: Text }
data Blank is Json { common: List<Value> }
data Blanks is Json { blanks: List<Blank> }

data Report is Json {
  lines_after: Int,
  appeared: Findings,
  vanished: Findings,
  surged: Findings,
  fell: Findings,
}

data Change is Json { text: Text, value: Text }
data Changes is Json { total: Int, values: List<Change> }
data ValueReport is Json { appeared: Changes, vanished: Changes, surged: Changes }

// The longest line, made of a byte that takes six in JSON. A crash can leave these in a log file.
fn padded(start: Str) -> Text { "{start}{"\u{0}".repeat(65_536 - start.size)}" }

fn get_large<T: Json + Owned>(engineer: web.Client, path: Url) -> T {
  json.decode<T>(engineer.request(path, web.Request { max_body: 1 << 30 }).body)
}

fn check_longest(rows: [Line], count: Int) {
  if rows.count(row => row.text.size == 65_536) != count { panic("a list was cut") }
}

// Each list that a route can send, with the most rows and the longest text. It needs an empty
// store.
fn check_largest_replies(engineer: web.Client, edit rng: random.Rng) {
  for _ in 0..100 { _ = ship(in_hour(13, [padded("1"), padded("2")])) }
  check_longest(get_large<Lines>(engineer, "/templates/1/lines?limit=200").lines, 200)

  for i in 100..200 {
    _ = ship(in_hour(13, ["{padded("{i}").first_bytes(201)} ".repeat(128)]))
  }

  blanks = get_large<Blanks>(engineer, "/templates/2/values").blanks
  if blanks.count(blank => blank.common.size == 100) != 128 { panic("common values were lost") }

  for _ in 0..200 {
    texts = List.filled_by(4, _ => padded(random_words(edit rng, 1).trim()))
    (vanishing, surging, appearing, falling) = (texts[0], texts[1], texts[2], texts[3])
    _ = ship(in_hour(14, [vanishing, surging]))
    _ = ship(in_hour(14, [falling, falling]))
    _ = ship(in_hour(15, [surging, surging]))
    _ = ship(in_hour(15, [appearing, falling]))
  }

  report = get_large<Report>(engineer, "{hour_and_next("/compare", 14)}&factor=1.1&limit=200")

  for list in [report.appeared, report.vanished, report.surged, report.fell] {
    check_longest(list.templates, 200)
  }

  // The store ends a page of these early if it's large.
  var templates = List<Line>(), next: Text? = ""
  while next is some(cursor) {
    page = get_large<Templates>(engineer, "/templates?limit=200&cursor={cursor}")
    templates.extend(page.templates)
    next = page.next
  }

  check_longest(templates, 800)
}

fn longest_values(limit: Int) -> Url {
  "{hour_and_next("/compare/values", 16)}&factor=1.5&min_count=1&limit={limit}"
}

// A template shows the spacing of its first line, so a row's text and its value can both be as long
// as a line. A value needs 1% of its template's lines, so it takes four templates to fill the
// lists.
fn check_largest_value_report(engineer: web.Client) {
  for name in ["a", "b", "c", "d"] {
    _ = ship(in_hour(10, ["{name} 1{"\t".repeat(65_533)}"]))
    for i in 0..50 {
      (vanishing, surging) = (padded("{name} {100 + i}"), padded("{name} {200 + i}"))
      _ = ship(in_hour(16, [vanishing, vanishing]))
      _ = ship(in_hour(16, [surging]))
      _ = ship(in_hour(17, [surging, padded("{name} {300 + i}")]))
    }
  }

  report = get_large<ValueReport>(engineer, longest_values(limit: 200))
  for list in [report.appeared, report.vanished, report.surged] {
    whole = list.values.count(row => row.text.size == 65_538 and row.value.size == 65_534)
    if list.total != 200 or whole != 200 { panic("a list of values was cut") }
  }
}

// With little memory, that report is refused whole, and a shorter one still has its true totals.
fn check_too_large(engineer: web.Client) {
  reply = engineer.send(longest_values(limit: 200), web.Request {})
  if not (reply is :response(refusal) and refusal.status == 507) { panic("it wasn't refused") }
  if get_large<ValueReport>(engineer, longest_values(limit: 1)).surged.total != 200 {
    panic("a total was cut")
  }
}

// Returns the id and the text of the last line, to look for later.
fn ship_sample(hour: Int, texts: [Text]) -> (Int, Text) {
  last = texts.size - 1
  (ship(in_hour(hour, texts))[last].id, texts[last])
}

fn main() {
  engineer = client(engineer_token)
  var server = start(), rng = random.new(1), samples = List<(Int, Text)>()

  check_largest_replies(engineer, edit rng)
  check_largest_value_report(engineer)

  // Ordinary traffic doubles at noon.
  kinds = List.filled_by(100, _ => random_words(edit rng, 8))
  for batch in 0..30 {
    texts =
      List.filled_by(1_000, i => "{kinds[i % 100]} user={random_words(edit rng, 1)} took={i}ms")
    samples.push(ship_sample(if batch < 10 { 11 } else { 12 }, texts))
  }

  // These fill a request: the most lines with the most words, all new, and then the longest lines.
  samples.push(ship_sample(20, List.filled_by(1_000, _ => random_words(edit rng, 140))))
  samples.push(ship_sample(20, List.filled_by(15, _ => random_words(edit rng, 9_362) + "é")))

  _ = exec.stop(server, :kill, 0s)
  server = start()
  for (id, text) in samples {
    if engineer.get_json<Line>("/lines/{id}").text != text { panic("a line came back changed") }
  }

  report = engineer.get_json<Report>(hour_and_next("/compare", 11))

  if report.lines_after != 20_000 { panic("lines were lost or counted twice") }
  if [report.appeared, report.vanished, report.surged, report.fell].any(list => list.total != 0) {
    panic("doubling everything flagged something")
  }

  stop(server)
  server = start([exec.EnvVar { name: "STET_MEMORY", value: "384M" }])
  check_too_large(engineer)
  stop(server)
}
