// Starts the built server and ships lines to it, for the scripts here and in slow/.
import exec
import json { Json }
import random
import settings
import web

pub data NewLine is Json { at: Text, text: Text }
data Batch is Json { lines: List<NewLine> }
pub data Receipt is Json { id: Int, template: Int }
data Receipts is Json { lines: List<Receipt> }
data Page is Json { lines: List<Receipt>, next: Int? }
data Merged is Json { text: Text, covered_left: Int }

pub const shipper_token: Literal = "shipper-token-for-the-script"
pub const engineer_token: Literal = "engineer-token-for-the-script"
pub const maintainer_token: Literal = "maintainer-token-for-the-script"

// Starts the server, and waits until it says that it's ready.
pub fn start(more_settings: [exec.EnvVar] = []) -> exec.Child {
  program = settings.program("PROGRAM") else panic("PROGRAM isn't set")
  options = exec.Start {
    output: :pipe,
    error: :inherit,
    overrides: exec.any_environment(),
    settings: [
      exec.EnvVar { name: "SHIPPER_TOKENS", value: "shipper:{shipper_token}" },
      exec.EnvVar { name: "ENGINEER_TOKENS", value: "engineer:{engineer_token}" },
      exec.EnvVar { name: "MAINTAINER_TOKENS", value: "maintainer:{maintainer_token}" },
    ] + more_settings,
  }

  :started(server) = exec.start(program, options) else panic("the server didn't start")
  if Exec.stream(server, :output)?.next() is none { panic("the server didn't start") }
  server
}

// Starts the server on the data in this folder, which it makes if need be.
pub fn start_in(folder: Setting) -> exec.Child {
  start([exec.EnvVar { name: "DATA", value: folder }])
}

pub fn stop(server: exec.Child) {
  if exec.stop(server, :term, 10s) is not :exited(0) { panic("the server didn't stop cleanly") }
}

pub fn client(token: Str) -> web.Client {
  url = settings.url("URL") else panic("URL isn't set")
  web.Client { site: web.site(url), auth: web.bearer_from_secret(token, url) }
}

// Returns the id and the text of the batch's last line.
pub fn ship(shipper: web.Client, hour: Int, texts: [Text]) -> (Int, Text) {
  receipts = send(shipper, texts.map(text => NewLine { at: "2027-03-01T{hour}:30:00Z", text }))
  (receipts[texts.size - 1].id, texts[texts.size - 1])
}

pub fn send(shipper: web.Client, lines: List<NewLine>) -> List<Receipt> {
  shipper.post_json<Receipts>("/lines", json.encode(Batch { lines })).lines
}

// Ships these in full batches, and gives up once that has taken too long. Returns each line's
// template.
pub fn ship_within(limit: Duration, texts: [Text]) -> List<Int> {
  (shipper, began) = (client(shipper_token), Clock.monotonic())
  var templates = List<Int>()
  for batch in texts.chunks(1_000) {
    lines = batch.map(text => NewLine { at: "2027-03-01T12:30:00Z", text })
    templates.append(send(shipper, lines).map(receipt => receipt.template))
    if Clock.monotonic() - began > limit {
      panic("{templates.size} of {texts.size} lines took over {limit}")
    }
  }

  Console.print("{texts.size} lines took {Clock.monotonic() - began}: {texts[0].first_bytes(60)}")
  templates
}

// Merges one template into another, along with all that the result covers. Returns its text.
pub fn merge_all(source: Int, target: Int) -> Text {
  body = json.object().put("into", target).put("and_covered", true).finish()
  loop {
    merged = client(maintainer_token).post_json<Merged>("/templates/{source}/merge", body)
    if merged.covered_left == 0 { return merged.text }
  }
}

// The time that's this many minutes after 10:00.
pub fn at_minute(minute: Int) -> Text {
  "2027-03-01T{10 + minute / 60}:{(minute % 60).zero_pad(2)}:00Z"
}

// Reads full pages of a template's lines, and gives up once that has taken too long. Returns their
// ids.
pub fn list_within(limit: Duration, template: Int, from: Str, pages: Int) -> List<Int> {
  (engineer, began) = (client(engineer_token), Clock.monotonic())
  var ids = List<Int>(), cursor = ""
  for done in 1..=pages {
    page =
      engineer.get_json<Page>("/templates/{template}/lines?limit=200&from={from}&cursor={cursor}")
    ids.append(page.lines.map(line => line.id))
    cursor = "{page.next else panic("the lines ended early")}"
    if Clock.monotonic() - began > limit { panic("{done} of {pages} pages took over {limit}") }
  }

  Console.print("{pages} pages took {Clock.monotonic() - began}.")
  ids
}

pub fn random_letters(edit rng: random.Rng, count: Int) -> Text {
  var text = ""
  for _ in 0..count { text.push(u8('a' + rng.below(26))) }
  text
}

pub fn random_words(edit rng: random.Rng, count: Int) -> Text {
  var text = ""
  for _ in 0..count {
    text.add(random_letters(edit rng, 6))
    text.push(' ')
  }

  text
}
