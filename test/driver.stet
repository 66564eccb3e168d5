// Starts the built server and ships lines to it, for the scripts here and in slow/.
import exec
import json { Json }
import random
import settings
import web

pub data NewLine is Json { at: Text, text: Text }
data Batch is Json { lines: List<NewLine> }
pub data Receipt is Json { id: Int, template: Int }
data Receipts is Json { lines: List<Receipt> }
data Merged is Json { text: Text, covered_left: Int }

pub const shipper_token: Literal = "shipper-token-for-the-script"
pub const engineer_token: Literal = "engineer-token-for-the-script"
pub const maintainer_token: Literal = "maintainer-token-for-the-script"

// Starts the server, and waits until it says that it's ready.
pub fn start(more_settings: [exec.EnvVar] = []) -> exec.Child {
  program = settings.program("PROGRAM") else panic("PROGRAM isn't set")
  options = exec.Start {
    output: :pipe,
    error: :inherit,
    overrides: exec.any_environment(),
    settings: [
      exec.EnvVar { name: "SHIPPER_TOKENS", value: "shipper:{shipper_token}" },
      exec.EnvVar { name: "ENGINEER_TOKENS", value: "engineer:{engineer_token}" },
      exec.EnvVar { name: "MAINTAINER_TOKENS", value: "maintainer:{maintainer_token}" },
    ] + more_settings,
  }

  :started(server) = exec.start(program, options) else panic("the server didn't start")
  if Exec.stream(server, :output)?.next() is none { panic("the server didn't start") }
  server
}

// Starts the server on the data in this folder, which it makes if need be.
pub fn start_in(folder: Setting) -> exec.Child {
  start([exec.EnvVar { name: "DATA", value: folder }])
}

pub fn stop(server: exec.Child) {
  if exec.stop(server, :term, 10s) is not :exited(0) { panic("the server didn't stop cleanly") }
}

pub fn client(token: Str) -> web.Client {
  url = settings.url("URL") else panic("URL isn't set")
  web.Client { site: web.site(url), auth: web.bearer_from_secret(token, url) }
}

// The texts as lines from half past that hour.
pub fn in_hour(hour: Int, texts: [Text]) -> List<NewLine> {
  texts.map(text => NewLine { at: "2027-03-01T{hour}:30:00Z", text })
}

// Ships any number of lines, in full batches. With a limit, it gives up once it has taken longer
// than that, and otherwise prints how long it took.
pub fn ship(lines: [NewLine], within: Duration? = none) -> List<Receipt> {
  (shipper, began) = (client(shipper_token), Clock.monotonic())
  var receipts = List<Receipt>()
  for batch in lines.chunks(1_000) {
    body = json.encode(Batch { lines: copy batch })
    receipts.append(shipper.post_json<Receipts>("/lines", body).lines)
    if within is some(limit) and Clock.monotonic() - began > limit {
      panic("{receipts.size} of {lines.size} lines took over {limit}")
    }
  }

  if within is not none {
    took = Clock.monotonic() - began
    Console.print("{lines.size} lines took {took}: {lines[0].text.first_bytes(60)}")
  }

  receipts
}

// The address of a report that compares this hour with the next.
pub fn hour_and_next(route: Url, hour: Int) -> Url {
  (from, middle, to) = (start_of(hour), start_of(hour + 1), start_of(hour + 2))
  "{route}?before_from={from}&before_to={middle}&after_from={middle}&after_to={to}"
}

fn start_of(hour: Int) -> Text { "2027-03-01T{hour}:00:00Z" }

// Merges one template into another, along with all that the result covers. Returns its text.
pub fn merge_all(source: Int, target: Int) -> Text {
  body = json.object().put("into", target).put("and_covered", true).finish()
  loop {
    merged = client(maintainer_token).post_json<Merged>("/templates/{source}/merge", body)
    if merged.covered_left == 0 { return merged.text }
  }
}

pub fn random_letters(edit rng: random.Rng, count: Int) -> Text {
  var text = ""
  for _ in 0..count { text.push(u8('a' + rng.below(26))) }
  text
}

pub fn random_words(edit rng: random.Rng, count: Int) -> Text {
  var text = ""
  for _ in 0..count {
    text.add(random_letters(edit rng, 6))
    text.push(' ')
  }

  text
}
