// Starts the built server and ships lines to it, for the scripts here and in slow/.
import exec
import json { Json }
import random
import settings
import web

data NewLine is Json { at: Text, text: Text }
data Batch is Json { lines: List<NewLine> }
data Receipt is Json { id: Int }
data Receipts is Json { lines: List<Receipt> }

pub const shipper_token: Literal = "shipper-token-for-the-script"
pub const engineer_token: Literal = "engineer-token-for-the-script"

// Starts the server, and waits until it says that it's ready.
pub fn start(more_settings: [exec.EnvVar] = []) -> exec.Child {
  program = settings.program("PROGRAM") else panic("PROGRAM isn't set")
  options = exec.Start {
    output: :pipe,
    error: :inherit,
    overrides: exec.any_environment(),
    settings: [
      exec.EnvVar { name: "SHIPPER_TOKENS", value: "shipper:{shipper_token}" },
      exec.EnvVar { name: "ENGINEER_TOKENS", value: "engineer:{engineer_token}" },
      exec.EnvVar {
        name: "MAINTAINER_TOKENS",
        value: "maintainer:maintainer-token-for-the-script",
      },
    ] + more_settings,
  }

  :started(server) = exec.start(program, options) else panic("the server didn't start")
  if Exec.stream(server, :output)?.next() is none { panic("the server didn't start") }
  server
}

pub fn stop(server: exec.Child) {
  if exec.stop(server, :term, 10s) is not :exited(0) { panic("the server didn't stop cleanly") }
}

pub fn client(token: Str) -> web.Client {
  url = settings.url("URL") else panic("URL isn't set")
  web.Client { site: web.site(url), auth: web.bearer_from_secret(token, url) }
}

// Returns the id and the text of the batch's last line.
pub fn ship(shipper: web.Client, hour: Int, texts: [Text]) -> (Int, Text) {
  batch = Batch { lines: texts.map(text => NewLine { at: "2027-03-01T{hour}:30:00Z", text }) }
  receipts = shipper.post_json<Receipts>("/lines", json.encode(batch))
  (receipts.lines[texts.size - 1].id, texts[texts.size - 1])
}

pub fn random_words(edit rng: random.Rng, count: Int) -> Text {
  var text = ""
  for _ in 0..count {
    for _ in 0..6 { text.push(u8('a' + rng.below(26))) }
    text.push(' ')
  }

  text
}
