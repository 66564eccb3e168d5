// Helpers for the tests that run the real server on a simulated network, disk and clock.
import json { Json }
import server/scenarios { Reply, TestClient, as_user }
import ./main

pub const token_settings: List<Str> = [
  "SHIPPER_TOKENS=shipper:shipper-token-for-tests,relay:relay-token-for-tests",
  "ENGINEER_TOKENS=engineer:engineer-token-for-tests",
  "MAINTAINER_TOKENS=maintainer:maintainer-token-for-tests",
]

pub fn with_server(scene: fn()) { scenarios.run(main.main, settings: token_settings, scene) }

fn client(name: Str) -> TestClient {
  as_user(name).with_header("authorization", "Bearer {name}-token-for-tests")
}

pub fn shipper() -> TestClient { client("shipper") }
pub fn other_shipper() -> TestClient { client("relay") }
pub fn engineer() -> TestClient { client("engineer") }
pub fn maintainer() -> TestClient { client("maintainer") }

data SentLine is Json { at: Text, text: Text }

pub const noon = "2027-03-01T12:00:00Z"

pub fn batch(texts: [Str], at: Str = noon) -> Text {
  json.object().put("lines", texts.map(text => SentLine { at, text })).finish()
}

pub fn ship(texts: [Str], at: Str = noon) -> Reply {
  reply = shipper().post("/lines", batch(texts, at))
  expect reply.status() == 201
  reply
}

// Ships one batch, and returns each line's template.
pub fn templates_for(texts: [Str]) -> List<Int> {
  reply = ship(texts)
  List.filled_by(texts.size, i => reply.int_at("lines.{i}.template"))
}

// Ships any number of lines, in full batches.
pub fn ship_all(texts: [Str], at: Str = noon) {
  for some_texts in texts.chunks(1_000) { _ = ship(some_texts, at) }
}

// A period's start and its end.
pub type Window = (Text, Text)

pub const hour_to_noon: Window = ("2027-03-01T11:00:00Z", noon)
pub const hour_from_noon: Window = (noon, "2027-03-01T13:00:00Z")

// The query that both reports need.
pub fn both_periods(before: Window = hour_to_noon, after: Window = hour_from_noon) -> Text {
  "before_from={before.0}&before_to={before.1}&after_from={after.0}&after_to={after.1}"
}

// Each of the `options` starts with "&".
pub fn compare_between(before: Window, after: Window, options: Str = "") -> Reply {
  engineer().get("/compare?{both_periods(before, after)}{options}")
}

pub fn compare_values_between(before: Window, after: Window, options: Str = "") -> Reply {
  engineer().get("/compare/values?{both_periods(before, after)}{options}")
}

pub fn compare_at_noon(options: Str = "") -> Reply {
  compare_between(hour_to_noon, hour_from_noon, options)
}

pub fn compare_values_at_noon(options: Str = "") -> Reply {
  compare_values_between(hour_to_noon, hour_from_noon, options)
}

// Every row in all four lists of a reply from `/compare`, none of which may be cut.
pub fn listed(report: Reply) -> List<Text> {
  var rows = List<Text>()
  for list in ["appeared", "vanished", "surged", "fell"] {
    size = report.int_at("{list}.templates.size")
    expect report.int_at("{list}.total") == size
    for i in 0..size {
      row = "{list}.templates.{i}"
      (before, after) = (report.int_at("{row}.before"), report.int_at("{row}.after"))
      rows.push("{list} {report.int_at("{row}.template")}: {before} to {after}")
    }
  }

  rows
}

pub fn merge_templates(source: Int, target: Int) -> Reply {
  maintainer().post("/templates/{source}/merge", json.object().put("into", target).finish())
}
