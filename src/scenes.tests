// Helpers for the tests that run the real server on a simulated network, disk and clock.
import json { Json }
import server/scenarios { Reply, TestClient, as_user }
import ./main

pub const token_settings: List<Str> = [
  "SHIPPER_TOKENS=shipper:shipper-token-for-tests",
  "ENGINEER_TOKENS=engineer:engineer-token-for-tests",
  "MAINTAINER_TOKENS=maintainer:maintainer-token-for-tests",
]

pub fn with_server(scene: fn()) { scenarios.run(main.main, settings: token_settings, scene) }

fn client(name: Str) -> TestClient {
  as_user(name).with_header("authorization", "Bearer {name}-token-for-tests")
}

pub fn shipper() -> TestClient { client("shipper") }
pub fn engineer() -> TestClient { client("engineer") }
pub fn maintainer() -> TestClient { client("maintainer") }

data SentLine is Json { at: Text, text: Text }

pub const noon = "2027-03-01T12:00:00Z"

pub fn batch(texts: [Str], at: Str = noon) -> Text {
  json.object().put("lines", texts.map(text => SentLine { at, text })).finish()
}

pub fn ship(texts: [Str], at: Str = noon) -> Reply {
  reply = shipper().post("/lines", batch(texts, at))
  expect reply.status() == 201
  reply
}

// Compares the hour before noon with the hour after.
pub fn compare_at_noon(options: Str = "") -> Reply { get_at_noon("/compare", options) }

pub fn compare_values_at_noon(options: Str = "") -> Reply {
  get_at_noon("/compare/values", options)
}

fn get_at_noon(path: Str, options: Str) -> Reply {
  before = "before_from=2027-03-01T11:00:00Z&before_to={noon}"
  engineer().get("{path}?{before}&after_from={noon}&after_to=2027-03-01T13:00:00Z{options}")
}

pub fn merge_templates(source: Int, target: Int) -> Reply {
  maintainer().post("/templates/{source}/merge", json.object().put("into", target).finish())
}
