// Tests of the whole server: who may call it, callers at the same time, and crashes.
import tasks
import server/access_test { Customer }
import server/request_search
import server/scenarios { Reply, TestClient, anonymous }
import ./scenes {
  batch, both_periods, compare_at_noon, compare_values_at_noon, engineer, maintainer,
  merge_templates, ship, shipper, token_settings, with_server,
}

with scenarios

const hour = "from=2027-03-01T12:00:00Z&to=2027-03-01T13:00:00Z"

// The status that a stranger, a shipper, an engineer and a maintainer each get.
fn statuses(method: Str, path: Str, body: Str = "") -> List<Int> {
  [anonymous(), shipper(), engineer(), maintainer()].map(
    client => Int(client.call(method, path, body).status())
  )
}

test "each role can do just its own job" {
  with_server(() => {
    expect statuses("POST", "/lines", batch(["link up", "link down"])) == [401, 201, 403, 403]
    reads: List<Text> = [
      "/lines/1",
      "/templates",
      "/templates/1",
      "/templates/1/values",
      "/templates/1/lines",
      "/templates/1/counts?{hour}",
      "/compare?{both_periods()}",
      "/compare/values?{both_periods()}",
    ]

    for path in reads { expect statuses("GET", path) == [401, 403, 200, 200] }
    expect statuses("PUT", "/templates/1/pin") == [401, 403, 403, 200]
    expect statuses("DELETE", "/templates/1/pin") == [401, 403, 403, 200]
    expect statuses("POST", "/templates/1/merge", `{"into":2}`) == [401, 403, 403, 200]
    expect anonymous()
        .with_header("authorization", "Bearer [REDACTED]")
        .get("/templates")
        .status()
      == 401
  })
}

test "the server won't start if a token has two roles, or a role has none" {
  setting = each(
    "SHIPPER_TOKENS=web:engineer-token-for-tests",
    "SHIPPER_TOKENS=web:maintainer-token-for-tests",
    "ENGINEER_TOKENS=ann:maintainer-token-for-tests",
    "SHIPPER_TOKENS=",
    "ENGINEER_TOKENS=",
    "MAINTAINER_TOKENS=",
  )

  scenarios.run(main, autostart: false, settings: token_settings + [setting], () => {
    ended = scenarios.run_command("")
    expect ended.exit_code == 2 and ended.stderr.contains(setting.cut('=').0)
  })
}

test "a pin that races with a batch holds the pattern that the maintainer was shown" {
  with_server(() => {
    _ = ship(["user ann logged in"])
    (pinned, _, _) = simulate(
      only: [],
      () => tasks.all(
        () => maintainer().put("/templates/1/pin", ""),
        () => ship(["user bo logged in"]),
        () => ship(["user cy logged in"]),
      ),
    )

    expect engineer().get("/templates/1").text_at("text") == pinned.text_at("text")
    expect compare_at_noon().int_at("lines_after") == 3
  })
}

test "opposite merges that race with a batch leave one template with every line" {
  with_server(() => {
    _ = ship(["link up", "link down"])
    _ = simulate(
      only: [],
      () => tasks.all(
        () => merge_templates(1, 2),
        () => merge_templates(2, 1),
        () => ship(["link up", "link down"]),
      ),
    )

    expect engineer().get("/templates").int_at("templates.size") == 1
    for id in [1, 2] {
      expect engineer().get("/templates/{id}").int_at("count") == 4
    }
  })
}

test "of two merges that race for one template, the loser removes nothing" {
  with_server(() => {
    _ = ship(["link up", "link down", "link slow"])
    (first, second) =
      simulate(only: [], () => tasks.all(() => merge_templates(2, 1), () => merge_templates(2, 3)))

    expect [first.status(), second.status()].sorted() == [200, 409]
    for id in [1, 3] { expect engineer().get("/templates/{id}").int_at("id") == id }
  })
}

test "a comparison that races with a batch and a merge sees each of them whole or not at all" {
  with_server(() => {
    _ = ship(["link 1 up", "port 1 down"], at: "2027-03-01T11:30:00Z")
    _ = ship(["link 2 up", "port 2 down", "port 2 down"])
    (report, _, _) = simulate(
      only: [],
      () => tasks.all(
        () => compare_values_at_noon("&min_count=1&template=1"),
        () => ship(["link 2 up", "link 2 up", "link 2 up", "port 2 down"]),
        () => merge_templates(2, 1),
      ),
    )

    counts = ["blank", "template_before", "after", "template_after"].map(
      field => report.int_at("appeared.values.0.{field}")
    )

    // These are after neither, just the batch, just the merge, and both.
    expect counts is [0, 1, 1, 1] | [0, 1, 4, 4] | [1, 2, 3, 3] | [1, 2, 7, 7]
  })
}

fn ship_with_key(name: Str) -> Reply {
  shipper()
    .with_header("idempotency-key", name)
    .post("/lines", batch(["user {name} logged in", "bye 1"]))
}

// This runs many times, with a crash, a power loss or a disk fault at each write and sync in turn.
test "whatever fails, an acknowledged batch is kept, and a retry isn't counted twice" {
  set_time_limit(5m)
  with_server(() => {
    names = ["ann", "bo"]
    replies = simulate(() => tasks.map_index(2, i => ship_with_key(names[i])))
    for i, reply in replies {
      if reply.end is not :status(201) { continue }
      expect engineer().get("/lines/{reply.int_at("lines.0.id")}").text_at("text")
        == "user {names[i]} logged in"
    }

    for name in names { expect ship_with_key(name).status() == 201 }
    expect compare_at_noon().int_at("lines_after") == 4
    for id in [1, 2] {
      expect engineer().get("/templates/{id}").int_at("count") == 2
    }
  })
}

test "whatever fails, a merge is made whole or not at all" {
  set_time_limit(5m)
  with_server(() => {
    _ = ship(["link up", "link down", "link down"])
    reply = simulate(() => merge_templates(1, 2))
    first = engineer().get("/templates/1")
    is_merged = first.int_at("id") == 2
    expect is_merged or reply.end is not :status(200)
    expect first.int_at("count") == if is_merged { 3 } else { 1 }
    expect engineer().get("/lines/1").text_at("text") == "link up"
  })
}

fn set_up_team(_name: Str) -> Customer {
  _ = ship(["link up", "link down", "user ann logged in", "user bo logged in", "disk failed"])
  _ = maintainer().put("/templates/3/pin", "")
  _ = merge_templates(1, 2)
  _ = engineer().get("/compare?{both_periods()}")
  _ = engineer().get("/compare/values?{both_periods()}&min_count=1&template=1")
  _ = engineer().get("/templates/1/counts?{hour}")
  Customer { people: [maintainer(), engineer(), shipper()] }
}

test "no sequence of requests breaks a rule or gets a 500" (seed: request_search.Seed) {
  set_time_limit(5m)
  request_search.run(with_server, seed, set_up_team)
}
