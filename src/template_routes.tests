import server/scenarios { power_loss, start }
import ./scenes { engineer, maintainer, ship, with_server }

with scenarios

test "templates are listed in pages, with their totals" {
  with_server(() => {
    _ = ship(["user ann logged in", "disk 3 is full"], at: "2027-03-01T12:00:00Z")
    _ = ship(["user bo logged in"], at: "2027-03-01T11:00:00Z")
    first = engineer().get("/templates?limit=1")
    expect first.text_at("templates.0.text") == "user <*> logged in"
    expect first.int_at("templates.0.count") == 2
    expect first.text_at("templates.0.first_seen") == "2027-03-01T11:00:00Z"
    expect first.text_at("templates.0.last_seen") == "2027-03-01T12:00:00Z"

    second = engineer().get("/templates?limit=1&cursor={first.text_at("next")}")
    expect second.int_at("templates.0.id") == 2 and second.json_at("next") == "null"
    expect engineer().get("/templates/2").text_at("text") == "disk <#> is full"
    expect engineer().get("/templates/3").status() == 404
  })
}

fn counts_of(query: Str) -> List<Int> {
  reply = engineer().get("/templates/1/counts?{query}")
  List.filled_by(reply.int_at("counts.size"), i => reply.int_at("counts.{i}.count"))
}

test "a line is counted at its own timestamp, however late it arrives" {
  with_server(() => {
    _ = ship(["tick 1", "tick 2", "tock"], at: "2027-03-02T00:01:00Z")
    _ = ship(["tick 3"], at: "2027-03-01T23:59:59.999Z")
    expect counts_of("from=2027-03-01T23:59:00Z&to=2027-03-02T00:02:00Z") == [1, 0, 2]
    expect counts_of("from=2027-03-01T23:59:00Z&to=2027-03-02T00:01:00Z") == [1, 0]
    expect counts_of("from=2027-03-01T22:00:00Z&to=2027-03-02T01:00:00Z&step=hour") == [0, 1, 2]
    expect counts_of("from=2027-03-01T00:00:00Z&to=2027-03-03T00:00:00Z&step=day") == [1, 2]
  })
}

test "a period that the counts can't answer exactly is refused" {
  with_server(() => {
    _ = ship(["tick"])
    bad_queries = [
      "from=2027-03-01T12:00:30Z&to=2027-03-01T13:00:00Z",
      "from=2027-03-01T12:00:00Z&to=2027-03-01T13:30:00Z&step=hour",
      "from=2027-03-01T12:00:00Z&to=2027-03-01T12:00:00Z",
      "from=2027-03-01T12:00:00Z&to=2027-04-01T12:00:00Z",
    ]

    for query in bad_queries {
      expect engineer().get("/templates/1/counts?{query}").status() == 400
    }
  })
}

test "a series has up to 20,000 steps" {
  with_server(() => {
    _ = ship(["tick"])
    path = "/templates/1/counts?from=2027-03-01T00:00:00Z"
    expect engineer().get("{path}&to=2027-03-14T21:20:00Z").int_at("counts.size") == 20_000
    expect engineer().get("{path}&to=2027-03-14T21:21:00Z").text_at("error") == "too_long"
  })
}

test "a blank's common values include those from before it was a blank" {
  with_server(() => {
    _ = ship(["user ann got 200", "user ann got 404"])
    _ = ship(["user bo got 404"])
    values = engineer().get("/templates/1/values")
    expect values.text_at("text") == "user <*> got <#>" and values.int_at("blanks.size") == 2
    expect values.json_at("blanks.0.common")
      == `[{"value":"ann","count":2},{"value":"bo","count":1}]`
    expect values.json_at("blanks.1.common")
      == `[{"value":"404","count":2},{"value":"200","count":1}]`
    expect values.int_at("blanks.1.undercount") == 0
  })
}

test "a pinned template keeps its own lines, and doesn't widen for others" {
  with_server(() => {
    _ = ship(["cache for shard 1 is warm"])
    expect maintainer().put("/templates/1/pin", "").json_at("pinned") == "true"
    power_loss()
    start([])

    // The second template grows to cover the first, but doesn't take its lines.
    for state in ["cold", "empty"] {
      expect ship(["cache for shard 2 is {state}"]).int_at("lines.0.template") == 2
    }

    expect ship(["cache for shard 3 is warm"]).int_at("lines.0.template") == 1
    expect engineer().get("/templates/1").text_at("text") == "cache for shard <#> is warm"
    expect engineer().get("/templates/2").text_at("text") == "cache for shard <#> is <*>"
    expect maintainer().put("/templates/3/pin", "").status() == 404
  })
}

test "a template widens again once its pin is taken off" {
  with_server(() => {
    _ = ship(["user ann logged in"])
    _ = maintainer().put("/templates/1/pin", "")
    expect maintainer().delete("/templates/1/pin").json_at("pinned") == "false"
    expect ship(["user bo logged in"]).int_at("lines.0.template") == 1
  })
}
