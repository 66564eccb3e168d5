import server/scenarios { power_loss, start }
import ./scenes { engineer, maintainer, merge_templates, ship, templates_for, with_server }

with scenarios

test "templates are listed in pages, with their totals" {
  with_server(() => {
    _ = ship(["user ann logged in", "disk 3 is full"], at: "2027-03-01T12:00:00Z")
    _ = ship(["user bo logged in"], at: "2027-03-01T11:00:00Z")
    first = engineer().get("/templates?limit=1")
    expect first.text_at("templates.0.text") == "user <*> logged in"
    expect first.int_at("templates.0.count") == 2
    expect first.text_at("templates.0.first_seen") == "2027-03-01T11:00:00Z"
    expect first.text_at("templates.0.last_seen") == "2027-03-01T12:00:00Z"

    second = engineer().get("/templates?limit=1&cursor={first.text_at("next")}")
    expect second.int_at("templates.0.id") == 2 and second.json_at("next") == "null"
    expect engineer().get("/templates/2").text_at("text") == "disk <#> is full"
    expect engineer().get("/templates/3").status() == 404
  })
}

fn counts_of(query: Str) -> List<Int> {
  reply = engineer().get("/templates/1/counts?{query}")
  List.filled_by(reply.int_at("counts.size"), i => reply.int_at("counts.{i}.count"))
}

test "a line is counted at its own timestamp, however late it arrives" {
  with_server(() => {
    _ = ship(["tick 1", "tick 2", "tock"], at: "2027-03-02T00:01:00Z")
    _ = ship(["tick 3"], at: "2027-03-01T23:59:59.999Z")
    expect counts_of("from=2027-03-01T23:59:00Z&to=2027-03-02T00:02:00Z") == [1, 0, 2]
    expect counts_of("from=2027-03-01T23:59:00Z&to=2027-03-02T00:01:00Z") == [1, 0]
    expect counts_of("from=2027-03-01T22:00:00Z&to=2027-03-02T01:00:00Z&step=hour") == [0, 1, 2]
    expect counts_of("from=2027-03-01T00:00:00Z&to=2027-03-03T00:00:00Z&step=day") == [1, 2]
  })
}

test "a period that the counts can't answer exactly is refused" {
  with_server(() => {
    _ = ship(["tick"])
    bad_queries = [
      "from=2027-03-01T12:00:30Z&to=2027-03-01T13:00:00Z",
      "from=2027-03-01T12:00:00Z&to=2027-03-01T13:30:00Z&step=hour",
      "from=2027-03-01T12:00:00Z&to=2027-03-01T12:00:00Z",
      "from=2027-03-01T12:00:00Z&to=2027-04-01T12:00:00Z",
    ]

    for query in bad_queries {
      expect engineer().get("/templates/1/counts?{query}").status() == 400
    }
  })
}

test "a series has up to 20,000 steps" {
  with_server(() => {
    _ = ship(["tick"])
    path = "/templates/1/counts?from=2027-03-01T00:00:00Z"
    expect engineer().get("{path}&to=2027-03-14T21:20:00Z").int_at("counts.size") == 20_000
    expect engineer().get("{path}&to=2027-03-14T21:21:00Z").text_at("error") == "too_long"
  })
}

test "a blank's common values include those from before it was a blank" {
  with_server(() => {
    _ = ship(["user ann got 200", "user ann got 404"])
    _ = ship(["user bo got 404"])
    values = engineer().get("/templates/1/values")
    expect values.text_at("text") == "user <*> got <#>" and values.int_at("blanks.size") == 2
    expect values.json_at("blanks.0.common")
      == `[{"value":"ann","count":2},{"value":"bo","count":1}]`
    expect values.json_at("blanks.1.common")
      == `[{"value":"404","count":2},{"value":"200","count":1}]`
    expect values.int_at("blanks.1.undercount") == 0
  })
}

// The values that the first template lists for one of its blanks, and their undercount.
fn common_values(blank: Int = 0) -> (List<(Text, Int)>, Int) {
  shown = json.decode<Blanks>(engineer().get("/templates/1/values").body).blanks[blank]
  (shown.common.map(it => (copy it.value, it.count)), shown.undercount)
}

fn hosts(from: Int, to: Int) -> List<Text> { List.filled_by(to - from, i => "web-{from + i}") }

// Each of the values with that count, in byte order.
fn tied(values: [Text], count: Int) -> List<(Text, Int)> {
  values.sorted().map(value => (copy value, count))
}

fn ship_each(start: Str, values: [Text], end: Str = "") {
  texts = values.map(value => "{start}{value}{end}")
  _ = ship(texts.map(text => text[..]))
}

test "a fleet's hosts all show their true counts, however they're batched" {
  set_time_limit(2m)
  batch_size = each(1_000, 7)
  with_server(() => {
    in_turn = List.filled_by(2_100, i => "web-{i % 21}")
    for chunk in in_turn.chunks(batch_size) { ship_each("served by ", chunk) }
    expect engineer().get("/templates/1/values").int_at("blanks.size") == 1
    expect common_values() == (tied(hosts(0, 21), 100), 0)
    power_loss()
    start([])
    expect common_values() == (tied(hosts(0, 21), 100), 0)
  })
}

test "100 values are counted exactly, and one more doesn't empty the list" {
  with_server(() => {
    ship_each("served by ", hosts(0, 100))
    expect common_values() == (tied(hosts(0, 100), 1), 0)

    _ = ship(["served by web-100"])
    (common, undercount) = common_values()
    expect 1 <= common.size <= 100 and 1 <= undercount <= 4
    expect common.all(((host, count)) => hosts(0, 101).has(host) and count == 1)
  })
}

test "a blank of ids that never repeat still shows some" {
  set_time_limit(2m)
  with_server(() => {
    ids = List.filled_by(5_000, i => "id-{i}")
    for shipped in 1_000..=5_000 by 1_000 {
      ship_each("job ", ids[shipped - 1_000..shipped], " is now done")
      (common, _) = common_values()
      expect 1 <= common.size <= 100
      expect common.all(((id, count)) => ids[..shipped].has(id) and count == 1)
    }
  })
}

test "a merge keeps the true counts of up to 100 values" {
  with_server(() => {
    for _ in 0..2 { ship_each("served ", hosts(0, 60)) }
    for _ in 0..3 { ship_each("answered ", hosts(40, 100)) }
    expect merge_templates(2, 1).status() == 200
    expect common_values(0) == ([("answered", 180), ("served", 120)], 0)
    expect common_values(1)
      == (tied(hosts(40, 60), 5) + tied(hosts(60, 100), 3) + tied(hosts(0, 40), 2), 0)
  })
}

test "a pinned template keeps its own lines, and doesn't widen for others" {
  with_server(() => {
    _ = ship(["cache for shard 1 is warm"])
    expect maintainer().put("/templates/1/pin", "").json_at("pinned") == "true"
    power_loss()
    start([])

    // The second template grows to cover the first, but doesn't take its lines.
    for state in ["cold", "empty"] {
      expect ship(["cache for shard 2 is {state}"]).int_at("lines.0.template") == 2
    }

    expect ship(["cache for shard 3 is warm"]).int_at("lines.0.template") == 1
    expect engineer().get("/templates/1").text_at("text") == "cache for shard <#> is warm"
    expect engineer().get("/templates/2").text_at("text") == "cache for shard <#> is <*>"
    expect maintainer().put("/templates/3/pin", "").status() == 404
  })
}

test "a template widens again once its pin is taken off" {
  with_server(() => {
    _ = ship(["user ann logged in"])
    _ = maintainer().put("/templates/1/pin", "")
    expect maintainer().delete("/templates/1/pin").json_at("pinned") == "false"
    expect ship(["user bo logged in"]).int_at("lines.0.template") == 1
  })
}

test "each spelling of can't has its own template as a whole word, but not as a part of one" {
  with_server(() => {
    expect templates_for([
      "the mail worker can't reach the relay",
      "the mail worker can’t reach the relay",
      "the mail worker can reach the relay",
    ]) == [1, 2, 3]

    expect templates_for(["relay said db:can't today", "relay said api:can’t today"]) == [4, 4]
    expect engineer().get("/templates/4").text_at("text") == "relay said <*:can't> today"
  })
}
