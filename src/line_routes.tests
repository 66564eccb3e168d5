import server/scenarios { kill, power_loss, start }
import ./scenes {
  batch, engineer, merge_templates, other_shipper, ship, shipper, templates_for, with_server,
}

with scenarios

test "lines are numbered in the order that they arrive, even after a power failure" {
  with_server(() => {
    expect ship(["one", "two"]).int_at("lines.1.id") == 2
    power_loss()
    start([])
    expect ship(["three"]).int_at("lines.0.id") == 3
  })
}

test "each shipper has its own idempotency keys, which outlast a restart" {
  with_server(() => {
    first = shipper().with_header("idempotency-key", "batch-1")
    second = other_shipper().with_header("idempotency-key", "batch-1")
    expect first.post("/lines", batch(["tick"])).int_at("lines.0.id") == 1
    expect second.post("/lines", batch(["tick"])).int_at("lines.0.id") == 2
    reused = first.post("/lines", batch(["tock"]))
    expect reused.status() == 409 and reused.text_at("error") == "key_reused"

    kill()
    start([])
    retry = first.post("/lines", batch(["tick"]))
    expect retry.status() == 201 and retry.int_at("lines.0.id") == 1
    templates = engineer().get("/templates")
    expect templates.int_at("templates.size") == 1 and templates.int_at("templates.0.count") == 2
  })
}

test "a bad batch is refused whole" {
  with_server(() => {
    bad_batches = [
      batch([]),
      batch(["fine"], at: "yesterday"),
      batch(["fine", "a".repeat(65_537)]),
      batch(List<Str>.filled(1_001, "fine")),
    ]

    for body in bad_batches { expect shipper().post("/lines", body).status() == 400 }
    expect ship(["fine"]).int_at("lines.0.id") == 1
  })
}

test "the longest line and the largest batch are accepted" {
  with_server(() => {
    longest = "a".repeat(65_536)
    _ = ship([longest])
    expect engineer().get("/lines/1").text_at("text") == longest
    expect ship(List<Str>.filled(1_000, "fine")).int_at("lines.999.id") == 1_001
  })
}

test "a line comes back exactly, even after its template has widened" {
  with_server(() => {
    first = "  user ann\tpaid  €5, thanks \r\n"
    second = "user bo paid €7; thanks"
    expect ship([first, ""], at: "2027-03-01T13:00:00.123456789+01:00").int_at("lines.0.template")
      == 1
    expect engineer().get("/lines/1").json_at("values") == `["€5"]`

    expect ship([second]).int_at("lines.0.template") == 1
    power_loss()
    start([])
    for i, text in [first, "", second] {
      expect engineer().get("/lines/{i + 1}").text_at("text") == text
    }

    expect engineer().get("/lines/1").json_at("values") == `["ann","€5"]`
    expect engineer().get("/lines/1").text_at("at") == "2027-03-01T12:00:00.123456789Z"
    expect engineer().get("/lines/4").status() == 404
  })
}

test "text without spaces is one word" {
  with_server(() => {
    expect templates_for(["订单1已保存", "磁盘2已满", "连接已关闭"]) == [1, 1, 2]
    expect engineer().get("/templates/1").text_at("text") == "<#>"
    line = engineer().get("/lines/2")
    expect line.text_at("text") == "磁盘2已满" and line.json_at("values") == `["磁盘2已满"]`
  })
}

fn listed(query: Str) -> (List<Int>, Text) {
  page = engineer().get("/templates/1/lines?{query}")
  (
    List.filled_by(page.int_at("lines.size"), i => page.int_at("lines.{i}.id")),
    page.json_at("next"),
  )
}

test "a template's lines are listed in time order, with those that were merged into it" {
  with_server(() => {
    _ = ship(["link up", "link down", "link up", "something else entirely"])
    _ = ship(["link down"], at: "0000-01-01T00:00:00Z")
    _ = ship(["link up"], at: "9999-12-31T23:59:59Z")
    expect listed("") == ([1, 3, 6], "null")

    _ = merge_templates(1, 2)
    expect listed("limit=3") == ([5, 1, 2], "2")
    expect listed("limit=2&cursor=2") == ([3, 6], "null")
    expect listed("from=2027-03-01T12:00:00Z") == ([1, 2, 3, 6], "null")
    expect engineer().get("/templates/1/lines").text_at("lines.0.text") == "link down"
    expect engineer().get("/templates/1/lines?cursor=7").status() == 400
  })
}

test "lines that are a nanosecond apart are listed in time order" {
  with_server(() => {
    for nanos in [2, 1, 0] {
      _ = ship(["tick"], at: "2027-03-01T12:00:00.00000000{nanos}Z")
    }

    expect listed("") == ([3, 2, 1], "null")
    expect listed("cursor=2") == ([1], "null")
    expect listed("from=2027-03-01T12:00:00.000000001Z") == ([2, 1], "null")
  })
}
