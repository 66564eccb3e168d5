import server/scenarios { anonymous, power_loss, start }
import ./scenes { batch, engineer, maintainer, ship, shipper, with_server }

with scenarios

test "lines are numbered in the order that they arrive, even after a power failure" {
  with_server(() => {
    expect ship(["one", "two"]).int_at("lines.1.id") == 2
    power_loss()
    start([])
    expect ship(["three"]).int_at("lines.0.id") == 3
  })
}

test "only a shipper adds lines" {
  with_server(() => {
    expect anonymous().post("/lines", batch(["one"])).status() == 401
    expect engineer().post("/lines", batch(["one"])).status() == 403
    expect maintainer().post("/lines", batch(["one"])).status() == 403
  })
}

test "a bad batch is refused whole" {
  with_server(() => {
    bad_batches = [
      batch([]),
      batch(["fine"], at: "yesterday"),
      batch(["fine", "a".repeat(65_537)]),
      batch(List<Str>.filled(1_001, "fine")),
    ]

    for body in bad_batches { expect shipper().post("/lines", body).status() == 400 }
    expect ship(["fine"]).int_at("lines.0.id") == 1
  })
}

test "a line comes back exactly, even after its template has widened" {
  with_server(() => {
    first = "  user ann\tpaid  €5, thanks \r\n"
    second = "user bo paid €7; thanks"
    expect ship([first, ""], at: "2027-03-01T13:00:00.123456789+01:00").int_at("lines.0.template")
      == 1
    expect engineer().get("/lines/1").json_at("values") == `["€5"]`

    expect ship([second]).int_at("lines.0.template") == 1
    power_loss()
    start([])
    for i, text in [first, "", second] {
      expect engineer().get("/lines/{i + 1}").text_at("text") == text
    }

    expect engineer().get("/lines/1").json_at("values") == `["ann","€5"]`
    expect engineer().get("/lines/1").text_at("at") == "2027-03-01T12:00:00.123456789Z"
    expect engineer().get("/lines/4").status() == 404
  })
}
