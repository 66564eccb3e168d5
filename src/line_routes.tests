import server/scenarios { anonymous, power_loss, start }
import ./scenes { batch, engineer, maintainer, ship, shipper, with_server }

with scenarios

test "lines are numbered in the order that they arrive, even after a power failure" {
  with_server(() => {
    expect ship(["one", "two"]).int_at("lines.1.id") == 2
    power_loss()
    start([])
    expect ship(["three"]).int_at("lines.0.id") == 3
  })
}

test "only a shipper adds lines" {
  with_server(() => {
    expect anonymous().post("/lines", batch(["one"])).status() == 401
    expect engineer().post("/lines", batch(["one"])).status() == 403
    expect maintainer().post("/lines", batch(["one"])).status() == 403
  })
}

test "a bad batch is refused whole" {
  with_server(() => {
    bad_batches = [
      batch([]),
      batch(["fine"], at: "yesterday"),
      batch(["fine", "a".repeat(65_537)]),
      batch(List<Str>.filled(1_001, "fine")),
    ]

    for body in bad_batches { expect shipper().post("/lines", body).status() == 400 }
    expect ship(["fine"]).int_at("lines.0.id") == 1
  })
}
