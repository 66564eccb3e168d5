import server/scenarios { Reply }
import ./fixtures { repeated }
import ./scenes { compare_at_noon, engineer, listed, ship, ship_all, with_server }

with scenarios

const before_noon = "2027-03-01T11:59:59.999Z"

fn texts(report: Reply, list: Str) -> List<Text> {
  size = report.int_at("{list}.templates.size")
  List.filled_by(size, i => report.text_at("{list}.templates.{i}.text"))
}

test "a release shows what appeared, vanished and surged" {
  with_server(() => {
    _ = ship(repeated([("served page 1", 90), ("cache warm", 5), ("retry 1", 5)]), at: before_noon)
    _ = ship(repeated([("served page 2", 150), ("odd", 1), ("db timeout", 29), ("retry 2", 20)]))
    report = compare_at_noon()
    expect report.int_at("lines_before") == 100 and report.int_at("lines_after") == 200
    expect texts(report, "appeared") == ["db timeout", "odd"]
    expect texts(report, "vanished") == ["cache warm"]
    expect report.json_at("surged.templates")
      == `[{"template":3,"text":"retry <#>","before":5,"after":20}]`

    strict = compare_at_noon("&factor=2.01&limit=1")
    expect strict.int_at("surged.total") == 0
    expect strict.int_at("appeared.total") == 2 and texts(strict, "appeared") == ["db timeout"]
    expect compare_at_noon("&factor=1").status() == 400
  })
}

test "min_count leaves out rare templates, and changes no verdict or share" {
  with_server(() => {
    _ = ship(
      repeated([("cache is warm", 5), ("retrying job 7", 1), ("user logged in", 94)]),
      at: before_noon,
    )
    _ = ship(repeated([("retrying job 7", 6), ("hello there", 4), ("user logged in", 90)]))
    hello = `{"total":1,"templates":[{"template":4,"text":"hello there","before":0,"after":4}]}`
    cache = `{"total":1,"templates":[{"template":1,"text":"cache is warm","before":5,"after":0}]}`
    retry =
      `{"total":1,"templates":[{"template":2,"text":"retrying job <#>","before":1,"after":6}]}`
    nothing = `{"total":0,"templates":[]}`
    for (options, lists) in [
      ("", [hello, cache, retry, nothing]),
      ("&min_count=5", [nothing, cache, retry, nothing]),
      ("&min_count=6", [nothing, nothing, retry, nothing]),
      ("&min_count=7", [nothing, nothing, nothing, nothing]),
    ] {
      report = compare_at_noon(options)
      expect report.int_at("lines_before") == 100 and report.int_at("lines_after") == 100
      for i, list in ["appeared", "vanished", "surged", "fell"] {
        expect report.json_at(list) == lists[i]
      }
    }

    expect compare_at_noon("&min_count=0").status() == 400
  })
}

// In floating point, 0.3 - 0.1 is a little less than 0.4 - 0.2.
test "of two shares that moved equally, the lower id is listed first" {
  with_server(() => {
    _ = ship(repeated([("retry 1", 1), ("cache miss", 2), ("served page 1", 7)]), at: before_noon)
    _ = ship(repeated([("cache miss", 4), ("retry 2", 3), ("served page 2", 3)]))
    expect texts(compare_at_noon("&factor=2"), "surged") == ["retry <#>", "cache miss"]
    expect texts(compare_at_noon("&limit=1"), "surged") == ["retry <#>"]
  })
}

test "doubling everything flags nothing" {
  with_server(() => {
    usual = repeated([("served page 1", 90), ("cache warm", 9), ("retry 1", 1)])
    _ = ship(usual, at: before_noon)
    _ = ship(usual + usual)
    report = compare_at_noon("&factor=1.01")
    expect listed(report).is_empty()
  })
}

test "a list has 50 templates unless it's asked for up to 200" {
  with_server(() => {
    kinds = List.filled_by(201, i => "a".repeat(i + 1))
    _ = ship(kinds.map(kind => kind[..]))
    expect compare_at_noon().int_at("appeared.templates.size") == 50
    longest = compare_at_noon("&limit=200")
    expect texts(longest, "appeared") == kinds[..200] and longest.int_at("appeared.total") == 201
    expect compare_at_noon("&limit=201").status() == 400
  })
}

test "when the logs stop, everything has vanished" {
  with_server(() => {
    _ = ship(["served page 1", "cache warm", "cache warm"], at: before_noon)
    report = compare_at_noon()
    expect report.int_at("lines_after") == 0 and report.int_at("vanished.total") == 2
    expect texts(report, "vanished") == ["cache warm", "served page <#>"]
  })
}

// The first line fits both templates once they've widened. If it moved to the second, that would
// seem to surge.
test "doubling everything flags nothing, even if templates come to overlap" {
  with_server(() => {
    usual: List<Str> = ["a b c d e f", "x y c d e f", "a b c d e p", "a b c d e q"]
    _ = ship(usual, at: before_noon)
    _ = ship(usual + usual)
    report = compare_at_noon("&factor=1.01")
    expect listed(report).is_empty()
  })
}

test "a release that turns good news into bad shows it, in the usual log formats" {
  (good, bad) = each(
    ("INFO:root:payment sent to bank", "ERROR:root:payment sent to bank"),
    ("production.INFO: payment to bank", "production.ERROR: payment to bank"),
    ("\u{1b}[32mINFO\u{1b}[0m payment to bank", "\u{1b}[31mERROR\u{1b}[0m payment to bank"),
    ("Starting the mail daemon...done", "Starting the mail daemon...failed"),
    ("payment to bank status:ok", "payment to bank status:failed"),
    (`{"log":"payment to bank sent\n"}`, `{"log":"payment to bank failed\n"}`),
  )

  with_server(() => {
    _ = ship([good], at: before_noon)
    _ = ship([good, bad])
    expect compare_at_noon().int_at("appeared.total") == 1
  })
}

test "an alarm word that's quoted, colored or curly appears as a template of its own" {
  (good, bad) = each(
    ("Job state changed to 'done'.", "Job state changed to 'failed'."),
    (
      "make step ended with \u{1b}[01;36m\u{1b}[Knote: \u{1b}[m\u{1b}[Ksee log",
      "make step ended with \u{1b}[01;31m\u{1b}[Kerror: \u{1b}[m\u{1b}[Ksee log",
    ),
    ("the mail worker can reach the relay", "the mail worker can’t reach the relay"),
    (`opened the file C:\temp\notes`, `opened the file C:\temp\timeout`),
  )

  with_server(() => {
    _ = ship(repeated([(good, 100)]), at: before_noon)
    _ = ship(repeated([(good, 100), (bad, 5)]))
    expect listed(compare_at_noon()) == ["appeared 2: 0 to 5"]
    for id in 201..=205 { expect engineer().get("/lines/{id}").text_at("text") == bad }
  })
}

test "a word that only ends like an alarm word isn't one" {
  with_server(() => {
    _ = ship(repeated([("saved the word mirror", 100)]), at: before_noon)
    _ = ship(repeated([("saved the word mirror", 100), ("saved the word terror", 5)]))
    expect listed(compare_at_noon()).is_empty()
    expect engineer().get("/templates").int_at("templates.size") == 1
  })
}

fn docker_log(date: Str, level: Str) -> List<Text> {
  List.filled_by(1_000, ms => {
    log = "{date}T12:30:00.{ms.zero_pad(3)}Z\\t{level}\\tpayment request finished\\n"
    "\{\"log\":\"{log}\",\"stream\":\"stderr\"}"
  })
}

test "a Docker log that turns from INFO to ERROR shows it" {
  with_server(() => {
    _ = ship(docker_log("2027-01-06", "INFO").map(line => line[..]), at: before_noon)
    _ = ship(docker_log("2027-01-07", "ERROR").map(line => line[..]))
    expect listed(compare_at_noon()) == ["appeared 2: 0 to 1000", "vanished 1: 1000 to 0"]
  })
}

fn orders_and_hits(orders: Int, hits: Int) -> List<Str> {
  repeated([("order was saved", orders), ("cache hit", hits)])
}

test "one late line doesn't hide a message that has stopped" {
  with_server(() => {
    ship_all(orders_and_hits(3_000, 7_000), at: before_noon)
    ship_all(orders_and_hits(0, 7_000))
    expect listed(compare_at_noon()) == ["vanished 1: 3000 to 0"]

    ship_all(orders_and_hits(1, 0))
    expect compare_at_noon().json_at("fell")
      == `{"total":1,"templates":[{"template":1,"text":"order was saved","before":3000,"after":1}]}`
    expect listed(compare_at_noon()) == ["fell 1: 3000 to 1"]
    expect listed(compare_at_noon("&min_count=3000")) == ["fell 1: 3000 to 1"]
    expect listed(compare_at_noon("&min_count=3001")).is_empty()
  })
}

test "a share has to shrink by the whole factor to have fallen" {
  (orders, hits, fell) = each((20, 80, true), (21, 79, false), (20, 30, false), (80, 120, false))
  with_server(() => {
    ship_all(orders_and_hits(40, 60), at: before_noon)
    ship_all(orders_and_hits(orders, hits))
    expected: List<Text> = if fell { ["fell 1: 40 to 20"] } else { [] }
    expect listed(compare_at_noon()) == expected
    expect listed(compare_at_noon("&factor=3")).is_empty()
  })
}

test "a flood of the commonest message doesn't surge, but the others fall with the same counts" {
  with_server(() => {
    others = repeated([("cache hit", 10), ("user signed in today", 30)])
    ship_all(repeated([("query failed again", 60)]) + others, at: before_noon)
    ship_all(repeated([("query failed again", 960)]) + others)
    expect listed(compare_at_noon()) == ["fell 3: 30 to 30", "fell 2: 10 to 10"]

    cut = compare_at_noon("&limit=1")
    expect texts(cut, "fell") == ["user signed in today"] and cut.int_at("fell.total") == 2
  })
}
