import server/scenarios { Reply, kill, start }
import ./fixtures { repeated }
import ./scenes {
  Window, compare_at_noon, compare_values_at_noon, compare_values_between, engineer, hour_from_noon,
  hour_to_noon, listed, merge_templates, noon, ship, ship_all, with_server,
}

with scenarios

const half_past_eleven = "2027-03-01T11:30:00Z"
const half_past_twelve = "2027-03-01T12:30:00Z"

fn ship_before(kinds: [(Str, Int)]) { ship_all(repeated(kinds), at: half_past_eleven) }
fn ship_after(kinds: [(Str, Int)]) { ship_all(repeated(kinds), at: half_past_twelve) }

// Every row of a report that wasn't cut, with its template and blank as in "1.0".
fn rows(reply: Reply) -> List<Text> {
  report = json.decode<Report>(reply.body)
  var all = List<Text>()
  for (name, list) in [
    ("appeared", report.appeared),
    ("vanished", report.vanished),
    ("surged", report.surged),
  ] {
    expect list.total == list.values.size
    for it in list.values {
      shares = "{it.before}/{it.template_before} to {it.after}/{it.template_after}"
      all.push("{it.template}.{it.blank} {it.value} {name}, {shares}, line {it.example}")
    }
  }

  all
}

fn found(options: Str = "") -> List<Text> { rows(compare_values_at_noon(options)) }

test "a status that surges inside a blank is reported" {
  with_server(() => {
    ship_before([("GET /cart status 200", 98), ("GET /cart status 500", 2)])
    ship_after([("GET /cart status 200", 140), ("GET /cart status 500", 60)])
    expect listed(compare_at_noon()).is_empty()
    expect compare_values_at_noon().body
      == `{"appeared":{"total":0,"values":[]},"vanished":{"total":0,"values":[]},`
        + `"surged":{"total":1,"values":[{"template":1,"text":"GET /cart status <#>","blank":0,`
        + `"value":"500","before":2,"after":60,"template_before":100,"template_after":200,`
        + `"example":241}]}}`
    expect found("&factor=15") == ["1.0 500 surged, 2/100 to 60/200, line 241"]
    expect found("&factor=15.01").is_empty()
  })
}

test "a word that was fixed when its line arrived counts as a value" {
  with_server(() => {
    ship_before([("db pool main is ready", 40)])
    ship_after([("db pool main is ready", 20), ("db pool main is exhausted", 20)])
    expect compare_values_at_noon().text_at("appeared.values.0.text") == "db pool main is <*>"
    for options in ["", "&min_percent=50"] {
      expect found(options) == ["1.0 exhausted appeared, 0/40 to 20/40, line 61"]
    }

    expect found("&min_percent=51").is_empty() and found("&min_count=21").is_empty()
    expect rows(compare_values_between(hour_from_noon, hour_to_noon)) == [
      "1.0 exhausted vanished, 20/40 to 0/40, line 61",
      "1.0 ready surged, 20/40 to 40/40, line 1",
    ]
  })
}

test "an error that's no alarm word hides from /compare, but appears as a value" {
  with_server(() => {
    ship_before([("the worker raised nothing", 40)])
    ship_after([("the worker raised nothing", 20), ("the worker raised TimeoutError", 20)])
    templates = engineer().get("/templates")
    expect templates.int_at("templates.size") == 1
    expect templates.text_at("templates.0.text") == "the worker raised <*>"
    expect listed(compare_at_noon()).is_empty()
    expect found() == ["1.0 TimeoutError appeared, 0/40 to 20/40, line 61"]
  })
}

test "a value is judged against its own template, and only if that's in both periods" {
  with_server(() => {
    ship_before([("served by web-1", 30), ("served by web-2", 10), ("cache is warm", 360)])
    ship_after([("served by web-1", 300), ("served by web-2", 100), ("query failed on db-3", 50)])
    expect listed(compare_at_noon())
      == ["appeared 3: 0 to 50", "vanished 2: 360 to 0", "surged 1: 40 to 400"]
    for options in ["", "&min_count=1", "&template=3"] { expect found(options).is_empty() }
  })
}

fn ship_jobs(at: Str, from: Int, to: Int) {
  jobs = List.filled_by(to - from, i => "job id-{from + i} ran on web-1")
  ship_all(jobs.map(job => job[..]), at)
}

test "counts are exact among thousands of ids, which aren't listed themselves" {
  with_server(() => {
    ship_jobs(half_past_eleven, 0, 3_000)
    ship_jobs(half_past_twelve, 3_000, 5_970)
    ship_after([("job id-7 ran on web-2", 30)])
    for options in ["", "&min_count=1"] {
      expect found(options) == [
        "1.1 web-2 appeared, 0/3000 to 30/3000, line 5971",
        "1.0 id-7 surged, 1/3000 to 30/3000, line 5971",
      ]
    }

    expect found("&min_percent=2").is_empty()
  })
}

test "a merge brings two templates' words into one comparison, which outlasts a restart" {
  with_server(() => {
    ship_before([("disk is full", 30)])
    ship_after([("disk was filled", 30)])
    expect found().is_empty()
    expect merge_templates(2, 1).status() == 200
    merged: List<Text> = [
      "1.0 was appeared, 0/30 to 30/30, line 31",
      "1.1 filled appeared, 0/30 to 30/30, line 31",
      "1.0 is vanished, 30/30 to 0/30, line 1",
      "1.1 full vanished, 30/30 to 0/30, line 1",
    ]

    expect found() == merged
    kill()
    start([])
    expect found() == merged

    cut = json.decode<Report>(compare_values_at_noon("&template=2&limit=1").body)
    expect cut.appeared.total == 2 and cut.vanished.total == 2 and cut.surged.total == 0
    expect (cut.appeared.values + cut.vanished.values).map(it => "{it.template} {it.value}")
      == ["1 was", "1 is"]
    expect compare_values_at_noon("&template=99").status() == 404
  })
}

test "an example is the earliest line in the period, and equal moves go in byte order" {
  with_server(() => {
    ship_all(repeated([("served by web-1", 20)]), at: "2027-03-01T11:00:00Z")
    for time_of_day in ["13:00:00", "12:59:59", "12:00:00", "12:00:00"] {
      _ = ship(["served by web-2"], at: "2027-03-01T{time_of_day}Z")
    }

    ship_after([("served by web-10", 3)])
    expect found("&min_count=3") == [
      "1.0 web-10 appeared, 0/20 to 3/6, line 25",
      "1.0 web-2 appeared, 0/20 to 3/6, line 23",
      "1.0 web-1 vanished, 20/20 to 0/6, line 1",
    ]
  })
}

test "long values that begin alike are told apart, and shown whole" {
  with_server(() => {
    (old_key, new_key) = ("{"k".repeat(300)}1", "{"k".repeat(300)}2")
    ship_before([("read {old_key}", 20)])
    ship_after([("read {old_key}", 20), ("read {new_key}", 20)])
    expect found() == ["1.0 {new_key} appeared, 0/20 to 20/40, line 41"]
  })
}

test "unless it's asked otherwise, a value needs 20 lines and a list has 50" {
  with_server(() => {
    hosts = List.filled_by(52, i => "served by web-{i}")
    ship_before([("served by web-99", 19)])
    ship_after(List.filled_by(52, i => (hosts[i][..], if i == 0 { 19 } else { 20 })))
    report = compare_values_at_noon()
    expect report.int_at("appeared.total") == 51 and report.int_at("appeared.values.size") == 50
    expect report.int_at("vanished.total") == 0
  })
}

test "an empty store lists nothing, and a bad query gets 400 before an unknown template gets 404" {
  with_server(() => {
    expect compare_values_at_noon().status() == 200 and found().is_empty()
    expect compare_values_at_noon("&template=99").status() == 404
    for template in ["", "&template=99"] {
      for bad in [
        "min_count=0", "min_count=1.5", "min_percent=0", "min_percent=101", "factor=1", "limit=201",
      ] {
        expect compare_values_at_noon("&{bad}{template}").status() == 400
      }

      ragged: Window = ("2027-03-01T11:00:30Z", noon)
      expect compare_values_between(ragged, hour_from_noon, template).status() == 400
    }

    expect compare_values_at_noon("&template=first").status() == 400
  })
}

const yesterday = "2027-01-06T12:30:00Z"
const today = "2027-01-07T12:30:00Z"
const yesterdays_hour: Window = ("2027-01-06T12:00:00Z", "2027-01-06T13:00:00Z")
const todays_hour: Window = ("2027-01-07T12:00:00Z", "2027-01-07T13:00:00Z")

fn found_today(options: Str = "") -> List<Text> {
  rows(compare_values_between(yesterdays_hour, todays_hour, options))
}

fn ship_both_days(before: [(Str, Int)], after: [(Str, Int)]) {
  _ = ship(repeated(before), at: yesterday)
  _ = ship(repeated(after), at: today)
}

test "a line's own date isn't in a total, and uses up none of the limit" {
  with_server(() => {
    ship_both_days(
      [("2027-01-06 12:30:00 db pool main is ready", 40)],
      [
        ("2027-01-07 12:30:00 db pool main is ready", 20),
        ("2027-01-07 12:30:00 db pool main is exhausted", 20),
      ],
    )

    real: List<Text> = ["1.2 exhausted appeared, 0/40 to 20/40, line 61"]
    expect found_today() == real and found_today("&limit=1") == real
    kill()
    start([])
    expect found_today() == real
  })
}

test "a line's own date with slashes gives no row, but is still one of its values" {
  with_server(() => {
    ship_both_days([("2027/01/06 cache is warm", 30)], [("2027/01/07 cache is warm", 30)])
    for options in ["", "&min_count=1"] {
      expect found_today(options).is_empty()
      expect rows(compare_values_between(todays_hour, yesterdays_hour, options)).is_empty()
    }

    expect engineer().get("/templates/1/values").json_at("blanks.0.common")
      == `[{"value":"2027/01/06","count":30},{"value":"2027/01/07","count":30}]`
    expect engineer().get("/lines/1").json_at("values") == `["2027/01/06"]`
  })
}

test "another date is a value like any other" {
  with_server(() => {
    ship_both_days(
      [("2027-01-06 cert expires on 2027-03-01", 30)],
      [("2027-01-07 cert expires on 2027-06-01", 30)],
    )

    expect found_today() == [
      "1.1 2027-06-01 appeared, 0/30 to 30/30, line 31",
      "1.1 2027-03-01 vanished, 30/30 to 0/30, line 1",
    ]
  })
}

test "lines that have their own date still count in their template's total" {
  with_server(() => {
    ship_both_days(
      [("job due 2027-01-06", 90), ("job due 0", 10)],
      [("job due 2027-01-07", 60), ("job due 0", 40)],
    )

    expect found_today() == ["1.0 0 surged, 10/100 to 40/100, line 161"]
  })
}

fn found_at_midnight(options: Str = "") -> List<Text> {
  before: Window = ("2027-01-06T22:00:00Z", "2027-01-06T23:00:00Z")
  after: Window = ("2027-01-06T23:00:00Z", "2027-01-07T01:00:00Z")
  rows(compare_values_between(before, after, options))
}

test "each line has its own date, in a period that crosses midnight" {
  with_server(() => {
    _ = ship(repeated([("backup of 2027-01-06 done", 30)]), at: "2027-01-06T22:00:00Z")
    _ = ship(repeated([("backup of 2027-01-06 done", 10)]), at: "2027-01-06T23:59:59Z")
    _ = ship(repeated([("backup of 2027-01-07 done", 20)]), at: "2027-01-07T00:00:00Z")
    expect found_at_midnight().is_empty() and found_at_midnight("&min_count=1").is_empty()

    // One line from a clock that runs fast isn't enough to make today's date new.
    _ = ship(["backup of 2027-01-07 done"], at: "2027-01-06T23:59:59Z")
    expect found_at_midnight().is_empty()
    expect found_at_midnight("&min_count=1") == ["1.0 2027-01-07 appeared, 0/30 to 21/31, line 61"]
  })
}

test "a line's own date is the one in UTC, whatever offset it was shipped with" {
  with_server(() => {
    _ = ship(repeated([("backup of 2027-01-06 done", 30)]), at: yesterday)
    _ = ship(repeated([("backup of 2027-01-08 done", 30)]), at: "2027-01-08T01:30:00+13:00")
    expect found_today() == ["1.0 2027-01-08 appeared, 0/30 to 30/30, line 31"]
  })
}

test "a date that's part of a longer word is a value like any other" {
  with_server(() => {
    ship_both_days([("opened app-2027-01-06.log", 30)], [("opened app-2027-01-07.log", 30)])
    expect found_today() == [
      "1.0 app-2027-01-07.log appeared, 0/30 to 30/30, line 31",
      "1.0 app-2027-01-06.log vanished, 30/30 to 0/30, line 1",
    ]
  })
}

test "the same lines twice as often flag nothing, though they have one of the two days' dates" {
  with_server(() => {
    (stale, due) = ("backup of 2027-01-06 done", "job due 2027-01-07")
    ship_both_days([(stale, 30), (due, 30)], [(stale, 60), (due, 60)])
    expect found_today("&min_count=1&factor=1.01").is_empty()
  })
}
