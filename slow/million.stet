// Plants four changes inside the blanks of a million lines, and times the report on them while
// shipping goes on. README.md says how to run it.
import json { Json }
import random
import tasks
import web
import /test/driver {
  client, engineer_token, hour_and_next, in_hour, random_words, ship, start, stop,
}

data Change is Json { value: Text, before: Int, after: Int }
data Changes is Json { values: List<Change> }
data Report is Json { appeared: Changes, vanished: Changes, surged: Changes }

// The line of one of four templates that comes `n`th in its period.
fn planted(kind: Int, n: Int, is_after: Bool) -> Text {
  match kind {
    0 => "GET /cart status {if n % 500 < (if is_after { 75 } else { 1 }) { 500 } else { 200 }}"
    1 => {
      is_declined = n % 50 < if is_after { 20 } else { 1 }
      "payment for order {n} was {if is_declined { "declined" } else { "approved" }}"
    }
    2 => "slow reply from db-{if is_after and n % 100 < 70 { 3 } else { n % 10 }}"
    else => "db pool main is {if is_after and n % 2 == 0 { "exhausted" } else { "ready" }}"
  }
}

// A tenth of the lines are planted, and the rest have three ids each.
fn batch(kinds: [Text], edit rng: random.Rng, number: Int, is_after: Bool) -> List<Text> {
  List.filled_by(1_000, i => {
    if i < 100 { return planted(i % 4, number * 25 + i / 4, is_after) }
    [request, user, span] = [rng.below(1 << 50), rng.below(1 << 20), rng.below(1 << 40)]
    "{kinds[i % kinds.size]} request={request} user={user} span={span}"
  })
}

// Returns the report, and when it came.
fn compare(engineer: web.Client) -> (Report, MonotonicTime) {
  reply = engineer.request(hour_and_next("/compare/values", 11), web.Request { timeout: 30s })

  (json.decode<Report>(reply.body), Clock.monotonic())
}

// Returns when each batch was saved.
fn keep_shipping(texts: [Text]) -> List<MonotonicTime> {
  List.filled_by(150, _ => {
    _ = ship(in_hour(13, texts))
    Clock.monotonic()
  })
}

fn shown(list: Changes) -> List<Text> {
  list.values.map(it => "{it.value}: {it.before} to {it.after}")
}

fn main() {
  engineer = client(engineer_token)
  server = start()
  var rng = random.new(1)
  kinds = List.filled_by(96, _ => random_words(edit rng, 8))
  for hour in [11, 12] {
    for number in 0..500 {
      _ = ship(in_hour(hour, batch(kinds, edit rng, number, hour == 12)))
    }
  }

  later = batch(kinds, edit rng, 0, is_after: true)
  began = Clock.monotonic()
  ((report, answered), saved) = tasks.all(() => compare(engineer), () => keep_shipping(later))
  meanwhile = saved.count(at => at < answered)
  if meanwhile < 5 { panic("shipping waited for the report") }
  if shown(report.appeared) != ["exhausted: 0 to 6250"]
      or not report.vanished.values.is_empty()
      or shown(report.surged)
        != ["db-3: 1250 to 9125", "declined: 250 to 5000", "500: 25 to 1875"] {
    panic("the report isn't of just what was planted")
  }

  Console.print("The report took {answered - began}, while {meanwhile} batches were saved.")
  stop(server)
}
