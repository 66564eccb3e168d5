// Merges 5,000 templates of 200 lines each, and times the listing of the result's lines. README.md
// says how to run it.
import /test/driver { start, stop }
import /test/merged_scene { Planned, check_listing }

fn main() {
  var plan = List<Planned>()
  for minute in 0..200 {
    for message in 0..5_000 { plan.push(Planned { message, minute }) }
  }

  server = start()
  check_listing(plan, from_minute: 1, within: 15s)
  stop(server)
}
