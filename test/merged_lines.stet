// Times the listing of a template that many busy ones were merged into, however their lines are
// spread over time.
import random
import ./driver { start_in, stop }
import ./merged_scene { Planned, check_listing }

const template_count = 1_000
const lines_each = 200

// `minute_of` says when a template's nth line is.
fn check_spread(data: Setting, minute_of: fn(Int, Int) -> Int) {
  var plan = List<Planned>()
  for message in 0..template_count {
    for n in 0..lines_each {
      plan.push(Planned { message, minute: minute_of(message, n) })
    }
  }

  server = start_in(data)
  check_listing(plan, from_minute: 0, within: 6s)
  stop(server)
}

fn main() {
  var rng = random.new(2)
  check_spread("random", (_, _) => rng.below(800))
  check_spread("newest-first", (template, _) => (template_count - template) * 3 / 4)

  // Each has one early line, in the opposite order to the rest.
  check_spread("misleading", (template, n) => {
    if n == 0 { template / 10 } else { 100 + (template_count - template) / 2 }
  })
}
