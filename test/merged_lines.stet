// Times the listing of a template that many busy ones were merged into, however their lines are
// spread over time.
import random
import ./driver {
  NewLine, at_minute, client, list_within, merge_all, random_words, send, shipper_token, start_in,
  stop,
}

const template_count = 1_000
const lines_each = 200

// `minute_of` says when a template's nth line is.
fn check_listing(data: Setting, minute_of: fn(Int, Int) -> Int) {
  (shipper, server) = (client(shipper_token), start_in(data))
  var rng = random.new(1), lines = List<NewLine>()
  for template in 0..template_count {
    name = random_words(edit rng, 4)
    for n in 0..lines_each {
      lines.push(NewLine { at: at_minute(minute_of(template, n)), text: "{name}took 5" })
    }
  }

  for batch in lines.chunks(1_000) { _ = send(shipper, copy batch) }
  _ = merge_all(2, 1)
  in_order = List.filled_by(lines.size, i => i + 1).sorted_by(id => lines[id - 1].at[..])
  if list_within(6s, template: 1, from: at_minute(0), pages: 50) != in_order[..10_000] {
    panic("the pages had the wrong lines")
  }

  stop(server)
}

fn main() {
  var rng = random.new(2)
  check_listing("random", (_, _) => rng.below(800))
  check_listing("newest-first", (template, _) => (template_count - template) * 3 / 4)

  // Each has one early line, in the opposite order to the rest.
  check_listing("misleading", (template, n) => {
    if n == 0 { template / 10 } else { 100 + (template_count - template) / 2 }
  })
}
