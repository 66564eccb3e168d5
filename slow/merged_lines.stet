// Merges 5,000 templates of 200 lines each, and times the listing of the result's lines. README.md
// says how to run it.
import random
import /test/driver {
  NewLine, at_minute, client, list_within, merge_all, random_words, send, shipper_token, start,
  stop,
}

fn main() {
  (shipper, server) = (client(shipper_token), start())
  var rng = random.new(1)
  names = List.filled_by(5_000, _ => random_words(edit rng, 4))
  for minute in 0..200 {
    for some_names in names.chunks(1_000) {
      _ = send(shipper, some_names.map(name => NewLine {
        at: at_minute(minute),
        text: "{name}took 5",
      }))
    }
  }

  if merge_all(2, 1) != "<*> <*> <*> <*> took <#>" { panic("the merge made another pattern") }
  ids = list_within(15s, template: 1, from: at_minute(1), pages: 50)
  if ids != List.filled_by(10_000, i => 5_001 + i) { panic("the pages had the wrong lines") }
  stop(server)
}
