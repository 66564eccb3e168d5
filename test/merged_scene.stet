// Merges many busy templates into one, and times the listing of its lines. The two
// merged_lines.stet scripts play this at different sizes.
import json { Json }
import random
import ./driver { NewLine, Receipt, client, engineer_token, merge_all, random_words, ship }

// Which message a line is, from 0, and how many minutes after 10:00 it's stamped.
pub data Planned { message: Size, minute: Int }

// Ships the lines to a server that has none, merges all their templates, and checks the first 50
// pages from that minute.
pub fn check_listing(plan: [Planned], from_minute: Int, within: Duration) {
  var rng = random.new(1)
  message_count = 1 + (plan.map(line => line.message).max() else panic("there are lines"))
  names = List.filled_by(message_count, _ => random_words(edit rng, 4))
  _ = ship(plan.map(line => NewLine {
    at: at_minute(line.minute),
    text: "{names[line.message]}took 5",
  }))

  if merge_all(2, 1) != "<*> <*> <*> <*> took <#>" { panic("the merge made another pattern") }

  in_order = List
    .filled_by(plan.size, i => i + 1)
    .filter(id => plan[id - 1].minute >= from_minute)
    .sorted_by(id => plan[id - 1].minute)
  listed = list_within(within, template: 1, from: at_minute(from_minute), pages: 50)
  if listed != in_order[..10_000] { panic("the pages had the wrong lines") }
}

fn at_minute(minute: Int) -> Text {
  "2027-03-01T{10 + minute / 60}:{(minute % 60).zero_pad(2)}:00Z"
}

data Page is Json { lines: List<Receipt>, next: Int? }

// Reads full pages of a template's lines, and gives up once that has taken too long. Returns their
// ids.
fn list_within(limit: Duration, template: Int, from: Str, pages: Int) -> List<Int> {
  (engineer, began) = (client(engineer_token), Clock.monotonic())
  var ids = List<Int>(), cursor = ""
  for done in 1..=pages {
    page =
      engineer.get_json<Page>("/templates/{template}/lines?limit=200&from={from}&cursor={cursor}")
    ids.append(page.lines.map(line => line.id))
    cursor = "{page.next else panic("the lines ended early")}"
    if Clock.monotonic() - began > limit { panic("{done} of {pages} pages took over {limit}") }
  }

  Console.print("{pages} pages took {Clock.monotonic() - began}.")
  ids
}
