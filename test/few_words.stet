// Times the shipping of lines whose words all come from short lists, so that no word is rare.
import random
import ./driver { in_hour, merge_all, random_words, ship, start_in, stop }

const csv_columns = """
  GET POST PUT DELETE
  http https
  US DE FR GB JP BR IN CA AU MX
  chrome firefox safari edge
  windows macos linux android ios
  free pro team enterprise
  HIT MISS BYPASS
  gzip br none
  /home /cart /search /item /login /help /checkout /account
  en de fr ja pt es
  """

fn pick(edit rng: random.Rng, choices: Str) -> Text {
  words = choices.words().list()
  copy words[rng.below(words.size)]
}

fn csv_line(edit rng: random.Rng) -> Text {
  "10.0.0.7,{csv_columns.lines().map(column => pick(edit rng, column)).join(",")},200"
}

fn check_csv(edit rng: random.Rng) {
  var server = start_in("csv")
  texts = List.filled_by(30_000, _ => csv_line(edit rng))
  templates = ship(in_hour(12, texts), within: 30s).map(line => line.template)
  for id in 2..=(templates.max() else 1) {
    if merge_all(id, 1) == "<#>,{"<*>,".repeat(10)}<#>" { break }
  }

  stop(server)
  server = start_in("csv")
  later = ship(in_hour(12, List.filled_by(1_000, _ => csv_line(edit rng))), within: 2s)
  if later.any(line => line.template != 1) { panic("a line missed the merged template") }
  stop(server)
}

fn name_of(place: Int) -> Text { "{Char(u8('a' + place / 26))}{Char(u8('a' + place % 26))}" }

fn check_flags(edit rng: random.Rng) {
  server = start_in("flags")
  texts = List.filled_by(5_000, _ => {
    "flags {List.filled_by(40, i => "{name_of(i)}={pick(edit rng, "true false")}").join(" ")}"
  })

  _ = ship(in_hour(12, texts), within: 30s)
  stop(server)
}

// A column has a few words of its own, or numbers among those, or an alarm word among them, or
// numbers that differ only in their alarm words.
fn draw_column(edit rng: random.Rng, kind: Int, most_words: Int) -> Text {
  own = random_words(edit rng, 1 + rng.below(most_words))
  match kind {
    0 => own + random_words(edit rng, 1)
    1 => "{own} 7"
    2 => "{own} failed"
    else => "1:ok 1:err"
  }
}

// Each log has its own number of words, so they can share a server.
fn check_drawn_logs(edit rng: random.Rng) {
  server = start_in("drawn")
  for round in 0..12 {
    width = 8 + 10 * round + rng.below(10)
    columns = List.filled_by(width, _ => draw_column(edit rng, round % 4, [1, 4, 12][round % 3]))
    texts = List.filled_by(4_000, _ => columns.map(column => pick(edit rng, column)).join(","))
    _ = ship(in_hour(12, texts), within: 10s)
  }

  stop(server)
}

fn main() {
  var rng = random.new(1)
  check_csv(edit rng)
  check_flags(edit rng)
  check_drawn_logs(edit rng)
}
