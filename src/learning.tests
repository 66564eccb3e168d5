import random
import ./fixtures { learn_all }
import ./merging

fn texts(state: State) -> List<Text> {
  state.templates.all().values().map(each => each.pattern.text())
}

test "similar lines share a template, and others don't" {
  var state = State {}
  lines = [
    "user ann logged in", "disk 3 is full", "user bo logged in", "disk 4 is full", "user left",
  ]
  expect learn_all(edit state, lines) == [1, 2, 1, 2, 3]
  expect texts(state) == ["user <*> logged in", "disk <#> is full", "user left"]
  expect state.template(1).version == 3 and state.template(2).version == 2
}

test "a template doesn't wear away one word at a time" {
  var state = State {}
  expect learn_all(edit state, ["a b c d", "x b c d", "a x c d"]) == [1, 1, 2]
}

test "a line widens the template that it's most like, or else the oldest" {
  var state = State {}
  expect learn_all(edit state, ["a b c d e f", "a b c x y z", "a b c x y f"]) == [1, 2, 2]
  expect learn_all(edit state, ["p q r s", "p q x y", "p q r y"]) == [3, 4, 3]
}

test "a failure gets a template of its own" {
  var state = State {}
  lines = ["mail to relay sent", "mail to relay queued", "mail to relay failed"]
  expect learn_all(edit state, lines) == [1, 1, 2]
}

// What may be written before and after a piece of news, in one word.
const surroundings: List<(Text, Text)> = [
  ("", ""),
  ("", "."),
  ("", ":root:mail"),
  ("status:", ""),
  ("daemon...", ""),
  ("*", "*"),
  ("app.", ".7"),
  ("job-7-", ""),
  ("DB_", "_CODE"),
  ("", `\n`),
  ("31m", "\u{1b}"),
  ("é\u{a0}", "…"),
  ("WARN:", ""),
]

const good_news: List<Text> = ["ok", "INFO", "terror", "errand", "err0r"]
const bad_news: List<Text> = ["error", "ERROR", "Failed", "can't", "err"]

test "lines that tell of different trouble never share a template" (seed: u64) {
  var rng = random.new(seed), state = State {}, trouble_of = Map<TemplateId, List<Text>>()
  for _ in 0..60 {
    var line = "mail relay said this and that", trouble = List<Text>()
    for _ in 0..2 {
      (before, after) = surroundings[rng.below(surroundings.size)]
      is_bad = rng.below(4) == 0
      news = rng.choice(if is_bad { bad_news } else { good_news }) else panic("there's news")
      line += " {before}{news}{after}"
      trouble.push(if is_bad { news.lower_ascii() } else { "" })
    }

    expect trouble_of.get_or_insert(learn_all(edit state, [line])[0], trouble) == trouble
  }
}

// Loggers wrap news in layers, such as quotes inside a color inside JSON's escapes. Each layer goes
// before and after what's within it. The letter that ends an escape isn't a part of the news.
const layers: List<(Text, Text)> = [
  ("'", "'"),
  ("'", "'."),
  ("b'", "'"),
  ("'it ", "'!"),
  ("'", " again'."),
  (`\t`, `\t`),
  (`7Z\n`, ""),
  (`\r`, `\n`),
  ("\u{1b}[K", ":"),
  ("\u{1b}[01;31m", "\u{1b}[m"),
  ("app.", "…"),
  ("‘", "’"),
]

test "bad news never shares a template with good news that's wrapped in the same way" (seed: u64) {
  var rng = random.new(seed)
  var good = copy (rng.choice(good_news) else panic("there's news"))
  var bad = copy (rng.choice(bad_news + ["can’t", "CAN’T"]) else panic("there's news"))
  if rng.below(3) == 0 {
    next = Char(u8(rng.below(128)))
    (good, bad) = ("'{good}'{next}", "'{bad}'{next}")
  }

  for _ in 0..rng.below(4) {
    (before, after) = layers[rng.below(layers.size)]
    (good, bad) = ("{before}{good}{after}", "{before}{bad}{after}")
  }

  // This may put the news in a long line's last word, which holds all the rest.
  start = "the mail relay said ".repeat(if rng.below(4) == 0 { 32 } else { 1 })
  var state = State {}
  ids = learn_all(edit state, ["{start}{good}", "{start}fine", "{start}{bad}", "{start}{good}"])
  expect ids.count(id => id == ids[2]) == 1
}

// Or else each new value would be reported as a new kind of message.
test "a value beside an alarm word can still vary" {
  var state = State {}
  names = ["GET page /ann/alert", "GET page /bo/alert", "GET page /cy/ALERT"]
  expect learn_all(edit state, names) == [1, 1, 1]
  expect learn_all(edit state, ["timeout:30s", "timeout:45s"]) == [2, 2]
}

// A plain learner, which tries every template for every line. Its patterns are strings, with a
// letter for each word, `!` for an alarm word, `#` for a number, `*` for a value and `?` for
// anything.
fn plain_union(a: Str, b: Str) -> Text {
  var union = ""
  for i in 0..a.size {
    is_alarming = [a[i], b[i]].any(symbol => symbol is '!' | '?')
    union.push(if a[i] == b[i] { a[i] } else if is_alarming { '?' } else { '*' })
  }

  union
}

// `history` has each pattern that there has been, with the template that its lines now belong to.
type PlainLearner {
  patterns: Map<Int, Text> = Map(),
  history: List<(Text, Int)> = [],
  pinned: Set<Int> = Set(),
}

fn PlainLearner.learn(edit self, line: Str, new_id: Int) -> Int {
  for (known, id) in @history {
    if known.size == line.size and plain_union(known, line) == known { return id }
  }

  var choices = List<(Int, Int, Text)>()
  for id, known in @patterns {
    if known.size != line.size or @pinned.has(id) { continue }
    union = plain_union(known, line)
    values = union.count("*")
    if not union.contains("?") and union.size - union.count("#") - values >= 2 * values {
      choices.push((values, id, union))
    }
  }

  (_, id, union) = choices.min() else (0, new_id, "{line}")
  @patterns[id] = union
  @history.push((union, id))
  id
}

fn PlainLearner.merge(edit self, source: Int, target: Int) {
  @patterns[target] = plain_union(@patterns[target], @patterns[source])
  _ = @patterns.swap_remove(source)
  @history.push((@patterns[target], target))
  for edit entry in @history {
    if entry.1 == source { entry.1 = target }
  }
}

fn text_for(line: Str) -> Text {
  line.chars.map(symbol => "{symbol} ").join("").replace("#", "42").replace("!", "error")
}

// Few enough symbols that lines are often alike, and enough that the index is worth using.
const symbols = "aaaabbcdefg#!"

test "the index finds what trying every template would, and no line changes its template" (
  seed: u64,
  length: u8,
) {
  var rng = random.new(seed)
  var state = State {}
  var plain = PlainLearner {}
  var learned = List<(Text, Int)>()
  for _ in 0..80 {
    var line = ""
    for _ in 0..length % 7 + rng.below(2) { line.push(symbols[rng.below(symbols.size)]) }
    text = text_for(line)
    id = plain.learn(line, state.last_template_id + 1)
    expect learn_all(edit state, [text]) == [id]
    learned.push((text, id))

    other = rng.choice(plain.patterns.keys()) else panic("there's a template")
    if rng.below(10) == 0 {
      plain.pinned.add(id)
      _ = state.templates.update(id, template => { template.is_pinned = true })
    } else if rng.below(10) == 0 and rng.choice(plain.pinned.keys()) is some(pinned) {
      _ = plain.pinned.swap_remove(pinned)
      _ = state.templates.update(pinned, template => { template.is_pinned = false })
    } else if rng.below(20) == 0 and other != id and not plain.pinned.has_any(Set.of([id, other])) {
      if plain.patterns[other].size != line.size { continue }
      plain.merge(other, id)
      merging.merge(edit state, other, id)
    }
  }

  for (text, id) in learned {
    expect learn_all(edit state, [text]) == [state.current_id(id)]
  }
}

// No word is rare in these, so most of each batch is looked up on a shelf.
test "a large batch from a few words goes where trying every template would put it" (seed: u64) {
  var rng = random.new(seed), state = State {}, plain = PlainLearner {}
  length = 4 + rng.below(9)
  for _ in 0..3 {
    var texts = List<Text>(), expected = List<Int>(), last_id = state.last_template_id
    for _ in 0..80 {
      var line = ""
      for _ in 0..length { line.push("aaaaabbbbcc#!"[rng.below(13)]) }
      texts.push(text_for(line))
      expected.push(plain.learn(line, last_id + 1))
      last_id = max(last_id, expected[expected.size - 1])
    }

    expect learn_all(edit state, texts.map(text => text[..])) == expected
    ids = plain.patterns.keys().filter(id => not plain.pinned.has(id))
    if ids.size < 3 { return }
    plain.merge(ids[0], ids[1])
    merging.merge(edit state, ids[0], ids[1])
    plain.pinned.add(ids[2])
    _ = state.templates.update(ids[2], template => { template.is_pinned = true })
  }
}
