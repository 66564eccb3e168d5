// The words that tell of trouble, which mustn't hide in the template for good news.
import ./words { Split }

const alarm_words: Set<Text> = Set.of(
  """
    aborted alert cannot can't crashed crit critical denied emerg err error exception fail failed
    failure fatal invalid killed panic refused rejected severe timed timeout unable warn warning
    """.words()
    .map(word => "{word}")
)

const sentence_ends = ascii_set(".!")

// Whether the whole word is one, such as "Failed!".
pub fn is_alarm(word: Str) -> Bool {
  bare = word.trim_end_chars(sentence_ends)
  alarm_words.has(bare.lower_ascii()) or is_curly(bare)
}

// Whether the whole word is "can’t", which older templates took for an ordinary word.
pub fn is_curly(word: Str) -> Bool {
  word.trim_end_chars(sentence_ends).equals_no_case_ascii("can’t")
}

// The alarm words among the parts of a word such as "ERROR:root:mail", in lowercase and sorted.
// Older templates tell their lines by just these, so what this finds mustn't change.
pub fn inside(word: Str) -> List<Text> {
  var found = List<Text>(), start = 0
  for at in 0..word.size {
    // The proofs in homes.stet need to know that this returns, and so that the list has a bound.
    invariant start <= at and found.size <= at

    if not is_in_part(word.bytes, at) {
      start = at + 1
    } else if not is_in_part(word.bytes, at + 1) {
      if alarm_named(without_color(word.bytes[start..at + 1])) is some(name) {
        found.push_unique(name)
      }
    }
  }

  found.sort()
  found
}

const longest_alarm = alarm_words.map(name => name.size).max() else 0

fn alarm_named(part: [u8]) -> Text? {
  if part.size > longest_alarm { return none }
  name = (try part.utf8()).lower_ascii()
  if alarm_words.has(name) { name } else { none }
}

// Digits don't end a part, or random ids would often spell "err".
fn is_in_part(word: [u8], at: Int) -> Bool { is_alphanumeric(word, at) or word.get(at) == '\'' }

fn is_alphanumeric(word: [u8], at: Int) -> Bool {
  word.get(at) is some(byte) and (byte.is_letter() or byte.is_digit())
}

const digits = ascii_set("0123456789")

// A terminal's color code ends with digits and an "m", as in "\u{1b}[31mERROR".
fn without_color(part: [u8]) -> [u8] {
  end = part.skip(0, digits)
  if end > 0 and part.get(end) == 'm' { part[end + 1..] } else { part }
}

// A word with none of these has nothing wrapped, unless it starts with a terminal's "K".
const wrappers = ascii_set("'\\\u{1b}")

// The alarm words that a part's edges hide from `inside`, because a quote or an escape's letter
// touches them, or they're spelled "can’t". It may find some that `inside` does too.
pub fn wrapped(line: Split, position: Size) -> List<Text> {
  require position < line.words.size

  word = line.words[position].bytes
  var found = List<Text>(), start = 0
  if word.find_in(wrappers) is none and word.first() != 'K' and not word.contains("’") {
    return found
  }

  context = context_of(line, position)
  for at in 0..word.size {
    if not is_alphanumeric(word, at) {
      start = at + 1
    } else if not is_alphanumeric(word, at + 1) {
      (name, end) = alarm_in(word, start, at + 1, context) else continue
      if stands_apart(word, start, end, context) { found.push_unique(name) }
    }
  }

  found
}

// What `inside` and `wrapped` found, sorted and each once.
pub fn in_either(plain: [Text], others: [Text]) -> List<Text> {
  if others.is_empty() { return copy plain }
  alarm_words.keys().filter(name => plain.has(name) or others.has(name)).sorted()
}

// What the rest of its line says about a word. `[` separates words, and so does a quote at a word's
// edge, so the word alone doesn't show them.
data Context {
  follows_escape: Bool,  // It comes right after a terminal's "\u{1b}[".
  follows_quote: Bool,

  // Where in the word the line's first quote is, and the last that could close one. They're -1 if
  // they come before the word, and its size if they come after.
  first_quote: Int,
  last_closing_quote: Int,
}

fn context_of(line: Split, position: Size) -> Context {
  require position < line.words.size

  (word, gap) = (line.words[position], line.gaps[position])
  has_quote_before = line.gaps[..position + 1].any(text => text.has('\''))
    or line.words[..position].any(text => text.has('\''))
  has_quote_after = line.gaps[position + 1..].any(text => text.has('\''))
    or line.words[position + 1..].any(text => last_closing_quote(text) >= 0)
  Context {
    follows_escape: position > 0 and line.words[position - 1].ends_with("\u{1b}") and gap == "[",
    follows_quote: gap.ends_with("'"),
    first_quote: if has_quote_before { -1 } else { word.find_or_end('\'') },
    last_closing_quote: if has_quote_after { word.size } else { last_closing_quote(word) },
  }
}

// A quote that's followed by a letter or a digit is usually an apostrophe.
fn last_closing_quote(word: [u8]) -> Int {
  for at in reverse 0..word.size {
    if word[at] == '\'' and not is_alphanumeric(word, at + 1) { return at }
  }

  -1
}

// The alarm word that a run of letters and digits spells or begins, and where that ends.
fn alarm_in(word: [u8], start: Int, end: Int, context: Context) -> (Text, Int)? {
  (before, run, rest) = (try word.slice(0, start), try word.slice(start, end), word[end..])
  has_escape_letter = match run.first() else return none {
    't' | 'n' | 'r' => before.ends_with("\\")
    'K' => if start == 0 { context.follows_escape } else { before.ends_with("\u{1b}[") }
    else => false
  }

  // Both are tried, since a path such as C:\timeout only looks as if it had an escape.
  (name, more) = try (spelled(without_color(run), rest)
    else if has_escape_letter { spelled(run[1..], rest) } else { none })
  (name, end + more)
}

// The alarm word that these letters are, and how many bytes of `rest` it takes to finish it.
fn spelled(letters: [u8], rest: [u8]) -> (Text, u8)? {
  if alarm_named(letters) is some(name) { return (name, 0) }
  if not letters.equals_no_case_ascii("can") { return none }
  at: u8 = if rest.starts_with("'") { 1 } else if rest.starts_with("’") { 3 } else { return none }
  if rest.get(at)?.lower_ascii() != 't' or is_alphanumeric(rest, at + 1) { return none }
  ("can't", at + 1)
}

// A quote that touches an alarm word has to be one of a pair, or "error's" would count.
fn stands_apart(word: [u8], start: Size, end: Int, context: Context) -> Bool {
  is_opened = if start == 0 { context.follows_quote } else { word.get(start - 1) == '\'' }
  if word.get(end) == '\'' {
    is_opened or (context.first_quote < start and not is_alphanumeric(word, end + 1))
  } else {
    start == 0 or not is_opened or context.last_closing_quote >= end
  }
}
