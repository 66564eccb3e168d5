// The words that tell of trouble, which mustn't hide in the template for good news.
//
// Two searches find them inside a longer word: `frozen_search`, which is all that some saved
// templates know of, and `wrapped_search`, which came later. Saved templates tell their lines by
// what's found, so finding more, even by adding a word, takes a new kind in earlier_releases.stet.
import ./words { Split }

const alarm_words: Set<Text> = Set.of(
  """
    aborted alert cannot can't crashed crit critical denied emerg err error exception fail failed
    failure fatal invalid killed panic refused rejected severe timed timeout unable warn warning
    """.words()
    .map(word => "{word}")
)

pub const curly_apostrophe = "’"

// Each way to write an alarm word in lowercase, and the word that it counts as.
const spellings: Map<Text, Text> = Map.of_pairs(alarm_words.keys().flat_map(spellings_of))

fn spellings_of(name: Text) -> List<(Text, Text)> {
  [(name, name), (name.replace("'", curly_apostrophe), name)]
}

const longest_spelling = spellings.keys().map(spelling => spelling.size).max() else 0

fn alarm_named(part: [u8]) -> Text? {
  if part.size > longest_spelling { return none }
  spellings.get((try part.utf8()).lower_ascii())
}

const sentence_ends = ascii_set(".!")

// Whether the whole word is one, such as "Failed!".
pub fn is_alarm(word: Str) -> Bool {
  spellings.has(word.trim_end_chars(sentence_ends).lower_ascii())
}

// The alarm words among the parts of a word such as "ERROR:root:mail", in lowercase and sorted.
// It's just what earlier releases found, so that mustn't change.
pub fn frozen_search(word: Str) -> List<Text> {
  var found = List<Text>(), start = 0
  for at in 0..word.size {
    // The proofs in homes.stet need to know that this returns, and so that the list has a bound.
    invariant start <= at and found.size <= at

    if not is_in_part(word.bytes, at) {
      start = at + 1
    } else if not is_in_part(word.bytes, at + 1) {
      if alarm_named(without_color(word.bytes[start..at + 1])) is some(name) {
        found.push_unique(name)
      }
    }
  }

  found.sort()
  found
}

// Digits don't end a part, or random ids would often spell "err".
fn is_in_part(word: [u8], at: Int) -> Bool { is_alphanumeric(word, at) or word.get(at) == '\'' }

const alphanumerics = ascii_set_where(byte => byte.is_letter() or byte.is_digit())

fn is_alphanumeric(word: [u8], at: Int) -> Bool {
  word.get(at) is some(byte) and alphanumerics.has(byte)
}

const digits = ascii_set("0123456789")

// A terminal's color code ends with digits and an "m", as in "\u{1b}[31mERROR".
fn without_color(part: [u8]) -> [u8] {
  end = part.skip(0, digits)
  if end > 0 and part.get(end) == 'm' { part[end + 1..] } else { part }
}

const wrappers = ascii_set("'\\\u{1b}")

// Most words have none of these marks, and can skip the search. A terminal's "K" starts a word,
// since the "[" before it is a separator.
fn may_have_wrapped(word: [u8]) -> Bool {
  word.find_in(wrappers) is not none or word.first() == 'K' or word.contains(curly_apostrophe)
}

// The alarm words that `frozen_search` misses, because a quote or an escape's letter touches them,
// or their apostrophe is curly. It may find some that the other does too.
pub fn wrapped_search(line: Split, position: Size) -> List<Text> {
  require position < line.words.size

  word = line.words[position].bytes
  var found = List<Text>(), start = 0
  if not may_have_wrapped(word) { return found }

  context = context_of(line, position)
  for at in 0..word.size {
    if not is_alphanumeric(word, at) {
      start = at + 1
    } else if not is_alphanumeric(word, at + 1) {
      (name, end) = alarm_in(word, start, at + 1, context) else continue
      if stands_apart(word, start, end, context) { found.push_unique(name) }
    }
  }

  found
}

// What the two searches found, sorted and each once.
pub fn combined(frozen: [Text], wrapped: [Text]) -> List<Text> {
  if wrapped.is_empty() { return copy frozen }
  alarm_words.keys().filter(name => frozen.has(name) or wrapped.has(name)).sorted()
}

// What the rest of its line says about a word. `[` separates words, and so does a quote at a word's
// edge, so the word alone doesn't show them.
data Context {
  follows_escape: Bool,  // It comes right after a terminal's "\u{1b}[".
  follows_quote: Bool,

  // Whether the line has a quote before the word, and one after it that could close a quotation.
  has_quote_before: Bool,
  has_closing_quote_after: Bool,

  // The word's own quotes. They're found once, since a long word may have thousands of alarms.
  first_quote: Size?,
  last_closing_quote: Size?,
}

fn context_of(line: Split, position: Size) -> Context {
  require position < line.words.size

  (word, gap) = (line.words[position], line.gaps[position])
  Context {
    follows_escape: position > 0 and line.words[position - 1].ends_with("\u{1b}") and gap == "[",
    follows_quote: gap.ends_with("'"),
    has_quote_before: line.gaps[..position + 1].any(text => text.has('\''))
      or line.words[..position].any(text => text.has('\'')),
    has_closing_quote_after: line.gaps[position + 1..].any(text => text.has('\''))
      or line.words[position + 1..].any(text => last_closing_quote(text) is not none),
    first_quote: word.find('\''),
    last_closing_quote: last_closing_quote(word),
  }
}

// In these two, `at` counts bytes from the start of the word.
fn Context.opens_before(self, at: Int) -> Bool {
  @has_quote_before or (@first_quote is some(quote) and quote < at)
}

fn Context.closes_from(self, at: Int) -> Bool {
  @has_closing_quote_after or (@last_closing_quote is some(quote) and quote >= at)
}

// A quote that's followed by a letter or a digit is usually an apostrophe.
fn last_closing_quote(word: [u8]) -> Size? {
  for at in reverse 0..word.size {
    if word[at] == '\'' and not is_alphanumeric(word, at + 1) { return at }
  }

  none
}

// The alarm word that a run of letters and digits spells or begins, and where that ends.
fn alarm_in(word: [u8], start: Int, end: Int, context: Context) -> (Text, Int)? {
  (before, run) = (try word.slice(0, start), try word.slice(start, end))
  has_escape_letter = match run.first() else return none {
    't' | 'n' | 'r' => before.ends_with("\\")
    'K' => if start == 0 { context.follows_escape } else { before.ends_with("\u{1b}[") }
    else => false
  }

  // Both are tried, since a path such as C:\timeout only looks as if it had an escape.
  spelled(word, end - without_color(run).size, end)
    else if has_escape_letter { spelled(word, start + 1, end) } else { none }
}

// The alarm word that these letters are, or that they are with the apostrophe and the letters that
// follow them, and where it ends.
fn spelled(word: [u8], start: Int, end: Int) -> (Text, Int)? {
  if alarm_named(try word.slice(start, end)) is some(name) { return (name, end) }
  rest = try word.slice(end, word.size)
  suffix = try (rest.strip_prefix("'") else rest.strip_prefix(curly_apostrophe))
  suffix_end = word.size - suffix.size + suffix.skip(0, alphanumerics)
  (try alarm_named(try word.slice(start, suffix_end)), suffix_end)
}

// A quote that touches an alarm word has to be one of a pair, or "error's" would count.
fn stands_apart(word: [u8], start: Size, end: Int, context: Context) -> Bool {
  is_opened = if start == 0 { context.follows_quote } else { word.get(start - 1) == '\'' }
  if word.get(end) == '\'' {
    is_opened or (context.opens_before(start) and not is_alphanumeric(word, end + 1))
  } else {
    start == 0 or not is_opened or context.closes_from(end)
  }
}
