// The words that tell of trouble, which mustn't hide in the template for good news.

const alarm_words: Set<Text> = Set.of(
  """
    aborted alert cannot can't crashed crit critical denied emerg err error exception fail failed
    failure fatal invalid killed panic refused rejected severe timed timeout unable warn warning
    """.words()
    .map(word => "{word}")
)

const sentence_ends = ascii_set(".!")

// Whether the whole word is one, such as "Failed!".
pub fn is_alarm(word: Str) -> Bool {
  alarm_words.has(word.trim_end_chars(sentence_ends).lower_ascii())
}

// The alarm words among the parts of a word such as "ERROR:root:mail", in lowercase and sorted.
pub fn inside(word: Str) -> List<Text> {
  var found = List<Text>(), start = 0
  for at in 0..word.size {
    // The proofs in homes.stet need to know that this returns, and so that the list has a bound.
    invariant start <= at and found.size <= at

    if not is_in_part(word.bytes, at) {
      start = at + 1
    } else if not is_in_part(word.bytes, at + 1) {
      part = without_color(word.bytes[start..at + 1])
      if part.utf8()?.lower_ascii() is some(name) and alarm_words.has(name) {
        found.push_unique(name)
      }
    }
  }

  found.sort()
  found
}

// Digits don't end a part, or random ids would often spell "err".
fn is_in_part(word: [u8], at: Int) -> Bool {
  word.get(at) is some(byte) and (byte.is_letter() or byte.is_digit() or byte == '\'')
}

const digits = ascii_set("0123456789")

// A terminal's color code ends with digits and an "m", as in "\u{1b}[31mERROR".
fn without_color(part: [u8]) -> [u8] {
  end = part.skip(0, digits)
  if end > 0 and part.get(end) == 'm' { part[end + 1..] } else { part }
}
