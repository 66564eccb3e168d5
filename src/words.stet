// Breaks a line into words and the gaps between them, without losing a byte.

// A longer line, such as a stack trace, keeps all of its remaining text in its last word.
pub const max_words = 128

// `gaps[i]` comes before `words[i]`, and the last gap ends the line.
pub data Split { gaps: List<Text>, words: List<Text> } where gaps.size == words.size + 1

pub fn split(line: Str) -> Split {
  claim joined(result.gaps, result.words) == line.bytes

  var gaps = List<Text>(), words = List<Text>(), done = 0
  loop {
    // What has been split off so far is exactly the start of the line.
    invariant woven(gaps, words, words.size) == line.bytes[..done]

    start = end_of_run(line, done, of_separators: true)
    if start == line.size { break }
    is_last = words.size == max_words - 1
    end = if is_last { line.size } else { end_of_run(line, start, of_separators: false) }
    gaps.push(line[done..start])
    words.push(line[start..end])
    done = end
  }

  gaps.push(line[done..])
  Split { gaps, words }
}

pub fn Split.join(self) -> Text {
  claim result.bytes == joined(@gaps, @words)

  var line = ""
  for i, word in @words {
    line.add(@gaps[i])
    line.add(word)
  }

  line.add(@gaps[@words.size])
  line
}

fn end_of_run(line: Str, from: Size, of_separators: Bool) -> Size {
  require from <= line.size
  claim from <= result <= line.size

  var end = from
  while end < line.size and is_separator(line.bytes, end) == of_separators { end += 1 }
  end
}

const separators = ascii_set(" \t\r\n=,;()[]\{}<>|?&\"")

// These stay inside a word such as 12:00:01 or can't, and separate anywhere else.
const joiners = ascii_set(":'")

fn is_separator(line: [u8], at: Size) -> Bool {
  if not joiners.has(line[at]) { return separators.has(line[at]) }
  not (has_word_byte(line, at - 1) and has_word_byte(line, at + 1))
}

fn has_word_byte(line: [u8], at: Int) -> Bool {
  line.get(at) is some(byte) and not separators.has(byte) and not joiners.has(byte)
}

// The line that these gaps and words make.
pub spec fn joined(gaps: [Text], words: [Text]) -> [u8] {
  if gaps.size <= words.size { return [] }
  woven(gaps, words, words.size) + gaps[words.size].bytes
}

// The first `count` words, each after its gap.
spec fn woven(gaps: [Text], words: [Text], count: Int) -> [u8] {
  if count <= 0 or count > gaps.size or count > words.size { return [] }
  woven(gaps, words, count - 1) + gaps[count - 1].bytes + words[count - 1].bytes
}
