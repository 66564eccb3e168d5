// Helpers for the tests that call the code directly. Those that run the server use scenes.tests.
import time
import ./batches
import ./learning
import ./pattern { Pattern, Reading }
import ./shelves { Shelves }
import ./state { State, TemplateId }
import ./words

// Each text as many times as its count says.
pub fn repeated(counted: [(Str, Int)]) -> List<Str> {
  counted.flat_map(((text, count)) => List.filled(count, text))
}

pub fn reading_of(text: Str) -> Reading { pattern.read(words.split(text)) }

// The narrowest pattern that the line fits.
pub fn pattern_of(text: Str) -> Pattern { reading_of(text).pattern }

// Learns from the texts as one batch, and returns each one's template. It saves no line.
pub fn learn_all(edit state: State, texts: [Str]) -> List<TemplateId> {
  var ids = List<TemplateId>(), shelves: Shelves = Map()
  for text in texts {
    ids.push(learning.learn(edit state, edit shelves, reading_of(text)))
  }

  ids
}

// Saves a batch of one line, which is stamped that many seconds after 1970.
pub fn add_line(edit state: State, text: Str, second: Int = 0) {
  at = time.Timestamp.of(Moment.from_seconds(second))
  _ = batches.add(edit state, [batches.Incoming { at, split: words.split(text) }])
}
