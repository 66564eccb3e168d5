// Saves a line as just what its pattern doesn't say, and rebuilds it from that.
import ./earlier_releases
import ./pattern { Pattern, Slot }
import ./words { Split }

// The word in each blank, in order, and the line's gaps if they aren't the pattern's.
pub data Packed { values: List<Text>, gaps: List<Text>? }

// Returns none unless the line has the pattern's fixed words.
pub fn pack(pattern: Pattern, line: Split) -> Packed? {
  claim (result is not none) == has_fixed_words(pattern.slots, line.words)
  claim if result is some(packed) { stands_for(pattern, packed, line) }

  if pattern.slots.size != line.words.size { return none }
  var values = List<Text>()
  for i, slot in pattern.slots {
    invariant values.size == blanks_before(pattern.slots, i)
    invariant every j in 0..i { word_at(pattern.slots, values, j) == line.words[j] }

    match slot.fixed_word() {
      some(word) => if word != line.words[i] { return none }
      none => values.push(line.words[i])
    }
  }

  Packed { values, gaps: if line.gaps == pattern.gaps { none } else { line.gaps } }
}

// Returns none if the values weren't packed for a pattern of this shape.
pub fn unpack(pattern: Pattern, packed: Packed) -> Split? {
  claim every line: Split {
    if stands_for(pattern, packed, line) { result == line }
  }

  gaps = packed.gaps else pattern.gaps
  if gaps.size != pattern.gaps.size { return none }
  var words = List<Text>(), used = 0
  for i, slot in pattern.slots {
    invariant words.size == i and used == blanks_before(pattern.slots, i)
    invariant every j in 0..i { word_at(pattern.slots, packed.values, j) == words[j] }

    match slot.fixed_word() {
      some(word) => words.push(word)
      none => {
        words.push(try packed.values.get(used))
        used += 1
      }
    }
  }

  Split { gaps, words }
}

// A saved line's word in each blank of a pattern that covers the one it was packed for. It copies
// no text, since a report asks this of millions of lines.
pub fn values_under(wider: Pattern, pattern: Pattern, packed: Packed) -> List<Str> {
  claim every line: Split {
    if stands_for(pattern, packed, line) and wider.covers(pattern) {
      result.size == blanks_before(wider.slots, wider.slots.size)
        and every i in 0..wider.slots.size {
          not wider.slots[i].is_blank()
            or result.get(blanks_before(wider.slots, i)) == line.words[i]
        }
    }
  }

  var values = List<Str>(), used = 0
  for i, slot in pattern.slots {
    invariant used == blanks_before(pattern.slots, i)
    invariant if wider.covers(pattern) {
      values.size == blanks_before(wider.slots, i) and every j in 0..i {
        not wider.slots[j].is_blank()
          or values.get(blanks_before(wider.slots, j)) == word_at(pattern.slots, packed.values, j)
      }
    }

    match slot.fixed_word() {
      some(word) => if wider.slots[i].is_blank() { values.push(word) }
      none => {
        values.push(packed.values[used])
        used += 1
      }
    }
  }

  values
}

// Any text that's packed under any pattern is rebuilt byte for byte.
pub proof fn is_rebuilt_exactly(pattern: Pattern, text: Str) {
  claim if pack(pattern, words.split(text)) is some(packed) {
    unpack(pattern, packed) is some(line) and line.join() == text
  }
}

// A line can be packed under any template that takes it, and under all that that may grow into.
pub proof fn covered_lines_pack(template: Pattern, wider: Pattern, line: Split) {
  claim if (template.covers(pattern.read(line).pattern)
        or earlier_releases.takes(template, pattern.read(line)))
      and wider.covers(template) {
    pack(template, line) is not none and pack(wider, line) is not none
  }
}

spec fn has_fixed_words(slots: [Slot], words: [Text]) -> Bool {
  slots.size == words.size
    and every i in 0..slots.size { slots[i].is_blank() or slots[i].fixed_word() == words[i] }
}

pub spec fn stands_for(pattern: Pattern, packed: Packed, line: Split) -> Bool {
  line.gaps == (packed.gaps else pattern.gaps)
    and line.words.size == pattern.slots.size
    and every i in 0..line.words.size { word_at(pattern.slots, packed.values, i) == line.words[i] }
}

spec fn word_at(slots: [Slot], values: [Text], i: Int) -> Text? {
  match try slots.get(i) {
    :word(word) | :alarm(word) => word
    :number | :value | :anything => values.get(blanks_before(slots, i))
  }
}

spec fn blanks_before(slots: [Slot], i: Int) -> Int {
  if 0 <= i <= slots.size { slots[..i].count(slot => slot.is_blank()) } else { 0 }
}
