// What a template looks like: a row of fixed words and blanks.
import ./alarms
import ./words { Split }

// A word with a digit in it is taken for a value from the start. An alarm word, such as "failed",
// doesn't fit an ordinary blank, so that bad news can't hide in the template for good news.
pub type Slot =
  | word(Text)   // just this word
  | alarm(Text)  // just this alarm word
  | number       // any word that has a digit
  | value        // any word but an alarm word
  | anything     // any word, which only a merge by hand asks for

// A word's position, and the alarm words that are only parts of it, as in "status:failed".
pub type InnerAlarms = (Int, List<Text>)

pub data Pattern {
  slots: List<Slot>,

  // These are from the template's first line. They're for display, and for saving space, and play
  // no part in matching.
  gaps: List<Text>,

  // A line has to have just these, while the rest of their words may vary. With none it may have
  // any. earlier_releases.stet says how a pattern comes to have none.
  inner_alarms: List<InnerAlarms>? = none,
} where gaps.size == slots.size + 1

// All that decides which template a line goes to.
pub data Reading {
  pattern: Pattern,  // the narrowest that the line fits

  // The inner alarms that an earlier release would have found in it. Like a pattern's, they're
  // optional so that the two compare without a copy, but a line always has a list.
  frozen_alarms: List<InnerAlarms>?,
}

// Lines are of one kind if they read the same but for their spacing. So they have the same words,
// but for those with digits, and the same alarm words inside those, of which the same are wrapped.
pub type Kind = (List<Slot>, List<InnerAlarms>?, List<InnerAlarms>?)

pub spec fn Reading.kind(self) -> Kind { (@pattern.slots, @pattern.inner_alarms, @frozen_alarms) }

pub fn read(line: Split) -> Reading {
  var inner_alarms = List<InnerAlarms>(), frozen_alarms = List<InnerAlarms>()
  for position, word in line.words {
    (frozen, wrapped) = (alarms.frozen_search(word), alarms.wrapped_search(line, position))
    if (frozen.is_empty() and wrapped.is_empty()) or alarms.is_alarm(word) { continue }
    inner_alarms.push((position, alarms.combined(frozen, wrapped)))
    if not frozen.is_empty() { frozen_alarms.push((position, frozen)) }
  }

  slots = line.words.map(word => narrowest_slot(word))
  Reading { pattern: Pattern { slots, gaps: line.gaps, inner_alarms }, frozen_alarms }
}

fn narrowest_slot(word: Str) -> Slot {
  if word.bytes.any(byte => byte.is_digit()) { return :number }
  if alarms.is_alarm(word) { :alarm(word) } else { :word(word) }
}

// Returns none for a blank.
pub fn Slot.fixed_word(self) -> Str? {
  match self {
    :word(word) | :alarm(word) => word
    :number | :value | :anything => none
  }
}

pub fn Slot.is_blank(self) -> Bool { @fixed_word() is none }

// Whether every word that fits `other` fits this slot too.
pub fn Slot.covers(self, other: Slot) -> Bool {
  match self {
    :anything => true
    :value => other is :word(_) | :number | :value
    :word(_) | :alarm(_) | :number => self == other
  }
}

// The narrowest slot that covers both.
fn Slot.widened(self, other: Slot) -> Slot {
  claim result.covers(self) and result.covers(other)
  claim every slot: Slot {
    if slot.covers(self) and slot.covers(other) { slot.covers(result) }
  }

  if self == other { return self }
  if Slot.value.covers(self) and Slot.value.covers(other) { :value } else { :anything }
}

pub fn Pattern.blank_count(self) -> Size { @slots.count(slot => slot.is_blank()) }

// Whether every line that fits `other` fits this pattern too.
pub fn Pattern.covers(self, other: Pattern) -> Bool {
  @matches_slots(other, Slot.covers) and allows(@inner_alarms, other.inner_alarms)
}

// Whether the two have one length, and the test holds of their slots at each position.
pub fn Pattern.matches_slots(self, other: Pattern, fits: fn(Slot, Slot) -> Bool) -> Bool {
  @slots.size == other.slots.size and every i in 0..@slots.size { fits(@slots[i], other.slots[i]) }
}

// Whether a pattern whose inner alarms are `wanted` can take a line that has those in `found`.
pub fn allows(wanted: List<InnerAlarms>?, found: List<InnerAlarms>?) -> Bool {
  wanted is none or wanted == found
}

// The narrowest pattern that covers both. There's none if they differ in length.
pub fn Pattern.widened(self, other: Pattern) -> Pattern? {
  claim (result is none) == (@slots.size != other.slots.size)
  claim if result is some(wide) { wide.covers(self) and wide.covers(other) }
  claim if @covers(other) { result == self }

  if @slots.size != other.slots.size { return none }
  Pattern {
    slots: List.filled_by(@slots.size, i => @slots[i].widened(other.slots[i])),
    gaps: @gaps,
    inner_alarms: if @inner_alarms == other.inner_alarms { @inner_alarms } else { none },
  }
}

// Whether this still describes one kind of message. Learning never widens a template past that.
pub fn Pattern.is_specific(self) -> Bool {
  fixed_words = @slots.count(slot => not slot.is_blank())
  not @slots.has(:anything) and fixed_words >= 2 * @slots.count(slot => slot is :value)
}

// How many free blanks this would have if it were widened for `other`, or none unless it would be
// specific and keep its inner alarms. It's asked of many templates for each line, so it doesn't
// build the widened pattern.
pub fn Pattern.free_blanks_with(self, other: Pattern) -> Int? {
  claim if result is not none { @has_alarms_of(other) }

  if @slots.size != other.slots.size or @inner_alarms != other.inner_alarms { return none }
  var fixed_words = 0, free_blanks = 0
  for i, slot in @slots {
    if slot == other.slots[i] and slot is not :value | :anything {
      if not slot.is_blank() { fixed_words += 1 }
    } else {
      if not (Slot.value.covers(slot) and Slot.value.covers(other.slots[i])) { return none }
      free_blanks += 1
      if 3 * free_blanks > @slots.size { return none }
    }
  }

  if fixed_words >= 2 * free_blanks { free_blanks } else { none }
}

// Whether the two have the same alarm words in the same places, alone or inside other words.
pub spec fn Pattern.has_alarms_of(self, other: Pattern) -> Bool {
  @inner_alarms == other.inner_alarms
    and @slots.size == other.slots.size
    and every i in 0..@slots.size {
      @slots[i] == other.slots[i]
        or (@slots[i] is not :alarm(_) | :anything and other.slots[i] is not :alarm(_) | :anything)
    }
}

pub fn Pattern.text(self) -> Text {
  Split { gaps: @gaps, words: List.filled_by(@slots.size, i => @slot_text(i)) }.join()
}

// A blank shows its inner alarms, as in `<*:failed>`, or two templates could look the same.
fn Pattern.slot_text(self, position: Size) -> Text {
  if @slots[position].fixed_word() is some(word) { return word }
  var blank: Text = if @slots[position] is :number { "#" } else { "*" }
  for (at, names) in @inner_alarms else [] {
    if at == position { blank.add(":{names.join(":")}") }
  }

  "<{blank}>"
}
