// Which lines a pattern takes if an earlier release saved it. The first ones found fewer alarm
// words, and a pattern keeps just the lines that it took then. Otherwise lines would move to new
// templates at an upgrade, and a report would show a change where there was none.
//
// There are three kinds of version, by what the release that saved them could find:
//
// 1. Only alarm words that stand alone. Its `inner_alarms` is none, which means that a line may
//    have any, so its blanks take "status:failed". No line widens it.
// 2. Also those that `alarms.frozen_search` finds. A line has to have just the same of those, but
//    its blanks take a wrapped one, such as "'failed'.". It widens unless it `has_unknown_alarm`.
// 3. Also the wrapped ones, and "can’t". This is all that's saved today, even by widening one of
//    the others, and it takes the lines that `Pattern.covers` says.
//
// The first two have `Version.predates_wrapped_alarms`, and take "can’t" for an ordinary word.
//
// A version of the last two kinds has no `inner_alarms` either, if it came of merging templates
// that differ in them. That means just what it does in the first kind, so nothing has to tell them
// apart.
import ./alarms
import ./pattern { InnerAlarms, Pattern, Reading, Slot }
import ./words { Split }

// Whether a pattern of the first two kinds takes the line.
pub fn takes(saved: Pattern, line: Reading) -> Bool {
  saved.matches_slots(line.pattern, slot_takes)
    and pattern.allows(saved.inner_alarms, line.frozen_alarms)
}

fn slot_takes(saved: Slot, slot: Slot) -> Bool {
  saved.covers(slot)
    or (slot is :alarm(word)
      and (saved is :value or saved.fixed_word() == word)
      and is_new_spelling(word))
}

// Whether the word is an alarm word today, and was an ordinary one to the first two kinds.
fn is_new_spelling(word: Str) -> Bool {
  word.contains(alarms.curly_apostrophe) and alarms.is_alarm(word)
}

// Whether a pattern of any kind could take the line, going by its inner alarms alone.
pub fn any_kind_allows(inner_alarms: List<InnerAlarms>?, line: Reading) -> Bool {
  pattern.allows(inner_alarms, line.pattern.inner_alarms)
    or pattern.allows(inner_alarms, line.frozen_alarms)
}

// Whether a fixed word has an alarm word that the pattern doesn't know of. Widening such a pattern
// could put that word in a blank, along with good news.
pub fn has_unknown_alarm(saved: Pattern) -> Bool {
  known = saved.inner_alarms else return false
  line = sample_line(saved)
  for position, slot in saved.slots {
    :word(word) = slot else continue
    if is_new_spelling(word) { return true }
    for name in alarms.wrapped_search(line, position) {
      if not known.any(((at, names)) => at == position and names.has(name)) { return true }
    }
  }

  false
}

// The quotes and escapes that wrap a word may be elsewhere in its line, so that search needs a
// whole line. A pattern doesn't keep its blanks' words, so each gets one that can't wrap anything.
fn sample_line(saved: Pattern) -> Split {
  Split { gaps: saved.gaps, words: saved.slots.map(slot => "{slot.fixed_word() else "0"}") }
}
