// The common values of one blank, in bounded space however many different ones it sees. This is the
// Misra-Gries summary, which can be merged without losing its guarantee.
import server/store

const max_values = 100

// Longer values are counted by how they begin.
const max_value_bytes = 200

// A value's true count is from its count here, or 0 if it has none, to `slack` more than that. The
// slack is 0 until there are too many different values, and is at most 1/21 of all that were added.
//
// The values are end to end in `text`. Every batch reads and saves all the tallies of its
// templates, which is too slow with an allocation for each value.
pub data Tally { text: Text = "", entries: List<Entry> = [], slack: Int = 0 }

// Where a value ends in the text, and its count.
pub data Entry { end: Size, count: Int }

pub Tally is store.Row {
  version = 2
  fn upgrade(take old: TallyV1) -> Tally {
    var tally = Tally { slack: old.slack }
    for value, count in old.counts { tally.push(value, count) }
    tally
  }
}

// Earlier releases saved this, with up to 20 values.
data TallyV1 { counts: Map<Text, Int> = Map(), slack: Int = 0 }
pub TallyV1 is store.Row

fn Tally.value(self, i: Size) -> Str {
  start = if i == 0 { 0 } else { @entries[i - 1].end }
  @text[start..@entries[i].end]
}

fn Tally.push(edit self, value: Str, count: Int) {
  @text.add(value)
  @entries.push(Entry { end: @text.size, count })
}

pub fn Tally.add(edit self, values: [Str]) {
  var counts = Map<Text, Int>()
  for value in values {
    if value.size <= max_value_bytes {
      counts.increment(value)
    } else {
      counts.increment("{value.first_bytes(max_value_bytes)}…")
    }
  }

  @add_counts(counts)
}

pub fn Tally.merge(edit self, other: Tally) {
  @slack += other.slack
  @add_counts(Map.of_pairs(other.counted()))
}

fn Tally.add_counts(edit self, take counts: Map<Text, Int>) {
  for i in 0..@entries.size {
    if counts.swap_remove(@value(i)) is some(more) { @entries[i].count += more }
  }

  for value, count in counts { @push(value, count) }
  @trim()
}

// Takes the same amount off every value, which is just enough to make room. If the commonest are
// all tied, that would leave nothing to show, so one of them is spared.
fn Tally.trim(edit self) {
  if @entries.size <= max_values { return }
  counts = @entries.map(entry => entry.count)
  cut = counts.sorted()[counts.size - max_values - 1]
  var kept = Tally { slack: @slack + cut }
  for i, count in counts {
    if count > cut { kept.push(@value(i), count - cut) }
  }

  if kept.entries.is_empty() {
    spared = counts.find_last_where(count => count == cut) else panic("the cut is a count")
    kept.push(@value(spared), cut)
  }

  self = kept
}

fn Tally.counted(self) -> List<(Text, Int)> {
  List.filled_by(@entries.size, i => (copy @value(i), @entries[i].count))
}

// The values and their counts, commonest first.
pub fn Tally.ranked(self) -> List<(Text, Int)> {
  @counted().sorted_by(((value, count)) => (-count, value[..]))
}
