// The common values of one blank, in bounded space however many different ones it sees. This is the
// Misra-Gries summary, which can be merged without losing its guarantee.

const max_values = 100

// Longer values are counted by how they begin.
const max_value_bytes = 200

// A value's true count is from its count here, or 0 if it has none, to `slack` more than that. The
// slack is 0 until there are too many different values, and is at most 1/21 of all that were added.
pub data Tally { counts: Map<Text, Int> = Map(), slack: Int = 0 }

pub fn Tally.add(edit self, values: [Str]) {
  for value in values {
    if value.size <= max_value_bytes {
      @counts.increment(value)
    } else {
      @counts.increment("{value.first_bytes(max_value_bytes)}…")
    }
  }

  @trim()
}

pub fn Tally.merge(edit self, other: Tally) {
  for value, count in other.counts { @counts.get_or_insert(value, 0) += count }
  @slack += other.slack
  @trim()
}

// Takes the same amount off every value, which is just enough to make room. If the commonest are
// all tied, that would leave nothing to show, so one of them is spared.
fn Tally.trim(edit self) {
  if @counts.size <= max_values { return }
  cut = @counts.values().sorted()[@counts.size - max_values - 1]
  var kept = Tally { slack: @slack + cut }
  for value, count in @counts {
    if count > cut { kept.counts[value] = count - cut }
  }

  if kept.counts.is_empty() {
    spared =
      @counts.values().find_last_where(count => count == cut) else panic("the cut is a count")
    kept.counts[@counts.key_at(spared)] = cut
  }

  self = kept
}

// The values and their counts, commonest first.
pub fn Tally.ranked(self) -> List<(Text, Int)> {
  @counts
    .map((value, count) => (copy value, count))
    .sorted_by(((value, count)) => (-count, value[..]))
}
