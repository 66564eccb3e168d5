// Decides which values changed in one blank of one template. It's given that template's lines and
// no others, so other traffic can't sway it.
import ./inputs { MinCount }
import ./verdicts { Factor, Share, Verdict }

pub type Percent = Int where 1 <= it <= 100

pub data Thresholds { factor: Factor, min_count: MinCount, min_percent: Percent }

// `first` is where the value first comes in the after period, or in the before period if it
// vanished.
pub data Change { value: Text, verdict: Verdict, before: Share, after: Share, first: Size }

// `before` and `after` have the blank's value in each of the template's lines in that period.
pub fn find(before: [Str], after: [Str], thresholds: Thresholds) -> List<Change> {
  // Every change is true, none is missed, and none comes twice.
  claim every change in result { is_true(change, before, after, thresholds) }
  claim every value: Str {
    verdict_for(value, before, after, thresholds) is none
      or any change in result { change.value == value }
  }

  claim result.all_distinct(change => change.value)

  // More or less of the same flags nothing.
  claim every times: Int {
    if times >= 1 and (repeats(before, after, times) or repeats(after, before, times)) {
      result.is_empty()
    }
  } by {
    if result.first() is some(change) {
      repeats_keep_shares(change.value, before, after, times)

      // Either period may be the busier one.
      repeats_keep_shares(change.value, after, before, times)
    }
  }

  var changes = List<Change>()
  counts = count_each(before, after)
  for value, (was, now) in counts {
    // No value comes twice, since each is a key of `counts`.
    invariant changes.all_distinct(change => change.value)
    invariant every change in changes {
      is_true(change, before, after, thresholds) and not _rest.has(change.value)
    }

    earlier = Share { count: was, total: before.size }
    later = Share { count: now, total: after.size }
    verdict = verdicts.judge(earlier, later, thresholds.factor) else continue
    if not thresholds.are_met_by(verdict.evidence(earlier, later)) { continue }
    first = verdict.evidence(before, after).find(value) else panic("the value was counted")
    changes.push(Change { value, verdict, before: earlier, after: later, first })
  }

  changes
}

fn Thresholds.are_met_by(self, share: Share) -> Bool {
  share.count >= @min_count and 100 * share.count >= @min_percent * share.total
}

fn count_each(before: [Str], after: [Str]) -> Map<Str, (Int, Int)> {
  claim every value: Str {
    (result.get(value) else (0, 0)) == (lines_with(value, before), lines_with(value, after))
  }

  var counts = Map<Str, (Int, Int)>()
  for done, value in before {
    invariant every each: Str {
      (counts.get(each) else (0, 0)) == (lines_with(each, before[..done]), 0)
    }

    counts.get_or_insert(value, (0, 0)).0 += 1
  }

  for done, value in after {
    invariant every each: Str {
      (counts.get(each) else (0, 0)) == (lines_with(each, before), lines_with(each, after[..done]))
    }

    counts.get_or_insert(value, (0, 0)).1 += 1
  }

  counts
}

spec fn lines_with(value: Str, values: [Str]) -> Int { values.count(each => each == value) }

// The list that a value belongs in.
spec fn verdict_for(value: Str, before: [Str], after: [Str], thresholds: Thresholds) -> Verdict? {
  (was, now) = (lines_with(value, before), lines_with(value, after))
  if now == 0 {
    return if is_enough(was, before.size, thresholds) { :vanished } else { none }
  }

  if not is_enough(now, after.size, thresholds) { return none }
  if was == 0 { return :appeared }
  if 100 * now * before.size >= thresholds.factor.units * was * after.size { :surged } else { none }
}

spec fn is_enough(count: Int, total: Int, thresholds: Thresholds) -> Bool {
  count >= thresholds.min_count and 100 * count >= thresholds.min_percent * total
}

spec fn is_true(change: Change, before: [Str], after: [Str], thresholds: Thresholds) -> Bool {
  verdict_for(change.value, before, after, thresholds) == change.verdict
    and change.before.count == lines_with(change.value, before)
    and change.before.total == before.size
    and change.after.count == lines_with(change.value, after)
    and change.after.total == after.size
    and is_first(change, if change.verdict is :vanished { before } else { after })
}

spec fn is_first(change: Change, values: [Str]) -> Bool {
  values.get(change.first) == change.value
    and every i in 0..change.first { values.get(i) != change.value }
}

// Whether each value is in `many` just `times` as often as in `few`.
spec fn repeats(few: [Str], many: [Str], times: Int) -> Bool {
  many.size == times * few.size
    and every value: Str { lines_with(value, many) == times * lines_with(value, few) }
}

proof fn repeats_keep_shares(value: Str, few: [Str], many: [Str], times: Int) {
  claim if repeats(few, many, times) {
    lines_with(value, many) * few.size == lines_with(value, few) * many.size
  }
}
