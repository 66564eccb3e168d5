// Decides which values changed in one blank of one template. It's given that template's lines and
// no others, so other traffic can't sway it.
import time { DayNumber }
import ./dates
import ./inputs { MinCount }
import ./verdicts { Factor, Share, Verdict }

pub type Percent = Int where 1 <= it <= 100

pub data Thresholds { factor: Factor, min_count: MinCount, min_percent: Percent }

// `first` is where the value first comes in the after period, or in the before period if it
// vanished.
pub data Change { value: Text, verdict: Verdict, before: Share, after: Share, first: Size }

// The blank's value in each of the template's lines in one period, and each line's day.
pub data Blank { values: [Str], days: [DayNumber] } where values.size == days.size

pub fn find(before: Blank, after: Blank, thresholds: Thresholds) -> List<Change> {
  // Every change is true, none is missed, and none comes twice.
  claim every change in result { is_true(change, before, after, thresholds) }
  claim every value: Str {
    not is_listed(value, before, after, thresholds)
      or any change in result { change.value == value }
  }

  claim result.all_distinct(change => change.value)

  // Today's date isn't new, and yesterday's hasn't vanished.
  claim if has_only_own_dates(before) and has_only_own_dates(after) { result.is_empty() }

  // A value that isn't a date only has to meet the thresholds.
  claim every value: Str {
    (was, now) = (lines_with(value, before.values), lines_with(value, after.values))
    dates.day_named(value) is not none
      or verdict_for(was, now, before.values, after.values, thresholds) is none
      or any change in result { change.value == value }
  }

  // More or less of the same flags nothing.
  claim every times: Int {
    if times >= 1
        and (repeats(before.values, after.values, times)
          or repeats(after.values, before.values, times)) {
      result.is_empty()
    }
  } by {
    if result.first() is some(change) {
      repeats_keep_shares(change.value, before.values, after.values, times)

      // Either period may be the busier one.
      repeats_keep_shares(change.value, after.values, before.values, times)
    }
  }

  var changes = List<Change>()
  counts = count_each(before.values, after.values)
  for value, (was, now) in counts {
    // No value comes twice, since each is a key of `counts`.
    invariant changes.all_distinct(change => change.value)
    invariant every change in changes {
      is_true(change, before, after, thresholds) and not _rest.has(change.value)
    }

    invariant every done: Str {
      _rest.has(done)
        or not is_listed(done, before, after, thresholds)
        or any change in changes { change.value == done }
    }

    earlier = Share { count: was, total: before.values.size }
    later = Share { count: now, total: after.values.size }
    verdict = thresholds.judge(earlier, later) else continue

    // A date has to stand out without the lines whose own date it is, too. They can only take a row
    // away, since a date that they still have hasn't vanished, and one that they had isn't new.
    without_own = thresholds.judge(
      Share { ..earlier, count: was - before.count_own_date(value) },
      Share { ..later, count: now - after.count_own_date(value) },
    )

    if without_own is none or (without_own == :vanished and now > 0) { continue }
    first = verdict.evidence(before, after).values.find(value) else panic("the value was counted")
    changes.push(Change { value, verdict, before: earlier, after: later, first })
  }

  changes
}

fn Thresholds.judge(self, before: Share, after: Share) -> Verdict? {
  verdict = try verdicts.judge(before, after, @factor)
  if @are_met_by(verdict.evidence(before, after)) { verdict } else { none }
}

fn Thresholds.are_met_by(self, share: Share) -> Bool {
  share.count >= @min_count and 100 * share.count >= @min_percent * share.total
}

// How many lines have `value` as their own date.
fn Blank.count_own_date(self, value: Str) -> Int {
  claim result == lines_dated(value, self)

  named = dates.day_named(value) else return 0
  var count = 0
  for i, day in @days {
    if day == named and @values[i] == value { count += 1 }
  }

  count
}

fn count_each(before: [Str], after: [Str]) -> Map<Str, (Int, Int)> {
  claim every value: Str {
    (result.get(value) else (0, 0)) == (lines_with(value, before), lines_with(value, after))
  }

  var counts = Map<Str, (Int, Int)>()
  for done, value in before {
    invariant every each: Str {
      (counts.get(each) else (0, 0)) == (lines_with(each, before[..done]), 0)
    }

    counts.get_or_insert(value, (0, 0)).0 += 1
  }

  for done, value in after {
    invariant every each: Str {
      (counts.get(each) else (0, 0)) == (lines_with(each, before), lines_with(each, after[..done]))
    }

    counts.get_or_insert(value, (0, 0)).1 += 1
  }

  counts
}

spec fn lines_with(value: Str, values: [Str]) -> Int { values.count(each => each == value) }

spec fn lines_dated(value: Str, blank: Blank) -> Int {
  range_list(0, blank.values.size)
    .count(i => blank.values[i] == value and dates.day_named(value) == blank.days[i])
}

spec fn has_only_own_dates(blank: Blank) -> Bool {
  every i, value in blank.values { dates.day_named(value) == blank.days[i] }
}

// Whether a value meets the rules both with and without the lines whose own date it is.
spec fn is_listed(value: Str, before: Blank, after: Blank, thresholds: Thresholds) -> Bool {
  (was, now) = (lines_with(value, before.values), lines_with(value, after.values))
  (was_other, now_other) = (was - lines_dated(value, before), now - lines_dated(value, after))
  verdict_for(was, now, before.values, after.values, thresholds) is not none
    and verdict_for(was_other, now_other, before.values, after.values, thresholds) is not none
    and (now == 0 or now_other > 0)
}

// The list that a value belongs in, if `was` and `now` of these lines have it.
spec fn verdict_for(
  was: Int,
  now: Int,
  before: [Str],
  after: [Str],
  thresholds: Thresholds,
) -> Verdict? {
  if now == 0 {
    return if is_enough(was, before.size, thresholds) { :vanished } else { none }
  }

  if not is_enough(now, after.size, thresholds) { return none }
  if was == 0 { return :appeared }
  if 100 * now * before.size >= thresholds.factor.units * was * after.size { :surged } else { none }
}

spec fn is_enough(count: Int, total: Int, thresholds: Thresholds) -> Bool {
  count >= thresholds.min_count and 100 * count >= thresholds.min_percent * total
}

spec fn is_true(change: Change, before: Blank, after: Blank, thresholds: Thresholds) -> Bool {
  (was, now) = (lines_with(change.value, before.values), lines_with(change.value, after.values))
  is_listed(change.value, before, after, thresholds)
    and verdict_for(was, now, before.values, after.values, thresholds) == change.verdict
    and change.before.count == was
    and change.before.total == before.values.size
    and change.after.count == now
    and change.after.total == after.values.size
    and is_first(change, if change.verdict is :vanished { before.values } else { after.values })
}

spec fn is_first(change: Change, values: [Str]) -> Bool {
  values.get(change.first) == change.value
    and every i in 0..change.first { values.get(i) != change.value }
}

// Whether each value is in `many` just `times` as often as in `few`.
spec fn repeats(few: [Str], many: [Str], times: Int) -> Bool {
  many.size == times * few.size
    and every value: Str { lines_with(value, many) == times * lines_with(value, few) }
}

proof fn repeats_keep_shares(value: Str, few: [Str], many: [Str], times: Int) {
  claim if repeats(few, many, times) {
    lines_with(value, many) * few.size == lines_with(value, few) * many.size
  }
}
