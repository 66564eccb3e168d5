// The order of the rows in each list of a report.
import ./state { TemplateId }
import ./verdicts { Share }

pub data Shift { id: TemplateId, before: Share, after: Share }

// Puts the templates whose share of the traffic has moved the most first, so that a rare message
// that went from one line to three doesn't bury a flood. Of equal moves, the lower id comes first.
pub fn rank(edit shifts: List<Shift>) {
  claim is_permutation(shifts, old shifts)
  claim is_ranked(shifts)

  shifts.sort_by(shift => (-scaled_move(shift), shift.id))
}

// How far the share moved, times both totals. Those are the same throughout a report, so these
// compare just as the moves do. Floats would round two equal moves apart.
fn scaled_move(shift: Shift) -> i128 {
  before = i128(shift.before.count) * max(shift.after.total, 1)
  after = i128(shift.after.count) * max(shift.before.total, 1)
  max(after - before, before - after)
}

// Compares how far two shares moved, even if they're out of different totals, as the values of two
// templates are. The products fit unless a template has billions of lines in a period, which is far
// more than a request has the memory to read.
pub fn compare_moves(a: Shift, b: Shift) -> Int {
  claim result == lead_of(a, b).sign()

  (first, second) = (scaled_move(a) * scale(b), scaled_move(b) * scale(a))
  if first > second { 1 } else if first < second { -1 } else { 0 }
}

fn scale(shift: Shift) -> i128 { i128(max(shift.before.total, 1)) * max(shift.after.total, 1) }

pub spec fn is_ranked(shifts: [Shift]) -> Bool {
  every j in 0..shifts.size {
    every i in 0..j {
      if have_same_totals(shifts[i], shifts[j]) { not outranks(shifts[j], shifts[i]) }
    }
  }
}

spec fn have_same_totals(a: Shift, b: Shift) -> Bool {
  a.before.total == b.before.total and a.after.total == b.after.total
}

spec fn outranks(a: Shift, b: Shift) -> Bool {
  lead = lead_of(a, b)
  lead > 0 or (lead == 0 and a.id < b.id)
}

// This is above 0 if `a` moved further than `b`, and below 0 if it moved less far.
pub spec fn lead_of(a: Shift, b: Shift) -> Int {
  (first, second) = (move_of(a), move_of(b))
  first.top * second.bottom - second.top * first.bottom
}

spec data Fraction { top: Int, bottom: Int }

spec fn move_of(shift: Shift) -> Fraction {
  (before, after) = (fraction_of(shift.before), fraction_of(shift.after))
  Fraction {
    top: (after.top * before.bottom - before.top * after.bottom).abs(),
    bottom: before.bottom * after.bottom,
  }
}

// In a period with no traffic, every share is 0.
spec fn fraction_of(share: Share) -> Fraction {
  if share.total == 0 {
    Fraction { top: 0, bottom: 1 }
  } else {
    Fraction { top: share.count, bottom: share.total }
  }
}
