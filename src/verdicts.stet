// Decides what has happened to one template, or to one value, between two periods.

// The limit is far more lines than a disk can hold, and lets the products below fit in an i128.
pub type Count = Int where 0 <= it <= 1_000_000_000_000_000

// A template's lines in a period out of all the lines in it, or a value's out of its template's.
pub data Share { count: Count, total: Count } where count <= total

// How many times over a share has to grow, to be a surge.
pub type Factor = Decimal(2) where 1 < it <= 1_000

pub type Verdict = appeared | vanished | surged

pub fn judge(before: Share, after: Share, factor: Factor) -> Verdict? {
  claim never panics
  claim (result == :appeared) == (before.count == 0 and after.count > 0)
  claim (result == :vanished) == (before.count > 0 and after.count == 0)
  claim (result == :surged)
    == (before.count > 0
      and after.count > 0
      and 100 * after.count * before.total >= factor.units * before.count * after.total)

  // Nobody is woken for a template whose share has held steady or fallen.
  claim if after.count * before.total <= before.count * after.total { result != :surged }

  if before.count == 0 {
    return if after.count > 0 { :appeared } else { none }
  }

  if after.count == 0 { return :vanished }

  // The shares are cross-multiplied, so that nothing is rounded.
  share_after = i128(after.count) * before.total
  share_before = i128(before.count) * after.total
  if share_after * 100 >= share_before * factor.units { :surged } else { none }
}

// Chooses the period whose lines are the evidence for a verdict.
pub fn Verdict.evidence<T>(self, before: T, after: T) -> read T {
  if self is :vanished { before } else { after }
}
