// One list of a report on values. With `min_count=1`, every id in a rare template is found, and
// there may be millions, so only those that will be shown are kept.
import ./inputs { PageSize }
import ./ranking { Shift }
import ./state { LineId }

// `shift` has the template's id, and the value's share of that template's lines.
pub data Found { shift: Shift, blank: Size, value: Text, example: LineId }

// `total` counts all that were added, and `leaders` has the first few in order.
pub type Shortlist { pub readonly total: Int = 0, pub readonly leaders: List<Found> = [] }

pub fn Shortlist.new() -> Shortlist { Shortlist {} }

pub fn Shortlist.add(edit self, take found: Found, limit: PageSize) {
  @total += 1
  place = @leaders.partition_point(leader => outranks(leader, found))
  @leaders.insert(place, found)
  @leaders.truncate(limit)
}

fn outranks(a: Found, b: Found) -> Bool {
  lead = ranking.compare_moves(a.shift, b.shift)
  if lead != 0 { return lead > 0 }
  (a.shift.id, a.blank, a.value[..]) < (b.shift.id, b.blank, b.value[..])
}
