// Merges one template into another. Its lines and counts stay saved under its old id, and reads
// follow that to the survivor, so a merge is as quick after a billion lines as after ten.
import ./census { in_period }
import ./periods { Period }
import ./state { State, TemplateId }
import ./validity { is_valid }

pub type Refusal = different_lengths | pinned

// Both ids have to be those of current templates. The target widens as far as it needs to.
pub fn merge(edit state: State, source_id: TemplateId, target_id: TemplateId) {
  require source_id != target_id

  claim state.keeps_pins_of(old state)
  claim if is_valid(old state) { is_valid(state) }

  // No line is lost from the totals, and the old id leads to the survivor.
  claim if succeeds {
    count_of(state, target_id) == count_of(old state, source_id) + count_of(old state, target_id)
      and state.merged.row(source_id) == target_id
  }

  // So does every id that the source had gathered, and no other id moves.
  claim if succeeds and is_valid(old state) { moves_ids(old state, state, source_id, target_id) }

  // In any period that a report asks about, the survivor has the lines of both. No other template's
  // count changes, and nor does the traffic as a whole.
  claim if succeeds and is_valid(old state) {
    every of: TemplateId?, period: Period {
      in_period(state, of, period)
        == if of == source_id {
          0
        } else {
          in_period(old state, of, period)
            + if of == target_id { in_period(old state, source_id, period) } else { 0 }
        }
    }
  } by {
    counts_follow_ids(old state, state, source_id, target_id)
  }

  // The other templates are left as they were.
  claim every id: TemplateId {
    id == source_id or id == target_id or state.templates.row(id) == (old state).templates.row(id)
  }

  // It's refused just when it should be, and then changes nothing.
  claim fails == is_refused(old state, source_id, target_id)
  claim if fails { identical(state, old state) }

  source = state.template(source_id)
  var target = state.template(target_id)
  wide = target.pattern.widened(source.pattern) else fail Refusal.different_lengths

  // A pinned source is refused too, since its id would then stand for a more general template.
  if source.is_pinned or (target.is_pinned and wide != target.pattern) { fail Refusal.pinned }

  target.count += source.count
  if source.seen is some(seen) { target.include(seen) }
  state.templates.put(target_id, target)
  state.templates.remove(source_id)
  if wide != target.pattern { state.widen(target_id, wide) }

  repoint(edit state, source_id, target_id)
  merge_tallies(edit state, source_id, target_id)
}

fn repoint(edit state: State, source_id: TemplateId, target_id: TemplateId) {
  claim every id: TemplateId {
    was = (old state).merged.row(id)
    state.merged.row(id) == if id == source_id or was == source_id { some(target_id) } else { was }
  }

  ids = state.ids_of(source_id)
  for done, id in ids {
    invariant every other: TemplateId {
      state.merged.row(other)
        == if ids[..done].has(other) { some(target_id) } else { (old state).merged.row(other) }
    }

    state.merged.put(id, target_id)
  }
}

fn merge_tallies(edit state: State, source_id: TemplateId, target_id: TemplateId) {
  var tallies = state.tallies_of(target_id)
  for position, tally in state.tallies_of(source_id) { tallies[position].merge(tally) }
  state.tallies.put(target_id, tallies)
  state.tallies.remove(source_id)
}

// The unpinned templates that the target covers. A message with several words of free text may have
// been learned as many thousands of them.
fn covered_by(state: State, target_id: TemplateId) -> List<TemplateId> {
  wide = state.template(target_id).pattern
  var ids = List<TemplateId>()
  for row in state.templates.all() {
    other = row.value()
    if row.key() != target_id and not other.is_pinned and wide.covers(other.pattern) {
      ids.push(row.key())
    }
  }

  ids
}

// Merges in up to `limit` of those, since shippers have to wait meanwhile. Returns how many are
// left.
pub fn merge_covered(edit state: State, target_id: TemplateId, limit: Size) -> Int {
  claim state.keeps_pins_of(old state)
  claim if is_valid(old state) { is_valid(state) and state.keeps_ids_of(old state) }
  claim if is_valid(old state) { moves_ids_only_to(old state, state, target_id) }
  claim if limit == 0 { identical(state, old state) }

  covered = covered_by(state, target_id)
  taken = covered.first_items(limit)
  for id in taken {
    invariant state.keeps_pins_of(old state)
    invariant if is_valid(old state) { is_valid(state) and state.keeps_ids_of(old state) }
    invariant if is_valid(old state) { moves_ids_only_to(old state, state, target_id) }
    invariant if limit == 0 { identical(state, old state) }

    merge(edit state, id, target_id) catch _ {
      panic("a covered template that isn't pinned can be merged")
    }
  }

  covered.size - taken.size
}

spec fn count_of(state: State, id: TemplateId) -> Int { state.templates.row(id)?.count else 0 }

spec fn is_refused(state: State, source_id: TemplateId, target_id: TemplateId) -> Bool {
  source = state.templates.row(source_id) else return true
  target = state.templates.row(target_id) else return true
  source.pattern.slots.size != target.pattern.slots.size
    or source.is_pinned
    or (target.is_pinned and not target.pattern.covers(source.pattern))
}

spec fn moves_ids(
  before: State,
  after: State,
  source_id: TemplateId,
  target_id: TemplateId,
) -> Bool {
  every id: TemplateId {
    was = before.current_id(id)
    after.current_id(id) == if was == source_id { target_id } else { was }
  }
}

spec fn moves_ids_only_to(before: State, after: State, target_id: TemplateId) -> Bool {
  every id: TemplateId {
    after.current_id(id) == before.current_id(id) or after.current_id(id) == target_id
  }
}

proof fn counts_follow_ids(
  before: State,
  after: State,
  source_id: TemplateId,
  target_id: TemplateId,
) {
  require source_id != target_id, identical(after.lines, before.lines)
  require moves_ids(before, after, source_id, target_id)
  claim every of: TemplateId?, period: Period {
    in_period(after, of, period)
      == if of == source_id {
        0
      } else {
        in_period(before, of, period)
          + if of == target_id { in_period(before, source_id, period) } else { 0 }
      }
  }
}
