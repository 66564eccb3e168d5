// Merges one template into another. Its lines and counts stay saved under its old id, and reads
// follow that to the survivor, so a merge is as quick after a billion lines as after ten.
import ./state { State, TemplateId }
import ./validity { is_valid }

pub type Refusal = different_lengths | pinned

// Both ids have to be those of current templates. The target widens as far as it needs to.
pub fn merge(edit state: State, source_id: TemplateId, target_id: TemplateId) {
  require source_id != target_id

  claim state.keeps_pins_of(old state)
  claim if is_valid(old state) { is_valid(state) }

  // No line is lost from the totals, and the old id leads to the survivor.
  claim if succeeds {
    count_of(state, target_id) == count_of(old state, source_id) + count_of(old state, target_id)
      and state.merged.row(source_id) == target_id
  }

  source = state.template(source_id)
  var target = state.template(target_id)
  wide = target.pattern.widened(source.pattern) else fail Refusal.different_lengths

  // A pinned source is refused too, since its id would then stand for a more general template.
  if source.is_pinned or (target.is_pinned and wide != target.pattern) { fail Refusal.pinned }

  target.count += source.count
  if source.seen is some(seen) { target.include(seen) }
  state.templates.put(target_id, target)
  state.templates.remove(source_id)
  if wide != target.pattern { state.widen(target_id, wide) }

  for id in state.ids_of(source_id) { state.merged.put(id, target_id) }

  var tallies = state.tallies_of(target_id)
  for word, tally in state.tallies_of(source_id) { tallies[word].merge(tally) }
  state.tallies.put(target_id, tallies)
  state.tallies.remove(source_id)
}

// The unpinned templates that the target covers. A message with several words of free text may have
// been learned as many thousands of them.
fn covered_by(state: State, target_id: TemplateId) -> List<TemplateId> {
  wide = state.template(target_id).pattern
  var ids = List<TemplateId>()
  for row in state.templates.all() {
    other = row.value()
    if row.key() != target_id and not other.is_pinned and wide.covers(other.pattern) {
      ids.push(row.key())
    }
  }

  ids
}

// Merges in up to `limit` of those, since shippers have to wait meanwhile. Returns how many are
// left.
pub fn merge_covered(edit state: State, target_id: TemplateId, limit: Size) -> Int {
  claim state.keeps_pins_of(old state)
  claim if is_valid(old state) { is_valid(state) }

  covered = covered_by(state, target_id)
  taken = covered.first_items(limit)
  for id in taken {
    invariant state.keeps_pins_of(old state)

    merge(edit state, id, target_id) catch _ {
      panic("a covered template that isn't pinned can be merged")
    }
  }

  covered.size - taken.size
}

spec fn count_of(state: State, id: TemplateId) -> Int { state.templates.row(id)?.count else 0 }
