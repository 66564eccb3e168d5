// Finds or makes the template for a line.
import ./earlier_releases
import ./homes { is_home }
import ./pattern { Pattern, Reading }
import ./shelves { mirror, Prospect, Shelf, Shelves }
import ./state { State, Template, TemplateId }
import ./tally { Tally }
import ./validity { is_valid }
import ./versions { VersionId }

// Returns a current template that takes the line. Each batch starts with no shelves.
pub fn learn(edit state: State, edit shelves: Shelves, line: Reading) -> TemplateId {
  claim state.keeps_pins_of(old state)
  claim if is_valid(old state) { is_valid(state) }
  claim state.keeps_history_of(old state)
  claim if is_valid(old state) { state.keeps_ids_of(old state) }

  // The line goes to its home, which is made now if it had none.
  claim if is_ready(old state, old shelves) {
    is_ready(state, shelves) and is_home(state, line, result)
  }

  // Bad news isn't mixed with other news: a pattern that's made for a line has just that line's
  // alarm words, and so had the pattern that it replaces.
  claim if is_valid(old state) {
    every id: VersionId {
      if (old state).versions.row(id) is none and state.versions.row(id) is some(version) {
        version.pattern.has_alarms_of(line.pattern)
          and if (old state).templates.row(version.template) is some(was) {
            was.pattern.has_alarms_of(line.pattern)
          }
      }
    }
  }

  length = line.pattern.slots.size
  edit shelf = shelves.get_or_insert_by(length, () => Shelf(state.versions, length))
  few = shelf.few_candidates(state.versions, line)
  if first_to_cover(state, few else shelf.may_take(line), line) is some(id) {
    return state.current_id(id)
  }

  prospects = few?.map(id => (0, id)) else shelf.may_widen(line.pattern)
  id = closest_to_widen(state, prospects, line.pattern) else return create(edit state, line)
  wide = state.template(id).pattern.widened(line.pattern)
    else panic("a close template has the line's length")
  state.widen(id, wide)
  prove if is_ready(old state, old shelves) {
    homes.is_first_cover(state, line, state.versions.size())
  }

  id
}

// Templates can come to overlap. A line stays with the one that covered it first, since moving to
// another would look like a surge. That's why old versions are searched, even of merged templates.
fn first_to_cover(state: State, candidates: [VersionId], line: Reading) -> TemplateId? {
  claim if versions.are_candidates(state.versions, candidates, line) {
    match result {
      some(id) => is_home(state, line, state.current_id(id))
      none => is_new(state, line)
    }
  }

  for done, id in candidates {
    // The candidates come oldest first, so the one that's found is the first ever to cover it.
    invariant every i in 0..done { not versions.covers(state.versions, candidates[i], line) }

    covering = state.versions.read(id, version => if version.takes(line) {
      some(version.template)
    } else {
      none
    }) else panic("no version is removed")

    if covering is not none { return covering }
  }

  none
}

// The unpinned template that would have the fewest free blanks, and then the oldest.
fn closest_to_widen(state: State, prospects: [Prospect], line: Pattern) -> TemplateId? {
  claim if result is some(id) { is_unpinned(state, id) }
  claim if is_valid(state) and result is some(id) { is_close(state, id, line) }

  var best: (Int, TemplateId)? = none
  for (fewest_blanks, version_id) in prospects {
    if best is some((blanks, _)) and blanks < fewest_blanks { break }
    found = state.versions.read(
      version_id,
      version => (version.pattern.free_blanks_with(line), version.template),
    ) else panic("no version is removed")
    (some(blanks), id) = found else continue
    if best is some(so_far) and so_far < (blanks, id) { continue }
    may_widen = state.templates.read(id, template => {
      template.version == version_id
        and not template.is_pinned
        and not earlier_releases.has_unknown_alarm(template.pattern)
    })

    if may_widen == true { best = (blanks, id) }
  }

  best?.1
}

pub spec fn is_ready(state: State, shelves: Shelves) -> Bool {
  is_valid(state) and mirror(shelves, state.versions)
}

spec fn is_unpinned(state: State, id: TemplateId) -> Bool {
  state.templates.row(id)?.is_pinned == false
}

spec fn is_close(state: State, id: TemplateId, line: Pattern) -> Bool {
  state.templates.row(id) is some(template) and template.pattern.has_alarms_of(line)
}

spec fn is_new(state: State, line: Reading) -> Bool {
  every id: VersionId { not versions.covers(state.versions, id, line) }
}

fn create(edit state: State, line: Reading) -> TemplateId {
  claim if is_valid(old state) and is_new(old state, line) { is_home(state, line, result) }

  state.last_template_id += 1
  id = state.last_template_id
  version = state.add_version(id, line.pattern)
  state.templates.insert(id, Template { pattern: line.pattern, version })
  state.tallies.insert(id, List.filled(line.pattern.slots.size, Tally {}))

  id
}
