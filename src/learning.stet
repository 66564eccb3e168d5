// Finds or makes the template for a line.
import ./earlier_releases
import ./homes { is_home }
import ./pattern { Pattern, Reading }
import ./shelves { Shelf, Shelves }
import ./state { State, Template, TemplateId }
import ./tally { Tally }
import ./validity { is_valid }
import ./versions { VersionId }

// Returns a current template that takes the line. Each batch starts with no shelves.
pub fn learn(edit state: State, edit shelves: Shelves, line: Reading) -> TemplateId {
  claim state.keeps_pins_of(old state)
  claim if is_valid(old state) { is_valid(state) }
  claim state.keeps_history_of(old state)
  claim if is_valid(old state) { state.keeps_ids_of(old state) }

  // The line goes to its home, which is made now if it had none.
  claim if is_ready(old state, old shelves) {
    is_ready(state, shelves) and is_home(state, line, result)
  }

  // Bad news isn't mixed with other news: a pattern that's made for a line has just that line's
  // alarm words, and so had the pattern that it replaces.
  claim if is_valid(old state) {
    every id: VersionId {
      if (old state).versions.row(id) is none and state.versions.row(id) is some(version) {
        version.pattern.has_alarms_of(line.pattern)
          and if (old state).templates.row(version.template) is some(was) {
            was.pattern.has_alarms_of(line.pattern)
          }
      }
    }
  }

  length = line.pattern.slots.size
  edit shelf = shelves.get_or_insert_by(length, () => Shelf(state.versions, length))
  match search(state, edit shelf, line) {
    :taken_by(id) => state.current_id(id)
    :close_to(id) => widen(edit state, id, line)
    :unlike_any => create(edit state, line)
  }
}

// The template whose version first took a line, or else the one to widen for it.
type Found = taken_by(TemplateId) | close_to(TemplateId) | unlike_any

// There are two searches, which find the same template. The index is quicker for a line that has a
// rare word, and the shelf for one that hasn't.
fn search(state: State, edit shelf: Shelf, line: Reading) -> Found {
  claim if result is :close_to(id) { is_unpinned(state, id) }
  claim if is_valid(state) and result is :close_to(id) { is_close(state, id, line.pattern) }
  claim if (old shelf).mirrors(state.versions, line.pattern.slots.size) {
    shelf.mirrors(state.versions, line.pattern.slots.size) and goes_home(state, result, line)
  }

  if shelf.index_budget(state.versions) is some(most)
      and versions.candidates(state.versions, line, most) is some(candidates) {
    shelf.spend(candidates.size)
    return search_by_index(state, candidates, line)
  }

  shelf.catch_up(state.versions)
  search_by_shelf(state, shelf, line)
}

fn search_by_index(state: State, candidates: [VersionId], line: Reading) -> Found {
  if first_to_take(state, candidates, line) is some(id) { return :taken_by(id) }
  var best: Choice? = none
  for id in candidates { best = closer_of(state, best, id, line.pattern) }
  :close_to(best?.template else return :unlike_any)
}

fn search_by_shelf(state: State, shelf: Shelf, line: Reading) -> Found {
  if first_to_take(state, shelf.may_take(line), line) is some(id) { return :taken_by(id) }
  var best: Choice? = none
  for prospect in shelf.may_widen(line.pattern) {
    // The closest come first, so none of the rest can do better.
    if best is some(so_far) and so_far.free_blanks < prospect.fewest_blanks { break }
    best = closer_of(state, best, prospect.id, line.pattern)
  }

  :close_to(best?.template else return :unlike_any)
}

// Templates can come to overlap. A line stays with the one that took it first, since moving to
// another would look like a surge. That's why old versions are searched, even of merged templates.
fn first_to_take(state: State, candidates: [VersionId], line: Reading) -> TemplateId? {
  claim if versions.are_candidates(state.versions, candidates, line) {
    match result {
      some(id) => is_home(state, line, state.current_id(id))
      none => is_new(state, line)
    }
  }

  for done, id in candidates {
    // The candidates come oldest first, so the one that's found is the first ever to take it.
    invariant every i in 0..done { not versions.takes(state.versions, candidates[i], line) }

    taker = state.versions.read(id, version => if version.takes(line) {
      some(version.template)
    } else {
      none
    }) else panic("no version is removed")

    if taker is not none { return taker }
  }

  none
}

// A template that could be widened for a line, and how many free blanks it would then have.
data Choice { template: TemplateId, free_blanks: Int }

// This version's template, if it may be widened for the line and is closer than `best`. The closer
// of two is the one that would have fewer free blanks, and then the older.
fn closer_of(state: State, best: Choice?, version_id: VersionId, line: Pattern) -> Choice? {
  claim if result != best and result is some(choice) {
    is_unpinned(state, choice.template)
      and if is_valid(state) { is_close(state, choice.template, line) }
  }

  found = state.versions.read(
    version_id,
    version => (version.pattern.free_blanks_with(line), version.template),
  ) else panic("no version is removed")
  (some(free_blanks), id) = found else return best
  if best is some(so_far) and (so_far.free_blanks, so_far.template) < (free_blanks, id) {
    return best
  }

  may_widen = state.templates.read(id, template => {
    template.version == version_id
      and not template.is_pinned
      and not earlier_releases.has_unknown_alarm(template.pattern)
  })

  if may_widen == true { Choice { template: id, free_blanks } } else { best }
}

fn widen(edit state: State, id: TemplateId, line: Reading) -> TemplateId {
  claim if is_unpinned(old state, id) { state.keeps_pins_of(old state) }
  claim if is_valid(old state) and is_new(old state, line) { is_home(state, line, result) }

  wide = state.template(id).pattern.widened(line.pattern)
    else panic("a close template has the line's length")
  state.widen(id, wide)
  prove if is_valid(old state) and is_new(old state, line) {
    homes.is_first_to_take(state, line, state.versions.size())
  }

  id
}

fn create(edit state: State, line: Reading) -> TemplateId {
  claim state.keeps_pins_of(old state)
  claim if is_valid(old state) and is_new(old state, line) { is_home(state, line, result) }

  state.last_template_id += 1
  id = state.last_template_id
  version = state.add_version(id, line.pattern)
  state.templates.insert(id, Template { pattern: line.pattern, version })
  state.tallies.insert(id, List.filled(line.pattern.slots.size, Tally {}))

  id
}

pub spec fn is_ready(state: State, shelves: Shelves) -> Bool {
  is_valid(state) and every length, shelf in shelves { shelf.mirrors(state.versions, length) }
}

spec fn is_unpinned(state: State, id: TemplateId) -> Bool {
  state.templates.row(id)?.is_pinned == false
}

spec fn is_close(state: State, id: TemplateId, line: Pattern) -> Bool {
  state.templates.row(id) is some(template) and template.pattern.has_alarms_of(line)
}

// Whether the line's home was found, if it has one.
spec fn goes_home(state: State, found: Found, line: Reading) -> Bool {
  if found is :taken_by(id) {
    is_home(state, line, state.current_id(id))
  } else {
    is_new(state, line)
  }
}

spec fn is_new(state: State, line: Reading) -> Bool {
  every id: VersionId { not versions.takes(state.versions, id, line) }
}
