// Saves and counts a batch of lines under their templates.
import time
import ./census
import ./counts
import ./homes { is_home }
import ./learning
import ./lines
import ./packing
import ./pattern
import ./periods { Minute, Step }
import ./shelves { Shelves }
import ./state { Line, LineId, Seen, State, TemplateId }
import ./validity { is_valid }
import ./words { Split }

pub data Incoming { at: time.Timestamp, split: Split }
pub data Receipt { id: LineId, template: TemplateId }

// Learns from the whole batch first, so that each template's rows are then written just once.
pub fn add(edit state: State, batch: [Incoming]) -> List<Receipt> {
  claim state.keeps_pins_of(old state)
  claim if is_valid(old state) { is_valid(state) }

  // Each line gets the next id, and is saved under it with its own time and text.
  claim result.size == batch.size and state.line_count == old state.line_count + batch.size
  claim every i in 0..batch.size { result[i].id == old state.line_count + 1 + i }
  claim if is_valid(old state) {
    every i in 0..batch.size { is_saved(state, result[i].id, batch[i]) }
  }

  // No other line is saved.
  claim every id: LineId {
    old state.line_count < id <= state.line_count
      or state.lines.row(id) == (old state).lines.row(id)
  }

  // Its receipt names its home.
  claim if is_valid(old state) {
    every i in 0..batch.size {
      is_home(state, pattern.read(batch[i].split), result[i].template)
    }
  }

  claim if is_valid(old state) { homes.new_lines_are_home(old state, state) }

  ids = learn_all(edit state, batch)
  groups = indexes_of(ids)
  first_id = state.line_count + 1
  for id, indexes in groups {
    invariant if is_valid(old state) {
      is_valid(state) and every i in 0..batch.size {
        _rest.has(ids[i]) or is_saved(state, first_id + i, batch[i])
      }
    }

    invariant every line_id: LineId {
      if (old state).lines.row(line_id) is none and state.lines.row(line_id) is some(line) {
        ids.get(line_id - first_id) == line.template
      }
    }

    save(edit state, id, batch, indexes, first_id)
  }

  state.line_count += batch.size
  List.filled_by(batch.size, i => Receipt { id: first_id + i, template: ids[i] })
}

// Each line's template.
fn learn_all(edit state: State, batch: [Incoming]) -> List<TemplateId> {
  claim state.keeps_pins_of(old state) and state.keeps_history_of(old state)
  claim result.size == batch.size
  claim if is_valid(old state) {
    is_valid(state)
      and every i in 0..batch.size { is_home(state, pattern.read(batch[i].split), result[i]) }
  }

  var ids = List<TemplateId>(), shelves: Shelves = Map()
  for done, line in batch {
    invariant state.keeps_pins_of(old state)
      and state.keeps_history_of(old state)
      and ids.size == done
    invariant if is_valid(old state) {
      learning.is_ready(state, shelves)
        and every i in 0..done { is_home(state, pattern.read(batch[i].split), ids[i]) }
    }

    ids.push(learning.learn(edit state, edit shelves, pattern.read(line.split)))
  }

  ids
}

// Where each id is in the list.
fn indexes_of(ids: [TemplateId]) -> Map<TemplateId, List<Size>> {
  claim every i, id in ids { result.get(id) is some(indexes) and indexes.has(i) }
  claim every id, indexes in result {
    every i in indexes { ids.get(i) == id }
  }

  var groups = Map<TemplateId, List<Size>>()
  for i, id in ids { groups.get_or_insert(id, []).push(i) }
  groups
}

// Saves and counts the lines at `indexes` in the batch, which all belong to one template.
fn save(edit state: State, id: TemplateId, batch: [Incoming], indexes: [Size], first_id: LineId) {
  claim if is_valid(old state) { is_valid(state) }
  claim if is_valid(old state) {
    every i in indexes { i < batch.size and is_saved(state, first_id + i, batch[i]) }
  }

  claim state.keeps_history_of(old state)
  claim adds_only(old state, state, id, indexes, first_id)

  minutes = indexes.map(i => periods.minute_of(batch[i].at))
  var template = state.template(id)
  for done, i in indexes {
    invariant state.keeps_history_of(old state)
    invariant adds_only(old state, state, id, indexes, first_id)
    invariant if is_valid(old state) {
      every j in indexes[..done] { j < batch.size and is_saved(state, first_id + j, batch[j]) }
    }

    invariant every step: Step, start: Minute, other: TemplateId {
      census.in_bucket(state, step, start, other)
        == census.in_bucket(old state, step, start, other)
          + if other == id {
            minutes[..done].count(minute => step.start_for(minute) == start)
          } else {
            0
          }
    }

    invariant every other: TemplateId {
      census.in_all(state, other)
        == census.in_all(old state, other) + if other == state.current_id(id) { done } else { 0 }
    }

    at = batch[i].at
    packed = packing.pack(template.pattern, batch[i].split) else panic("a line fits its template")
    state.lines.insert(first_id + i, Line { at, template: id, version: template.version, packed })
    template.include(Seen { first: at, last: at })
  }

  template.count += indexes.size
  state.templates.put(id, template)
  counts.add(edit state, id, minutes)
  tally_words(edit state, id, batch, indexes)
}

fn tally_words(edit state: State, id: TemplateId, batch: [Incoming], indexes: [Size]) {
  var tallies = state.tallies_of(id)
  for position, edit tally in tallies {
    tally.add(indexes.map(i => batch[i].split.words[position][..]))
  }

  state.tallies.put(id, tallies)
}

// Whether the row with this id holds just what came in.
pub spec fn is_saved(state: State, id: Int, sent: Incoming) -> Bool {
  Int.min_value() <= id <= Int.max_value()
    and state.lines.row(id) is some(line)
    and line.at == sent.at
    and lines.is_packed_as(state, line, sent.split)
}

// Whether each new row is for one of `indexes`, and is under this template.
spec fn adds_only(
  before: State,
  after: State,
  id: TemplateId,
  indexes: [Size],
  first_id: LineId,
) -> Bool {
  every line_id: LineId {
    if before.lines.row(line_id) is none and after.lines.row(line_id) is some(line) {
      line.template == id and any i in indexes { line_id == first_id + i }
    }
  }
}
