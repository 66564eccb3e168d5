// Why the same line always goes to the same template, for proofs. A line's home is the template
// whose version was the first to take it. Versions never change, and new ones come last, so
// nothing but a merge can give a line another home.
import ./packing { Packed }
import ./pattern { Pattern, Reading }
import ./state { Line, LineId, State, TemplateId }
import ./versions { VersionId }

// `id` is a template's current id.
pub spec fn is_home(state: State, line: Reading, id: TemplateId) -> Bool {
  any first: VersionId {
    is_first_to_take(state, line, first) and owner(state, first) == id
  }
}

pub spec fn is_first_to_take(state: State, line: Reading, first: VersionId) -> Bool {
  versions.takes(state.versions, first, line) and every other: VersionId {
    other >= first or not versions.takes(state.versions, other, line)
  }
}

// The template that a version's lines belong to now.
pub spec fn owner(state: State, id: VersionId) -> TemplateId? {
  state.current_id((try state.versions.row(id)).template)
}

// Versions are numbered from 1 with no gaps, so the next is newer than all of them.
pub spec fn is_numbered(state: State) -> Bool {
  every id: VersionId {
    (state.versions.row(id) is not none) == (1 <= id <= state.versions.count_in(:all))
  }
}

// Spacing plays no part, and nor does the value of a number.
pub proof fn a_line_has_one_home(state: State, line: Reading, alike: Reading) {
  require line.kind() == alike.kind()
  claim every a: TemplateId, b: TemplateId {
    if is_home(state, line, a) and is_home(state, alike, b) { a == b }
  }
}

pub spec fn keeps_homes(before: State, after: State) -> Bool {
  every line: Reading, id: TemplateId {
    if is_home(before, line, id) { is_home(after, line, after.current_id(id)) }
  }
}

// Every route is proved to meet these conditions.
pub proof fn homes_are_kept(before: State, after: State) {
  require is_numbered(before), is_numbered(after)
  require after.keeps_history_of(before), after.keeps_ids_of(before)
  claim keeps_homes(before, after)
}

// Every saved line is under its home, or under an id that has been merged into that.
pub spec fn are_all_home(state: State) -> Bool {
  every id: LineId {
    if state.lines.row(id) is some(line) { is_at_home(state, line) }
  }
}

pub spec fn is_at_home(state: State, line: Line) -> Bool {
  opaque
  state.versions.row(line.version) is not none
    and if reading_of(state, line) is some(reading) {
      is_home(state, reading, state.current_id(line.template))
    }
}

// How a saved line reads: its words, with a blank for each number.
pub spec fn reading_of(state: State, line: Line) -> Reading? {
  read_packed((try state.versions.row(line.version)).pattern, line.packed)
}

// Only proofs call this. It's ordinary code because all that it calls is.
fn read_packed(saved_under: Pattern, packed: Packed) -> Reading? {
  pattern.read(try packing.unpack(saved_under, packed))
}

pub spec fn new_lines_are_home(before: State, after: State) -> Bool {
  every id: LineId {
    if before.lines.row(id) is none and after.lines.row(id) is some(line) {
      is_at_home(after, line)
    }
  }
}

pub proof fn lines_stay_home(before: State, after: State) {
  claim if is_numbered(before)
      and is_numbered(after)
      and after.keeps_history_of(before)
      and after.keeps_ids_of(before)
      and new_lines_are_home(before, after)
      and are_all_home(before) {
    are_all_home(after)
  } by {
    homes_are_kept(before, after)
  }
}
