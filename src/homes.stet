// Why the same line always goes to the same template, for proofs. A line's home is the template
// whose version was the first to cover it. Versions never change, and new ones come last, so
// nothing but a merge can give a line another home.
import ./packing
import ./pattern { Pattern }
import ./state { Line, LineId, State, TemplateId }
import ./versions { VersionId }

// `line` is a line's narrowest pattern, and `id` is a template's current id.
pub spec fn is_home(state: State, line: Pattern, id: TemplateId) -> Bool {
  any first: VersionId {
    is_first_cover(state, line, first) and owner(state, first) == id
  }
}

pub spec fn is_first_cover(state: State, line: Pattern, first: VersionId) -> Bool {
  versions.covers(state.versions, first, line) and every other: VersionId {
    other >= first or not versions.covers(state.versions, other, line)
  }
}

pub spec fn owner(state: State, id: VersionId) -> TemplateId? {
  state.current_id((try state.versions.row(id)).template)
}

// Versions are numbered from 1 with no gaps, so the next is newer than all of them.
pub spec fn is_numbered(state: State) -> Bool {
  every id: VersionId {
    (state.versions.row(id) is not none) == (1 <= id <= state.versions.count_in(:all))
  }
}

// Spacing plays no part, and nor does the value of a number.
pub proof fn a_line_has_one_home(state: State, line: Pattern, alike: Pattern) {
  require line.slots == alike.slots
  claim every a: TemplateId, b: TemplateId {
    if is_home(state, line, a) and is_home(state, alike, b) { a == b }
  }
}

pub spec fn keeps_homes(before: State, after: State) -> Bool {
  every line: Pattern, id: TemplateId {
    if is_home(before, line, id) { is_home(after, line, after.current_id(id)) }
  }
}

// Every route is proved to meet these conditions.
pub proof fn homes_are_kept(before: State, after: State) {
  require is_numbered(before), is_numbered(after)
  require after.keeps_history_of(before), after.keeps_ids_of(before)
  claim keeps_homes(before, after)

  prove every line: Pattern, first: VersionId {
    if is_first_cover(before, line, first) { is_first_cover(after, line, first) }
  }

  prove every first: VersionId {
    if owner(before, first) is some(id) { owner(after, first) == after.current_id(id) }
  }
}
