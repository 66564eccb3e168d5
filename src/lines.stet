// Rebuilds a saved line from its pattern and its values.
import ./packing
import ./state { Line, State, TemplateId }
import ./words { Split }

pub fn rebuild(state: State, line: Line) -> Split {
  claim every split: Split {
    if is_packed_as(state, line, split) { result == split }
  }

  packing.unpack(state.pattern_of(line.version), line.packed)
    else panic("a line was packed for its version")
}

// The line's word in each blank that the template has now.
pub fn values_in(state: State, id: TemplateId, split: Split) -> List<Text> {
  packing.pack(state.template(id).pattern, split)?.values else panic("a template only widens")
}

pub spec fn is_packed_as(state: State, line: Line, split: Split) -> Bool {
  state.versions.row(line.version) is some(version)
    and packing.stands_for(version.pattern, line.packed, split)
}
