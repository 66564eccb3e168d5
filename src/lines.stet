// Saves lines under their templates, and rebuilds them.
import time
import ./learning
import ./packing
import ./pattern
import ./state { Line, LineId, State, TemplateId }
import ./words { Split }

pub data Incoming { at: time.Timestamp, split: Split }
pub data Receipt { id: LineId, template: TemplateId }

pub fn add(edit state: State, batch: [Incoming]) -> List<Receipt> {
  var receipts = List<Receipt>()
  for line in batch {
    template = learning.learn(edit state, pattern.narrowest(line.split))
    receipts.push(Receipt { id: save(edit state, template, line), template })
  }

  receipts
}

fn save(edit state: State, id: TemplateId, line: Incoming) -> LineId {
  template = state.template(id)
  packed = packing.pack(template.pattern, line.split) else panic("a line fits its template")
  state.line_count += 1
  state.lines.insert(state.line_count, Line {
    at: line.at,
    template: id,
    version: template.version,
    packed,
  })

  state.line_count
}

pub fn rebuild(state: State, line: Line) -> Split {
  packed_under =
    state.versions.get((line.template, line.version)) else panic("no version is removed")
  packing.unpack(packed_under, line.packed) else panic("a line was packed for its version")
}

// The line's word in each blank that the template has now.
pub fn values_in(state: State, id: TemplateId, split: Split) -> List<Text> {
  packing.pack(state.template(id).pattern, split)?.values else panic("a template only widens")
}
