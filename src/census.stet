// What the counts ought to be, for proofs: the saved lines, counted one by one.
import ./periods { Minute, Step }
import ./state { Line, State, TemplateId }

// The lines of the template that now goes by `id`.
pub spec fn in_all(state: State, id: TemplateId) -> Int {
  state.lines.entries().count(((_, line)) => state.current_id(line.template) == id)
}

// The lines that were saved under `id`, in the bucket of this step that begins at `start`.
pub spec fn in_bucket(state: State, step: Step, start: Minute, id: TemplateId) -> Int {
  state.lines.entries().count(((_, line)) => line.template == id and start_of(step, line) == start)
}

// What the table of counts has for that bucket.
pub spec fn filed(state: State, step: Step, start: Minute, id: TemplateId) -> Int {
  state.counts.row((step.minutes, start, id)) else 0
}

pub spec fn start_of(step: Step, line: Line) -> Int {
  step.start_for(periods.whole_minutes(line.at))
}
