// What the counts ought to be, for proofs: the saved lines, counted one by one.
import ./periods { Minute, Period, Span, Step }
import ./state { CountKey, Line, State, TemplateId }

// The lines of the template that now goes by `id`.
pub spec fn in_all(state: State, id: TemplateId) -> Int {
  merged = state.merged
  state.lines.entries().count(((_, line)) => (merged.row(line.template) else line.template) == id)
}

// The lines that were saved under `id`, in the bucket of this step that begins at `start`.
pub spec fn in_bucket(state: State, step: Step, start: Minute, id: TemplateId) -> Int {
  state.lines.entries().count(((_, line)) => line.template == id and start_of(step, line) == start)
}

// What the table of counts has for that bucket.
pub spec fn filed(state: State, step: Step, start: Minute, id: TemplateId) -> Int {
  state.counts.row((step.minutes, start, id)) else 0
}

pub spec fn start_of(step: Step, line: Line) -> Minute {
  step.start_for(periods.whole_minutes(line.at))
}

pub spec fn key_of(step: Step, line: Line) -> CountKey {
  (step.minutes, start_of(step, line), line.template)
}

// The lines whose own timestamps are in the period: those of one template, or with none, all.
pub spec fn in_period(state: State, of: TemplateId?, period: Period) -> Int {
  opaque

  claim result >= 0

  state.lines.entries().count(((_, line)) => belongs(state, of, line) and is_during(period, line))
}

// The same for the lines whose buckets are in the span.
pub spec fn in_span(state: State, of: TemplateId?, span: Span) -> Int {
  state.lines.entries().count(((_, line)) => belongs(state, of, line) and is_in_span(span, line))
}

pub spec fn belongs(state: State, of: TemplateId?, line: Line) -> Bool {
  of is none or of == state.current_id(line.template)
}

pub spec fn is_during(period: Period, line: Line) -> Bool {
  period.from <= periods.whole_minutes(line.at) < period.to
}

pub spec fn is_in_span(span: Span, line: Line) -> Bool {
  span.period.from <= start_of(span.step, line) < span.period.to
}
