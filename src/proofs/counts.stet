// Why adding up rows of the table of counts gives the number of lines.
part of counts

// The lines that are counted in these rows.
spec fn still_to_come(
  state: State,
  of: TemplateId?,
  step: Step,
  rows: SpecMap<CountKey, Int>,
) -> Int {
  state.lines.entries()
    .count(((_, line)) => census.belongs(state, of, line) and rows.has(census.key_of(step, line)))
}

proof fn rows_hold_the_span(state: State, span: Span, rows: SpecMap<CountKey, Int>) {
  require every key: CountKey {
    rows.has(key) == (state.counts.row(key) is not none and has_key(span, key))
  }

  claim if is_counted(state) {
    every of: TemplateId? {
      still_to_come(state, of, span.step, rows) == census.in_span(state, of, span)
    }
  }

  every_line_is_filed(state, span.step)
}

proof fn every_line_is_filed(state: State, step: Step) {
  claim if is_counted(state) {
    every (_, line) in state.lines.entries() {
      state.counts.row(census.key_of(step, line)) is not none
    }
  }
}

proof fn spans_add_up(state: State, of: TemplateId?, period: Period, spans: [Span]) {
  require every minute: Minute {
    spans.count(span => span.period.has(span.step.bucket(minute)))
      == if period.has(minute) { 1 } else { 0 }
  }

  claim spans.sum(span => census.in_span(state, of, span)) == census.in_period(state, of, period)

  lines = state.lines.entries()
  prove every (_, line) in lines {
    spans.count(span => census.is_in_span(span, line)) == Int(census.is_during(period, line))
  } by {
    minute = periods.whole_minutes(line.at)
    count_same(
      spans,
      span => census.is_in_span(span, line),
      span => span.period.has(span.step.bucket(minute)),
    )
  }

  sum_by_rows_or_columns(
    spans,
    lines,
    (span, (_, line)) => Int(census.belongs(state, of, line) and census.is_in_span(span, line)),
    span => census.in_span(state, of, span),
    ((_, line)) => Int(census.belongs(state, of, line) and census.is_during(period, line)),
  )
}

spec fn has_key(span: Span, key: CountKey) -> Bool {
  key.0 == span.step.minutes and span.period.from <= key.1 < span.period.to
}

fn prefix(step: Step, start: Minute) -> store.Prefix<CountKey> { (step.minutes, start) }

// The prover only sees how a part of a key compares with a whole one when it's asked by itself.
proof fn keys_are_in_order(step: Step, start: Minute, key: CountKey) {
  claim prefix(step, start).follows(key)
    == (key.0 < step.minutes or (key.0 == step.minutes and key.1 < start))
}

proof fn one_row_less(
  state: State,
  of: TemplateId?,
  step: Step,
  rows: SpecMap<CountKey, Int>,
  key: CountKey,
) {
  require rows.has(key), key.0 == step.minutes
  claim still_to_come(state, of, step, rows)
    == still_to_come(state, of, step, rows.without(key))
      + if of is none or of == state.current_id(key.2) {
        census.in_bucket(state, step, key.1, key.2)
      } else {
        0
      }
}
