// How many lines each template has had, in each minute, hour and day.
part proofs/counts

import server/store
import ./census { filed }
import ./periods { Minute, Period, Span, Step }
import ./state { CountKey, Line, LineId, State, TemplateId }
import ./validity { is_counted, is_valid }

// Counts one line for each of `minutes`.
pub fn add(edit state: State, id: TemplateId, minutes: [Minute]) {
  claim every step: Step, start: Minute, other: TemplateId {
    filed(state, step, start, other)
      == filed(old state, step, start, other)
        + if other == id { minutes.count(minute => step.start_for(minute) == start) } else { 0 }
  }

  for step in Step.all { add_by(edit state, id, minutes, step) }
}

fn add_by(edit state: State, id: TemplateId, minutes: [Minute], step: Step) {
  claim every any_step: Step, start: Minute, other: TemplateId {
    filed(state, any_step, start, other)
      == filed(old state, any_step, start, other)
        + if other == id and any_step == step {
          minutes.count(minute => step.start_for(minute) == start)
        } else {
          0
        }
  }

  var buckets = Map<Minute, Int>()
  for done, minute in minutes {
    invariant every start: Minute {
      (buckets.get(start) else 0) == minutes[..done].count(each => step.start_for(each) == start)
    }

    buckets.increment(step.bucket(minute))
  }

  for bucket, count in buckets {
    invariant every any_step: Step, start: Minute, other: TemplateId {
      filed(state, any_step, start, other)
        == filed(old state, any_step, start, other)
          + if other == id and any_step == step and not _rest.has(start) {
            buckets.get(start) else 0
          } else {
            0
          }
    }

    key = (step.minutes, bucket, id)
    state.counts.put(key, (state.counts.get(key) else 0) + count)
  }
}

// The template's count in each bucket that starts in the period. Empty buckets are left out.
pub fn series(state: State, id: TemplateId, step: Step, period: Period) -> Map<Minute, Int> {
  var buckets = Map<Minute, Int>()
  for saved_id in state.ids_of(id) {
    rows = state.counts
      .all_by(it => it.template)
      .from((saved_id, step.minutes, period.from))
      .before((saved_id, step.minutes, period.to))
    for row in rows {
      (_, bucket, _) = row.key()
      buckets.get_or_insert(bucket, 0) += row.value()
    }
  }

  buckets
}

// The count of each current template that has lines in the period.
pub fn by_template(state: State, period: Period) -> Map<TemplateId, Int> {
  claim if is_valid(state) {
    every of: TemplateId? { amount(result, of) == census.in_period(state, of, period) }
  }

  var totals = Map<TemplateId, Int>()
  spans = period.spans()
  for done, span in spans {
    invariant if is_valid(state) {
      every of: TemplateId? {
        amount(totals, of) == spans[..done].sum(each => census.in_span(state, of, each))
      }
    }

    add_span(edit totals, state, span)
  }

  prove every of: TemplateId? {
    spans.sum(each => census.in_span(state, of, each)) == census.in_period(state, of, period)
  } by {
    spans_add_up(state, of, period, spans)
  }

  totals
}

fn add_span(edit totals: Map<TemplateId, Int>, state: State, span: Span) {
  claim if is_counted(state) {
    every of: TemplateId? {
      amount(totals, of) == amount(old totals, of) + census.in_span(state, of, span)
    }
  }

  length = span.step.minutes
  rows = state.counts.all().from((length, span.period.from)).before((length, span.period.to))
  prove every key: CountKey {
    rows.rows_left().has(key) == (state.counts.row(key) is not none and has_key(span, key))
  } by {
    keys_are_in_order(span.step, span.period.from, key)
    keys_are_in_order(span.step, span.period.to, key)
  }

  proof rows_hold_the_span(state, span, rows.rows_left())
  for row in rows {
    invariant if is_counted(state) {
      every of: TemplateId? {
        amount(totals, of) + still_to_come(state, of, span.step, _rest.rows_left())
          == amount(old totals, of) + census.in_span(state, of, span)
      }
    }

    prove every of: TemplateId?, left: SpecMap<CountKey, Int> {
      if is_counted(state) and left.has(row.key()) {
        still_to_come(state, of, span.step, left)
          == still_to_come(state, of, span.step, left.without(row.key()))
            + if of is none or of == state.current_id(row.key().2) { row.value() } else { 0 }
      }
    } by {
      one_row_less(state, of, span.step, left, row.key())
    }

    (_, _, id) = row.key()
    totals.get_or_insert(state.current_id(id), 0) += row.value()
  }
}

// One template's count, or with none, the sum of them all.
pub spec fn amount(totals: Map<TemplateId, Int>, of: TemplateId?) -> Int {
  if of is some(id) { totals.get(id) else 0 } else { totals.values().sum() }
}
