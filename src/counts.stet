// How many lines each template has had, in each minute, hour and day.
import ./census { filed }
import ./periods { Minute, Period, Step }
import ./state { State, TemplateId }

// Counts one line for each of `minutes`.
pub fn add(edit state: State, id: TemplateId, minutes: [Minute]) {
  claim every step: Step, start: Minute, other: TemplateId {
    filed(state, step, start, other)
      == filed(old state, step, start, other)
        + if other == id { minutes.count(minute => step.start_for(minute) == start) } else { 0 }
  }

  for step in Step.all { add_by(edit state, id, minutes, step) }
}

fn add_by(edit state: State, id: TemplateId, minutes: [Minute], step: Step) {
  claim every any_step: Step, start: Minute, other: TemplateId {
    filed(state, any_step, start, other)
      == filed(old state, any_step, start, other)
        + if other == id and any_step == step {
          minutes.count(minute => step.start_for(minute) == start)
        } else {
          0
        }
  }

  var buckets = Map<Minute, Int>()
  for done, minute in minutes {
    invariant every start: Minute {
      (buckets.get(start) else 0) == minutes[..done].count(each => step.start_for(each) == start)
    }

    buckets.increment(step.bucket(minute))
  }

  for bucket, count in buckets {
    invariant every any_step: Step, start: Minute, other: TemplateId {
      filed(state, any_step, start, other)
        == filed(old state, any_step, start, other)
          + if other == id and any_step == step and not _rest.has(start) {
            buckets.get(start) else 0
          } else {
            0
          }
    }

    key = (step.minutes, bucket, id)
    state.counts.put(key, (state.counts.get(key) else 0) + count)
  }
}

// The template's count in each bucket that starts in the period. Empty buckets are left out.
pub fn series(state: State, id: TemplateId, step: Step, period: Period) -> Map<Minute, Int> {
  var buckets = Map<Minute, Int>()
  for saved_id in state.ids_of(id) {
    rows = state.counts
      .all_by(it => it.template)
      .from((saved_id, step.minutes, period.from))
      .before((saved_id, step.minutes, period.to))
    for row in rows {
      (_, bucket, _) = row.key()
      buckets.get_or_insert(bucket, 0) += row.value()
    }
  }

  buckets
}

// The count of each current template that has lines in the period.
pub fn by_template(state: State, period: Period) -> Map<TemplateId, Int> {
  var totals = Map<TemplateId, Int>()
  for span in period.spans() {
    length = span.step.minutes
    for row in state.counts.all()
        .from((length, span.period.from))
        .before((length, span.period.to)) {
      (_, _, id) = row.key()
      totals.get_or_insert(state.current_id(id), 0) += row.value()
    }
  }

  totals
}
