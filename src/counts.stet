// How many lines each template has had, in each minute, hour and day.
import ./periods { Minute, Period, Step }
import ./state { State, TemplateId }

// Counts one line for each of `minutes`.
pub fn add(edit state: State, id: TemplateId, minutes: [Minute]) {
  for step in Step.all {
    var buckets = Map<Minute, Int>()
    for minute in minutes { buckets.increment(step.bucket(minute)) }
    for bucket, count in buckets {
      key = (step.minutes, bucket, id)
      state.counts.put(key, (state.counts.get(key) else 0) + count)
    }
  }
}

// The template's count in each bucket that starts in the period. Empty buckets are left out.
pub fn series(state: State, id: TemplateId, step: Step, period: Period) -> Map<Minute, Int> {
  var buckets = Map<Minute, Int>()
  for saved_id in state.ids_of(id) {
    rows = state.counts
      .all_by(it => it.template)
      .from((saved_id, step.minutes, period.from))
      .before((saved_id, step.minutes, period.to))
    for row in rows {
      (_, bucket, _) = row.key()
      buckets.get_or_insert(bucket, 0) += row.value()
    }
  }

  buckets
}

// The count of each current template that has lines in the period.
pub fn by_template(state: State, period: Period) -> Map<TemplateId, Int> {
  var totals = Map<TemplateId, Int>()
  for span in period.spans() {
    length = span.step.minutes
    for row in state.counts.all()
        .from((length, span.period.from))
        .before((length, span.period.to)) {
      (_, _, id) = row.key()
      totals.get_or_insert(state.current_id(id), 0) += row.value()
    }
  }

  totals
}
