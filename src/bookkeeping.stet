// Checks that a change put each count where it belongs, for `State.rules`. It works from the rows
// that the change saved, and shares no code with counts.stet or merging.stet, which saved them.
import ./periods { Step }
import ./state { CountKey, Line, State, TemplateId }

// Each new line has added 1 to its own template's minute, hour and day, and no other count moved.
pub fn buckets_match(before: State, after: State) -> Bool {
  var owed = Map<CountKey, Int>()
  each_new_line(before, after, line => {
    minute = periods.minute_of(line.at)
    for step in Step.all {
      owed.increment((step.minutes, step.bucket(minute), line.template))
    }
  })

  _ = after.counts.all_changes(before.counts, (key, was, now) => {
    owed.get_or_insert(key, 0) -= (now else 0) - (was else 0)
    true
  })

  owed.all((_, count) => count == 0)
}

// Each template's total has grown by its own new lines, and by the totals that were merged into it.
pub fn totals_match(before: State, after: State) -> Bool {
  var owed = Map<TemplateId, Int>()
  each_new_line(before, after, line => owed.increment(after.current_id(line.template)))
  _ = after.templates.all_changes(before.templates, (id, was, now) => {
    owed.get_or_insert(after.current_id(id), 0) -= (now?.count else 0) - (was?.count else 0)
    true
  })

  owed.all((_, count) => count == 0)
}

fn each_new_line(before: State, after: State, visit: fn(Line)) {
  _ = after.lines.all_changes(before.lines, (_, was, now) => {
    if was is none and now is some(line) { visit(line) }
    true
  })
}
