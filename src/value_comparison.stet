// The route that compares the values in templates' blanks between two periods. It reads the saved
// lines themselves, one template at a time, so that its memory depends only on the busiest.
import json { Json }
import time
import server/http { Request, Response }
import server/verbs { Verbs }
import ./access { Reader }
import ./counts
import ./inputs { MinCount, PageSize }
import ./periods { Period }
import ./ranking { Shift }
import ./samples
import ./shortlists { Found, Shortlist }
import ./state { database, LineId, State, TemplateId }
import ./value_changes { Blank, Percent, Thresholds }
import ./verdicts { Count, Factor, Verdict }

pub fn add_routes(edit router: http.Router<Text>) {
  // A million lines take seconds. Without `slow`, that's only allowed while the core is idle, and
  // shippers keep it busy. Past the request's 30 s or its memory, the whole comparison is refused.
  options = http.Options { ..inputs.large_replies, slow: :finish }
  router.with(options, group => group.read("GET /compare/values", show))
}

data Wanted is http.Query {
  before_from: time.Timestamp,
  before_to: time.Timestamp,
  after_from: time.Timestamp,
  after_to: time.Timestamp,
  factor: Factor = 2,
  min_count: MinCount = 20,
  min_percent: Percent = 1,
  template: TemplateId?,
  limit: PageSize = 50,
}

data Finding is Json {
  template: TemplateId,
  text: Text,
  blank: Int,
  value: Text,
  before: Count,
  after: Count,
  template_before: Count,
  template_after: Count,
  example: LineId,
}

// `total` is how many values were found, of which `values` has the first few.
data Findings is Json { total: Int, values: List<Finding> }

data Report is Json { appeared: Findings, vanished: Findings, surged: Findings }

data Question { before: Period, after: Period, thresholds: Thresholds, limit: PageSize }

fn show(_: Reader, request: Request, wanted: Wanted) -> Response {
  question = Question {
    before: inputs.period("before_from", wanted.before_from, "before_to", wanted.before_to),
    after: inputs.period("after_from", wanted.after_from, "after_to", wanted.after_to),
    thresholds: Thresholds {
      factor: wanted.factor,
      min_count: wanted.min_count,
      min_percent: wanted.min_percent,
    },
    limit: wanted.limit,
  }

  database.read(request, state => {
    only = wanted.template.map(id => inputs.template_id(state, id))
    http.json_of(200, compare(state, question, only))
  })
}

fn compare(state: State, question: Question, only: TemplateId?) -> Report {
  earlier = counts.by_template(state, question.before)
  later = counts.by_template(state, question.after)
  var appeared = Shortlist(), vanished = Shortlist(), surged = Shortlist()
  for id in earlier.keys().filter(id => later.has(id) and (only is none or only == id)) {
    each_change(state, question, id, (verdict, found) => match verdict {
      :appeared => appeared.add(found, question.limit)
      :vanished => vanished.add(found, question.limit)
      :surged => surged.add(found, question.limit)
    })
  }

  Report {
    appeared: findings(state, appeared),
    vanished: findings(state, vanished),
    surged: findings(state, surged),
  }
}

fn each_change(state: State, question: Question, id: TemplateId, visit: fn(Verdict, Found)) {
  blank_count = state.template(id).pattern.blank_count()
  if blank_count == 0 { return }
  before = samples.read(state, id, question.before)
  after = samples.read(state, id, question.after)
  (days_before, days_after) = (before.days(), after.days())
  for blank in 0..blank_count {
    for change in value_changes.find(
      Blank { values: before.values_in(blank), days: days_before },
      Blank { values: after.values_in(blank), days: days_after },
      question.thresholds,
    ) {
      visit(change.verdict, Found {
        shift: Shift { id, before: change.before, after: change.after },
        blank,
        value: change.value,
        example: change.verdict.evidence(before, after).line_id(change.first),
      })
    }
  }
}

fn findings(state: State, list: Shortlist) -> Findings {
  Findings {
    total: list.total,
    values: list.leaders.map(found => Finding {
      template: found.shift.id,
      text: state.template(found.shift.id).pattern.text(),
      blank: found.blank,
      value: found.value,
      before: found.shift.before.count,
      after: found.shift.after.count,
      template_before: found.shift.before.total,
      template_after: found.shift.after.total,
      example: found.example,
    }),
  }
}
