// The route that compares two periods.
import json { Json }
import time
import server/http { Request }
import server/verbs { Verbs }
import ./access { Reader }
import ./counts
import ./inputs { PageSize }
import ./periods { Period }
import ./ranking { Shift }
import ./state { database, State, TemplateId }
import ./verdicts { Count, Factor, Share }

pub fn add_routes(edit router: http.Router<Text>) { router.read("GET /compare", show) }

data Wanted is http.Query {
  before_from: time.Timestamp,
  before_to: time.Timestamp,
  after_from: time.Timestamp,
  after_to: time.Timestamp,
  factor: Factor = 2,
  limit: PageSize = 50,
}

data Finding is Json { template: TemplateId, text: Text, before: Count, after: Count }

// `total` is how many templates were found, of which `templates` has the first few.
data Findings is Json { total: Int, templates: List<Finding> }

data Report is Json {
  lines_before: Count,
  lines_after: Count,
  appeared: Findings,
  vanished: Findings,
  surged: Findings,
}

fn show(_: Reader, request: Request, wanted: Wanted) -> Report {
  before = inputs.period("before_from", wanted.before_from, "before_to", wanted.before_to)
  after = inputs.period("after_from", wanted.after_from, "after_to", wanted.after_to)
  database.read(request, state => compare(state, before, after, wanted.factor, wanted.limit))
}

fn compare(state: State, before: Period, after: Period, factor: Factor, limit: PageSize) -> Report {
  (earlier, later) = (counts.by_template(state, before), counts.by_template(state, after))
  (lines_before, lines_after) = (earlier.values().sum(), later.values().sum())
  var appeared = List<Shift>(), vanished = List<Shift>(), surged = List<Shift>()
  for id in Set.of(earlier.keys() + later.keys()) {
    shift = Shift {
      id,
      before: Share { count: earlier.get(id) else 0, total: lines_before },
      after: Share { count: later.get(id) else 0, total: lines_after },
    }

    match verdicts.judge(shift.before, shift.after, factor) else continue {
      :appeared => appeared.push(shift)
      :vanished => vanished.push(shift)
      :surged => surged.push(shift)
    }
  }

  Report {
    lines_before,
    lines_after,
    appeared: largest(state, appeared, limit),
    vanished: largest(state, vanished, limit),
    surged: largest(state, surged, limit),
  }
}

fn largest(state: State, take shifts: List<Shift>, limit: PageSize) -> Findings {
  ranking.rank(edit shifts)
  Findings {
    total: shifts.size,
    templates: shifts.first_items(limit).map(shift => Finding {
      template: shift.id,
      text: state.template(shift.id).pattern.text(),
      before: shift.before.count,
      after: shift.after.count,
    }),
  }
}
