// The route that compares two periods.
part proofs/doubling

import json { Json }
import time
import server/http { Request, Response }
import server/verbs { Verbs }
import ./access { Reader }
import ./census { in_period }
import ./counts
import ./homes
import ./inputs { MinCount, PageSize }
import ./listings
import ./pattern { Kind }
import ./periods { Period }
import ./ranking { Shift }
import ./state { database, Line, State, TemplateId }
import ./validity { is_valid }
import ./verdicts { Count, Factor, Share, Verdict }

pub fn add_routes(edit router: http.Router<Text>) {
  router.with(listings.options, group => group.read("GET /compare", show))
}

data Wanted is http.Query {
  before_from: time.Timestamp,
  before_to: time.Timestamp,
  after_from: time.Timestamp,
  after_to: time.Timestamp,
  factor: Factor = 2,
  min_count: MinCount = 1,
  limit: PageSize = 50,
}

data Finding is Json { template: TemplateId, text: Text, before: Count, after: Count }

// `total` is how many templates were found, of which `templates` has the first few.
data Findings is Json { total: Int, templates: List<Finding> }

data Report is Json {
  lines_before: Count,
  lines_after: Count,
  appeared: Findings,
  vanished: Findings,
  surged: Findings,
  fell: Findings,
}

data Question {
  before: Period,
  after: Period,
  factor: Factor,
  min_count: MinCount,
  limit: PageSize,
}

// A share fell if it would have surged with the periods swapped.
fn Question.swapped(self) -> Question { Question { ..self, before: @after, after: @before } }

fn Findings.swapped(self) -> Findings {
  templates = @templates.map(row => Finding { ..row, before: row.after, after: row.before })
  Findings { total: @total, templates }
}

fn show(_: Reader, request: Request, wanted: Wanted) -> Response {
  question = Question {
    before: inputs.period("before_from", wanted.before_from, "before_to", wanted.before_to),
    after: inputs.period("after_from", wanted.after_from, "after_to", wanted.after_to),
    factor: wanted.factor,
    min_count: wanted.min_count,
    limit: wanted.limit,
  }

  database.read(request, state => http.json_of(200, compare(state, question)))
}

fn compare(state: State, question: Question) -> Report {
  claim if is_valid(state) {
    result.lines_before == in_period(state, none, question.before)
      and result.lines_after == in_period(state, none, question.after)
      and is_right(state, question, :appeared, result.appeared)
      and is_right(state, question, :vanished, result.vanished)
      and is_right(state, question, :surged, result.surged)
      and is_right(state, question.swapped(), :surged, result.fell.swapped())
  }

  // Doubling everything flags nothing, and nor does any other multiple, up or down. This is about
  // the saved lines themselves, whatever was learned, pinned or merged while they came in.
  claim every times: Int {
    if is_valid(state)
        and homes.are_all_home(state)
        and times >= 1
        and (repeats(state, question.before, question.after, times)
          or repeats(state, question.after, question.before, times)) {
      result.is_quiet()
    }
  } by {
    repeats_get_no_verdict(state, question, times)
    repeats_get_no_verdict(state, question.swapped(), times)
  }

  earlier = counts.by_template(state, question.before)
  later = counts.by_template(state, question.after)
  (lines_before, lines_after) = (earlier.values().sum(), later.values().sum())
  var shifts = List<Shift>()
  ids = Set.of(earlier.keys() + later.keys()).keys()
  for done, id in ids {
    invariant shifts.size == done and every i in 0..done { shifts[i].id == ids[i] }
    invariant if is_valid(state) {
      every shift in shifts { is_true(state, question, shift) }
    }

    prove counts.amount(earlier, id) == (earlier.get(id) else 0)
      and counts.amount(later, id) == (later.get(id) else 0)
    shifts.push(Shift {
      id,
      before: Share { count: earlier.get(id) else 0, total: lines_before },
      after: Share { count: later.get(id) else 0, total: lines_after },
    })
  }

  prove every id: TemplateId {
    if is_valid(state)
        and (verdict_for(state, question, id) is not none
          or verdict_for(state, question.swapped(), id) is not none) {
      any shift in shifts { shift.id == id }
    }
  } by {
    prove counts.amount(earlier, id) != 0 or counts.amount(later, id) != 0
    prove earlier.has(id) or later.has(id)
    prove ids.has(id)
  }

  prove shifts.all_distinct(shift => shift.id)
  prove if is_valid(state) { are_true(state, question, shifts) }

  swapped = shifts.map(shift => Shift { id: shift.id, before: shift.after, after: shift.before })
  prove if is_valid(state) { are_true(state, question.swapped(), swapped) }

  Report {
    lines_before,
    lines_after,
    appeared: findings(state, question, shifts, :appeared),
    vanished: findings(state, question, shifts, :vanished),
    surged: findings(state, question, shifts, :surged),
    fell: findings(state, question.swapped(), swapped, :surged).swapped(),
  }
}

fn findings(state: State, question: Question, shifts: [Shift], verdict: Verdict) -> Findings {
  claim if are_true(state, question, shifts) { is_right(state, question, verdict, result) }
  claim if are_true(state, question, shifts) and result.total != 0 {
    any id: TemplateId { verdict_for(state, question, id) == verdict }
  }

  var found = shifts.filter(shift => {
    verdicts.judge(shift.before, shift.after, question.factor) == verdict
      and verdict.evidence(shift.before, shift.after).count >= question.min_count
  })

  ranking.rank(edit found)
  prove if are_true(state, question, shifts) { are_all_with(state, question, verdict, found) }

  first_few(state, found, question.limit)
}

fn first_few(state: State, shifts: [Shift], limit: PageSize) -> Findings {
  claim shows(result, shifts, limit)

  Findings {
    total: shifts.size,
    templates: shifts.first_items(limit).map(shift => Finding {
      template: shift.id,
      text: state.template(shift.id).pattern.text(),
      before: shift.before.count,
      after: shift.after.count,
    }),
  }
}

// Nobody is told that a message is dying away unless its share really shrank.
pub proof fn what_fell_has_shrunk(state: State, question: Question, fell: Findings) {
  claim if is_right(state, question.swapped(), :surged, fell.swapped()) {
    every row in fell.templates {
      row.after > 0
        and row.after * in_period(state, none, question.before)
          < row.before * in_period(state, none, question.after)
    }
  }
}

spec fn Report.is_quiet(self) -> Bool {
  @appeared.total == 0 and @vanished.total == 0 and @surged.total == 0 and @fell.total == 0
}

// Whether each kind of line is in `many` just `times` as often as in `few`.
spec fn repeats(state: State, few: Period, many: Period, times: Int) -> Bool {
  every (_, line) in state.lines.entries() {
    kind = kind_for(state, line)
    kind is not none and of_kind(state, kind, many) == times * of_kind(state, kind, few)
  }
}

spec fn of_kind(state: State, kind: Kind?, period: Period) -> Int {
  state.lines.entries()
    .count(((_, line)) => kind_for(state, line) == kind and census.is_during(period, line))
}

spec fn kind_for(state: State, line: Line) -> Kind? { (try homes.reading_of(state, line)).kind() }

// Whether a list of a report says just what the saved lines do: it's the first few, in order, of
// all the templates with that verdict.
spec fn is_right(state: State, question: Question, verdict: Verdict, list: Findings) -> Bool {
  any shifts: List<Shift> {
    are_all_with(state, question, verdict, shifts)
      and ranking.is_ranked(shifts)
      and shows(list, shifts, question.limit)
  }
}

spec fn shows(list: Findings, shifts: [Shift], limit: Int) -> Bool {
  list.total == shifts.size
    and list.templates.size == min(shifts.size, limit)
    and every i, row in list.templates {
      row.template == shifts[i].id
        and row.before == shifts[i].before.count
        and row.after == shifts[i].after.count
    }
}

// The list that a template's saved lines put it in.
spec fn verdict_for(state: State, question: Question, id: TemplateId) -> Verdict? {
  (was, was_out_of) =
    (in_period(state, id, question.before), in_period(state, none, question.before))
  (now, now_out_of) = (in_period(state, id, question.after), in_period(state, none, question.after))
  if now == 0 {
    return if was >= question.min_count { :vanished } else { none }
  }

  if now < question.min_count { return none }
  if was == 0 { return :appeared }
  if 100 * now * was_out_of >= question.factor.units * was * now_out_of { :surged } else { none }
}

spec fn is_true(state: State, question: Question, shift: Shift) -> Bool {
  shift.before.count == in_period(state, shift.id, question.before)
    and shift.before.total == in_period(state, none, question.before)
    and shift.after.count == in_period(state, shift.id, question.after)
    and shift.after.total == in_period(state, none, question.after)
}

// Whether these have true counts, and include once each template that should get a verdict.
spec fn are_true(state: State, question: Question, shifts: [Shift]) -> Bool {
  shifts.all_distinct(shift => shift.id)
    and every shift in shifts { is_true(state, question, shift) }
    and every id: TemplateId {
      verdict_for(state, question, id) is none or any shift in shifts { shift.id == id }
    }
}

// The same for one verdict, with no other templates among them.
spec fn are_all_with(state: State, question: Question, verdict: Verdict, shifts: [Shift]) -> Bool {
  shifts.all_distinct(shift => shift.id)
    and every shift in shifts {
      is_true(state, question, shift) and verdict_for(state, question, shift.id) == verdict
    }
    and every id: TemplateId {
      verdict_for(state, question, id) != verdict or any shift in shifts { shift.id == id }
    }
}
