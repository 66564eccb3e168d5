// Works out the report on which templates changed between two periods. The terms in its claims are
// defined in the two parts.
part proofs/true_report, proofs/doubling

import json { Json }
import ./census { in_period }
import ./counts
import ./homes
import ./inputs { MinCount, PageSize }
import ./pattern { Kind }
import ./periods { Period }
import ./ranking { Shift }
import ./state { Line, State, TemplateId }
import ./validity { is_valid }
import ./verdicts { Count, Factor, Share, Verdict }

pub data Finding is Json { template: TemplateId, text: Text, before: Count, after: Count }

// `total` is how many templates were found, of which `templates` has the first few.
pub data Findings is Json { total: Int, templates: List<Finding> }

pub data Report is Json {
  lines_before: Count,
  lines_after: Count,
  appeared: Findings,
  vanished: Findings,
  surged: Findings,
  fell: Findings,
}

pub data Question {
  before: Period,
  after: Period,
  factor: Factor,
  min_count: MinCount,
  limit: PageSize,
}

// The report's four lists.
type Heading = appeared | vanished | surged | fell

pub fn compare(state: State, question: Question) -> Report {
  claim if is_valid(state) {
    result.lines_before == in_period(state, none, question.before)
      and result.lines_after == in_period(state, none, question.after)
      and is_true_list(state, question, :appeared, result.appeared)
      and is_true_list(state, question, :vanished, result.vanished)
      and is_true_list(state, question, :surged, result.surged)
      and is_true_list(state, question, :fell, result.fell)
  }

  // Doubling everything flags nothing, and nor does any other multiple, up or down. This is about
  // the saved lines themselves, whatever was learned, pinned or merged while they came in.
  claim every times: Int {
    if is_valid(state)
        and homes.are_all_home(state)
        and times >= 1
        and (repeats(state, question.before, question.after, times)
          or repeats(state, question.after, question.before, times)) {
      result.is_quiet()
    }
  } by {
    repeats_list_nothing(state, question, times)
  }

  traffic = count_traffic(state, question)
  Report {
    lines_before: traffic.lines_before,
    lines_after: traffic.lines_after,
    appeared: findings(state, question, traffic.shifts, :appeared),
    vanished: findings(state, question, traffic.shifts, :vanished),
    surged: findings(state, question, traffic.shifts, :surged),
    fell: findings(state, question, traffic.shifts, :fell),
  }
}

// There's a shift for each template that has lines in either period.
data Traffic { lines_before: Int, lines_after: Int, shifts: List<Shift> }

fn count_traffic(state: State, question: Question) -> Traffic {
  claim if is_valid(state) {
    result.lines_before == in_period(state, none, question.before)
      and result.lines_after == in_period(state, none, question.after)
      and counts_every_template(state, question, result.shifts)
  }

  earlier = counts.by_template(state, question.before)
  later = counts.by_template(state, question.after)
  (lines_before, lines_after) = (earlier.values().sum(), later.values().sum())
  ids = Set.of(earlier.keys() + later.keys()).keys()
  shifts = ids.map(id => Shift {
    id,
    before: Share { count: earlier.get(id) else 0, total: lines_before },
    after: Share { count: later.get(id) else 0, total: lines_after },
  })

  proof totals_leave_none_out(state, question, earlier, later, ids, shifts)
  Traffic { lines_before, lines_after, shifts }
}

fn findings(state: State, question: Question, shifts: [Shift], heading: Heading) -> Findings {
  claim if counts_every_template(state, question, shifts) {
    is_true_list(state, question, heading, result)
  }

  claim if counts_every_template(state, question, shifts) and result.total != 0 {
    any id: TemplateId { belongs_under(state, question, heading, id) }
  }

  var found = shifts.filter(shift => question.lists_under(heading, shift))
  ranking.rank(edit found)
  prove if counts_every_template(state, question, shifts) {
    counts_just_those_under(state, question, heading, found)
  }

  first_few(state, found, question.limit)
}

fn Question.lists_under(self, heading: Heading, shift: Shift) -> Bool {
  match heading {
    :appeared => @finds(:appeared, shift.before, shift.after)
    :vanished => @finds(:vanished, shift.before, shift.after)
    :surged => @finds(:surged, shift.before, shift.after)

    // A share fell if it would have surged with the periods swapped.
    :fell => @finds(:surged, shift.after, shift.before)
  }
}

fn Question.finds(self, verdict: Verdict, from: Share, to: Share) -> Bool {
  verdicts.judge(from, to, @factor) == verdict and verdict.evidence(from, to).count >= @min_count
}

fn first_few(state: State, shifts: [Shift], limit: PageSize) -> Findings {
  claim shows(result, shifts, limit)

  Findings {
    total: shifts.size,
    templates: shifts.first_items(limit).map(shift => Finding {
      template: shift.id,
      text: state.template(shift.id).pattern.text(),
      before: shift.before.count,
      after: shift.after.count,
    }),
  }
}
