// What the report ought to say, going by the saved lines alone, for proofs.
part of comparison

// Whether a list of a report is the first few, in order, of all the templates that belong in it.
spec fn is_true_list(state: State, question: Question, heading: Heading, list: Findings) -> Bool {
  any shifts: List<Shift> {
    counts_just_those_under(state, question, heading, shifts)
      and ranking.is_ranked(shifts)
      and shows(list, shifts, question.limit)
  }
}

// Whether a template's saved lines put it in this list. A factor's `units` are hundredths.
spec fn belongs_under(state: State, question: Question, heading: Heading, id: TemplateId) -> Bool {
  (was, was_out_of) =
    (in_period(state, id, question.before), in_period(state, none, question.before))
  (now, now_out_of) = (in_period(state, id, question.after), in_period(state, none, question.after))
  (least, factor) = (question.min_count, question.factor.units)
  match heading {
    :appeared => was == 0 and now >= least
    :vanished => now == 0 and was >= least
    :surged => was > 0 and now >= least and 100 * now * was_out_of >= factor * was * now_out_of
    :fell => now > 0 and was >= least and 100 * was * now_out_of >= factor * now * was_out_of
  }
}

spec fn shows(list: Findings, shifts: [Shift], limit: Int) -> Bool {
  list.total == shifts.size
    and list.templates.size == min(shifts.size, limit)
    and every i, row in list.templates {
      row.template == shifts[i].id
        and row.before == shifts[i].before.count
        and row.after == shifts[i].after.count
    }
}

spec fn has_true_counts(state: State, question: Question, shift: Shift) -> Bool {
  shift.before.count == in_period(state, shift.id, question.before)
    and shift.before.total == in_period(state, none, question.before)
    and shift.after.count == in_period(state, shift.id, question.after)
    and shift.after.total == in_period(state, none, question.after)
}

// Whether these have true counts, and include once each template that has lines in either period.
spec fn counts_every_template(state: State, question: Question, shifts: [Shift]) -> Bool {
  shifts.all_distinct(shift => shift.id)
    and every shift in shifts { has_true_counts(state, question, shift) }
    and every id: TemplateId {
      (in_period(state, id, question.before) == 0 and in_period(state, id, question.after) == 0)
        or any shift in shifts { shift.id == id }
    }
}

// Whether these have true counts, and are just the templates that belong in this list, once each.
spec fn counts_just_those_under(
  state: State,
  question: Question,
  heading: Heading,
  shifts: [Shift],
) -> Bool {
  shifts.all_distinct(shift => shift.id)
    and every shift in shifts {
      has_true_counts(state, question, shift) and belongs_under(state, question, heading, shift.id)
    }
    and every id: TemplateId {
      not belongs_under(state, question, heading, id) or any shift in shifts { shift.id == id }
    }
}

// Shifts that are made from each period's totals count every template.
proof fn totals_leave_none_out(
  state: State,
  question: Question,
  earlier: Map<TemplateId, Int>,
  later: Map<TemplateId, Int>,
  ids: [TemplateId],
  shifts: [Shift],
) {
  require ids.all_distinct(id => id)
  require every id: TemplateId { ids.has(id) == (earlier.has(id) or later.has(id)) }
  require shifts.size == ids.size and every i, shift in shifts {
    shift.id == ids[i]
      and shift.before.count == counts.amount(earlier, shift.id)
      and shift.before.total == counts.amount(earlier, none)
      and shift.after.count == counts.amount(later, shift.id)
      and shift.after.total == counts.amount(later, none)
  }

  claim if every of: TemplateId? {
    counts.amount(earlier, of) == in_period(state, of, question.before)
      and counts.amount(later, of) == in_period(state, of, question.after)
  } {
    counts_every_template(state, question, shifts)
  }
}

// Nobody is told that a message is dying away unless its share really shrank.
pub proof fn what_fell_has_shrunk(state: State, question: Question, fell: Findings) {
  claim if is_true_list(state, question, :fell, fell) {
    every row in fell.templates {
      row.after > 0
        and row.after * in_period(state, none, question.before)
          < row.before * in_period(state, none, question.after)
    }
  }
}

// What fell is just what would have surged with the periods swapped.
pub proof fn a_fall_is_a_surge_reversed(state: State, question: Question, id: TemplateId) {
  claim belongs_under(state, question, :fell, id) == belongs_under(
    state,
    Question { ..question, before: question.after, after: question.before },
    :surged,
    id,
  )
}
