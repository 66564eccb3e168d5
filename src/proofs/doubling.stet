// What it means for everything to double, and why each template's count then does, for proofs.
part of comparison

spec fn Report.is_quiet(self) -> Bool {
  @appeared.total == 0 and @vanished.total == 0 and @surged.total == 0 and @fell.total == 0
}

// Whether each kind of line is in `many` just `times` as often as in `few`.
spec fn repeats(state: State, few: Period, many: Period, times: Int) -> Bool {
  every (_, line) in state.lines.entries() {
    kind = kind_for(state, line)
    kind is not none and of_kind(state, kind, many) == times * of_kind(state, kind, few)
  }
}

spec fn of_kind(state: State, kind: Kind?, period: Period) -> Int {
  state.lines.entries()
    .count(((_, line)) => kind_for(state, line) == kind and census.is_during(period, line))
}

spec fn kind_for(state: State, line: Line) -> Kind? { (try homes.reading_of(state, line)).kind() }

proof fn repeats_list_nothing(state: State, question: Question, times: Int) {
  require homes.are_all_home(state), times >= 1
  require repeats(state, question.before, question.after, times)
    or repeats(state, question.after, question.before, times)

  claim every heading: Heading, id: TemplateId {
    not belongs_under(state, question, heading, id)
  } by {
    if repeats(state, question.before, question.after, times) {
      counts_repeat(state, id, question.before, question.after, times)

      // The whole traffic repeats too.
      counts_repeat(state, none, question.before, question.after, times)
    } else {
      counts_repeat(state, id, question.after, question.before, times)
      counts_repeat(state, none, question.after, question.before, times)
    }
  }
}

proof fn counts_repeat(state: State, of: TemplateId?, few: Period, many: Period, times: Int) {
  require homes.are_all_home(state), repeats(state, few, many, times)
  claim in_period(state, of, many) == times * in_period(state, of, few)

  lines = state.lines.entries()
  prove every (_, a) in lines {
    every (_, b) in lines {
      if kind_for(state, a) == kind_for(state, b) {
        state.current_id(a.template) == state.current_id(b.template)
      }
    }
  } by {
    if homes.reading_of(state, a) is some(x)
        and homes.reading_of(state, b) is some(y)
        and x.kind() == y.kind() {
      homes.a_line_has_one_home(state, x, y)
    }
  }

  whole_kinds_repeat(
    lines,
    ((_, line)) => kind_for(state, line),
    ((_, line)) => census.belongs(state, of, line),
    ((_, line)) => census.is_during(few, line),
    ((_, line)) => census.is_during(many, line),
    times,
  )
}

// What's true of each kind is true of any selection of whole kinds.
proof fn whole_kinds_repeat<T: Exact, K: Exact>(
  items: [T],
  kind: fn(T) -> K,
  is_chosen: fn(T) -> Bool,
  in_few: fn(T) -> Bool,
  in_many: fn(T) -> Bool,
  times: Int,
) {
  require every a in items {
    every b in items {
      if kind(a) == kind(b) { is_chosen(a) == is_chosen(b) }
    }
  }

  require every a in items {
    items.count(b => kind(b) == kind(a) and in_many(b))
      == times * items.count(b => kind(b) == kind(a) and in_few(b))
  }

  decreases items.size
  claim items.count(a => is_chosen(a) and in_many(a))
    == times * items.count(a => is_chosen(a) and in_few(a))

  if items.size > 0 {
    first = items[0]
    rest = items.filter(a => kind(a) != kind(first))
    prove rest.size < items.size
    prove every a in rest {
      rest.count(b => kind(b) == kind(a) and in_many(b))
          == items.count(b => kind(b) == kind(a) and in_many(b))
        and rest.count(b => kind(b) == kind(a) and in_few(b))
          == items.count(b => kind(b) == kind(a) and in_few(b))
    }

    whole_kinds_repeat(rest, kind, is_chosen, in_few, in_many, times)
    one_kind_less(items, first, kind, is_chosen, in_many)
    one_kind_less(items, first, kind, is_chosen, in_few)
  }
}

proof fn one_kind_less<T: Exact, K: Exact>(
  items: [T],
  first: T,
  kind: fn(T) -> K,
  is_chosen: fn(T) -> Bool,
  is_counted: fn(T) -> Bool,
) {
  require every a in items {
    if kind(a) == kind(first) { is_chosen(a) == is_chosen(first) }
  }

  claim items.count(a => is_chosen(a) and is_counted(a))
    == items.filter(a => kind(a) != kind(first)).count(a => is_chosen(a) and is_counted(a))
      + if is_chosen(first) {
        items.count(b => kind(b) == kind(first) and is_counted(b))
      } else {
        0
      }
}
