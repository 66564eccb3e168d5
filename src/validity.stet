// What's true of the stored data as a whole, for proofs. A new store is valid, and `State.rules`
// has every route prove that it stays so. Claims elsewhere can then start from a valid state.
import ./census
import ./homes
import ./periods { Minute, Step }
import ./state { State, TemplateId }

pub spec fn is_valid(state: State) -> Bool {
  homes.is_numbered(state)
    and is_versioned(state)
    and has_every_id(state)
    and is_counted(state)
    and is_totaled(state)
}

pub proof fn a_new_store_is_valid() { claim is_valid(State {}) and homes.are_all_home(State {}) }

// Each template's pattern is saved under its version.
pub spec fn is_versioned(state: State) -> Bool {
  every id: TemplateId {
    if state.templates.row(id) is some(template) {
      state.versions.row(template.version) is some(version)
        and version.template == id
        and version.pattern == template.pattern
    }
  }
}

// The ids that have been given out are those from 1 to the last. Each is either a template's, or
// points straight at one.
pub spec fn has_every_id(state: State) -> Bool {
  state.last_template_id >= 0 and every id: TemplateId {
    is_given = 1 <= id <= state.last_template_id
    match state.merged.row(id) {
      some(target) => is_given and not is_current(state, id) and is_current(state, target)
      none => is_given == is_current(state, id)
    }
  }
}

pub spec fn is_current(state: State, id: TemplateId) -> Bool { state.templates.row(id) is not none }

// Each bucket's count is the number of saved lines that belong in it.
pub spec fn is_counted(state: State) -> Bool {
  every step: Step, start: Minute, id: TemplateId {
    census.filed(state, step, start, id) == census.in_bucket(state, step, start, id)
  }
}

// Each template's total is the number of its saved lines, and no line is without a template.
pub spec fn is_totaled(state: State) -> Bool {
  every id: TemplateId {
    (state.templates.row(id)?.count else 0) == census.in_all(state, id)
  }
}
