// What's true of the stored data as a whole, for proofs. A new store is valid, and `State.rules`
// has every route prove that it stays so. Claims elsewhere can then start from a valid state.
import ./state { State, TemplateId }

pub spec fn is_valid(state: State) -> Bool { is_versioned(state) }

pub proof fn a_new_store_is_valid() { claim is_valid(State {}) }

// Each template's pattern is saved under its version.
pub spec fn is_versioned(state: State) -> Bool {
  every id: TemplateId {
    if state.templates.row(id) is some(template) {
      state.versions.row(template.version) is some(version)
        and version.template == id
        and version.pattern == template.pattern
    }
  }
}
