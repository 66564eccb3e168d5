// Finds or makes the template for a line.
import ./pattern { Pattern }
import ./state { State, Template, TemplateId }
import ./tally { Tally }

// Returns a template that covers `line`, which is a line's narrowest pattern.
pub fn learn(edit state: State, line: Pattern) -> TemplateId {
  match choose(candidates(state, line), line) {
    :keep(id) => id
    :widen(id, wide) => {
      state.widen(id, wide)
      id
    }
    :create => create(edit state, line)
  }
}

type Choice = keep(TemplateId) | widen(TemplateId, Pattern) | create

// A template that already covers the line comes before one that would have to widen. Among several,
// the line goes to the one that says the most about it, and then to the oldest.
fn choose(templates: [(TemplateId, Template)], line: Pattern) -> Choice {
  covering = templates.filter(((_, template)) => template.pattern.covers(line))
  if covering.min_by(((id, template)) => (template.pattern.breadth(), id)) is some((id, _)) {
    return :keep(id)
  }

  widened = templates.filter_map(((id, template)) => (id, try widened_for(template, line)))
  (id, wide) = widened.min_by(((id, wide)) => (wide.breadth(), id)) else return :create
  :widen(id, wide)
}

// Returns none if the template may not widen to take the line.
fn widened_for(template: Template, line: Pattern) -> Pattern? {
  if template.is_pinned { return none }
  wide = try template.pattern.widened(line)
  if wide.is_specific() { wide } else { none }
}

fn candidates(state: State, line: Pattern) -> List<(TemplateId, Template)> {
  state.templates.all_with_key(it => it.length, line.slots.size).to_list()
}

fn create(edit state: State, line: Pattern) -> TemplateId {
  state.last_template_id += 1
  id = state.last_template_id
  template = Template { pattern: line }
  state.versions.insert((id, template.version), line)
  state.tallies.insert(id, List.filled(line.slots.size, Tally {}))
  state.templates.insert(id, template)
  id
}
