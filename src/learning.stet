// Finds or makes the template for a line.
import ./pattern { Pattern }
import ./state { State, Template, TemplateId, word_keys }
import ./tally { Tally }

// Returns a template that covers `line`, which is a line's narrowest pattern.
pub fn learn(edit state: State, line: Pattern) -> TemplateId {
  claim state.keeps_pins_of(old state)

  chosen = best_offer(state, line) else return create(edit state, line)
  if chosen.has_to_widen {
    state.widen(
      chosen.id,
      state.template(chosen.id).pattern.widened(line) else panic("it made an offer"),
    )
  }

  chosen.id
}

// The least offer wins. So a template that already covers the line comes before one that has to
// widen, then the one that would say the most about the line, and then the oldest.
data Offer is Ordered { has_to_widen: Bool, breadth: Int, id: TemplateId }

fn best_offer(state: State, line: Pattern) -> Offer? {
  claim spares_pins(state, result)

  var best: Offer? = none
  for id in candidates(state, line) {
    invariant spares_pins(state, best)

    answer = state.templates.read(id, template => offer_from(id, template, line))
      else panic("it's in an index")
    offer = answer else continue
    best = min(best else offer, offer)
  }

  best
}

spec fn spares_pins(state: State, offer: Offer?) -> Bool {
  if offer is some(made) and made.has_to_widen { state.templates.row(made.id)?.is_pinned == false }
}

// Returns none if the template can't take the line.
fn offer_from(id: TemplateId, template: Template, line: Pattern) -> Offer? {
  if template.pattern.covers(line) {
    return Offer { has_to_widen: false, breadth: template.pattern.breadth(), id }
  }

  if template.is_pinned { return none }
  Offer { has_to_widen: true, breadth: try template.pattern.breadth_if_specific_with(line), id }
}

// Includes every template that could take the line. A specific pattern has two fixed words for each
// free blank, so it can differ from the line in at most a third of the line's fixed words. It then
// has one of any selection that's larger than that, and the rarest ones are the cheapest to look
// up.
fn candidates(state: State, line: Pattern) -> List<TemplateId> {
  length = line.slots.size
  var keys = word_keys(line).map(key => (state.templates.count_by(it => it.word, key), key))
  keys.sort_by_int(((count, _)) => count)
  rarest = keys.first_items(keys.size / 3 + 1)
  if rarest.sum(((count, _)) => count) >= state.templates.count_by(it => it.length, length) {
    return state.templates.all_with_key(it => it.length, length).keys()
  }

  var ids = state.templates.all_with_key(it => it.loose, length).keys()
  for (count, key) in rarest {
    if count > 0 {
      ids.append(state.templates.all_with_key(it => it.word, key).keys())
    }
  }

  ids.sort()
  ids.dedup()
  ids
}

fn create(edit state: State, line: Pattern) -> TemplateId {
  state.last_template_id += 1
  id = state.last_template_id
  template = Template { pattern: line }
  state.versions.insert((id, template.version), line)
  state.tallies.insert(id, List.filled(line.slots.size, Tally {}))
  state.templates.insert(id, template)
  id
}
