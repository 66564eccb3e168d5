// Finds a page of a template's lines, in time order.
import time
import ./state { LineId, State, TemplateId }

// What lines are listed by: their timestamps, and then their order of arrival.
pub type TimeKey = (time.Timestamp, LineId)

// The ids of a current template's first `limit` lines after `start`. They may be saved under
// thousands of old ids, so it reads a few from each, and then twice as many from one that runs out.
pub fn ids_after(state: State, id: TemplateId, start: TimeKey, limit: Int) -> List<LineId> {
  saved_ids = state.ids_of(id)
  var waiting = Heap<Waiting>(), ids = List<LineId>()
  for saved_id in saved_ids {
    read_ahead(edit waiting, state, saved_id, start, limit.ceil_div(saved_ids.size))
  }

  while ids.size < limit {
    next = waiting.pop(is_earlier) else break
    ids.push(next.key.1)
    if next.last_of is some(count) and ids.size < limit {
      read_ahead(edit waiting, state, next.saved_id, next.key, min(2 * count, limit - ids.size))
    }
  }

  ids
}

// A line that has been read, but not yet listed. If it was the last of all that were asked for,
// `last_of` is how many that was, and its id may have more.
data Waiting { key: TimeKey, saved_id: TemplateId, last_of: Int? }

fn is_earlier(a: Waiting, b: Waiting) -> Bool { a.key < b.key }

fn read_ahead(
  edit waiting: Heap<Waiting>,
  state: State,
  saved_id: TemplateId,
  start: TimeKey,
  count: Int,
) {
  rows = state.lines.all_by(it => it.template).under(saved_id).after((saved_id, start.0, start.1))
  for i, key in rows.limit(count).map(row => (row.value().at, row.key())) {
    last_of = if i + 1 == count { some(count) } else { none }
    waiting.push(Waiting { key, saved_id, last_of }, is_earlier)
  }
}
