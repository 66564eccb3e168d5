// What several routes read from a request, and how large a reply that can ask for.
import error
import time
import server/http
import ./periods { Minute, Period, Step }
import ./state { State, TemplateId }

pub type PageSize = Int where 1 <= it <= 200

// For the routes whose lists are cut only at `limit`. A row may have 64 KiB of text, and a byte may
// take six in JSON. A changed value's row also has its template's spacing, so the largest reply is
// about 315 MB.
//
// Such a route also has to write its JSON inside `database.read`, which shares the core. If it
// returned a record, writing that would count against the request's 250 ms.
pub const large_replies = http.Options { memory: 1 << 30 }

// The fewest lines that a row of a report may rest on.
pub type MinCount = Int where it >= 1

// The current id of the template that a caller names, by any id that it has ever had.
pub fn template_id(state: State, given: TemplateId) -> TemplateId {
  id = state.current_id(given)
  if not state.templates.has(id) { fail error.not_found() }
  id
}

// Counts are kept in whole steps. Rounding a period to fit would give an answer to another
// question, so one that doesn't fit is refused. The names are those of the query's fields.
pub fn period(
  from_name: Str,
  from: time.Timestamp,
  to_name: Str,
  to: time.Timestamp,
  step: Step = :minute,
) -> Period {
  (start, end) = (boundary(from_name, from, step), boundary(to_name, to, step))
  if start >= end {
    fail error.with_field(error.bad_request("must be after the period's start"), to_name)
  }

  Period { from: start, to: end }
}

fn boundary(name: Str, at: time.Timestamp, step: Step) -> Minute {
  start = step.bucket(periods.minute_of(at))
  if periods.start_of(start) != at {
    fail error.with_field(error.bad_request("must be the start of a whole {step} in UTC"), name)
  }

  start
}
