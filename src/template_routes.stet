// The routes for looking at templates, and for maintaining them.
import error
import json { Json }
import time
import server/http { Request, Response }
import server/verbs { Verbs }
import ./access { Maintainer, Reader }
import ./counts
import ./inputs { PageSize }
import ./periods { Step }
import ./state { database, Template, TemplateId }

pub fn add_routes(edit router: http.Router<Text>) {
  router.read("GET /templates", list)
  router.read("GET /templates/:id", show)
  router.read("GET /templates/:id/values", show_values)
  router.read("GET /templates/:id/counts", show_counts)
  router.write("PUT /templates/:id/pin", pin)
  router.write("DELETE /templates/:id/pin", unpin)
}

data TemplateView is Json {
  id: TemplateId,
  text: Text,
  version: Int,
  pinned: Bool,
  count: Int,
  first_seen: time.Timestamp?,
  last_seen: time.Timestamp?,
}

fn view(id: TemplateId, template: Template) -> TemplateView {
  TemplateView {
    id,
    text: template.pattern.text(),
    version: template.version,
    pinned: template.is_pinned,
    count: template.count,
    first_seen: template.seen?.first,
    last_seen: template.seen?.last,
  }
}

data Paging is http.Query { cursor: Text = "", limit: PageSize = 50 }
data Templates { templates: List<TemplateView>, next: Text? }
Templates is Json { writes_null = true }

fn list(_: Reader, request: Request, paging: Paging) -> Templates {
  database.read(request, state => {
    page = state.templates.all()
      .page(paging.cursor, paging.limit, (id, template) => some(view(id, template)))
    Templates { templates: page.items, next: page.next }
  })
}

fn show(_: Reader, request: Request, id: TemplateId) -> TemplateView {
  database.read(request, state => view(id, error.found(state.templates.get(id))))
}

fn pin(maintainer: Maintainer, request: Request, id: TemplateId) -> Response {
  set_pin(maintainer, request, id, is_pinned: true)
}

fn unpin(maintainer: Maintainer, request: Request, id: TemplateId) -> Response {
  set_pin(maintainer, request, id, is_pinned: false)
}

fn set_pin(maintainer: Maintainer, request: Request, id: TemplateId, is_pinned: Bool) -> Response {
  database.write(request, maintainer.caller, (state, _) => {
    var template = error.found(state.templates.get(id))
    template.is_pinned = is_pinned
    state.templates.put(id, template)
    http.json_of(200, view(id, template))
  })
}

data ValueView is Json { value: Text, count: Int }

// A value's true count may be up to `undercount` more than is shown.
data BlankView is Json { common: List<ValueView>, undercount: Int }
data Blanks is Json { template: TemplateId, text: Text, blanks: List<BlankView> }

fn show_values(_: Reader, request: Request, id: TemplateId) -> Blanks {
  database.read(request, state => {
    pattern = error.found(state.templates.get(id)).pattern
    var blanks = List<BlankView>()
    for word, tally in state.tallies_of(id) {
      if not pattern.slots[word].is_blank() { continue }
      common = tally.ranked().map(((value, count)) => ValueView { value, count })
      blanks.push(BlankView { common, undercount: tally.slack })
    }

    Blanks { template: id, text: pattern.text(), blanks }
  })
}

const max_buckets = 20_000

data SeriesWanted is http.Query { from: time.Timestamp, to: time.Timestamp, step: Step = :minute }
data Bucket is Json { at: time.Timestamp, count: Int }
data Series is Json { template: TemplateId, counts: List<Bucket> }

fn show_counts(_: Reader, request: Request, id: TemplateId, wanted: SeriesWanted) -> Series {
  step = wanted.step
  period = inputs.period("from", wanted.from, "to", wanted.to, step)
  size = (period.to - period.from) / step.minutes
  if size > max_buckets {
    fail error.bad_request("Ask for at most {max_buckets} steps.", code: "too_long")
  }

  database.read(request, state => {
    if not state.templates.has(id) { fail error.not_found() }
    found = counts.series(state, id, step, period)
    Series {
      template: id,
      counts: List.filled_by(size, i => {
        start = period.from + i * step.minutes
        Bucket { at: periods.start_of(start), count: found.get(start) else 0 }
      }),
    }
  })
}
