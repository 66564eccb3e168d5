// The routes for looking at templates, and for maintaining them.
import error
import format
import json { Json }
import time
import server/http { Request, Response }
import server/verbs { Verbs }
import ./access { Maintainer, Reader }
import ./counts
import ./inputs { PageSize }
import ./merging
import ./periods { Step }
import ./state { database, State, TemplateId }
import ./validity { is_current, is_valid }

pub fn add_routes(edit router: http.Router<Text>) {
  router.read("GET /templates", list)
  router.read("GET /templates/:id", show)
  router.read("GET /templates/:id/values", show_values)
  router.read("GET /templates/:id/counts", show_counts)
  router.write("PUT /templates/:id/pin", pin)
  router.write("DELETE /templates/:id/pin", unpin)

  // A merge repoints every id that its source has gathered, and there may be a great many.
  router.with(http.Options { cpu: 10s }, group => group.write("POST /templates/:id/merge", merge))
}

data TemplateView is Json {
  id: TemplateId,
  old_ids: List<TemplateId>,
  text: Text,
  pinned: Bool,
  count: Int,
  first_seen: time.Timestamp?,
  last_seen: time.Timestamp?,
}

fn view(state: State, id: TemplateId) -> TemplateView {
  template = state.template(id)
  TemplateView {
    id,
    old_ids: state.old_ids(id),
    text: template.pattern.text(),
    pinned: template.is_pinned,
    count: template.count,
    first_seen: template.seen?.first,
    last_seen: template.seen?.last,
  }
}

data Paging is http.Query { cursor: Text = "", limit: PageSize = 50 }
data Templates { templates: List<TemplateView>, next: Text? }
Templates is Json { writes_null = true }

fn list(_: Reader, request: Request, paging: Paging) -> Templates {
  database.read(request, state => {
    page = state.templates.all().page(paging.cursor, paging.limit, (id, _) => some(view(state, id)))
    Templates { templates: page.items, next: page.next }
  })
}

fn show(_: Reader, request: Request, id: TemplateId) -> TemplateView {
  database.read(request, state => view(state, inputs.template_id(state, id)))
}

fn pin(maintainer: Maintainer, request: Request, id: TemplateId) -> Response {
  set_pin(maintainer, request, id, is_pinned: true)
}

fn unpin(maintainer: Maintainer, request: Request, id: TemplateId) -> Response {
  set_pin(maintainer, request, id, is_pinned: false)
}

fn set_pin(maintainer: Maintainer, request: Request, id: TemplateId, is_pinned: Bool) -> Response {
  database.write(request, maintainer.caller, (state, _) => {
    current = inputs.template_id(state, id)
    _ = state.templates.update(current, template => { template.is_pinned = is_pinned })
    http.json_of(200, view(state, current))
  })
}

data MergeWanted is Json { into: TemplateId, and_covered: Bool = false }
data Merged is Json { template: format.Flat<TemplateView>, covered_left: Int }

const max_covered_per_merge = 5_000

fn merge(
  maintainer: Maintainer,
  request: Request,
  id: TemplateId,
  wanted: MergeWanted,
) -> Response {
  database.write(
    request,
    maintainer.caller,
    (state, _) => http.json_of(200, merge_as_asked(edit state, id, wanted)),
  )
}

// Two ids that already stand for one template are left alone, so a merge is safe to repeat.
fn merge_as_asked(edit state: State, id: TemplateId, wanted: MergeWanted) -> Merged {
  // Unless the covered ones were asked for, no template goes but the one whose own id was named.
  claim every other: TemplateId {
    if is_current(old state, other) and not is_current(state, other) {
      other == id or wanted.and_covered
    }
  }

  // Whatever is asked for, an old id can't bring two templates together, and nothing changes.
  claim if not is_current(old state, id)
      and (old state).current_id(id) != (old state).current_id(wanted.into)
      and is_valid(old state) {
    fails and identical(state, old state)
  }

  // A repeat is never refused.
  claim if (old state).current_id(id) == (old state).current_id(wanted.into)
      and is_current(old state, (old state).current_id(id)) {
    succeeds
  }

  (source, target) = (inputs.template_id(state, id), inputs.template_id(state, wanted.into))
  if source != target {
    if source != id {
      fail error.conflict("That was already merged into template {source}.", code: "already_merged")
    }

    merging.merge(edit state, source, target) catch refusal {
      fail match refusal {
        :different_lengths => error.conflict(
          "The templates have different numbers of words.",
          code: "different_lengths",
        )
        :pinned => error.conflict("That would change a pinned template.", code: "pinned")
      }
    }
  }

  limit = if wanted.and_covered { max_covered_per_merge } else { 0 }
  covered_left = merging.merge_covered(edit state, target, limit)
  Merged { template: format.Flat { value: view(state, target) }, covered_left }
}

data ValueView is Json { value: Text, count: Int }

// A value's true count may be up to `undercount` more than is shown.
data BlankView is Json { common: List<ValueView>, undercount: Int }
data Blanks is Json { template: TemplateId, text: Text, blanks: List<BlankView> }

fn show_values(_: Reader, request: Request, id: TemplateId) -> Blanks {
  database.read(request, state => {
    current = inputs.template_id(state, id)
    pattern = state.template(current).pattern
    var blanks = List<BlankView>()
    for position, tally in state.tallies_of(current) {
      if not pattern.slots[position].is_blank() { continue }
      common = tally.ranked().map(((value, count)) => ValueView { value, count })
      blanks.push(BlankView { common, undercount: tally.slack })
    }

    Blanks { template: current, text: pattern.text(), blanks }
  })
}

const max_buckets = 20_000

data SeriesWanted is http.Query { from: time.Timestamp, to: time.Timestamp, step: Step = :minute }
data Bucket is Json { at: time.Timestamp, count: Int }
data Series is Json { template: TemplateId, counts: List<Bucket> }

fn show_counts(_: Reader, request: Request, id: TemplateId, wanted: SeriesWanted) -> Series {
  step = wanted.step
  period = inputs.period("from", wanted.from, "to", wanted.to, step)
  size = (period.to - period.from) / step.minutes
  if size > max_buckets {
    fail error.bad_request("Ask for at most {max_buckets} steps.", code: "too_long")
  }

  database.read(request, state => {
    current = inputs.template_id(state, id)
    found = counts.series(state, current, step, period)
    Series {
      template: current,
      counts: List.filled_by(size, i => {
        start = period.from + i * step.minutes
        Bucket { at: periods.start_of(start), count: found.get(start) else 0 }
      }),
    }
  })
}
