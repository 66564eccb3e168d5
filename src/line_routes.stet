// The routes that take lines in and give them back.
import error
import json { Json }
import time
import server/http { Created, Reply, Request, Response }
import server/verbs { Verbs }
import ./access { Reader, Shipper }
import ./batches
import ./inputs { PageSize }
import ./lines
import ./listings
import ./state { database, Line, LineId, State, TemplateId }
import ./validity
import ./words

pub fn add_routes(edit router: http.Router<Text>) {
  // A usual batch takes a tenth of a second, but one of long lines that are all new takes seconds.
  batches = http.Options { max_body: 1 << 20, cpu: 10s }
  router.with(batches, group => group.write("POST /lines", add_lines))
  router.read("GET /lines/:id", show_line)
  router.with(inputs.large_replies, group => group.read("GET /templates/:id/lines", list_lines))
}

type LineText = Text where it.size <= 65_536

data NewLine is Json { at: time.Timestamp, text: LineText }

// Other writers wait while a batch is saved, which is why it has a limit.
type NewLines = List<NewLine> where 1 <= it.size <= 1_000

data Batch is Json { lines: NewLines }
data Receipt is Json { id: LineId, template: TemplateId }
data Receipts is Json { lines: List<Receipt> }

fn add_lines(shipper: Shipper, request: Request, batch: Batch) -> Response {
  incoming = request.compute(() => split_lines(batch))
  database.write(
    request,
    shipper.caller,
    (state, _) => Created(save(edit state, incoming)).respond(),
  )
}

fn split_lines(batch: Batch) -> List<batches.Incoming> {
  batch.lines.map(line => batches.Incoming { at: line.at, split: words.split(line.text) })
}

fn save(edit state: State, incoming: [batches.Incoming]) -> Receipts {
  saved = batches.add(edit state, incoming)
  Receipts { lines: saved.map(line => Receipt { id: line.id, template: line.template }) }
}

data LineView is Json {
  id: LineId,
  at: time.Timestamp,
  text: Text,
  template: TemplateId,
  values: List<Text>,
}

fn view(state: State, id: LineId, line: Line) -> LineView {
  split = lines.rebuild(state, line)
  template = state.current_id(line.template)
  LineView {
    id,
    at: line.at,
    text: split.join(),
    template,
    values: lines.values_in(state, template, split),
  }
}

fn show_line(_: Reader, request: Request, id: LineId) -> LineView {
  database.read(request, state => error.found(find_line(state, id)))
}

fn find_line(state: State, id: LineId) -> LineView? { view(state, id, try state.lines.get(id)) }

// This is only here to be proved. It takes a batch through the steps of `add_lines`, and then one
// of its lines through those of `show_line`, in any later state. The line comes back as it was
// sent.
fn ship_and_read(edit state: State, batch: Batch, index: Size, later: State) -> LineView? {
  require index < batch.lines.size

  claim if validity.is_valid(old state) and later.keeps_history_of(state) {
    result is some(line)
      and line.id == old state.line_count + 1 + index
      and line.at == batch.lines[index].at
      and line.text == batch.lines[index].text
  }

  receipts = save(edit state, split_lines(batch))
  find_line(later, receipts.lines[index].id)
}

// `cursor` is the id of the last line on the page before, so it stays good across a merge.
data LinesWanted is http.Query { from: time.Timestamp?, cursor: LineId?, limit: PageSize = 50 }

data Lines { lines: List<LineView>, next: LineId? }
Lines is Json { writes_null = true }

fn list_lines(_: Reader, request: Request, id: TemplateId, wanted: LinesWanted) -> Response {
  database.read(request, state => {
    current = inputs.template_id(state, id)
    ids = listings.ids_after(state, current, start_of_page(state, wanted), wanted.limit + 1)
    rows = state.lines.get_all(ids.first_items(wanted.limit))
    page = Lines {
      lines: rows.map(((line_id, line)) => view(state, line_id, line)),
      next: if ids.size > wanted.limit { ids[wanted.limit - 1] } else { none },
    }

    http.json_of(200, page)
  })
}

const earliest_timestamp = time.Timestamp.parse("0000-01-01T00:00:00Z")

fn start_of_page(state: State, wanted: LinesWanted) -> listings.TimeKey {
  id = wanted.cursor else return (wanted.from else earliest_timestamp, 0)
  last = error.check_field("cursor", state.lines.get(id), "must be a line's id")
  (last.at, id)
}
