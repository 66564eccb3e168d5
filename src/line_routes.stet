// The routes that take lines in and give them back.
import error
import json { Json }
import time
import server/http { Created, Reply, Request, Response }
import server/verbs { Verbs }
import ./access { Reader, Shipper }
import ./lines
import ./state { database, Line, LineId, State, TemplateId }
import ./words

pub fn add_routes(edit router: http.Router<Text>) {
  router.with(http.Options { max_body: 1 << 20 }, group => group.write("POST /lines", add_lines))
  router.read("GET /lines/:id", show_line)
}

type LineText = Text where it.size <= 65_536

data NewLine is Json { at: time.Timestamp, text: LineText }

// Other writers wait while a batch is saved, which is why it has a limit.
type NewLines = List<NewLine> where 1 <= it.size <= 1_000

data Batch is Json { lines: NewLines }
data Receipt is Json { id: LineId, template: TemplateId }
data Receipts is Json { lines: List<Receipt> }

fn add_lines(shipper: Shipper, request: Request, batch: Batch) -> Response {
  incoming = request.compute(() => {
    batch.lines.map(line => lines.Incoming { at: line.at, split: words.split(line.text) })
  })

  database.write(request, shipper.caller, (state, _) => {
    saved = lines.add(edit state, incoming)
    Created(Receipts { lines: saved.map(line => Receipt { id: line.id, template: line.template }) })
      .respond()
  })
}

data LineView is Json {
  id: LineId,
  at: time.Timestamp,
  text: Text,
  template: TemplateId,
  values: List<Text>,
}

fn view(state: State, id: LineId, line: Line) -> LineView {
  split = lines.rebuild(state, line)
  template = state.current_id(line.template)
  LineView {
    id,
    at: line.at,
    text: split.join(),
    template,
    values: lines.values_in(state, template, split),
  }
}

fn show_line(_: Reader, request: Request, id: LineId) -> LineView {
  database.read(request, state => view(state, id, error.found(state.lines.get(id))))
}
