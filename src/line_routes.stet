// The routes that take lines in and give them back.
import json { Json }
import time
import server/http { Created, Reply, Request, Response }
import server/verbs { Verbs }
import ./access { Shipper }
import ./state { database, Line, LineId }

pub fn add_routes(edit router: http.Router<Text>) {
  router.with(http.Options { max_body: 1 << 20 }, group => group.write("POST /lines", add_lines))
}

type LineText = Text where it.size <= 65_536

data NewLine is Json { at: time.Timestamp, text: LineText }

// Other writers wait while a batch is saved, which is why it has a limit.
type NewLines = List<NewLine> where 1 <= it.size <= 1_000

data Batch is Json { lines: NewLines }
data Receipt is Json { id: LineId }
data Receipts is Json { lines: List<Receipt> }

fn add_lines(shipper: Shipper, request: Request, batch: Batch) -> Response {
  database.write(request, shipper.caller, (state, _) => {
    var receipts = List<Receipt>()
    for line in batch.lines {
      state.line_count += 1
      state.lines.insert(state.line_count, Line { at: line.at, text: line.text })
      receipts.push(Receipt { id: state.line_count })
    }

    Created(Receipts { lines: receipts }).respond()
  })
}
