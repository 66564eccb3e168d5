// The route that compares two periods.
import time
import server/http { Request, Response }
import server/verbs { Verbs }
import ./access { Reader }
import ./comparison { Question }
import ./inputs { MinCount, PageSize }
import ./state { database }
import ./verdicts { Factor }

pub fn add_routes(edit router: http.Router<Text>) {
  router.with(inputs.large_replies, group => group.read("GET /compare", show))
}

data Wanted is http.Query {
  before_from: time.Timestamp,
  before_to: time.Timestamp,
  after_from: time.Timestamp,
  after_to: time.Timestamp,
  factor: Factor = 2,
  min_count: MinCount = 1,
  limit: PageSize = 50,
}

fn show(_: Reader, request: Request, wanted: Wanted) -> Response {
  question = Question {
    before: inputs.period("before_from", wanted.before_from, "before_to", wanted.before_to),
    after: inputs.period("after_from", wanted.after_from, "after_to", wanted.after_to),
    factor: wanted.factor,
    min_count: wanted.min_count,
    limit: wanted.limit,
  }

  database.read(request, state => http.json_of(200, comparison.compare(state, question)))
}
