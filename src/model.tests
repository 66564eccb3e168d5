// What the server should answer, worked out from a plain list of what was shipped. It's written
// from NOTES.md and README.md, and calls none of the server's code. Only the choice of a new line's
// template is taken from the server, since learning.tests has a model of that.
import json { Json }
import time

// `gaps[i]` comes before `words[i]`, and the last gap ends the line.
pub data Message { gaps: List<Text>, words: List<Text> }

pub fn Message.text(self) -> Text {
  var text = copy @gaps[0]
  for i, word in @words { text += word + @gaps[i + 1] }
  text
}

// `template` is the id on its receipt.
pub data Shipped { id: Int, message: Message, minute: Int, nanos: Int, template: Int }

pub const nanos_in_minute = 60_000_000_000

pub fn timestamp(minute: Int, nanos: Int = 0) -> time.Timestamp {
  time.Timestamp.from_nanos(minute * nanos_in_minute + nanos)
}

// `symbols` has a template's word in each place, or `#` for a number, `_` for a value and `?` for
// anything. `inner_errors` has the places whose words have "error" as a part, if its lines agree.
pub data Shape { symbols: List<Text>, inner_errors: List<Int>? }

pub fn Shape.size(self) -> Int { @symbols.size }

fn shape_of(message: Message) -> Shape {
  words = message.words
  Shape {
    symbols: words.map(word => if word.bytes.any(byte => byte.is_digit()) {
      "#"
    } else {
      copy word
    }),
    inner_errors: List
      .filled_by(words.size, i => i)
      .filter(i => words[i] != "error" and words[i].contains("error")),
  }
}

fn union(a: Shape, b: Shape) -> Shape {
  symbols = List.filled_by(a.size(), i => {
    (x, y) = (a.symbols[i], b.symbols[i])
    is_alarming = [x, y].any(word => word == "error" or word == "?")
    if x == y { copy x } else if is_alarming { "?" } else { "_" }
  })

  Shape {
    symbols,
    inner_errors: if a.inner_errors == b.inner_errors { a.inner_errors } else { none },
  }
}

fn is_blank(symbol: Str) -> Bool { ["#", "_", "?"].has(symbol) }

// `now_called` has every id that was ever given out, and `pinned` has each pinned template's shape.
pub data Model {
  shipped: List<Shipped> = [],
  now_called: Map<Int, Int> = Map(),
  pinned: Map<Int, Shape> = Map(),
}

pub fn Model.current_ids(self) -> List<Int> { Set.of(@now_called.values()).keys().sorted() }

// A current template's lines, in time order.
pub fn Model.lines_of(self, id: Int) -> List<Shipped> {
  @shipped
    .filter(line => @now_called[line.template] == id)
    .sorted_by(line => (line.minute, line.nanos, line.id))
}

// A template is never more general than its own lines need it to be.
pub fn Model.shape(self, id: Int) -> Shape {
  own = @lines_of(id)
  var shape = shape_of(own[0].message)
  for line in own { shape = union(shape, shape_of(line.message)) }
  shape
}

pub fn Model.blanks(self, id: Int) -> List<Int> {
  shape = @shape(id)
  List.filled_by(shape.size(), i => i).filter(i => is_blank(shape.symbols[i]))
}

pub fn Model.text(self, id: Int) -> Text {
  first = @shipped.first_where(line => line.template == id) else panic("a template has a line")
  shape = @shape(id)
  shown = List.filled_by(shape.size(), i => {
    alarm = if shape.inner_errors?.has(i) == true { ":error" } else { "" }
    match shape.symbols[i] {
      "#" => "<#{alarm}>"
      "_" | "?" => "<*{alarm}>"
      else => copy shape.symbols[i]
    }
  })

  Message { gaps: first.message.gaps, words: shown }.text()
}

// Returns the code that the merge is refused with, if it is. Only `source` may be an old id.
pub fn Model.merge(edit self, source: Int, target: Int) -> Text? {
  if @now_called[source] == target { return none }
  if @now_called[source] != source { return "already_merged" }
  (from, into) = (@shape(source), @shape(target))
  if from.size() != into.size() { return "different_lengths" }
  if @pinned.has(source) or (@pinned.has(target) and union(from, into) != into) { return "pinned" }
  for _, edit id in @now_called {
    if id == source { id = target }
  }

  none
}

pub fn Model.covered_by(self, target: Int) -> List<Int> {
  wide = @shape(target)
  @current_ids().filter(id => {
    shape = @shape(id)
    id != target
      and not @pinned.has(id)
      and shape.size() == wide.size()
      and union(wide, shape) == wide
  })
}

pub data TemplateView is Json {
  id: Int,
  old_ids: List<Int>,
  text: Text,
  pinned: Bool,
  count: Int,
  first_seen: time.Timestamp,
  last_seen: time.Timestamp,
}

pub fn Model.template_view(self, id: Int) -> TemplateView {
  times = @lines_of(id).map(line => timestamp(line.minute, line.nanos))
  TemplateView {
    id,
    old_ids: @now_called.keys().filter(other => other != id and @now_called[other] == id).sorted(),
    text: @text(id),
    pinned: @pinned.has(id),
    count: times.size,
    first_seen: times[0],
    last_seen: times[times.size - 1],
  }
}

pub data LineView is Json {
  id: Int,
  at: time.Timestamp,
  text: Text,
  template: Int,
  values: List<Text>,
}

pub fn Model.line_views(self, template: Int) -> List<LineView> {
  blanks = @blanks(template)
  @lines_of(template).map(line => LineView {
    id: line.id,
    at: timestamp(line.minute, line.nanos),
    text: line.message.text(),
    template,
    values: blanks.map(i => copy line.message.words[i]),
  })
}

// What may be shown of a blank, given how often each value really occurred in it.
pub fn expect_fair(shown: [(Text, Int)], undercount: Int, truth: Map<Text, Int>) {
  counts = Map.of(shown, ((value, count)) => (copy value, count))
  expect counts.size == shown.size
  expect shown == shown.sorted_by(((value, count)) => (-count, value[..]))
  if truth.size <= 100 {
    expect counts == truth and undercount == 0
    return
  }

  expect 1 <= shown.size <= 100 and counts.all((value, count) => truth.has(value) and count > 0)
  expect undercount * 21 <= truth.values().sum()
  for value, count in truth { expect 0 <= count - (counts.get(value) else 0) <= undercount }
}

pub data Minutes { from: Int, to: Int }

pub fn Model.count(self, id: Int, period: Minutes) -> Int {
  @shipped.count(
    line => @now_called[line.template] == id and period.from <= line.minute < period.to
  )
}

pub data Finding is Json { template: Int, text: Text, before: Int, after: Int }
pub data Findings is Json { total: Int, templates: List<Finding> }

pub data Report is Json {
  lines_before: Int,
  lines_after: Int,
  appeared: Findings,
  vanished: Findings,
  surged: Findings,
  fell: Findings,
}

// `percent` is the factor, times 100.
pub fn Model.report(
  self,
  before: Minutes,
  after: Minutes,
  percent: Int,
  min_count: Int,
  limit: Int,
) -> Report {
  lines_before = @shipped.count(line => before.from <= line.minute < before.to)
  lines_after = @shipped.count(line => after.from <= line.minute < after.to)

  // A share is a whole number of these parts of the traffic.
  parts = max(lines_before, 1) * max(lines_after, 1)
  var rows = List<(Finding, Int, Int)>()
  for id in @current_ids() {
    (was, now) = (@count(id, before), @count(id, after))
    rows.push(
      (
        Finding { template: id, text: @text(id), before: was, after: now },
        was * parts / max(lines_before, 1),
        now * parts / max(lines_after, 1),
      )
    )
  }

  rows.sort_by(((finding, was, now)) => (-(now - was).abs(), finding.template))
  common_before = rows.filter(row => row.0.before >= min_count)
  common_after = rows.filter(row => row.0.after >= min_count)
  Report {
    lines_before,
    lines_after,
    appeared: findings(common_after, limit, (was, now) => was == 0 and now > 0),
    vanished: findings(common_before, limit, (was, now) => was > 0 and now == 0),
    surged: findings(common_after, limit, (was, now) => was > 0 and now * 100 >= was * percent),
    fell: findings(common_before, limit, (was, now) => now > 0 and was * 100 >= now * percent),
  }
}

fn findings(rows: [(Finding, Int, Int)], limit: Int, is_listed: fn(Int, Int) -> Bool) -> Findings {
  listed = rows.filter(((_, was, now)) => is_listed(was, now)).map(row => copy row.0)
  Findings { total: listed.size, templates: copy listed.first_items(limit) }
}

pub data ValueFinding is Json {
  template: Int,
  text: Text,
  blank: Int,
  value: Text,
  before: Int,
  after: Int,
  template_before: Int,
  template_after: Int,
  example: Int,
}

pub data ValueFindings is Json { total: Int, values: List<ValueFinding> }

pub data ValueReport is Json {
  appeared: ValueFindings,
  vanished: ValueFindings,
  surged: ValueFindings,
}

// `percent` is the factor, times 100.
pub data ValueQuery { percent: Int, min_count: Int, min_percent: Int, template: Int?, limit: Int }

pub fn Model.value_report(self, before: Minutes, after: Minutes, query: ValueQuery) -> ValueReport {
  var rows = List<ValueFinding>()
  for id in @current_ids() {
    if query.template is some(given) and @now_called[given] != id { continue }
    for (row, without_own_dates) in @every_value(id, before, after) {
      is_only_gone_without = without_own_dates.after == 0 and row.after > 0
      if row.meets(query) and without_own_dates.meets(query) and not is_only_gone_without {
        rows.push(row)
      }
    }
  }

  // The second sort is stable, so it leaves ties in the order of the first.
  rows.sort_by(row => (row.template, row.blank, row.value[..]))
  rows.sort_with((a, b) => a.move() * b.parts() > b.move() * a.parts())
  ValueReport {
    appeared: value_findings(rows, query.limit, row => row.before == 0),
    vanished: value_findings(rows, query.limit, row => row.after == 0),
    surged: value_findings(rows, query.limit, row => row.before > 0 and row.after > 0),
  }
}

fn ValueFinding.meets(self, query: ValueQuery) -> Bool {
  (count, total) = if @after == 0 { (@before, @template_before) } else { (@after, @template_after) }
  count >= query.min_count
    and count * 100 >= total * query.min_percent
    and (@after == 0 or @share_after() * 100 >= @share_before() * query.percent)
}

pub fn date_of(minute: Int) -> Text { copy timestamp(minute).text().first_bytes(10) }

fn Shipped.is_dated(self, word: Str) -> Bool {
  word == date_of(@minute) or word == date_of(@minute).replace("-", "/")
}

// A row for each value that a current template has in either period, if it has lines in both.
// Beside it is the row as it would be without the lines whose own date that value is.
fn Model.every_value(
  self,
  id: Int,
  before: Minutes,
  after: Minutes,
) -> List<(ValueFinding, ValueFinding)> {
  earlier = @lines_of(id).filter(line => before.from <= line.minute < before.to)
  later = @lines_of(id).filter(line => after.from <= line.minute < after.to)
  var rows = List<(ValueFinding, ValueFinding)>()
  if earlier.is_empty() or later.is_empty() { return rows }
  text = @text(id)
  for blank, place in @blanks(id) {
    // An example comes from the after period if it can.
    for line in later + earlier {
      value = line.message.words[place]
      if rows.any(((row, _)) => row.blank == blank and row.value == value) { continue }
      was = earlier.filter(other => other.message.words[place] == value)
      now = later.filter(other => other.message.words[place] == value)
      row = ValueFinding {
        template: id,
        text,
        blank,
        value,
        before: was.size,
        after: now.size,
        template_before: earlier.size,
        template_after: later.size,
        example: line.id,
      }

      rows.push(
        (
          row,
          ValueFinding {
            ..row,
            before: was.count(other => not other.is_dated(value)),
            after: now.count(other => not other.is_dated(value)),
          },
        )
      )
    }
  }

  rows
}

// A row's shares are whole numbers of these parts of its template.
fn ValueFinding.parts(self) -> Int { @template_before * @template_after }
fn ValueFinding.share_before(self) -> Int { @before * @parts() / @template_before }
fn ValueFinding.share_after(self) -> Int { @after * @parts() / @template_after }
fn ValueFinding.move(self) -> Int { (@share_after() - @share_before()).abs() }

fn value_findings(
  rows: [ValueFinding],
  limit: Int,
  is_listed: fn(ValueFinding) -> Bool,
) -> ValueFindings {
  listed = rows.filter(is_listed)
  ValueFindings { total: listed.size, values: copy listed.first_items(limit) }
}
