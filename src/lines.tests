// Checks the stored data against a plain list of what was shipped, after any mix of steps.
import random
import server/saved_state
import ./merging
import ./periods { Period, Step }
import ./words

data Shipped { text: Text, minute: Int, template: TemplateId }

// `now_called` has every id that was ever given out, and `pinned` has each pinned template's text.
type Model {
  shipped: List<Shipped> = [],
  now_called: Map<Int, Int> = Map(),
  pinned: Map<Int, Text> = Map(),
}

const vocabulary: List<Str> = ["go", "go", "go", "go", "stop", "été", "7", "x9", "error", "<*>"]
const spacings: List<Str> = [" ", " ", " ", "  ", "=", "\t[", ": "]

// These are on both sides of 1970, of an hour and of a day.
const minutes: List<Int> = [-1_441, -1_440, -1, 0, 1, 59, 60, 61, 1_439, 1_440, 2_880, 2_941]

fn pick<T: Copy + Owned>(edit rng: random.Rng, choices: [T]) -> T {
  choices[rng.below(choices.size)]
}

fn random_text(edit rng: random.Rng) -> Text {
  var text = ""
  for _ in 0..rng.below(5) {
    text.add(vocabulary[rng.below(vocabulary.size)])
    text.add(spacings[rng.below(spacings.size)])
  }

  text
}

fn Model.ship(edit self, edit state: State, edit rng: random.Rng) {
  var sent = List<(Text, Int)>()
  for _ in 0..=rng.below(6) { sent.push((random_text(edit rng), pick(edit rng, minutes))) }
  batch = sent.map(((text, minute)) => Incoming {
    at: time.Timestamp.from_nanos(minute * 60_000_000_000 + 59_999_999_999),
    split: words.split(text),
  })

  for i, receipt in add(edit state, batch) {
    expect receipt.id == @shipped.size + 1
    @shipped.push(Shipped { text: sent[i].0, minute: sent[i].1, template: receipt.template })
    expect @now_called.get_or_insert(receipt.template, receipt.template) == receipt.template
  }
}

fn Model.pin(edit self, edit state: State, id: TemplateId) {
  expect state.templates.update(id, template => { template.is_pinned = true })
  @pinned[id] = state.template(id).pattern.text()
}

fn Model.merge(edit self, edit state: State, source: TemplateId, target: TemplateId) {
  if source == target { return }
  merging.merge(edit state, source, target) catch _ { return }
  for _, edit id in @now_called {
    if id == source { id = target }
  }
}

fn Model.check(self, state: State, period: Period) {
  var by_template = Map<Int, Int>()
  for i, sent in @shipped {
    line = state.lines.get(i + 1) else panic("a line is lost")
    expect rebuild(state, line).join() == sent.text
    if period.from <= sent.minute < period.to { by_template.increment(@now_called[sent.template]) }
  }

  expect counts.by_template(state, period) == by_template
  for id, text in @pinned { expect state.template(id).pattern.text() == text }
  for id, current in @now_called {
    expect state.current_id(id) == current
    own = @shipped.filter(sent => @now_called[sent.template] == current)
    expect state.template(current).count == own.size
    expect ids_after(state, current, (periods.start_of(-10_000), 0), 1_000).size == own.size

    var by_minute = Map<periods.Minute, Int>()
    for sent in own {
      if period.from <= sent.minute < period.to { by_minute.increment(sent.minute) }
    }

    expect counts.series(state, current, Step.minute, period) == by_minute

    for position, tally in state.tallies_of(current) {
      var by_word = Map<Text, Int>()
      for sent in own { by_word.increment(words.split(sent.text).words[position]) }
      expect tally.counts == by_word
    }
  }
}

test "lines, counts, values, ids and pins survive any mix of steps" (seed: u64) {
  var rng = random.new(seed), state = State {}, model = Model {}
  model.ship(edit state, edit rng)
  for _ in 0..15 {
    before = copy state
    ids = model.now_called.values()
    (first, second) = (pick(edit rng, ids), pick(edit rng, ids))
    match rng.below(8) {
      0 => model.pin(edit state, first)
      1..=4 => model.merge(edit state, first, second)
      else => model.ship(edit state, edit rng)
    }

    var tx = saved_state.fake_tx("", Moment.epoch())
    saved_state.run_rules(before, state, edit tx)
    expect tx.broken_rule is none

    (a, b) = (pick(edit rng, minutes), pick(edit rng, minutes))
    model.check(state, Period { from: min(a, b), to: max(a, b) })
  }
}
