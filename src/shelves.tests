import random
import server/store
import ./fixtures { reading_of }

const vocabulary: List<Text> = [
  "a",
  "a",
  "a",
  "a",
  "b",
  "7",
  "error",
  "can’t",
  "7:error",
  `7\terror`,
]

fn random_line(edit rng: random.Rng, length: Int) -> Reading {
  drawn = List.filled_by(length, _ => copy vocabulary[rng.below(1 + rng.below(vocabulary.size))])
  reading_of(drawn.join(" "))
}

test "a shelf never rules out a version that takes a line, or could be widened for it" (seed: u64) {
  var rng = random.new(seed), all: Versions = store.Table()
  length = rng.below(9)
  var shelf = Shelf(all, length)
  for id in 1..=40 {
    // Some versions have another length, and some are as a merge or an earlier release left them.
    size = length + rng.below(2)
    first = random_line(edit rng, size).pattern
    other = if rng.below(2) == 0 { random_line(edit rng, size).pattern } else { copy first }
    shape = first.widened(other) else panic("they have one length")
    all.insert(id, Version {
      template: id,
      pattern: shape,
      predates_wrapped_alarms: rng.below(2) == 0,
    })

    shelf.catch_up(all)
    line = random_line(edit rng, length)
    (ids, prospects) = (shelf.may_take(line), shelf.may_widen(line.pattern))
    expect ids.is_sorted() and prospects.map(prospect => prospect.fewest_blanks).is_sorted()
    for (each_id, version) in all.all().to_list() {
      if version.takes(line) { expect ids.has(each_id) }
      if version.pattern.free_blanks_with(line.pattern) is some(blanks) {
        expect prospects.any(it => it.id == each_id and it.fewest_blanks <= blanks)
      }
    }
  }
}
