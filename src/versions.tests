import random
import ./fixtures { reading_of }

// A line's cost is in the versions that it's tried against, so this counts those and needs no
// clock.
test "a line isn't tried against others for having most of a word in common" (seed: u64) {
  var rng = random.new(seed), versions: Versions = store.Table()
  (before, after) =
    ("a".repeat(rng.below(1 << rng.below(16))), "z".repeat(rng.below(1 << rng.below(16))))
  for id in 1..=10 {
    line = reading_of("deleted {before}{Char(u8('b' + id))}{after}")
    expect candidates(versions, line, most: 0)?.size == 0
    versions.insert(id, Version {
      template: id,
      pattern: line.pattern,
      predates_wrapped_alarms: false,
    })

    expect candidates(versions, line, most: 1) == [id]
  }
}
