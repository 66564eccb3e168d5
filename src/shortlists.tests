import random
import ./verdicts { Count, Share }

fn found(id: Int, blank: Size, value: Str, before: (Count, Count), after: (Count, Count)) -> Found {
  shift = Shift {
    id,
    before: Share { count: before.0, total: before.1 },
    after: Share { count: after.0, total: after.1 },
  }

  Found { shift, blank, value, example: 1 }
}

test "the first few are the same, whatever order they're found in" (seed: u64, limit: u8) {
  ranked = [
    found(9, 0, "fell by half", (1, 2), (0, 7)),

    // A float can't tell these two moves apart, and nor can an Int hold their products.
    found(8, 0, "further", (1, 2_000_000_001), (1_000_000_000, 2_000_000_000)),
    found(7, 0, "less far", (1, 2_000_000_000), (1_000_000_000, 2_000_000_000)),

    // These all moved by a fifth, though as floats 0.3 - 0.1 is less than 0.4 - 0.2.
    found(1, 1, "z", (1, 10), (3, 10)),
    found(2, 0, "z", (1, 5), (8, 20)),
    found(2, 1, "Z", (0, 5), (4, 20)),
    found(2, 1, "web-10", (0, 5), (4, 20)),
    found(2, 1, "web-2", (0, 5), (4, 20)),
    found(2, 1, "é", (0, 5), (4, 20)),
    found(1, 0, "most lines", (0, 1_000), (199, 1_000)),
  ]

  var shuffled = copy ranked, rng = random.new(seed), list = Shortlist()
  rng.shuffle(edit shuffled)
  shown = 1 + Int(limit) % 12
  for each in shuffled { list.add(each, shown) }
  expect list.total == ranked.size and list.leaders == ranked.first_items(shown)
}
