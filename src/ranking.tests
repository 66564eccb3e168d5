import ./verdicts { Count }

// The order of templates 1, 2 and so on, given each one's count in the two periods.
fn order_of(counts: [(Count, Count)], totals: (Count, Count)) -> List<TemplateId> {
  var shifts = List.filled_by(counts.size, i => Shift {
    id: i + 1,
    before: Share { count: counts[i].0, total: totals.0 },
    after: Share { count: counts[i].1, total: totals.1 },
  })

  shifts.reverse()
  rank(edit shifts)
  shifts.map(shift => shift.id)
}

expect order_of([(1, 3), (2, 4)], (10, 10)) == [1, 2]
expect order_of([(2, 4), (1, 3)], (10, 10)) == [1, 2]

// It's the move in share that counts, and not the one in lines.
expect order_of([(4, 50), (1, 30)], (10, 100)) == [2, 1]

// A period may have no traffic at all.
expect order_of([(0, 1), (0, 2), (0, 1)], (0, 4)) == [2, 1, 3]
expect order_of([(1, 0), (2, 0), (1, 0)], (4, 0)) == [2, 1, 3]

test "moves that are too close for a float are told apart" {
  most = 1_000_000_000_000_000
  expect order_of([(2, most / 2), (1, most / 2 - 1)], (most - 1, most)) == [2, 1]
}
