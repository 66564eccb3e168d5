fn verdict(before: (Count, Count), after: (Count, Count), factor: Factor = 2) -> Verdict? {
  judge(
    Share { count: before.0, total: before.1 },
    Share { count: after.0, total: after.1 },
    factor,
  )
}

expect verdict((10, 100), (20, 200)) is none
expect verdict((10, 100), (20, 100)) == :surged
expect verdict((10, 100), (199, 1_000)) is none
expect verdict((10, 100), (15, 100), factor: 1.5) == :surged

// Fewer lines can still be a larger share.
expect verdict((10, 1_000), (5, 10)) == :surged

// A period may have no traffic at all.
expect verdict((0, 0), (1, 1)) == :appeared
expect verdict((1, 1), (0, 0)) == :vanished
expect verdict((0, 0), (0, 0)) is none
