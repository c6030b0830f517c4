// Hourly files at 400 B/s, each followed by the next after an hour and this many seconds.
fn clocks_of(extra_seconds: [Int]) -> Clocks {
  points = List.filled_by(extra_seconds.size, file => {
    Point { file, bytes: 1_440_512, ms: (3600 + extra_seconds[file]) * 1000 }
  })

  Clocks.of(points, 1000)
}

test "a second every two hours is steady drift" {
  sign = each(1, -1)
  clocks = clocks_of([0, sign, 0, sign, 0, sign])
  expect clocks.has_drift(400_000, 512) and clocks.is_steady(400_000, 512)
  expect clocks.drift(400_000, 512) == sign * 138_888
}

test "a smaller header explains the same intervals" {
  expect clocks_of([0, 1, 0, 1, 0, 1]).drift(400_000, 312) == 0
}

test "two steps aren't drift, and a burst of them isn't steady" {
  expect not clocks_of([0, 1, 0, 0, 1, 0]).has_drift(400_000, 512)
  expect not clocks_of([0, 0, 0, 0, 0, 0, 1, 1, 1]).is_steady(400_000, 512)
}
