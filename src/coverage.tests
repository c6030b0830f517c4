const hour = 3_600_000

fn hours_by_day(spans: [(Int, Int)], first_day: Int, day_count: Size) -> List<Int> {
  in_ms = spans.map(((from, to)) => Span { from: from * hour, to: to * hour })
  by_day(in_ms, first_day, day_count).map(ms => ms / hour)
}

expect hours_by_day([], 0, 2) == [0, 0]
expect hours_by_day([(0, 20), (0, 20), (4, 6), (10, 24)], 0, 2) == [24, 0]
expect hours_by_day([(23, 73), (80, 80)], 0, 4) == [1, 24, 24, 1]
expect hours_by_day([(-30, 100)], -1, 2) == [24, 24]

test "matches a count of the hours" (starts_and_lengths: List<(u8, u8)>) {
  spans = starts_and_lengths.sorted().map(((from, length)) => (Int(from), Int(from) + length / 8))
  var expected = List.filled(12, 0)
  for at in 0..12 * 24 {
    if spans.any(((from, to)) => from <= at < to) { expected[at / 24] += 1 }
  }

  expect hours_by_day(spans, 0, 12) == expected
}

test "the holes are the moments that no span holds" (starts_and_lengths: List<(u8, u8)>) {
  spans = starts_and_lengths.map(((from, length)) => Span { from, to: Int(from) + length / 8 })
  found = holes(spans, Span { from: 20, to: 200 })
  for moment in 0..300 {
    is_hole = 20 <= moment < 200 and not spans.any(span => span.from <= moment < span.to)
    expect found.count(hole => hole.has(moment)) == Int(is_hole)
  }
}
