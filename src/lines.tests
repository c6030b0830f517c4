type Small = Int where 1 <= it <= 40

const allowed = Range { low: 0, high: 1000 }

fn points_of(files: [(Int, Int)]) -> List<Point> {
  List.filled_by(files.size, file => Point { file, bytes: files[file].0, ms: files[file].1 * 1000 })
}

test "files of different lengths give the header, whatever a short one says" {
  points = points_of([(700, 60), (6512, 60), (3512, 30), (1512, 10)])
  line = best_line(points, points, 0, allowed) else panic("three files are in line")
  expect line.header == 512
  expect points.map(point => line.fits(point, 0)) == [false, true, true, true]
}

test "files that are all alike fit any header" {
  points = points_of([(6512, 60), (6512, 60)])
  expect Pivot.of(points).tally(points, 0, allowed) == [Tally { headers: allowed, fitted: 2 }]
}

test "a tally matches trying each header" (first: (Small, Small), rest: List<(Small, Small)>) {
  files = rest.map(((bytes, seconds)) => (Int(bytes), Int(seconds)))
  points = points_of(files)
  pivot = Pivot.of(points_of([(first.0, first.1)]))
  max_miss_ms = each(0, 1999)
  tallies = pivot.tally(points, max_miss_ms, Range { low: 2, high: 50 })
  for header in 0..60 {
    found = tallies.filter(tally => tally.headers.has(header)).sum(tally => tally.fitted)
    expected =
      points.count(point => 2 <= header <= 50 and Line { pivot, header }.fits(point, max_miss_ms))
    expect found == expected
  }
}

expect commonest(points_of([(5, 1), (9, 1), (7, 1), (7, 1)])).map(point => point.bytes) == [7, 9, 5]

expect run_lengths(points_of([(1, 1), (1, 1), (2, 1), (1, 1)]).filter(point => point.bytes == 1))
  == [2, 1]

expect spread(points_of([(1, 1), (2, 1), (3, 1), (4, 1)]), 2).map(point => point.bytes) == [1, 3]
