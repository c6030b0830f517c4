// Each part is some files in a row: their count, length and interval in seconds. Returns the first
// fitted file of each stretch.
fn starts(parts: [(Int, Int, Int)]) -> List<Int> {
  var points = List<Point>()
  for (count, bytes, seconds) in parts {
    for _ in 0..count {
      points.push(Point { file: points.size, bytes, ms: seconds * 1000 })
    }
  }

  divide(points, 1000, Range { low: 0, high: 16_384 }).map(stretch => stretch.fitted[0].file)
}

const hour = 512 + 400 * 3600
const faster_hour = 512 + 800 * 3600

test "it takes three files to establish a rate" {
  expect starts([]) == []
  expect starts([(2, hour, 3600)]) == []
  expect starts([(3, hour, 3600)]) == [0]
  expect starts([(5, hour, 3600), (2, faster_hour, 3600)]) == [0]
  expect starts([(5, hour, 3600), (3, faster_hour, 3600), (5, hour, 3600)]) == [0, 5, 8]
}

test "short files of different lengths are no change" {
  short = [900_000, 500_000, 700_000, 0].map(bytes => (1, bytes, 3600))
  parts: List<(Int, Int, Int)> = [(5, hour, 3600)]
  expect starts(parts + short + parts) == [0]
}

test "a new schedule is no change of setup" {
  expect starts([(5, hour, 3600), (5, 512 + 400 * 600, 600), (5, hour, 3600)]) == [0]
}

test "a change of header is found, however small" {
  expect starts([(4, hour, 3600), (4, hour + each(1, 64, 512, 3584), 3600)]) == [0, 4]
}

test "a few lost files aren't a slower rate" {
  expect starts([(5, hour, 3600), (4, hour, 7200), (5, hour, 3600)]) == [0]
  expect starts([(3, hour, 7200), (5, hour, 3600)]) == [3]
  expect starts([(12, hour, 3600), (10, hour, 7200)]) == [0, 12]
}

test "names that are a second off are no change" {
  expect starts([(3, hour, 3600), (1, hour, 3601), (3, hour, 3600), (1, hour, 3601)]) == [0]
}

test "one short file and two ordinary ones on a line aren't a change" {
  // The third is 23 s short, which puts the first three on a line of 98.7 B/s.
  expect starts([
    (1, 234_512, 2340),
    (1, 240_512, 2400),
    (1, 388_212, 3900),
    (1, 432_512, 4320),
    (1, 500_512, 5000),
    (4, 360_512, 3600),
  ]) == [0]
}

test "a lost file just after a change doesn't delay it" {
  expect starts([
    (5, hour, 3600),
    (2, faster_hour, 3600),
    (1, faster_hour, 7200),
    (5, faster_hour, 3600),
  ]) == [0, 5]
}
