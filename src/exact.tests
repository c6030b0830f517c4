type Seconds = Int where 1 <= it <= 4
type Extra = Int where 0 <= it <= 2

// Each file is a length and an interval in seconds. Each setup is a rate in steps, a header, and
// the number of files that it fits.
fn setups(files: [(Int, Int)], max_header: Int, step: Int = 1000) -> List<(Int, Int, Int)> {
  points = List.filled_by(files.size, file => Point {
    file,
    bytes: files[file].0,
    ms: files[file].1 * 1000,
  })

  headers = Range { low: 0, high: max_header }
  found = matches(families(points, headers), points, proof_only(headers), step)
  found.map(each => (each.rate / step, each.line.header, each.fitted)).sorted()
}

const hour = (1_440_512, 3600)
const half_hour = (720_512, 1800)

expect setups([hour, half_hour, (40_512, 100)], 8000) == [(400, 512, 3)]
expect setups([hour, hour, hour], 8000) == [(398, 7712, 3), (399, 4112, 3), (400, 512, 3)]
expect setups([hour, hour], 8000) == []

test "it takes two files to rule a setup out" {
  expect setups([hour, hour, hour, half_hour], 5000) == [(399, 4112, 3), (400, 512, 4)]
  expect setups([hour, hour, hour, half_hour, half_hour], 5000) == [(400, 512, 5)]
}

test "a finer rate that fits two more files rules out the whole ones" {
  files = [(15, 2), (15, 2), (18, 4), (18, 4), (15, 2)]
  expect setups(files, 20) == []
  expect setups(files, 20, step: 100) == [(15, 12, 5)]
}

// One file fits both 3 B/s with a header of 60 and 2 B/s with one of 70. Each has `own` more.
fn two_tied_setups(own: Int) -> List<(Int, Int)> {
  var files: List<(Int, Int)> = [(90, 10)]
  for at in 0..own {
    files.extend([(60 + 3 * (100 + at), 100 + at), (70 + 2 * (20 + at), 20 + at)])
  }

  files
}

test "a tie is found even if the longest files are all the other setup's" {
  own = each(2, 7, 8, 31)
  expect setups(two_tied_setups(own), 100) == [(2, 70, own + 1), (3, 60, own + 1)]
}

test "if there are too many files to try for a tie, no setup is given as exact" {
  expect setups(two_tied_setups(32), 100) == []
}

test "every best setup of an exhaustive search is found" (series: List<(Seconds, Extra)>) {
  // Most files fit 3 B/s with a header of 6, and the numbers are small so that others tie with it.
  files =
    series.first_items(8).map(((seconds, extra)) => (6 + 3 * seconds + extra / 2 * 3, Int(seconds)))
  var all = List<(Int, Int, Int)>()
  for halves in 1..=42 {
    for header in 0..=20 {
      all.push(
        (
          halves,
          header,
          files.count(((bytes, seconds)) => 2 * (bytes - header) == halves * seconds),
        )
      )
    }
  }

  most = all.map(setup => setup.2).max() else panic("there are setups")
  found = setups(files, 20, step: 500)
  expect found.all(setup => all.has(setup))
  if most >= 3 and most * 2 > files.size {
    expect all.filter(setup => setup.2 == most) == found.filter(setup => setup.2 == most)
  } else {
    expect found == []
  }
}
