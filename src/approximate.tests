import ./recorder { Recorder }

// Gives each rate that fits with its likeliest header, its headers, and its unit.
fn described(post: Recorder, max_header: Int) -> List<Text> {
  matches_of(post, max_header).listed.map(each => {
    "{each.rate / 1000} {each.line.header} {each.headers.low}..{each.headers.high} {each.unit else 0}"
  })
}

fn matches_of(post: Recorder, max_header: Int) -> Matches {
  points = List.filled_by(post.files.size - 1, file => {
    Point {
      file,
      bytes: post.files[file].bytes,
      ms: post.files[file + 1].start - post.files[file].start,
    }
  })

  trend = Trend.of(points, 1000, Range { low: 0, high: max_header }) else panic("the files fit")
  trend.matches(1000, 100)
}

test "equal files fit several rates, each with a header that makes them an hour long" {
  var post = Recorder { drift_ppm: 50 }
  post.record(1h, 101)

  // The names gain 18 s in 100 hours. A drift of 100 ppm and 3 s of error allow 39 s either
  // way.
  expect described(post, 5000) == ["399 4112 3885..4195 3600", "400 512 284..596 3600"]
}

test "files of any length leave a range of headers around the true one" {
  var post = Recorder { header: each(137, 512) }
  for at in 0..200 { post.record(10m + 10ms * (at * at * 7919 % 100_000)) }
  [only] = matches_of(post, 16_384).listed else panic("one rate fits")
  expect only.rate == 400_000 and only.unit is none
  expect only.headers.has(post.header) and only.line.header == post.header
}

test "too many rates to list are given as a range" {
  var post = Recorder { rate: 100_000_000, drift_ppm: 50 }
  post.record(1h, 101)
  found = matches_of(post, 1000)
  expect found.listed.size <= max_rates_listed
  expect found.listed.any(each => each.rate == 100_000_000_000)
  expect found.unlisted_rates is some(rates) and rates.has(100_000_001_000)
}
