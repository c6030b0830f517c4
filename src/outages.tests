import ./lines { Range }
import ./names { ms_per_day }
import ./recorder { Recorder, new_year }
import ./setups { Search }
import ./periods

const three_days = Window { first: new_year / ms_per_day, last: new_year / ms_per_day + 2 }

fn outages_of(post: Recorder) -> Outages {
  search = Search { headers: Range { low: 0, high: 5000 } }
  Outages.of(Timeline.of(post.files, periods.find(post.files, 1000, search)), three_days)
}

fn hourly(start: Duration, count: Int) -> Recorder {
  var post = Recorder { elapsed: start.ms() }
  post.record(1h, count)
  post
}

// Returns the low, likeliest and high time for which they all recorded. The likeliest may be
// unknown.
fn recorded_by(posts: [Recorder]) -> (Duration, Duration?, Duration) {
  var all = Outages.new()
  for post in posts { all.add(outages_of(post)) }
  time = all.recorded(three_days)
  likeliest = if all.has_unknown_day { none } else { some(Duration.from_ms(time.ms)) }
  (Duration.from_ms(time.range.low), likeliest, Duration.from_ms(time.range.high))
}

test "a file across an edge counts for its part inside" {
  expect recorded_by([hourly(0s - 90m, 5)]) == (210m, some(210m), 210m)
  expect recorded_by([hourly(0s - 90m, 80)]) == (72h, some(72h), 72h)
  expect recorded_by([hourly(72h, 5)]) == (0s, some(0s), 0s)
}

test "stations count together only while all of them record" {
  expect recorded_by([hourly(0s, 10), hourly(4h, 10), hourly(150m, 5)]) == (210m, some(210m), 210m)
  expect recorded_by([hourly(0s, 10), hourly(10h, 10)]) == (0s, some(0s), 0s)
}

test "the range covers the setups that tie" {
  var post = hourly(0s, 4)
  post.record(30m)
  expect recorded_by([post, hourly(4h, 4)]) == (30m - 4512ms, some(30m), 30m)
}

test "an unknown day counts as empty and as full" {
  unknown = hourly(30h, 2)
  expect recorded_by([unknown]) == (0s, none, 48h)
  expect recorded_by([unknown, hourly(22h, 5)]) == (0s, none, 3h)
  expect recorded_by([hourly(72h, 2)]) == (0s, some(0s), 0s)
}
