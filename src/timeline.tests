import ./recorder { Recorder, new_year }
import ./setups { Search }

fn timeline_of(post: Recorder, max_header: Int = 1000) -> Timeline {
  files = post.files.sorted_by(file => (file.start, file.bytes))
  search = Search { headers: Range { low: 0, high: max_header } }
  Timeline.of(files, periods.find(files, 1000, search))
}

fn written(ms: Int) -> Text { time.format_duration(Duration.from_ms(ms)) }

fn breaks(post: Recorder) -> List<Text> {
  timeline_of(post).breaks().map(found => {
    "{found.kind()} at {written(found.from - new_year)} of {written(found.length.ms)}"
  })
}

fn minutes_by_day(post: Recorder) -> List<Int?> {
  times = timeline_of(post)
  times.days(times.extent()).map(day => day.recorded.map(recorded => recorded.ms / 60_000))
}

test "an unbroken record has no breaks, and ends with its last day" {
  var post = Recorder {}
  post.record(1h, 48)
  expect breaks(post) == []
  expect minutes_by_day(post) == [1440, 1440]
}

test "a short file, lost files and an early start" {
  var post = Recorder {}
  post.record(1h, 4)
  post.record(20m)
  post.pause(40m)
  post.record(1h, 4)
  post.pause(48h)
  post.record(1h, 4)
  post.pause(0s - 10m)
  post.record(1h, 2)
  expect breaks(post)
    == ["gap at 4h20m0s of 40m0s", "gap at 9h0m0s of 48h0m0s", "overlap at 60h50m0s of 10m0s"]
  expect minutes_by_day(post) == [500, 0, 350]
}

test "one lost sample shows when the names are exact" {
  var post = Recorder {}
  post.record(1h, 4)
  post.add_bytes(-4)
  post.record(1h, 4)
  expect breaks(post) == ["gap at 3h59m59.99s of 10ms"]
}

test "a copy or a stray file is an overlap, and leaves no gap behind it" {
  var post = Recorder {}
  post.record(1h, 24)
  post.files.push(post.files[3])
  post.elapsed = (10h + 5m).ms()
  post.record(10m)
  expect breaks(post) == ["overlap at 3h0m0s of 1h0m0s", "overlap at 10h5m0s of 10m0s"]
  expect minutes_by_day(post) == [1440]
}

test "setups that tie give a short file's gap a range" {
  var post = Recorder {}
  post.record(1h, 4)
  post.record(30m)
  post.pause(30m)
  post.record(1h)

  // With a header of 4,112 bytes and 399 B/s, the file lasts 1,795.488 s.
  expect timeline_of(post, 5000).breaks().map(found => found.length)
    == [Estimate { ms: 1_800_000, range: Range { low: 1_800_000, high: 1_804_512 } }]
}

test "a short file that fits another rate by chance leaves its day in doubt" {
  // Losing 18 s makes the last file but one fit 101 B/s with a header of 496 bytes.
  var post = Recorder { rate: 100, header: 4096 }
  post.record(1h, 4)
  post.record(30m - 18s)
  post.pause(18s)
  post.record(1h)

  times = timeline_of(post, 5000)
  recorded = times.days(times.extent())[0].recorded else panic("there's a setup")
  expect recorded.range == Range { low: (330m - 18s).ms(), high: 330m.ms() }
}

test "without a setup, nothing is claimed" {
  var post = Recorder {}
  post.record(1h)
  post.pause(30h)
  post.record(1h)
  expect breaks(post) == []
  expect minutes_by_day(post) == [none, none]
}

// The days count from the new year. Each break has its shortest, likeliest and longest length.
fn breaks_in(post: Recorder, first: Int, last: Int) -> List<Text> {
  offset = new_year / ms_per_day
  window = Window { first: offset + first, last: offset + last }
  timeline_of(post, 5000).breaks_in(window).map(found => {
    lengths = [found.length.range.low, found.length.ms, found.length.range.high].map(written)
    "{found.kind()} at {written(found.from - new_year)} of {lengths.join(" ")}"
  })
}

test "a window has gaps before and after the record, and the part of a gap that's inside" {
  var post = Recorder { elapsed: 2h.ms() }
  post.record(1h, 4)
  post.pause(48h)
  post.record(1h, 4)
  expect breaks_in(post, 0, 0)
    == ["gap at 0s of 2h0m0s 2h0m0s 2h0m0s", "gap at 6h0m0s of 18h0m0s 18h0m0s 18h0m0s"]
  expect breaks_in(post, 1, 1) == ["gap at 24h0m0s of 24h0m0s 24h0m0s 24h0m0s"]
  expect breaks_in(post, 2, 3)
    == ["gap at 48h0m0s of 6h0m0s 6h0m0s 6h0m0s", "gap at 58h0m0s of 38h0m0s 38h0m0s 38h0m0s"]
}

test "a record that fills the window has no gap, and one that's a sample short has one" {
  var post = Recorder {}
  post.record(1h, 22)
  post.record(30m, 4)
  expect breaks_in(post, 0, 0) == []
  post.add_bytes(-4)
  expect breaks_in(post, 0, 0) == ["gap at 23h59m59.99s of 10ms 10ms 10ms"]
}

test "an overlap across midnight is cut there" {
  var post = Recorder {}
  post.record(30m, 2)
  post.record(1h, 22)
  post.record(2h)
  post.pause(0s - 80m)
  post.record(2h, 13)
  expect breaks_in(post, 0, 0) == ["overlap at 23h40m0s of 20m0s 20m0s 20m0s"]
  expect breaks_in(post, 1, 1) == ["overlap at 24h0m0s of 1h0m0s 1h0m0s 1h0m0s"]
}

test "a gap that only another setup puts in the window is listed, with no length" {
  var post = Recorder { elapsed: (0s - 30m).ms() }
  post.record(1h, 24)
  post.record(30m)

  // With a header of 4,112 bytes and 399 B/s, the last file ends before midnight.
  expect breaks_in(post, 0, 0) == ["gap at 24h0m0s of 0s 0s 4.512s"]

  post.pause(30m)
  post.record(1h)
  expect breaks_in(post, 0, 0) == ["gap at 24h0m0s of 0s 0s 4.512s"]
}

test "no gap follows a last file without a setup" {
  var post = Recorder { elapsed: 1h.ms() }
  post.record(1h, 2)
  expect breaks_in(post, 0, 5) == ["gap at 0s of 1h0m0s 1h0m0s 1h0m0s"]
  expect breaks_in(post, 3, 5) == []
}

test "a day that a long file reaches, after an unknown last one, keeps its figures and adds up" {
  spans: List<Span> = [Span { from: 0, to: 30h.ms() }, Span { from: 1h.ms(), to: 1h.ms() + 1 }]
  times = Timeline {
    likeliest: spans,
    shortest: spans,
    longest: spans,
    unknown: [spans[1]],
    has_unknown_end: true,
  }

  expect times.days(Window { first: 0, last: 2 }).map(day => day.recorded?.ms)
    == [none, 6h.ms(), none]
  expect times.breaks_in(Window { first: 1, last: 1 }).map(gap => gap.length.ms) == [18h.ms()]
  expect times.breaks_in(Window { first: 1, last: 2 }) == []
}
