// Some of a station's files are lost. These tests compare the survey with what happened.
import random
import ./drawn { headers_up_to, one_of, surveyed }
import ./recorder { Recorder }
import ./survey { Station }

const search = headers_up_to(512)

// Gives each period's likeliest rate, or 0 if it has none.
fn rates(station: Station) -> List<Int> {
  station.periods.map(period => (period.setups.first()?.bytes_per_second.units else 0) / 1000)
}

// Writes a file for each count, and then loses that many. Returns each gap's file and length.
fn lose(edit post: Recorder, each_lasts: Duration, counts: [Int]) -> List<(Text, Int)> {
  var gaps = List<(Text, Int)>()
  for lost in counts {
    post.record(each_lasts)
    post.pause(each_lasts * lost)
    if lost > 0 {
      gaps.push((post.files[post.files.size - 1].path, each_lasts.ms() * lost))
    }
  }

  gaps
}

// At least three files have no loss after them, and fewer than ten are lost in all.
fn random_losses(edit rng: random.Rng) -> List<Int> {
  var counts = List.filled(one_of(edit rng, [3, 3, 4, 6, 15]), 0), left = rng.between(1, 9)
  usual = one_of(edit rng, [1, 1, 2, 3])
  while left > 0 {
    lost = min(if rng.below(3) == 0 { rng.between(1, 4) } else { usual }, left)
    counts.push(lost)
    left -= lost
  }

  match rng.below(3) {
    0 => rng.shuffle(edit counts)
    1 => counts.reverse()
    else => {}
  }

  counts
}

// A drift stretches a gap by a few seconds, and a slight one may show as gaps of a second.
fn expect_gaps(station: Station, gaps: [(Text, Int)]) {
  breaks = station.breaks.filter(found => found.seconds.likeliest > 5)
  expect breaks.all(found => found.kind == :gap)
  expect breaks.map(found => found.file) == gaps.map(gap => some(gap.0))
  for at, (_, ms) in gaps {
    expect breaks[at].seconds.low.units - 5000 <= ms <= breaks[at].seconds.high.units + 5000
  }
}

test "fewer than ten lost files are gaps under the true setups, wherever they are" (seed: u64) {
  var rng = random.new(seed)
  for _ in 0..20 {
    var post = Recorder { drift_ppm: one_of(edit rng, [0, 0, 50, -200]) }
    lasts = 1s * one_of(edit rng, [60, 600, 3600])

    // A rate of 0 stands for the start or the end of the record.
    others = [0, 0, 100, 200, 300, 800, 1200]
    (before, after) = (one_of(edit rng, others), one_of(edit rng, others))
    post.rate = before
    if before > 0 { post.record(lasts, rng.between(4, 12)) }
    post.rate = 400
    gaps = lose(edit post, lasts, random_losses(edit rng))
    if after > 0 { post.rate = after }
    post.record(lasts, if after > 0 { rng.between(4, 12) } else { 1 })

    station = surveyed(post.files, search)
    expect rates(station) == [before, 400, after].filter(rate => rate > 0)
    expect_gaps(station, gaps)
  }
}

test "losses are gaps though restarts lie between them and the unbroken files" {
  (brief_files, stop) = (each(0..8), each(0s, 100s))
  var post = Recorder {}, gaps = List<(Text, Int)>()
  post.record(10m, 3)
  for seconds in [31, 77, 12, 58, 90, 23, 44].first_items(brief_files) {
    post.record(1s * seconds)
    post.pause(stop)
    if stop > 0s { gaps.push((post.files[post.files.size - 1].path, stop.ms())) }
  }

  gaps += lose(edit post, 10m, List.filled(9, 1))
  post.record(10m)

  station = surveyed(post.files, search)
  expect rates(station) == [400]
  expect_gaps(station, gaps)
}

test "wider spacings are gaps until ten in a row are the same" {
  (in_a_row, lost, is_first) = (each(9, 10), each(1, 3), each(false, true))
  (close, wide) = (List.filled(5, 0), List.filled(in_a_row, lost))
  var post = Recorder {}
  gaps = lose(edit post, 10m, if is_first { wide + close } else { close + wide })
  post.record(10m)

  (station, slower) = (surveyed(post.files, search), 400 / (lost + 1))
  if in_a_row < 10 {
    expect rates(station) == [400]
    expect_gaps(station, gaps)
  } else {
    expect rates(station) == if is_first { [slower, 400] } else { [400, slower] }
    expect station.breaks == []
  }
}

// No spacing is a multiple of another, so this is for `is_out_of_step` alone.
test "stops of half a file are gaps too, until ten in a row are the same" {
  in_a_row = each(4, 9, 10)
  var post = Recorder {}
  post.record(10m, 12)
  for _ in 0..in_a_row {
    post.record(10m)
    post.pause(5m)
  }

  post.record(10m, 13)

  station = surveyed(post.files, search)
  expect rates(station).size == if in_a_row < 10 { 1 } else { 3 }
  expect station.breaks.size == if in_a_row < 10 { in_a_row } else { 0 }
  expect station.breaks.all(found => found.kind == :gap and found.seconds.likeliest == 300)
}

test "many losses are gaps too, if they never come ten in a row" {
  nine = List.filled(9, 1)
  counts = each(List.filled(5, 0) + nine + [2] + nine + [2] + nine, [0, 1].repeat(20))
  var post = Recorder {}
  gaps = lose(edit post, 10m, counts)
  post.record(10m)

  station = surveyed(post.files, search)
  expect rates(station) == [400]
  expect_gaps(station, gaps)
}

test "losses just before a slower setup aren't part of it" {
  var post = Recorder {}
  gaps = lose(edit post, 10m, List.filled(20, 0) + [1, 1, 1, 0, 0])
  post.rate = 200
  post.record(20m, 30)

  station = surveyed(post.files, search)
  expect station.periods.map(period => period.recordings) == [25, 30]
  expect_gaps(station, gaps)
}

test "a slower setup keeps the files between its own losses" {
  var post = Recorder {}
  post.record(10m, 20)
  post.rate = 200
  gaps = lose(edit post, 20m, [0, 0, 0, 0, 1] + List.filled(12, 0) + [1, 0, 0, 0])

  station = surveyed(post.files, search)
  expect station.periods.map(period => period.recordings) == [20, 21]
  expect_gaps(station, gaps)
}

test "files of the same length beyond another setup are judged by themselves" {
  var post = Recorder {}
  for (rate, lasts, count) in [(400, 10m, 12), (100, 800s, each(3, 4, 40)), (200, 20m, 6)] {
    post.rate = rate
    post.record(lasts, count)
  }

  expect rates(surveyed(post.files, search)).last() == 200
}

test "a clock that's set back in a short record makes overlaps, and no faster rate" {
  var post = Recorder {}
  post.record(10m, 10)
  post.pause(0s - each(42m, 45m - 100s, 40m + 5s))
  post.record(10m, 10)

  station = surveyed(post.files, search)
  expect rates(station) == [400] and station.breaks.all(found => found.kind == :overlap)
}

test "files that are cut by the clock have one length, give or take a sample" {
  var post = Recorder {}, gaps = List<(Text, Int)>()
  for (lost, extra) in [(0, 4), (0, -4), (1, 0), (1, 4), (1, -4), (0, 0), (0, 4), (0, 0)] {
    gaps += lose(edit post, 10m, [lost])
    post.add_bytes(extra)
  }

  station = surveyed(post.files, search)
  expect rates(station) == [400]
  expect_gaps(station, gaps)
}

// Each brief file is how many seconds it lasts, and how many the stop after it does.
fn rates_with_restarts(before: [Int], brief: [(Int, Int)], after: [Int]) -> List<Int> {
  var post = Recorder {}
  _ = lose(edit post, 10m, before)
  for (lasts, stop) in brief {
    post.record(1s * lasts)
    post.pause(1s * stop)
  }

  _ = lose(edit post, 10m, after)
  post.record(10m)
  rates(surveyed(post.files, search))
}

test "restarts among the losses hide none, even if they're many or fall near a line" {
  near_a_line = [(165, 435), (404, 196), (103, 11), (306, 294), (84, 0)]
  expect rates_with_restarts([1, 0, 0, 1, 1, 1], near_a_line, [1, 0, 1, 0]) == [400]

  many = [(487, 9), (586, 323), (339, 136), (527, 73), (545, 0)]
  more = [(157, 0), (176, 206), (503, 97), (307, 293), (145, 455)]
  expect rates_with_restarts(List.filled(7, 1), many[..] + more, [0, 0, 0]) == [400]
}

// The files are cut by size, so rounded names make their spacings differ by a second.
test "a long slower setup stays, whatever its spacing is a multiple of" {
  (faster, slower) = (each(20_000, 40_000), each(380..420))
  var post = Recorder {}
  for (rate, count) in [(faster, 60), (slower, 30)] {
    for _ in 0..count {
      post.record(1ms * (524_000_000 / rate))
      post.files[post.files.size - 1].bytes = 524_512
    }
  }

  station = surveyed(post.files, search)
  expect station.periods.map(period => period.recordings) == [60, 30]
  expect_gaps(station, [])
}
