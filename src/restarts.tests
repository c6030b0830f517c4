// A weak battery restarts a recorder several times. These tests compare the survey with what
// happened.
import random
import ./drawn { headers_up_to, surveyed }
import ./recorder { Recorder }

const search = headers_up_to(512)

// At a change, the setup that didn't write the burst has half the rate.
type Place = at_the_start | in_the_middle | at_the_end | before_a_change | after_a_change

// A brief file, how many seconds it lasts, and how many the stop after it does.
data Restart { path: Text, bytes: Int, lasts: Int, stop: Int }

fn restart(edit post: Recorder, lasts: Int, stop: Int) -> Restart {
  post.record(1s * lasts)
  post.pause(1s * stop)
  file = post.files[post.files.size - 1]
  Restart { path: file.path, bytes: file.bytes, lasts, stop }
}

fn random_history(seed: Int, place: Place, rate: Int) -> (Recorder, List<Restart>) {
  var rng = random.new(u64(seed)), post = Recorder { rate, header: 64 }, burst = List<Restart>()
  if place == :after_a_change { post.rate = rate / 2 }
  if place != :at_the_start { post.record(10m, 8) }
  post.rate = rate
  for _ in 0..rng.between(3, 8) {
    burst.push(restart(edit post, rng.between(10, 90), rng.between(10, 400)))
  }

  if place == :before_a_change { post.rate = rate / 2 }
  post.record(10m, if place == :at_the_end { 1 } else { 8 })
  (post, burst)
}

// Whether three of the files have like lengths, or lie on a line to the byte.
fn meets_the_exception(burst: [Restart]) -> Bool {
  files = burst.map(file => (file.bytes, file.lasts + file.stop)).sorted()
  for high, c in files {
    for middle, b in files[..high] {
      for a in files[..middle] {
        is_on_a_line = (b.0 - a.0) * (c.1 - a.1) == (c.0 - a.0) * (b.1 - a.1)
        if a.0 * 100 >= c.0 * 99 or is_on_a_line { return true }
      }
    }
  }

  false
}

// The seeds are fixed, because five files can lie near a line by chance too.
test "a burst of restarts makes no setup, and each of its stops is a gap" {
  (place, rate) = (each(Place.at_the_start, :in_the_middle, :at_the_end), each(8, 400))
  for seed in 0..500 {
    (post, burst) = random_history(seed, place, rate)
    if meets_the_exception(burst) { continue }
    station = surveyed(post.files, search)
    expect station.periods.size == 1
    expect station.breaks.all(found => found.kind == :gap)
    expect station.breaks.map(gap => (gap.file, gap.seconds.likeliest.units))
      == burst.map(file => (some(file.path), file.stop * 1000))
  }
}

test "a burst at a change makes no third setup, and each stop is within a gap's range" {
  (place, rate) = (each(Place.before_a_change, :after_a_change), each(8, 400))
  for seed in 0..500 {
    (post, burst) = random_history(seed, place, rate)

    // A file and a stop that's as long are just what half the rate gives.
    if meets_the_exception(burst) or burst.any(file => (file.stop - file.lasts).abs() <= 1) {
      continue
    }

    station = surveyed(post.files, search)
    expect station.periods.size == 2
    for file in burst {
      gap = station.breaks.first_where(found => found.kind == :gap and found.file == file.path)
      expect gap is some(found)
        and found.seconds.low.units <= file.stop * 1000 <= found.seconds.high.units
    }
  }
}

// Adds files by their lengths and the seconds to the next start.
fn add_files(edit post: Recorder, files: [(Int, Int)]) {
  for (bytes, seconds) in files {
    post.record(1s * seconds)
    post.files[post.files.size - 1].bytes = bytes
  }
}

// Puts the files between eight of ten minutes at each rate. Returns the size of each period.
fn periods_around(before: Int, files: [(Int, Int)], after: Int) -> List<Int> {
  var post = Recorder { rate: before, header: 64 }
  post.record(10m, 8)
  add_files(edit post, files)
  post.rate = after
  post.record(10m, 8)
  surveyed(post.files, search).periods.map(period => period.recordings)
}

// These are within a second of 100 B/s, and no three fit any setup to the byte.
const rounded = [(20_091, 200), (31_033, 310), (15_102, 150), (42_047, 420), (26_088, 260)]

test "it takes five files that are neither alike nor exact to make a lower rate" {
  expect periods_around(400, rounded[..each(3, 4)], 400).size == 1
  expect periods_around(400, rounded, 400) == [8, 5, 8]
}

test "three files still make a setup if the neighbors would have them overrun" {
  expect periods_around(40, rounded[..3], 40) == [8, 3, 8]
}

test "three lengths are alike if they're within 1% of the longest of the three" {
  expect periods_around(400, [(59_400, 593), (59_731, 597), (60_000, 599)], 400) == [8, 3, 8]
  expect periods_around(400, [(59_399, 593), (59_731, 597), (60_000, 599)], 400) == [19]

  with_longer = [(59_400, 593), (59_731, 597), (70_021, 700), (60_000, 599)]
  expect periods_around(400, with_longer, 400) == [8, 4, 8]
}

test "three files that fit to the byte make a setup, even if a rounder rate comes close" {
  // The rate is 93.75 B/s.
  expect periods_around(400, [(18_814, 200), (22_564, 240), (29_314, 312)], 400) == [8, 3, 8]
}

test "a burst goes to the setup under which all of its files stop, and to the old one if both do" {
  // These pass for 3 B/s. At 2 B/s the first has a stop after it, but the others overrun.
  burst = [(121, 40), (449, 150), (782, 260)]
  expect periods_around(2, burst, 8) == [8, 11]
  expect periods_around(8, burst, 2) == [11, 8]
  expect periods_around(4, burst, 8) == [11, 8]
}

test "bursts in a row aren't neighbors to each other" {
  // At the slower burst's rate, the faster one's files would overrun.
  slower = [(1091, 200), (1633, 310), (2207, 420)]
  files = each(slower + rounded[..3], rounded[..3] + slower)
  expect periods_around(400, files, 400) == [22]

  var post = Recorder { header: 64 }
  add_files(edit post, files)
  post.record(10m, 8)
  expect surveyed(post.files, search).periods.size == 1
}

test "a station's only setup may rest on three such files" {
  var post = Recorder {}
  add_files(edit post, rounded[..4])
  [period] = surveyed(post.files, search).periods else panic("there's no change")
  expect period.setups.first()?.bytes_per_second == 100
}
