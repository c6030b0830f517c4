// Someone visits a station to change its setup. These tests compare the survey with what happened.
import random
import ./drawn { headers_up_to, one_of, surveyed, whole_survey }
import ./recorder { Recorder, new_year }
import ./report
import ./survey

const search = headers_up_to(16_384)

fn reported(post: Recorder) -> Text { report.text(whole_survey(post.files, search), false) }

test "a file that a stop cut short doesn't begin the new setup" {
  var post = Recorder { rate: 800 }
  post.record(1h, 11)
  post.record(15m)
  post.pause(50m)
  post.rate = 200
  post.record(10m, 72)

  text = reported(post)
  expect text.contains("New setup from 2027-01-01 12:05:00, 72 recordings (it began between")
  expect text.contains("2027-01-01 11:15:00  gap of 50m (")
  expect text.contains("2027-01-01   96.52%")
}

test "a lost hour isn't hidden by a rate that's halved" {
  var post = Recorder { rate: 800 }
  post.record(1h, 12)
  post.pause(1h)
  post.rate = 400
  post.record(1h, 11)

  text = reported(post)
  expect text.contains("between 2027-01-01 11:00:00 and 2027-01-01 13:00:00")
  expect text.contains("2027-01-01 12:00:00  gap of 1h (0s to 1h) after file11")
  expect text.contains("2027-01-01   95.83%  23h (95.83% to 100.00%)")
}

test "the new setup's short first file isn't an overlap" {
  var post = Recorder { rate: 480 }
  post.record(10m, 6)
  post.pause(9m + 50s)
  post.rate = 1200
  post.record(10s)
  post.record(10m, 6)

  text = reported(post)
  expect text.contains("New setup from 2027-01-01 01:09:50, 7 recordings")
  expect text.contains("2027-01-01 01:00:00  gap of 9m50s (")
  expect not text.contains("overlap of")
}

test "with no stop, a first file of the old setup's usual length still leaves the time in doubt" {
  var post = Recorder {}
  post.record(1h, 6)
  post.rate = 800
  post.record(30m)
  post.record(1h, 6)

  text = reported(post)
  expect text.contains("06:00:00, 7 recordings (it began between 2027-01-01 06:00:00 and")
  expect not text.contains("Gaps and overlaps")
}

test "a stop that fits a setup that only ties with the new one" {
  // With the stop, the last file fits 100 B/s and a header of 6,512 bytes, as the new files do.
  var post = Recorder {}
  post.record(1m, 10)
  post.record(45s)
  post.pause(75s)
  post.rate = 200
  post.record(1m, 10)

  text = reported(post)
  expect text.contains("and 2027-01-01 00:12:00)\n    200 B/s, header 512 B\n")
  expect text.contains("2027-01-01 00:10:45  gap of 1m15s (")
}

test "a file that misses by a byte isn't certain, if the others fit to the byte" {
  (short_file_rate, extra) = (each(400, 800), each(-1, 1))
  var post = Recorder {}
  post.record(1h, 6)
  post.rate = short_file_rate
  post.record(20m)
  post.add_bytes(extra)
  post.rate = 800
  post.record(1h, 6)
  expect reported(post).contains("between 2027-01-01 06:00:00 and 2027-01-01 06:20:00")
}

test "a name that's a second off leaves the change in doubt, but makes no long gap" {
  (odd_file, step, new_rate) = (each(5, 6), each(-1000, 1000), each(200, 800))
  var post = Recorder {}
  for file in 0..12 {
    if file == 6 { post.rate = new_rate }
    post.record(1h)
    if file == odd_file { post.elapsed += step }
  }

  station = surveyed(post.files, search)
  expect station.periods.map(period => period.recordings) == [6, 6]
  expect station.periods[1].change is some(change) and change.earliest < change.latest
  expect station.breaks.all(found => found.seconds.likeliest <= 1)
}

test "a file that a stop cut short isn't the third that establishes a rate" {
  var post = Recorder { rate: 800 }
  post.record(1h, 11)
  post.record(15m)
  post.pause(50m)
  post.rate = 200
  post.record(10m, 3)

  text = reported(post)
  expect text.contains("and 2027-01-01 12:05:00)\n    unknown: the lengths don't establish a rate")
  expect text.contains("2027-01-01 11:15:00  gap of 50m (")
}

test "a stop is reported even if the likeliest setup would fill it" {
  // 500 B/s with a header of 2,896 bytes ties with the true setup, and makes the last file overrun.
  var post = Recorder { rate: 480, header: 4096 }
  post.record(1m, 4)
  post.record(34s)
  post.pause(1s)
  (post.rate, post.header) = (200, 512)
  post.record(1m, 5)
  expect reported(post).contains("2027-01-01 00:04:35  gap of 0s (0s to ")
}

test "a file that all but fits the old setup could still be the new one's" {
  // At the new rate it holds 10 minutes, and another 10 were lost.
  var post = Recorder {}
  post.record(1h, 6)
  post.rate = 800
  post.record(10m)
  post.add_bytes(1)
  post.pause(10m)
  post.record(1h, 6)

  text = reported(post)
  expect text.contains("2027-01-01 06:20:00  gap of 0s (0s to 10m")
  expect text.contains("2027-01-01   51.38%  12h20m (50.67% to 51.38%)")
}

test "a file that all but fits the likeliest setup keeps the range of those that tie" {
  // The odd file is 3 bytes over at 500 B/s with a header of 2,896, and lasts 0.631 s in truth.
  var post = Recorder { rate: 480, header: 4096 }
  post.record(1m, 7)
  post.record(3s)
  post.files[7].bytes = 4399
  post.rate = 100
  post.record(10m, 7)
  expect reported(post).contains("2027-01-01 00:07:03  gap of 0s (0s to 3s)")
}

test "a file that misses the reported setup isn't certain, though it fitted a trial one" {
  // The names lose 2 s an hour, so the header that's reported is 800 bytes too large.
  var post = Recorder { drift_ppm: -555, elapsed: 1 }
  post.record(1h, 3)
  post.record(450s)
  (post.rate, post.header, post.drift_ppm) = (100, 0, 0)
  post.elapsed = 11_244_000
  for lasts in [34s, 58s, 50s, 57s, 52s, 41s] { post.record(lasts) }
  post.files[5].bytes += 100

  text = reported(post)
  expect text.contains("4 recordings\n    400 B/s, header 1312 B\n")
  expect text.contains("between 2027-01-01 02:59:54 and 2027-01-01 03:07:24")
}

test "a change to or from an unknown setup has no exact time" {
  var post = Recorder { rate: 200, header: 4096 }
  post.record(10s, 3)
  post.record(6s)
  (post.rate, post.header) = (480, 512)
  post.record(10s, 3)
  expect reported(post).contains("00:00:36 and 2027-01-01 00:00:46)\n    unknown")

  post = Recorder { rate: 480, header: 4096 }
  post.record(10s, 2)
  (post.rate, post.header) = (100, 512)
  for lasts in [592s, 347s, 388s, 331s, 269s] { post.record(lasts) }
  expect reported(post).contains("between 2027-01-01 00:00:10 and 2027-01-01 00:00:20")
}

// A setup, and how long each of its files lasts.
data Schedule { rate: Int, header: Int, seconds: Int }

// The times are in seconds.
data Visit {
  before: Schedule,
  after: Schedule,
  last_file: Int,  // how long the old setup's last file ran
  stop: Int,
  first_file: Int,  // and the new setup's first
  files_before: Int,
  files_after: Int,
}

fn random_schedule(edit rng: random.Rng) -> Schedule {
  Schedule {
    rate: one_of(edit rng, [100, 200, 400, 480, 800, 1200, 3000]),
    header: one_of(edit rng, [0, 512, 512, 4096]),
    seconds: one_of(edit rng, [60, 600, 3600]),
  }
}

// People and timers favor round times, and those are the likeliest to fit by accident.
fn random_seconds(edit rng: random.Rng, usual: Int, most: Int) -> Int {
  step = one_of(edit rng, [1, usual / 12, usual])
  step * rng.between(1, most / step)
}

fn random_visit(edit rng: random.Rng) -> Visit {
  before = random_schedule(edit rng)
  var after = random_schedule(edit rng)
  while after.rate == before.rate or looks_like_one_setup(before, after) {
    after = random_schedule(edit rng)
  }

  Visit {
    before,
    after,
    last_file: random_seconds(edit rng, before.seconds, before.seconds),
    stop: random_seconds(edit rng, before.seconds, 3 * before.seconds),
    first_file: random_seconds(edit rng, after.seconds, after.seconds),
    files_before: rng.between(4, 9),
    files_after: rng.between(4, 9),
  }
}

fn Schedule.bytes(self, seconds: Int) -> Int { @header + @rate * seconds }

// The header that the survey puts first when it sees only the schedule's usual files.
fn Schedule.likeliest_header(self) -> Int {
  var post = Recorder { rate: @rate, header: @header }
  post.record(1s * @seconds, 4)
  surveyed(post.files, search).periods[0].setups[0].header_bytes.likeliest
}

// Then lengths show no change at all. They're just what one setup gives with a new schedule, with
// lost files, or with a dead digitizer that leaves bare headers.
fn looks_like_one_setup(one: Schedule, other: Schedule) -> Bool {
  (ours, theirs) = (one.bytes(one.seconds), other.bytes(other.seconds))
  if ours == other.likeliest_header() or theirs == one.likeliest_header() { return true }
  if one.seconds == other.seconds { return false }
  rate = F64(theirs - ours) / F64(other.seconds - one.seconds)
  header = F64(ours) - rate * F64(one.seconds)
  -3 * rate <= header <= 16_384 + 3 * rate or (ours - theirs).abs() <= 2 * max(one.rate, other.rate)
}

// Whether some setup gives both this file and the schedule's usual ones, to the byte.
fn Schedule.ties_with(self, bytes: Int, seconds: Int) -> Bool {
  (more_bytes, more_seconds) = (bytes - @bytes(@seconds), seconds - @seconds)
  if more_seconds == 0 { return more_bytes == 0 }
  more_bytes % more_seconds == 0 and 0 <= bytes - more_bytes / more_seconds * seconds <= 16_384
}

// Only a file that was cut short has this excuse.
fn Visit.fits_wrong_setup_by_luck(self) -> Bool {
  bytes = @before.bytes(@last_file)
  @last_file < @before.seconds
    and [@before, @after].any(schedule => schedule.ties_with(bytes, @last_file + @stop))
}

// A first file of the old setup's usual length could be that setup's, followed by a stop.
fn Visit.has_first_file_in_doubt(self) -> Bool {
  @after.bytes(@first_file) == @before.bytes(@before.seconds)
}

// All of it falls on one day.
fn Visit.recorded(self) -> Recorder {
  var post = Recorder { rate: @before.rate, header: @before.header }
  post.record(1s * @before.seconds, @files_before)
  post.record(1s * @last_file)
  post.pause(1s * @stop)
  (post.rate, post.header) = (@after.rate, @after.header)
  post.record(1s * @first_file)
  post.record(1s * @after.seconds, @files_after)
  post
}

fn holds(estimate: survey.Estimate<survey.Seconds>, ms: Int) -> Bool {
  estimate.low.units <= ms <= estimate.high.units
}

fn expect_truth_within_ranges(visit: Visit) {
  post = visit.recorded()
  station = surveyed(post.files, search)
  expect station.periods.size == 2

  // The old setup's last file could be either's, and the new one's first usually could not.
  last = post.files[visit.files_before]
  sure = post.files[visit.files_before + 1 + Int(visit.has_first_file_in_doubt())]
  expect station.periods[1].change
    == survey.Change { earliest: Moment.from_ms(last.start), latest: Moment.from_ms(sure.start) }

  expect station.breaks.all(found => found.kind == :gap or holds(found.seconds, 0))
  gaps = station.breaks.filter(found => found.kind == :gap)
  expect gaps.first()?.file == last.path
  expect gaps[1..].all(gap => visit.has_first_file_in_doubt() and holds(gap.seconds, 0))
  expect holds(gaps[0].seconds, visit.stop * 1000)
  expect station.days[0].seconds is some(day) and holds(day, post.elapsed - visit.stop * 1000)
}

test "the true outage and the true day lie within the ranges" (seed: u64) {
  var rng = random.new(seed)
  for _ in 0..20 {
    visit = random_visit(edit rng)
    if not visit.fits_wrong_setup_by_luck() { expect_truth_within_ranges(visit) }
  }
}

test "a change with no stop has an exact time and no gap" (seed: u64) {
  var rng = random.new(seed)
  for _ in 0..20 {
    visit = Visit { ..random_visit(edit rng), stop: 0 }
    station = surveyed(visit.recorded().files, search)
    expect station.periods.size == 2
    if visit.has_first_file_in_doubt() {
      expect station.periods[1].change is some(change) and change.earliest < change.latest
      expect station.breaks.all(found => holds(found.seconds, 0))
    } else {
      expect station.periods[1].change is some(change) and change.earliest == change.latest
      expect station.breaks == []
    }
  }
}

test "the ranges cover both readings of a file that fits neither setup" (seed: u64) {
  var rng = random.new(seed)
  for _ in 0..20 {
    // The file ends within a second or so of the next one's start, under one setup or the other.
    var visit = Visit { ..random_visit(edit rng), stop: 0 }
    visit.first_file = visit.after.seconds
    nearly_fitted = if rng.below(2) == 0 { visit.before } else { visit.after }
    reach = one_of(edit rng, [3, nearly_fitted.rate])
    bytes = nearly_fitted.bytes(visit.last_file) + rng.between(-reach, reach)
    readings = [visit.before, visit.after]
    if readings.any(schedule => schedule.ties_with(bytes, visit.last_file)) { continue }

    // A file of the usual length is a case of its own, which a step of the clock may explain.
    if readings.any(schedule => bytes == schedule.bytes(schedule.seconds)) { continue }

    var post = visit.recorded()
    post.files[visit.files_before].bytes = bytes
    file = post.files[visit.files_before]
    station = surveyed(post.files, search)
    expect station.periods[1].change is some(change) and change.earliest < change.latest
    gap = station.breaks.first_where(found => found.kind == :gap and found.file == file.path)
    for schedule in readings {
      ms = max(bytes - schedule.header, 0) * 1000 / schedule.rate
      lost = max(visit.last_file * 1000 - ms, 0)
      if lost == 0 { continue }
      expect gap is some(found) and holds(found.seconds, lost)
      expect station.days[0].seconds is some(day) and holds(day, post.elapsed - lost)
    }
  }
}

// What the old setup's files were like.
type Habit = steady | drifting | cut_by_the_clock | on_a_new_schedule | broken_at_the_end

test "no stop after a full file is hidden, though the two together fit the new setup" {
  (habit, seconds, slowdown) = (each(Habit.all), each(60, 600, 3600), each(2, 3, 4))
  var rng = random.new(u64(seconds + slowdown))
  var post = Recorder { rate: 1200, drift_ppm: if habit == :drifting { 300 } else { 0 } }
  if habit == :on_a_new_schedule { post.record(2s * seconds, 30) }
  var stopped_after = List<Text>()
  for left in reverse 0..if habit == :on_a_new_schedule { 5 } else { 30 } {
    post.record(1s * seconds)
    if habit == :cut_by_the_clock { post.add_bytes(4 * rng.between(-1, 1)) }
    if left < if habit == :broken_at_the_end { 3 } else { 1 } {
      stopped_after.push(post.files[post.files.size - 1].path)
      post.pause(1s * seconds * (slowdown - 1))
    }
  }

  post.rate /= slowdown
  for _ in 0..30 {
    post.record(1s * seconds)
    if habit == :cut_by_the_clock { post.add_bytes(4 * rng.between(-1, 1)) }
  }

  // Names are rounded to a second, and the drift stretches a stop by up to four.
  lost = seconds * (slowdown - 1)
  gaps = surveyed(post.files, search).breaks.filter(found => found.seconds.high > 5)
  expect gaps.map(gap => gap.file) == stopped_after.map(file => some(file))
  for gap in gaps {
    expect gap.kind == :gap and (gap.seconds.likeliest.units - lost * 1000).abs() <= 5000
    expect gap.seconds.low <= 2
  }
}
