// Surveys random histories, and compares the result with what really happened.
import random
import ./drawn { headers_up_to, one_of, surveyed, whole_survey }
import ./recorder { Recorder, new_year }
import ./report

type Cutting = hourly | by_minutes | by_seconds | anywhere

// A real gap or overlap. `file` is the one that the survey should name.
data Fault { kind: timeline.BreakKind, file: Text, ms: Int }

type History {
  post: Recorder,
  setups: List<(Int, Int)> = [],  // each period's rate and header
  faults: List<Fault> = [],
}

const search = headers_up_to(16_384)
const rates = [100, 200, 300, 400, 600, 1200, 3000]
const headers = [0, 44, 512, 632, 1024, 4096]

fn random_history(seed: u64, cutting: Cutting, drift_ppm: Int) -> History {
  var rng = random.new(seed)
  var history = History { post: Recorder { drift_ppm, elapsed: rng.below(86_400) * 1000 } }
  for _ in 0..rng.between(1, 3) {
    history.post.rate = one_of(edit rng, rates.filter(rate => rate != history.post.rate))
    history.post.header = one_of(edit rng, headers)
    history.setups.push((history.post.rate, history.post.header))
    for file in 0..rng.between(40, 80) {
      history.add_file(edit rng, cutting, may_fail: file % 4 != 0)
    }

    history.post.record(1h)
  }

  history
}

fn Cutting.duration(self, edit rng: random.Rng) -> Duration {
  match self {
    :hourly => 1h
    :by_minutes => 1m * rng.between(20, 90)
    :by_seconds => 1s * rng.between(1200, 5400)
    :anywhere => 10ms * rng.between(120_000, 540_000)
  }
}

fn History.add_file(edit self, edit rng: random.Rng, cutting: Cutting, may_fail: Bool) {
  (file, next) = ("file{@post.files.size}", "file{@post.files.size + 1}")
  lasts = cutting.duration(edit rng)
  lost = 1s * rng.between(10, 500)
  match if may_fail { rng.below(20) } else { -1 } {
    0 => {
      @post.record(lasts - lost)
      @post.pause(lost)
      @faults.push(Fault { kind: :gap, file, ms: lost.ms() })
    }
    1 => {
      @post.record(lasts)
      lost_file = cutting.duration(edit rng)
      @post.pause(lost_file)
      @faults.push(Fault { kind: :gap, file, ms: lost_file.ms() })
    }
    2 => {
      @post.record(lasts)
      @post.pause(0s - lost)
      @faults.push(Fault { kind: :overlap, file: next, ms: lost.ms() })
    }
    else => @post.record(lasts)
  }
}

fn has_setup(period: Period, rate: Int, header: Int) -> Bool {
  period.setups.any(setup => {
    setup.bytes_per_second == Rate.units(rate * 1000)
      and setup.header_bytes.low <= header <= setup.header_bytes.high
  })
}

fn expect_true_history(seed: u64, cutting: Cutting, drift_ppm: Int) {
  history = random_history(seed, cutting, drift_ppm)
  station = surveyed(history.post.files, search)
  expect station.periods.size == history.setups.size
  for at, (rate, header) in history.setups { expect has_setup(station.periods[at], rate, header) }

  // Until a drift has added three seconds, each one looks just like a real gap or overlap.
  is_slight = 0 < drift_ppm.abs() < 50
  breaks = station.breaks.filter(found => not (is_slight and found.seconds.likeliest == 1))
  expect breaks.map(found => (found.kind, found.file))
    == history.faults.map(fault => (fault.kind, some(fault.file)))

  // Both of the names around a break are rounded, and so is the setup that's drawn from them.
  for at, fault in history.faults {
    by_clock = fault.ms + fault.ms * drift_ppm / 1_000_000
    expect breaks[at].seconds.low.units - 3000 <= by_clock <= breaks[at].seconds.high.units + 3000
  }
}

// The seeds are fixed, because three faults in a row can fall on a line by chance, and no survey
// could tell that from a change of setup.
test "finds the setups, gaps and overlaps of random histories" {
  (cutting, drift_ppm) = (each(Cutting.all), each(0, 3, -35, 120, 600))
  for seed in 0..40 { expect_true_history(u64(seed), cutting, drift_ppm) }
}

test "histories that once misled it" {
  (seed, drift_ppm) = each((17, 0), (651, 0), (821, 0), (252, 120), (659, 120), (3, 600))
  expect_true_history(u64(seed), each(:by_minutes, :by_seconds), drift_ppm)
}

test "losing a third of the files is no change of setup" {
  var rng = random.new(u64(each(0..10))), post = Recorder {}
  for _ in 0..1000 {
    if rng.below(3) == 0 { post.pause(1h) } else { post.record(1h) }
  }

  station = surveyed(post.files, search)
  expect station.periods.size == 1 and has_setup(station.periods[0], 400, 512)
  expect station.days.sum(day => day.seconds?.likeliest.units else 0) == post.files.size * 3_600_000
}

test "files that start and stop at random establish nothing" {
  var rng = random.new(u64(each(0..10))), post = Recorder {}
  is_steady_at_first = each(false, true)
  if is_steady_at_first { post.record(10m, 10) }
  for _ in 0..2000 {
    post.record(1s * rng.between(20, 90))
    post.pause(1s * rng.between(10, 400))
  }

  [period] = surveyed(post.files, search).periods else panic("the setup never changed")
  expect if is_steady_at_first { has_setup(period, 400, 512) } else { period.setups == [] }
}

test "files that are cut by the clock, give or take a sample, make an unbroken record" {
  var rng = random.new(u64(each(0..10))), post = Recorder {}, carried = 0
  lasts = each(10s, 1m, 1h)
  for _ in 0..200 {
    extra = 4 * rng.between(-1, 1)
    post.record(lasts)
    post.add_bytes(extra - carried)
    carried = extra
  }

  station = surveyed(post.files, search)
  expect station.periods.size == 1 and has_setup(station.periods[0], 400, 512)
  expect station.breaks == []
}

test "short files with a change of rate and a lost file" {
  lasts = each(1s, 2s, 10s, 1m)
  var post = Recorder {}
  post.record(lasts, 30)
  post.pause(lasts)
  post.record(lasts, 30)
  post.rate = 800
  post.record(lasts, 30)

  station = surveyed(post.files, search)
  expect station.periods.map(period => period.recordings) == [60, 30]
  expect has_setup(station.periods[0], 400, 512) and has_setup(station.periods[1], 800, 512)
  expect station.breaks.map(found => found.file) == ["file29"]
}

test "one short file changes nothing, whatever its length and whenever the next starts" (
  seed: u64,
  cutting: Cutting,
  place: u8,
  kept: u16,
  pause: u16,
) {
  var rng = random.new(seed), post = Recorder {}
  for file in 0..12 {
    post.record(cutting.duration(edit rng))
    if file == place % 12 {
      post.add_bytes(Int(kept) - post.files[file].bytes)
      post.pause(1s * Int(pause))
    }
  }

  station = surveyed(post.files, search)
  expect station.periods.size == 1 and has_setup(station.periods[0], 400, 512)
}

// A file that's a few seconds short is the likeliest to mislead, and most of all in a short series.
fn expect_short_file_is_ignored(seed: Int) {
  var rng = random.new(u64(seed)), post = Recorder {}
  count = rng.between(6, 12)
  place = rng.below(count)
  for file in 0..count {
    post.record(Cutting.all[seed % 4].duration(edit rng))
    if file == place {
      post.add_bytes(-rng.below(if rng.below(2) == 0 { 4000 } else { post.files[file].bytes }))
      post.pause(1s * rng.below(if rng.below(2) == 0 { 4 } else { 60_000 }))
    }
  }

  station = surveyed(post.files, search)
  expect station.periods.size == 1 and has_setup(station.periods[0], 400, 512)
}

test "one short file among a few changes nothing" {
  for seed in 0..1000 { expect_short_file_is_ignored(seed) }

  // These once gave a false change, or left out the true setup.
  for seed in [2739, 4389, 4475, 9230, 12_235, 13_381, 13_955, 16_427] {
    expect_short_file_is_ignored(seed)
  }
}

// Each run is some files of one length and spacing. The scales reach the ends of both ranges.
type Scale = Int where 0 <= it <= 47
data Run { count: u8, bytes: u16, byte_scale: Scale, ms: u16, time_scale: Scale }

test "no series makes it panic, or gives a day more than it has" (runs: List<Run>) {
  var files = List<Recording>(), start = time.max_millis - 1000 * ms_per_day
  for run in runs.first_items(12) {
    for _ in 0..run.count % 8 {
      files.push(Recording { path: "", start, bytes: Int(run.bytes) << run.byte_scale })
      start = min(start + (Int(run.ms) << (run.time_scale / 3)), time.max_millis)
    }
  }

  if files.is_empty() { return }
  for day in surveyed(files, search).days {
    if day.percent is some(share) {
      expect 0 <= share.low <= share.likeliest <= share.high <= 100
    }
  }
}

test "rates that are too many to list are reported as a range that has the true one" {
  var post = Recorder { rate: 100_000_007, drift_ppm: 50 }
  post.record(1h, 101)

  found = whole_survey(post.files, search)
  range = found.stations[0].periods[0].unlisted_rates else panic("millions of rates fit")
  expect range.low <= 100_000_007 <= range.high
  text = report.text(found, true)
  expect text.contains("from {range.low.units / 1000} to {range.high.units / 1000} B/s fit too")
}

test "a clock that's set back makes overlaps, and no gap or new rate" {
  var post = Recorder {}
  post.record(10m, 72)
  post.pause(0s - each(1h - 2s, 63m))
  post.record(10m, 72)

  station = surveyed(post.files, search)
  expect station.periods.size == 1 and has_setup(station.periods[0], 400, 512)
  expect station.breaks.all(found => found.kind == :overlap)
}

test "however far a clock is set back, the setup stays and no time is lost" (seed: u64) {
  var rng = random.new(seed)
  seconds = one_of(edit rng, [60, 600, 3600])
  (before, after) = (rng.between(12, 100), rng.between(12, 100))
  repeated = rng.below(min(before, after) - 11)

  // Files that fall halfway between the others are just like those of a doubled rate.
  offset = rng.between(0, seconds / 2 - 3) * if rng.below(2) == 0 { 1 } else { -1 }
  set_back = 1s * (seconds * (repeated + 1) + offset)
  var post = Recorder { rate: one_of(edit rng, rates) }
  post.record(1s * seconds, before)
  post.pause(0s - set_back)
  post.record(1s * seconds, after)

  station = surveyed(post.files, search)
  expect station.periods.size == 1 and station.breaks.all(found => found.kind == :overlap)

  // Files that are just a second out of step pass for rounded names, so no figure is then exact.
  if offset.abs() == 1 { return }
  expect has_setup(station.periods[0], post.rate, 512)
  expect station.breaks.sum(found => found.seconds.likeliest.units) == set_back.ms()
  expect station.days.sum(day => day.seconds?.likeliest.units else 0) == post.elapsed
}

test "a slight drift that varies with the season isn't hundreds of gaps" {
  var post = Recorder {}
  for ms_gained in [108, 36, 72] {
    for _ in 0..300 {
      post.record(1h)
      post.pause(1ms * ms_gained)
    }
  }

  station = surveyed(post.files, search)
  expect station.breaks.size == 0
  expect station.periods.map(period => period.timekeeping) == [:uneven_drift]
}

test "an unbroken record has no breaks, however its clock's drift varies" (seed: u64) {
  var rng = random.new(seed), post = Recorder { elapsed: rng.below(1000) }
  (lasts, sign) = (one_of(edit rng, [10m, 1h, 24h]), each(1, -1))

  // Each season adds up to at least four seconds.
  for _ in 0..3 {
    ms_gained = sign * rng.between(20, 250)
    for _ in 0..rng.between(200, 300) {
      post.record(lasts)
      post.pause(1ms * ms_gained)
    }
  }

  station = surveyed(post.files, search)
  expect station.breaks.size == 0
  expect station.periods.size == 1 and has_setup(station.periods[0], 400, 512)
  expect station.periods[0].timekeeping != :no_drift
}

test "a few one-second stops and short files are still gaps" {
  var post = Recorder {}
  is_varied = each(false, true)
  for at in 0..300 {
    post.record(if is_varied { 10m * (1 + at * at % 7) } else { 1h })
    if at < 50 and at % 10 == 0 { post.pause(1s) }
    if at < (if is_varied { 40 } else { 50 }) and at % 10 == 5 { post.add_bytes(-400) }
  }

  expect surveyed(post.files, search).breaks.map(found => found.seconds.likeliest.units)
    == List.filled(if is_varied { 9 } else { 10 }, 1000)
}

test "a clock that starts to drift isn't a change of setup" {
  var post = Recorder { name_step: 1 }
  post.record(1h, 30)
  for _ in 0..30 {
    post.record(1h)
    post.pause(72ms)
  }

  expect surveyed(post.files, search).periods.size == 1
}

// Each season's files are all spaced alike, so each season lies on an exact line of its own. That
// takes ten files in a row, and the last file of all has no spacing.
test "a history is divided where the header changes, and not where the drift does" (seed: u64) {
  var rng = random.new(seed), post = Recorder { name_step: 1 }, ms_gained = 0
  var starts = List<Int>()
  for season in 0..rng.between(2, 4) {
    if season > 0 and rng.below(2) == 0 {
      post.header += 4
      starts.push(new_year + post.elapsed)
    } else {
      ms_gained = rng.between(0, 60)
    }

    for _ in 0..rng.between(11, 30) {
      post.record(1h)
      post.pause(1ms * ms_gained)
    }
  }

  changes = surveyed(post.files, search).periods.filter_map(period => period.change)
  expect changes.size == starts.size
  for at, change in changes {
    expect change.earliest.ms() <= starts[at] <= change.latest.ms()
  }
}

test "under a drifting clock, a small change of header isn't put a file late" {
  // The names gain a second just as the new setup's first file ends.
  var post = Recorder { drift_ppm: 20 }
  post.record(1h, 97)
  post.header = 640
  post.record(1h, 103)

  periods = surveyed(post.files, search).periods
  expect periods.map(period => period.recordings) == [97, 103]
}

// The stops are among the first so many files, and come after fewer than half of all.
fn random_stops(edit rng: random.Rng) -> List<Int> {
  var files = List.filled_by(rng.between(60, 129), at => at)
  rng.shuffle(edit files)
  files[..rng.between(1, 60)].sorted()
}

test "just an uneven drift by which the names gain has a word of doubt under it" (seed: u64) {
  var rng = random.new(seed), post = Recorder {}
  (stops, sign) = (random_stops(edit rng), each(1, -1))
  for file in 0..130 {
    post.record(1h)
    if stops.has(file) { post.pause(1s * sign) }
  }

  rows = report.text(whole_survey(post.files, search), false).lines()
  for at in 1..rows.size {
    expect rows[at - 1].starts_with("    uneven clock drift: the names gain")
      == (rows[at] == "    short stops would look the same: try --max-drift 0")
  }
}

fn surveyed_with_stops(lasts: Duration, stops: [Int], max_drift_ppm: Int) -> Station {
  var post = Recorder {}
  for file in 0..130 {
    post.record(lasts)
    if stops.has(file) { post.pause(1s) }
  }

  surveyed(post.files, Search { ..search, max_drift_ppm })
}

fn expect_gaps_without_drift(lasts: Duration, stops: [Int]) {
  breaks = surveyed_with_stops(lasts, stops, 0).breaks
  expect breaks.all(found => found.kind == :gap and found.seconds.likeliest == 1)
  expect breaks.map(gap => gap.file) == stops.map(file => some("file{file}"))
}

test "with no drift allowed, neither another header nor a steady drift hides one-second stops" {
  expect_gaps_without_drift(1h, each(List.filled_by(14, at => 4 * at), copy [20, 60, 100][..]))
}

test "with no drift allowed, stops that are few or that passed for an uneven drift are gaps" (
  seed: u64,
) {
  var rng = random.new(seed)
  (stops, lasts) = (random_stops(edit rng), each(1m, 10m, 1h))
  is_uneven = surveyed_with_stops(lasts, stops, 1000).periods[0].timekeeping == :uneven_drift
  if is_uneven or stops.size <= 12 { expect_gaps_without_drift(lasts, stops) }
}

test "with no drift allowed, rounded names are still no stops" (seed: u64) {
  var rng = random.new(seed), post = Recorder { elapsed: rng.below(1000) }
  post.record(10m + 10ms * rng.between(15, 85), rng.between(60, 200))
  expect surveyed(post.files, Search { ..search, max_drift_ppm: 0 }).breaks == []
}

test "a short last file before a change doesn't turn a steady drift into gaps" {
  var post = Recorder { rate: 80, header: 1024, drift_ppm: 100 }
  post.record(10m, 79)
  post.record(5m)
  post.rate = 400
  post.record(10m, 8)

  station = surveyed(post.files, search)
  expect station.periods.map(period => period.recordings) == [80, 8]
  expect station.periods[0].timekeeping == :steady_drift
  expect station.periods[0].setups[0].bytes_per_second == 80
  expect station.breaks.all(found => found.start > station.periods[1].start)
}

// After a stop, a recorder finishes its file in a new one, or waits for the next, or starts afresh.
type Reboot = resumes | waits | starts_afresh | follows_a_full_file

fn reboot(edit post: Recorder, kind: Reboot, usual: Duration, cut: Duration, stop: Duration) {
  post.record(match kind {
    :resumes | :starts_afresh => cut
    :waits => usual - stop
    :follows_a_full_file => usual
  })

  post.pause(stop)
  if kind == :resumes { post.record(usual - cut - stop) }
}

fn has_drift(station: Station) -> Bool {
  station.periods.any(period => period.timekeeping != :no_drift)
}

test "one stop under a perfect clock is a gap, and never a drift" (seed: u64) {
  var rng = random.new(seed)
  for _ in 0..20 {
    rate = one_of(edit rng, [1, 2, 8, 20, 40, 80, 160, 400])
    var post = Recorder { rate, header: one_of(edit rng, headers) }
    seconds = one_of(edit rng, [600, 3600, 10_000, 21_600, 86_400, 86_400])
    stop = 1s * one_of(edit rng, [1, 3, 10, 30, 60, rng.between(1, 120)])
    cut = 1s * one_of(edit rng, [seconds / 4, seconds / 2, rng.between(1, seconds - 121)])
    (count, kind) = (rng.between(12, 40), Reboot.all[rng.below(4)])
    before = rng.below(count)
    post.record(1s * seconds, before)
    reboot(edit post, kind, 1s * seconds, cut, stop)
    post.record(1s * seconds, count - before)

    station = surveyed(post.files, search)
    expect not has_drift(station)
    expect station.periods.size == 1 and has_setup(station.periods[0], rate, post.header)

    // The file and its stop may fit a setup that ties, by luck. The true one is then listed after
    // it.
    likeliest = station.periods[0].setups[0]
    if likeliest.bytes_per_second == Rate.units(rate * 1000) {
      expect station.breaks.map(gap => (gap.file, gap.seconds.likeliest.units))
        == [(some("file{before}"), stop.ms())]
    }
  }
}

// The names take a step of a second every so many files, and no step falls in the short file.
test "one short file hides no drift that the rest show, wherever it is" (seed: u64) {
  var rng = random.new(seed)
  for _ in 0..20 {
    rate = one_of(edit rng, [20, 40, 80, 160, 400])
    var alone = Recorder { rate, header: one_of(edit rng, headers) }, with_short = copy alone
    (files_per_step, step) = (rng.between(3, 20), 1s * one_of(edit rng, [1, -1]))
    count = files_per_step * rng.between(4, 12)
    place = one_of(edit rng, [0, count - 1, count - 1, rng.below(count)])
    for file in 0..count {
      alone.record(10m)
      with_short.record(10m)
      if file % files_per_step == files_per_step / 2 {
        alone.pause(step)
        with_short.pause(step)
      }

      if file == place { with_short.record(1s * rng.between(1, 599)) }
    }

    alone.record(10m)
    if rng.below(2) == 0 { with_short.rate *= 5 }
    with_short.record(10m, if with_short.rate == rate { 1 } else { 8 })

    expect surveyed(alone.files, search).periods[0].timekeeping == :steady_drift
    station = surveyed(with_short.files, search)
    expect station.periods[0].timekeeping == :steady_drift
    expect station.breaks.all(found => found.seconds.likeliest == 0)
  }
}

// A power cut leaves a file at a whole number of disk blocks, wherever its samples end.
test "power cuts neither give a sample's size nor hide it, and are checked against it" (seed: u64) {
  var rng = random.new(seed)
  for _ in 0..10 {
    size = one_of(edit rng, [2, 3, 4, 6, 12])
    (rate, header) = (size * one_of(edit rng, [20, 100, 250]), one_of(edit rng, headers))
    var post = Recorder { rate, header, drift_ppm: one_of(edit rng, [0, 0, 100]) }
    post.record(1h, 60)

    // A clean stop leaves whole samples. The faults are apart, so that none make a line.
    for stop in 0..rng.below(8) {
      post.files[4 * stop + 1].bytes = header + size * rng.between(1, 3000 * rate / size)
    }

    var cut = copy post.files, power_cuts = List<Int>()
    for file in List.filled_by(rng.between(1, 7), at => 4 * at + 31) {
      block = one_of(edit rng, [512, 4096])
      bytes = (header + rng.between(1, 3000 * rate)).round_up(block)
      if (bytes - header) % rate == 0 { continue }
      cut[file].bytes = bytes
      power_cuts.push(file)
    }

    station = surveyed(cut, search)
    found = station.periods[0].sample_bytes
    expect found == surveyed(post.files, search).periods[0].sample_bytes
    if found != size and (found is not none or size > 4) { continue }
    for file in power_cuts {
      cuts = station.partial_samples.first_where(partial => partial.file == cut[file].path)?.cuts
      stray = cuts?.first_where(each => each.sample_bytes == size)?.stray_bytes else 0
      expect stray == (cut[file].bytes - header) % size
    }
  }
}
