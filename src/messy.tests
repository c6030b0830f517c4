// Surveys short histories that are full of faults. Their truth often can't be recovered, so these
// tests hold the report against the lengths instead, using only the figures that a reader is given.
import random
import time
import ./drawn { headers_up_to, listing_of, one_of, surveyed, whole_survey }
import ./drive { Recording }
import ./lines { Range }
import ./names { ms_per_day }
import ./recorder { Recorder, new_year }
import ./report
import ./survey { Break, Period, Setup, Station, Survey }
import ./window { Dates }

const search = headers_up_to(1024)

// A few errors in a name. The fewer the files, the less certain a setup's average is.
const max_miss_ms = 5000

fn add_fault(edit post: Recorder, edit rng: random.Rng, usual: Int) {
  bytes = post.files[post.files.size - 1].bytes
  match rng.below(5) {
    0 => post.add_bytes(-rng.below(bytes))
    1 => post.add_bytes(-rng.below(min(3 * post.rate, bytes)))
    2 => post.add_bytes(rng.between(-4, 4))
    3 => post.pause(1s * rng.between(-2, 3))
    else => post.pause(1s * rng.between(1, 2 * usual))
  }
}

fn messy_history(edit rng: random.Rng) -> List<Recording> {
  var post = Recorder { drift_ppm: one_of(edit rng, [0, 0, 100, -600]), elapsed: rng.below(1000) }
  for _ in 0..rng.between(1, 3) {
    post.rate = one_of(edit rng, [4, 100, 200, 400, 480, 800])
    post.header = one_of(edit rng, [0, 512, 1024])
    (usual, is_varied) = (one_of(edit rng, [10, 60, 600, 3600]), rng.below(3) == 0)
    for _ in 0..rng.between(2, one_of(edit rng, [4, 8, 30])) {
      post.record(1s * if is_varied { rng.between(usual / 2, usual) } else { usual })
      if rng.below(6) == 0 { add_fault(edit post, edit rng, usual) }
    }

    if rng.below(2) == 0 { post.record(1s * rng.between(1, usual)) }
    if rng.below(2) == 0 { post.pause(1s * rng.between(0, 2 * usual)) }
  }

  post.files.sorted_by(file => (file.start, file.bytes))
}

fn for_each_history(seed: u64, inspect: fn([Recording], Survey)) {
  var rng = random.new(seed)
  for _ in 0..40 {
    files = messy_history(edit rng)
    inspect(files, whole_survey(files, search))
  }
}

fn interval(files: [Recording], at: Int) -> Int { files[at + 1].start - files[at].start }

// Whether the file ran until the next one started, with some drift that the report allows.
fn fits(files: [Recording], at: Int, setup: Setup) -> Bool {
  held =
    F64(files[at].bytes - setup.header_bytes.likeliest) * 1e6 / F64(setup.bytes_per_second.units)
  shortest = held * (1 + F64(setup.drift_ppm.low.units) / 1e9) - F64(max_miss_ms)
  longest = held * (1 + F64(setup.drift_ppm.high.units) / 1e9) + F64(max_miss_ms)
  held > 0 and shortest <= F64(interval(files, at)) <= longest
}

test "three different files fit each likeliest setup" (seed: u64) {
  for_each_history(seed, (files, found) => {
    for period in found.stations[0].periods {
      likeliest = period.setups.first() else continue
      expect 3 <= likeliest.files_fitted < files.size
      expect List.filled_by(files.size - 1, at => fits(files, at, likeliest)).count(yes => yes) >= 3
    }
  })
}

test "a change has an exact time only between two files that fit" (seed: u64) {
  for_each_history(seed, (files, found) => {
    periods = found.stations[0].periods
    for at in 1..periods.size {
      change = periods[at].change else panic("each later period has a change")
      if change.earliest < change.latest { continue }
      start = change.latest.ms()
      last_old = files.find_last_where(file => file.start < start) else panic("a file is before it")
      first_new = files.find_last_where(file => file.start == start) else panic("one starts at it")
      expect periods[at - 1].setups.first() is some(setup) and fits(files, last_old, setup)
      expect periods[at].setups.first() is some(setup) and fits(files, first_new, setup)
    }
  })
}

test "the range of each header and drift has its likeliest figure" (seed: u64) {
  for_each_history(seed, (_, found) => {
    for setup in found.stations[0].periods.flat_map(period => period.setups) {
      expect setup.header_bytes.low <= setup.header_bytes.likeliest <= setup.header_bytes.high
      expect setup.drift_ppm.low <= setup.drift_ppm.likeliest <= setup.drift_ppm.high
    }
  })
}

// Whether an earlier file may run past this one's start. Then a gap needn't begin at this one's
// end.
fn is_overrun(file: Recording, gap: Break, period: Period, station: Station) -> Bool {
  is_empty = period.setups.any(setup => {
    file.bytes - setup.header_bytes.likeliest
      <= max(setup.bytes_per_second.units / 1_000_000, period.sample_bytes else 1)
  })

  (is_empty and gap.start.ms() > file.start)
    or station.breaks.any(each => each.kind == :overlap and each.file == file.path)
}

test "the range of a gap covers each listed setup" (seed: u64) {
  for_each_history(seed, (files, found) => {
    station = found.stations[0]
    for gap in station.breaks.filter(each => each.kind == :gap) {
      at = files.find_where(file => file.path == gap.file) else panic("the file is the station's")
      period = station.periods.last_where(each => each.start.ms() <= files[at].start)
        else panic("the first period starts with the first file")

      // A setup with a range of drifts has no one duration, and a partial sample holds no time.
      for setup in period.setups.filter(each => each.drift_ppm.low == each.drift_ppm.high) {
        most = files[at].bytes - setup.header_bytes.likeliest
        [shortest, longest] = [most, most - (period.sample_bytes else 0)].map(bytes => {
          max(interval(files, at) - max(bytes, 0) * 1_000_000 / setup.bytes_per_second.units, 0)
        }) else panic("there are two")

        expect gap.seconds.low.units <= longest
        expect shortest <= gap.seconds.high.units or is_overrun(files[at], gap, period, station)
      }
    }
  })
}

test "the text has every setup, or a range of rates that covers it" (seed: u64) {
  for_each_history(seed, (_, found) => {
    setups = found.stations[0].periods.flat_map(period => period.setups)
    rates = setups.map(setup => setup.bytes_per_second.units)
    expect rates_in(report.text(found, true)).sorted_by(range => range.low)
      == rates.sorted().map(Range.only)

    brief = rates_in(report.text(found, false))
    expect rates.all(rate => brief.any(range => range.has(rate)))
  })
}

// Reads each line that gives a setup, and each pair of lines that gives a range of them.
fn rates_in(text: Str) -> List<Range> {
  var rates = List<Range>()
  for line in text.lines() {
    (before, some(_)) = line.trim().cut_text(" B/s, header ") else continue
    number = before.trim_prefix("from ").trim_prefix("to ").to_float() else panic("it's a rate")
    rate = (number * 1000).round().to_int() else panic("it's in range")
    if before.starts_with("to ") {
      rates[rates.size - 1].low = rate
    } else {
      rates.push(Range.only(rate))
    }
  }

  rates
}

// Moves the history so that the new year begins near one of its files. One file may last for days.
fn around_midnight(edit rng: random.Rng) -> List<Recording> {
  var files = messy_history(edit rng)
  if rng.below(4) == 0 { files[rng.below(files.size)].bytes += 40_000_000 }
  midnight = files[rng.below(files.size)].start + 1000 * one_of(edit rng, [0, 1, 5, 60, 600])
  files.map(file => Recording { ..file, start: file.start - midnight + new_year })
}

// Passes the surveys of some stations without a window and with one.
fn for_each_window(seed: u64, inspect: fn(Survey, Survey)) {
  var rng = random.new(seed)
  for _ in 0..8 {
    stations = List.filled_by(2, at => drive.Station("S{at}", around_midnight(edit rng)))
    listing = listing_of(stations)
    first = new_year / ms_per_day + rng.between(-2, 1)
    dates = Dates {
      from: time.Date.from_day_number(first),
      to: time.Date.from_day_number(first + rng.below(3)),
    }

    inspect(survey.of(listing, search, none), survey.of(listing, search, none, dates))
  }
}

test "a window changes no setup, and no day that's listed without it" (seed: u64) {
  for_each_window(seed, (whole, cut) => {
    for at, station in cut.stations {
      expect station.periods == whole.stations[at].periods
      for day in station.days {
        listed = whole.stations[at].days.first_where(each => each.date == day.date) else continue
        expect day == listed
      }
    }
  })
}

test "known days and gaps add up to the window, and the share is that of the days" (seed: u64) {
  for_each_window(seed, (_, cut) => {
    sums = cut.summary else panic("there's a window")
    for station in cut.stations {
      share = sums.stations.first_where(each => each.name == station.name)?.percent
        else panic("every station is summed up")
      (known, window_ms) =
        (station.days.filter_map(day => day.seconds), station.days.size * ms_per_day)
      unknown_ms = window_ms - known.size * ms_per_day
      expect share.low.units == known.sum(day => day.low.units) * 10_000 / window_ms
      expect share.high.units
        == (known.sum(day => day.high.units) + unknown_ms) * 10_000 / window_ms
      expect (share.likeliest is none) == (unknown_ms > 0)
      if unknown_ms > 0 { continue }

      recorded = known.sum(day => day.likeliest.units)
      gaps = station.breaks.filter(each => each.kind == :gap)
      expect share.likeliest?.units == recorded * 10_000 / window_ms
      expect recorded + gaps.sum(gap => gap.seconds.likeliest.units) == window_ms
    }
  })
}

test "all stations at once never have more than any one" (seed: u64) {
  for_each_window(seed, (_, cut) => {
    sums = cut.summary else panic("there's a window")
    all = sums.all_at_once
    expect (all.likeliest is none) == sums.stations.any(each => each.percent.likeliest is none)
    for station in sums.stations {
      own = station.percent
      expect all.low <= own.low and all.high <= own.high
      if (all.likeliest, own.likeliest) is (some(of_all), some(of_one)) { expect of_all <= of_one }
    }
  })
}

// Copies one file, some or all of them, once or twice. The copies' paths end with a +.
fn with_copies(edit rng: random.Rng, files: [Recording]) -> List<Recording> {
  var copies = files.map(file => Recording { ..file, path: "{file.path}+" })
  rng.shuffle(edit copies)
  copies.truncate(one_of(edit rng, [1, files.size / 3, files.size]))
  again = copies.first_items(rng.below(3)).map(file => Recording { ..file, path: "{file.path}+" })
  files + copies + again
}

// Leaves out the overlaps in copies, and names each gap's original file.
fn without_copies(breaks: [Break]) -> List<Break> {
  breaks
    .filter(found => found.kind == :gap or found.file?.ends_with("+") == false)
    .map(found => Break { ..found, file: found.file.map(path => "{path.trim_chars("+")}") })
}

test "copies are counted, and change no setup, gap or day" (seed: u64) {
  var rng = random.new(seed)
  for _ in 0..20 {
    var files = around_midnight(edit rng)
    files.dedup_by(file => (file.start, file.bytes))
    all = with_copies(edit rng, files)
    first = time.Date.from_day_number(new_year / ms_per_day - rng.below(2))
    dates: Dates? = if rng.below(2) == 0 { Dates { from: first, to: first } } else { none }

    (alone, copied) = (surveyed(files, search, dates), surveyed(all, search, dates))
    expect copied.periods.map(period => Period { ..period, recordings: 0 })
      == alone.periods.map(period => Period { ..period, recordings: 0 })
    expect without_copies(copied.breaks) == alone.breaks
    expect copied.days == alone.days

    expect copied.recordings == all.size
    expect copied.periods.sum(period => period.recordings) == all.size
    expect copied.partial_samples.size == all.count(file => {
      alone.partial_samples.any(partial => partial.file == file.path.trim_chars("+"))
    })
  }
}
