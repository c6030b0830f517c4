// Surveys each station, and puts what was found in the units that are reported.
import json { Json }
import time
import ./drive { Listing, Recording, Skipped }
import ./drift { Timekeeping }
import ./exact { rate_scale }
import ./names { ms_per_day }
import ./periods
import ./samples { Cut }
import ./setups { Search }
import ./summary { Summary }
import ./timeline { Timeline }
import ./window { Dates, Window }

pub type Seconds = Decimal(3)
pub type Rate = Decimal(3)
pub type Percent = Decimal(2)
pub type Ppm = Decimal(3)

// `summary` is none unless there's a window.
pub data Survey {
  summary: Summary? = none,
  stations: List<Station>,
  skipped: List<Skipped>,
  unreadable: List<Text>,
}

pub Survey is Json

pub data Station {
  name: Text,
  recordings: Int,
  periods: List<Period>,
  breaks: List<Break>,
  partial_samples: List<PartialSample>,
  days: List<Day>,
}

// `setups` has the likeliest first, and is empty if the lengths don't establish one.
pub data Period {
  start: Moment,
  recordings: Int,
  change: Change?,
  may_be_bare_headers: Bool,
  sample_bytes: Int?,
  is_sample_size_inferred: Bool,  // if so, the factors of `sample_bytes` fit too
  timekeeping: Timekeeping?,
  setups: List<Setup>,
  unlisted_rates: Rates?,
}

// Rates that fit too, but are too many to list.
pub data Rates { low: Rate, high: Rate }

// The first file with the new setup started between these times.
pub data Change { earliest: Moment, latest: Moment }

pub data Setup {
  bytes_per_second: Rate,
  header_bytes: Estimate<Int>,
  drift_ppm: Estimate<Ppm>,
  files_fitted: Int,
}

// A value under the likeliest setup, and its range under all that fit.
pub data Estimate<T> { likeliest: T, low: T, high: T }

// `file` is the one that the timeline's `Place` names, and a gap's losses are at its likeliest
// rate. A gap comes after the last of that file's copies. One before the first file has `next_file`
// instead, and no losses.
pub data Break {
  kind: timeline.BreakKind,
  start: Moment,
  seconds: Estimate<Seconds>,
  file: Text? = none,
  next_file: Text? = none,
  lost_bytes: Int? = none,
  lost_samples: Int? = none,
}

// If the size of a sample isn't known, `cuts` has each likely size that would make it partial.
pub data PartialSample { file: Text, is_size_known: Bool, cuts: List<Cut> }

// The amounts are none if a file of unknown duration may reach into the day.
pub data Day { date: time.Date, seconds: Estimate<Seconds>?, percent: Estimate<Percent>? }

// What a station's whole record shows. It's worked out before any window is.
pub type Findings {
  pub readonly name: Text,
  pub readonly times: Timeline,
  history: List<periods.Period>,
  periods: List<Period>,
}
  claim every period in @periods { period.is_in_order() }

spec fn Period.is_in_order(self) -> Bool {
  opaque

  if @change is some(change) { change.earliest <= @start <= change.latest }
}

spec fn Break.is_in_order(self) -> Bool {
  opaque

  0 <= @seconds.low <= @seconds.likeliest <= @seconds.high
}

spec fn Day.is_in_order(self) -> Bool {
  opaque

  (if @seconds is some(seconds) {
    0 <= seconds.low <= seconds.likeliest <= seconds.high <= 86_400
  }) and if @percent is some(share) { 0 <= share.low <= share.likeliest <= share.high <= 100 }
}

// `tolerance` is in milliseconds. Without one, it's judged from each station's names. Without
// `dates`, each station has the days of its own record.
pub fn of(listing: Listing, search: Search, tolerance: Int?, dates: Dates? = none) -> Survey {
  claim result.stations.size == listing.stations.size
  claim result.unreadable == listing.unreadable and result.skipped == listing.skipped

  findings = examine_all(listing, search, tolerance)
  window = dates?.window(findings.map(each => each.times.extent()))
  stations = List.filled_by(findings.size, at => {
    describe_station(listing.stations[at], findings[at], window)
  })

  Survey {
    summary: window.map(days => summary.of(findings, days)),
    stations,
    skipped: listing.skipped,
    unreadable: listing.unreadable,
  }
}

// Returns just the summary, which takes no room for each station's days. It's none if there are no
// recordings.
pub fn summary_of(listing: Listing, search: Search, tolerance: Int?, dates: Dates) -> Summary? {
  findings = examine_all(listing, search, tolerance)
  summary.of(findings, try dates.window(findings.map(each => each.times.extent())))
}

fn examine_all(listing: Listing, search: Search, tolerance: Int?) -> List<Findings> {
  listing.stations.map(station => {
    usual = usual_tolerance(station.recordings)
    chosen = tolerance else usual
    examine(station, Search { ..search, has_loose_names: chosen > usual }, chosen)
  })
}

// It has to allow for the coarsest name. Fractions that are all zero may be just padding.
fn usual_tolerance(recordings: [Recording]) -> Int {
  is_fine = recordings.all(recording => recording.has_fraction)
    and recordings.any(recording => recording.start % 1000 != 0)
  if is_fine { 100 } else { 1000 }
}

fn examine(station: drive.Station, search: Search, tolerance: Int) -> Findings {
  recordings = station.recordings
  history = periods.find(recordings, tolerance, search)
  Findings {
    name: station.name,
    periods: describe_periods(recordings, history, proof_only(tolerance), search),
    times: Timeline.of(recordings, history),
    history,
  }
}

fn describe_station(station: drive.Station, findings: Findings, window: Window?) -> Station {
  // The low, likeliest and high figures are in that order.
  claim every period in result.periods { period.is_in_order() }
  claim every found in result.breaks { found.is_in_order() }
  claim every day in result.days { day.is_in_order() }

  (recordings, history, times) = (station.recordings, findings.history, findings.times)
  shown = window else times.extent()
  breaks = times.breaks_with_copies(recordings, history, window)
  Station {
    name: station.name,
    recordings: count_files(recordings),
    periods: findings.periods,
    breaks: breaks.map(found => describe_break(recordings, history, found)),
    partial_samples: history.flat_map(period => partial_samples(recordings, period, shown)),
    days: times.days(shown).map(describe_day),
  }
}

fn count_files(recordings: [Recording]) -> Int {
  recordings.sum(recording => 1 + recording.copies.size)
}

fn describe_periods(
  recordings: [Recording],
  history: [periods.Period],
  tolerance: ProofOnly<Int>,
  search: Search,
) -> List<Period> {
  proved require every period in history { period.is_established(recordings, tolerance, search) }
  proved require drive.is_in_order(recordings), periods.is_history_of(history, recordings)
  claim result.size == history.size and every period in result { period.is_in_order() }

  List.filled_by(history.size, at => describe_period(recordings, history, at, tolerance, search))
}

fn describe_period(
  recordings: [Recording],
  history: [periods.Period],
  at: Int,
  tolerance: ProofOnly<Int>,
  search: Search,
) -> Period {
  // Only setups that are established get here, and the report has each of them in the same order.
  proved require every period in history { period.is_established(recordings, tolerance, search) }
  claim if history[at].fit is some(fit) { result.reports(fit) } else { result.setups.is_empty() }

  // Every period but the first has a change, whose time is exact only between files that fit.
  proved require drive.is_in_order(recordings), periods.is_history_of(history, recordings)
  claim (result.change is none) == (at == 0)
  claim result.is_in_order()
  claim if result.change is some(change) and change.earliest == change.latest {
    periods.is_exact_change(change.earliest.ms(), history[at - 1], history[at], recordings)
  }

  period = history[at]
  sample_bytes = period.samples?.size
  change = history.get(at - 1).map(earlier => {
    times = periods.time_of_change(recordings, earlier, period)
    Change { earliest: Moment.from_ms(times.low), latest: Moment.from_ms(times.high) }
  })

  Period {
    start: Moment.from_ms(recordings[period.files.low].start),
    recordings: count_files(recordings[period.files.low..period.files.high + 1]),
    change,
    may_be_bare_headers: period.fitted.first() is some(first)
      and search.headers.has(first.bytes)
      and period.fitted.all(point => point.bytes == first.bytes),
    sample_bytes,
    is_sample_size_inferred: sample_bytes is not none and search.sample_bytes is none,
    timekeeping: period.fit?.timekeeping,
    setups: period.fit?.setups.map(describe_setup) else [],
    unlisted_rates: (period.fit?.unlisted_rates).map(rates => Rates {
      low: Rate.units(rates.low),
      high: Rate.units(rates.high),
    }),
  }
}

spec fn Period.reports(self, fit: setups.Fit) -> Bool {
  @setups.size == fit.setups.size
    and (every at, setup in fit.setups {
      shown = @setups[at]
      shown.bytes_per_second.units == setup.rate
        and shown.header_bytes.likeliest == setup.line.header
        and shown.header_bytes.low == setup.headers.low
        and shown.header_bytes.high == setup.headers.high
        and shown.files_fitted == setup.fitted
    })
    and if fit.unlisted_rates is some(rates) {
      @unlisted_rates is some(shown)
        and shown.low.units == rates.low
        and shown.high.units == rates.high
    }
}

fn describe_setup(setup: setups.Setup) -> Setup {
  Setup {
    bytes_per_second: Rate.units(setup.rate),
    header_bytes: Estimate {
      likeliest: setup.line.header,
      low: setup.headers.low,
      high: setup.headers.high,
    },
    drift_ppm: Estimate {
      likeliest: Ppm.units(setup.drift),
      low: Ppm.units(setup.drifts.low),
      high: Ppm.units(setup.drifts.high),
    },
    files_fitted: setup.fitted,
  }
}

fn describe_break(
  recordings: [Recording],
  history: [periods.Period],
  found: timeline.Break,
) -> Break {
  claim result.kind == found.kind() and result.start.ms() == found.from
  claim shows(result.seconds, found.length)
  claim if found.length.range.low >= 0 { result.is_in_order() }

  (kind, start, seconds) = (found.kind(), Moment.from_ms(found.from), in_seconds(found.length))
  match found.place {
    :gap_before_first_file => Break { kind, start, seconds, next_file: recordings[0].path }
    :overlap_in(file) => Break { kind, start, seconds, file: recordings[file].path }
    :overlap_in_copy(file, number) => Break {
      kind,
      start,
      seconds,
      file: recordings[file].copies[number],
    }
    :gap_after(file) => {
      period = history[history.partition_point(each => each.files.high < file)]
      Break {
        kind,
        start,
        seconds,
        file: recordings[file].last_path(),
        lost_bytes: count_lost(found.length.ms, period, 1),
        lost_samples: count_lost(found.length.ms, period, period.samples?.size),
      }
    }
  }
}

fn count_lost(gap_ms: Int, period: periods.Period, unit_bytes: Int?) -> Int? {
  rate = (try period.fit).likeliest().rate
  gap_ms.mul_div(rate, rate_scale * (try unit_bytes), :half_even)
}

fn partial_samples(
  recordings: [Recording],
  period: periods.Period,
  window: Window,
) -> List<PartialSample> {
  (some(fit), some(sizes)) = (period.fit, period.samples) else return []
  recordings[period.files.low..period.files.high + 1].flat_map(recording => {
    if not window.span().has(recording.start) { return [] }
    cuts = sizes.cuts(recording.bytes)
    if cuts.is_empty() or recording.bytes <= fit.likeliest().line.header { return [] }
    is_size_known = sizes.size is not none
    recording.paths().map(file => PartialSample { file, is_size_known, cuts })
  })
}

fn describe_day(day: timeline.Day) -> Day {
  claim result.date == day.date and result.is_in_order()
  claim if day.recorded is some(recorded) {
    result.seconds is some(seconds)
      and shows(seconds, recorded)
      and result.percent is some(share)
      and (share.likeliest == 100) == (recorded.ms == ms_per_day)
  } else {
    result.seconds is none and result.percent is none
  }

  percent = day.recorded.map(recorded => Estimate {
    likeliest: share_of_day(recorded.ms),
    low: share_of_day(recorded.range.low),
    high: share_of_day(recorded.range.high),
  })

  Day { date: day.date, seconds: day.recorded.map(in_seconds), percent }
}

spec fn shows(seconds: Estimate<Seconds>, amount: timeline.Estimate) -> Bool {
  seconds.low.units == amount.range.low
    and seconds.likeliest.units == amount.ms
    and seconds.high.units == amount.range.high
}

fn in_seconds(amount: timeline.Estimate) -> Estimate<Seconds> {
  Estimate {
    likeliest: Seconds.units(amount.ms),
    low: Seconds.units(amount.range.low),
    high: Seconds.units(amount.range.high),
  }
}

fn share_of_day(ms: Int) -> Percent {
  require 0 <= ms <= ms_per_day

  // No day is shown as more than full, or as full if any of it is missing.
  claim 0 <= result <= 100
  claim (result == 100) == (ms == ms_per_day)

  Percent.units(ms * 10_000 / ms_per_day)
}
