// Works out when each of a station's files ends, and from that its gaps, overlaps and days.
part proofs/timeline

import time
import ./coverage { Span }
import ./drive { Recording }
import ./lines { Line, Point, Range }
import ./names { Instant, ms_per_day }
import ./periods { Period }
import ./window { Window }

// The time that each file holds, in the order of the files.
pub type Timeline {
  pub readonly likeliest: List<Span> = [],
  pub readonly shortest: List<Span> = [],  // the least under any setup that fits
  pub readonly longest: List<Span> = [],
  unknown: List<Span> = [],      // the time that files without a setup might hold
  at_changes: Set<Int> = Set(),  // the files that could belong to either of two setups
  has_unknown_end: Bool,         // the last file has no setup, so it may last for any time
}
  claim coverage.lie_within(@shortest, @likeliest) and coverage.lie_within(@likeliest, @longest)
  claim every later in 0..@likeliest.size {
    every earlier in 0..later { @likeliest[earlier].from <= @likeliest[later].from }
  }

// A time or an amount of time under the likeliest setups, and its range under all that fit.
pub type Estimate { pub readonly ms: Int, pub readonly range: Range }
  claim @range.low <= @ms <= @range.high

// A Range only tests its ends as the program runs, so this has callers prove that they're in order.
pub fn Estimate.of(low: Int, ms: Int, high: Int) -> Estimate {
  proved require low <= ms <= high

  Estimate { ms, range: Range { low, high } }
}

pub data Break { place: Place, from: Int, length: Estimate }
pub type BreakKind = gap | overlap

// What a break is, and which file it names. Files are numbered by their place in the station's
// series, and copies by their place among one file's.
pub type Place =
  | gap_before_first_file
  | gap_after(file: Int)
  | overlap_in(file: Int)  // that file starts before an earlier one has ended
  | overlap_in_copy(file: Int, number: Int)

pub fn Break.kind(self) -> BreakKind {
  match @place {
    :gap_before_first_file | :gap_after(_) => :gap
    :overlap_in(_) | :overlap_in_copy(_, _) => :overlap
  }
}

// Breaks are listed by file. Its own overlap comes first, then its copies', and then the gap after
// them. No two of a station's breaks tie.
fn Place.order(self) -> (Int, Int) {
  match self {
    :gap_before_first_file => (-1, 0)
    :overlap_in(file) => (file, -1)
    :overlap_in_copy(file, number) => (file, number)
    :gap_after(file) => (file, Int.max_value())
  }
}

// `recorded` is none if a file of unknown duration may reach into the day.
pub data Day { date: time.Date, recorded: Estimate? }

pub fn Timeline.of(recordings: [Recording], history: [Period]) -> Timeline {
  proved require drive.is_in_order(recordings), periods.is_history_of(history, recordings)
  claim result.likeliest.size == recordings.size
  claim result.has_unknown_end == (history[history.size - 1].fit is none)
  claim every period in history {
    result.has_files_of(period, period.files.high + 1, recordings)
  }

  var timeline = Timeline { has_unknown_end: history[history.size - 1].fit is none }
  for at, period in history {
    invariant timeline.likeliest.size == if at == 0 { 0 } else { history[at - 1].files.high + 1 }

    for file in period.files.low..period.files.high + 1 {
      invariant every done in history[..at] {
        timeline.has_files_of(done, done.files.high + 1, recordings)
      }

      invariant timeline.has_files_of(period, file, recordings)

      var end = ending(recordings, file, period)
      if not period.sure.has(file) {
        rival = history[if file < period.sure.low { at - 1 } else { at + 1 }]
        end.range = end.range.joined(ending(recordings, file, rival).range)
        timeline.at_changes.add(file)
      }

      from = recordings[file].start
      timeline.likeliest.push(Span { from, to: end.ms })
      timeline.shortest.push(Span { from, to: end.range.low })
      timeline.longest.push(Span { from, to: end.range.high })
      if period.fit is none { timeline.unknown.push(Span { from, to: end.ms }) }
    }
  }

  timeline
}

// Each of the period's files before `end` starts as it's named, and lasts as its length says. If
// the period has no setup, the file's time is marked as unknown.
pub spec fn Timeline.has_files_of(self, period: Period, end: Int, recordings: [Recording]) -> Bool {
  0 <= period.files.low
    and end <= @likeliest.size <= recordings.size
    and every file in period.files.low..end {
      span = @likeliest[file]
      span.from == recordings[file].start
        and is_end_of(span.to, recordings, file, period)
        and (period.fit is not none or @unknown.has(span))
    }
}

// The file's whole samples last until `end` under the period's likeliest setup, within its
// error.
pub spec fn is_end_of(end: Int, recordings: [Recording], file: Int, period: Period) -> Bool {
  recording = recordings.get(file) else return false

  // Without a setup, the file is taken to last until the next one starts.
  (some(fit), some(samples)) = (period.fit, period.samples) else {
    return if recordings.get(file + 1) is some(next) {
      end == next.start
    } else {
      end > recording.start or end == time.max_millis
    }
  }

  Line { pivot, header } = fit.setups[0].line
  payload = pivot.bytes - header * pivot.files
  held = max(samples.trimmed(recording.bytes) - header, 0) * pivot.ms
  error = (end - recording.start) * payload - held

  // Every setup that's established meets this condition.
  if payload > 0 and fit.end_error_ms > 0 {
    error < fit.end_error_ms * payload
      and (-error < fit.end_error_ms * payload or end == time.max_millis)
  }
}

// Returns when the file ends, if it belongs to this period.
fn ending(recordings: [Recording], file: Int, period: Period) -> Estimate {
  proved require drive.is_in_order(recordings)
  claim is_end_of(result.ms, recordings, file, period)

  start = recordings[file].start
  (some(fit), some(samples)) = (period.fit, period.samples) else {
    // No gap is claimed after a file whose duration is unknown.
    next = recordings.get(file + 1)?.start else end_of(start, 1)
    return Estimate.of(start, next, next)
  }

  bytes = samples.trimmed(recordings[file].bytes)
  var end = end_of(start, fit.likeliest().line.duration(bytes))
  if nearest_start(recordings[file + 1..], end) is some(meets)
      and meets > start
      and fit.runs_until(bytes, meets - start, samples.margin()) {
    // The other setups may leave a gap if this is that one file, or is at a change and only close.
    is_exact = fit.likeliest().line.fits(Point { file, bytes, ms: meets - start }, 0)
    may_leave_gap = fit.rests_on_one_file() or not (period.sure.has(file) or is_exact)
    if not may_leave_gap { return Estimate.of(meets, meets, meets) }
    end = meets
  }

  var range = Range.only(end)
  for line in fit.extremes {
    range = range.joined(Range.only(end_of(start, line.duration(bytes))))
  }

  Estimate { ms: end, range }
}

// Time past the end of the calendar belongs to no day, and is left out.
fn end_of(start: Instant, ms: i128) -> Instant { Int(min(start + ms, time.max_millis)) }

// The file that follows on needn't be the next, since a stray one may start in between.
fn nearest_start(later: [Recording], end: Instant) -> Instant? {
  at = if later.first() is some(next) and next.start >= end {
    0
  } else {
    later.partition_point(recording => recording.start < end)
  }

  around = later[max(at - 1, 0)..min(at + 1, later.size)]
  around.min_by(recording => (recording.start - end).abs())?.start
}

pub spec fn Break.is_gap_at(self, moment: Int) -> Bool {
  @kind() == :gap and @from <= moment < @from + @length.ms
}

pub spec fn gaps_at(breaks: [Break], moment: Int) -> Int {
  breaks.count(found => found.is_gap_at(moment))
}

// The likeliest lengths of the gaps, added up.
pub spec fn gap_ms(breaks: [Break]) -> Int {
  breaks.sum(found => if found.kind() == :gap { found.length.ms } else { 0 })
}

pub fn Timeline.breaks(self) -> List<Break> {
  claim every found in result { found.length.range.low >= 0 }

  // From the first start to the last, just the time that no file holds is listed as a gap.
  claim every file in 1..@likeliest.size {
    every moment in @likeliest[file - 1].from..@likeliest[file].from {
      coverage.is_recorded(@likeliest, moment) or any found in result { found.is_gap_at(moment) }
    }
  }

  claim every found in result {
    every moment: Int {
      not (found.is_gap_at(moment) and coverage.is_recorded(@likeliest, moment))
    }
  }

  // No moment is in two gaps, and none is outside the record.
  claim every moment: Int { gaps_at(result, moment) <= 1 }
  claim every found in result {
    @likeliest[0].from <= found.from
      and if found.kind() == :gap {
        found.from + found.length.ms <= @likeliest[@likeliest.size - 1].from
      }
  }

  reach = coverage.reaches(@likeliest)
  (least_reach, most_reach) = (coverage.reaches(@shortest), coverage.reaches(@longest))
  var found = List<Break>()
  for file in 1..@likeliest.size {
    invariant every moment: Int { gaps_at(found, moment) <= 1 }

    invariant every listed in found {
      @likeliest[0].from <= listed.from
        and if listed.kind() == :gap { listed.from + listed.length.ms <= @likeliest[file - 1].from }
    }

    // Up to the last start so far, each moment is recorded or is in a listed gap.
    invariant every done in 1..file {
      every moment in @likeliest[done - 1].from..@likeliest[done].from {
        coverage.is_recorded(@likeliest, moment) or any listed in found { listed.is_gap_at(moment) }
      }
    }

    Span { from: start, to: end } = @likeliest[file]
    (reached, least, most) = (reach[file - 1], least_reach[file - 1], most_reach[file - 1])

    // A recorder is often stopped at a change, so there a gap is listed if any reading has one.
    if reached < start or (least < start and @at_changes.has(file - 1)) {
      from = min(reached, start)
      length = Estimate.of(max(start - most, 0), start - from, start - least)
      found.push(Break { place: :gap_after(file - 1), from, length })
    }

    if min(reached, end) > start {
      length = Estimate.of(
        max(min(least, @shortest[file].to) - start, 0),
        min(reached, end) - start,
        min(most, @longest[file].to) - start,
      )

      found.push(Break { place: :overlap_in(file), from: start, length })
    }
  }

  found
}

// Returns the parts of the gaps and overlaps that are in the window, with the gaps before and after
// the record.
pub fn Timeline.breaks_in(self, window: Window) -> List<Break> {
  claim every found in result { found.length.range.low >= 0 }

  // The likeliest recorded time and gaps add up to the window, unless a day is unknown.
  claim if @is_known_throughout(window) {
    window.recorded_ms(@likeliest) + gap_ms(result) == window.ms()
  }

  edges = window.span()
  var all = [@gap_before(edges)] + @breaks()

  // No gap follows a file of unknown duration. But if an earlier file outlasts the day on which
  // that one starts, a window can have only known days, and then all of its time has to be
  // accounted for.
  if not @has_unknown_end or @unknown_days(window).is_empty() {
    all.push(@gap_after(edges))
    proof gaps_add_up(all, @likeliest, edges.from, edges.to)
  }

  cut_all(all, edges)
}

// Returns the breaks of the window or of the whole record, with the overlaps of copies, in the
// order of a report.
pub fn Timeline.breaks_with_copies(
  self,
  recordings: [Recording],
  history: [Period],
  window: Window?,
) -> List<Break> {
  claim every found in result { found.length.range.low >= 0 }

  var all = window.map(days => @breaks_in(days)) else @breaks()
  all.append(@overlaps_of_copies(recordings, history, window))
  all.sort_by(found => found.place.order())
  all
}

// Each copy overlaps the whole of its original. That isn't listed if its duration is unknown.
fn Timeline.overlaps_of_copies(
  self,
  recordings: [Recording],
  history: [Period],
  window: Window?,
) -> List<Break> {
  claim every found in result { found.kind() == :overlap and found.length.range.low >= 0 }

  var found = List<Break>()
  for period in history {
    if period.fit is none { continue }
    for file in period.files.low..period.files.high + 1 {
      Span { from, to } = @likeliest[file]
      if to == from { continue }
      length = Estimate.of(@shortest[file].to - from, to - from, @longest[file].to - from)
      for number in 0..recordings[file].copies.size {
        found.push(Break { place: :overlap_in_copy(file, number), from, length })
      }
    }
  }

  if window is some(days) { cut_all(found, days.span()) } else { found }
}

fn cut_all(breaks: [Break], edges: Span) -> List<Break> {
  claim every found in result { found.length.range.low >= 0 }
  claim gap_ms(result) == gap_ms_between(breaks, edges.from, edges.to)

  breaks.map(found => found.cut_to(edges)).filter(found => found.length.range.high > 0)
}

fn Timeline.gap_before(self, edges: Span) -> Break {
  ms = max(@likeliest[0].from - edges.from, 0)
  Break { place: :gap_before_first_file, from: edges.from, length: Estimate.of(ms, ms, ms) }
}

fn Timeline.gap_after(self, edges: Span) -> Break {
  least = min(coverage.last_end(@shortest), edges.to)
  reached = min(coverage.last_end(@likeliest), edges.to)
  most = min(coverage.last_end(@longest), edges.to)
  length = Estimate.of(edges.to - most, edges.to - reached, edges.to - least)
  Break { place: :gap_after(@likeliest.size - 1), from: reached, length }
}

fn Break.cut_to(self, edges: Span) -> Break {
  length = Estimate.of(
    @ms_inside(edges, @length.range.low),
    @ms_inside(edges, @length.ms),
    @ms_inside(edges, @length.range.high),
  )

  Break { ..self, from: edges.nearest(@from), length }
}

// How much of it is inside if it lasts `ms`. A gap ends as a file starts, whatever its length, and
// an overlap begins as one does.
fn Break.ms_inside(self, edges: Span, ms: Int) -> Int {
  match @kind() {
    :gap => edges.ms_inside(@from + @length.ms - ms, @from + @length.ms)
    :overlap => edges.ms_inside(@from, @from + ms)
  }
}

// Returns the days from the first file's start to the last recorded moment.
pub fn Timeline.extent(self) -> Window {
  claim result.first == @likeliest[0].from.floor_div(ms_per_day)

  // The last is late enough for every file, and no later.
  claim every span in @likeliest { span.to <= (result.last + 1) * ms_per_day }
  claim any span in @likeliest { max(span.from, span.to - 1) >= result.last * ms_per_day }

  last_moment =
    @likeliest.map(span => max(span.from, span.to - 1)).max() else panic("there's a file")
  Window {
    first: @likeliest[0].from.floor_div(ms_per_day),
    last: last_moment.floor_div(ms_per_day),
  }
}

// A file without a setup lasts into the day, or the day follows a record that ends with one.
pub spec fn Timeline.is_unknown_on(self, day: Int) -> Bool {
  coverage.recorded_on(@unknown, day) > 0 or (@has_unknown_end and day > @extent().last)
}

pub spec fn Timeline.is_known_throughout(self, window: Window) -> Bool {
  every day in window.first..=window.last { not @is_unknown_on(day) }
}

// Returns the window's days that a file without a setup may reach into. Some may be there twice.
pub fn Timeline.unknown_days(self, window: Window) -> List<Span> {
  claim result.is_empty() == @is_known_throughout(window)
  claim every day in window.first..=window.last {
    (coverage.recorded_on(result, day) > 0) == @is_unknown_on(day)
  }

  // An unknown end adds only the days after the record, whose own days no window may change.
  last = @extent().last
  after_record: List<Span> = if @has_unknown_end and last < window.last {
    [Window { first: last + 1, last: window.last }.span()]
  } else {
    []
  }

  days = window.days_reached_by(@unknown + after_record)
  prove every day in window.first..=window.last {
    (coverage.recorded_on(days, day) > 0) == @is_unknown_on(day)
  } by {
    coverage.some_span_reaches_in(days, day * ms_per_day, (day + 1) * ms_per_day)

    // The same spans reach into a day before and after they're rounded out.
    coverage.some_span_reaches_in(@unknown, day * ms_per_day, (day + 1) * ms_per_day)
  }

  prove if days.first() is some(span) { @is_unknown_on(span.from.floor_div(ms_per_day)) }

  days
}

pub fn Timeline.days(self, window: Window) -> List<Day> {
  claim every day in result {
    if day.recorded is some(recorded) {
      0 <= recorded.range.low and recorded.range.high <= ms_per_day
    }
  }

  // No date is skipped or repeated.
  claim result.size == window.day_count()
  claim every at, day in result { day.date.day_number() == window.first + at }

  // A day is either the time that the files hold on that date, or unknown because one of them is.
  claim every day in result {
    number = day.date.day_number()
    (day.recorded is none) == @is_unknown_on(number)
      and if day.recorded is some(recorded) {
        recorded.ms == coverage.recorded_on(@likeliest, number)
          and recorded.range.low == coverage.recorded_on(@shortest, number)
          and recorded.range.high == coverage.recorded_on(@longest, number)
      }
  }

  (first, count) = (window.first, window.day_count())
  likeliest = coverage.by_day(@likeliest, first, count)
  least = coverage.by_day(@shortest, first, count)
  most = coverage.by_day(@longest, first, count)
  unknown = coverage.by_day(@unknown_days(window), first, count)
  List.filled_by(count, at => {
    spec midnight = (first + at) * ms_per_day
    proof coverage.longer_spans_record_more(@shortest, @likeliest, midnight, midnight + ms_per_day)
    proof coverage.longer_spans_record_more(@likeliest, @longest, midnight, midnight + ms_per_day)
    recorded = Estimate.of(least[at], likeliest[at], most[at])
    Day {
      date: time.Date.from_day_number(first + at),
      recorded: if unknown[at] == 0 { recorded } else { none },
    }
  })
}

// A day has the same figures in any two windows, one of which may be the record's own extent.
pub proof fn no_window_changes_a_day(times: Timeline, one: Window, other: Window) {
  claim every day in times.days(one) {
    every same in times.days(other) {
      if day.date == same.date { day == same }
    }
  }
}
