// Gives each of a station's files to a period with one setup.
import ./bursts { Bursts }
import ./changes { Settled }
import ./drive { Recording }
import ./lines { Point, Range }
import ./losses
import ./samples { Samples }
import ./setups { Fit, Search }
import ./stretches { Stretch }

// Keeps the arithmetic within 128 bits. It's a gigabyte a second.
const max_bytes_per_ms = 1_000_000

// A file before one lost file is known by twice the usual spacing, give or take three errors: its
// own, and the usual spacing's twice. So a setup that has it end within that many of the next start
// explains the whole spacing, and would hide the loss.
const errors_in_a_loss = 3

// Files are numbered by their place in the station's series.
pub data Period {
  files: Range,
  sure: Range,               // a file outside this is at a change, and could belong to either side
  fitted: List<Point>,       // the files that ran until the next one started
  fit: Fit?,                 // none if the lengths don't establish a setup
  samples: Samples? = none,  // none if `fit` is
}

// Any setup that the period has rests on different recordings, which establish it.
pub spec fn Period.is_established(
  self,
  recordings: [Recording],
  tolerance: Int,
  search: Search,
) -> Bool {
  is_series_of(@fitted, recordings)
    and if @fit is some(fit) {
      fit.is_fit_of(@fitted, tolerance, search) and @samples is not none
    }
}

// Each recording is in just one period, and each change is as `are_neighbors` says.
pub spec fn is_history_of(history: [Period], recordings: [Recording]) -> Bool {
  history.size > 0
    and history[0].files.low == 0
    and history[history.size - 1].files.high == recordings.size - 1
    and (every period in history {
      period.files.low <= period.sure.low and period.sure.high <= period.files.high
    })
    and every at in 1..history.size { are_neighbors(history[at - 1], history[at], recordings) }
}

// Unless some time passes between the files that are certain, each of those fits its setup.
pub spec fn are_neighbors(earlier: Period, later: Period, recordings: [Recording]) -> Bool {
  0 <= earlier.sure.high <= earlier.files.high
    and earlier.files.high + 1 == later.files.low
    and later.files.low <= later.sure.low < recordings.size
    and if recordings[earlier.sure.high + 1].start == recordings[later.sure.low].start {
      may_have_written(earlier.fit, earlier.sure.high, recordings)
        and may_have_written(later.fit, later.sure.low, recordings)
    }
}

// The next file starts later than this one, and if there's a setup, this one runs until then.
pub spec fn may_have_written(fit: Fit?, file: Int, recordings: [Recording]) -> Bool {
  any point: Point {
    point.file == file
      and is_point_of(point, recordings)
      and if fit is some(known) { known.is_fitted_by(point) }
  }
}

// Both periods have a setup. A file that fits the old one ends at this time, and a file that fits
// the new one starts at it.
pub spec fn is_exact_change(
  time: Int,
  earlier: Period,
  later: Period,
  recordings: [Recording],
) -> Bool {
  earlier.fit is not none
    and later.fit is not none
    and may_have_written(earlier.fit, earlier.sure.high, recordings)
    and may_have_written(later.fit, later.sure.low, recordings)
    and recordings[earlier.sure.high + 1].start == time
    and recordings[later.sure.low].start == time
}

pub fn find(recordings: [Recording], tolerance: Int, search: Search) -> List<Period> {
  require not recordings.is_empty()
  proved require drive.is_in_order(recordings)
  claim is_history_of(result, recordings)
  claim every period in result { period.is_established(recordings, tolerance, search) }

  points = evidence(recordings, tolerance)
  periods = divide(recordings, points, tolerance, search)

  // A recorder whose digitizer has died writes bare headers, which would pass for a very low rate.
  var bare = Set<Int>()
  for at, period in periods {
    for neighbor in periods[max(at - 1, 0)..min(at + 2, periods.size)] {
      if period.is_bare_headers_of(neighbor) {
        bare.extend(period.fitted.map(point => point.bytes))
      }
    }
  }

  if bare.is_empty() { return periods }
  divide(recordings, points.filter(point => not bare.has(point.bytes)), tolerance, search)
}

// Each point is a different recording, with its true length and the true time to the next start.
pub spec fn is_series_of(points: [Point], recordings: [Recording]) -> Bool {
  lines.is_series(points) and every point in points { is_point_of(point, recordings) }
}

pub spec fn is_point_of(point: Point, recordings: [Recording]) -> Bool {
  0 <= point.file < recordings.size - 1
    and point.bytes == recordings[point.file].bytes
    and point.ms == recordings[point.file + 1].start - recordings[point.file].start
}

// Returns the files that can tell something about the rate.
fn evidence(recordings: [Recording], tolerance: Int) -> List<Point> {
  claim is_series_of(result, recordings)

  var points = List<Point>()
  for file in 0..recordings.size - 1 {
    (bytes, ms) = (recordings[file].bytes, recordings[file + 1].start - recordings[file].start)
    if ms >= tolerance and 0 < bytes and bytes / max_bytes_per_ms < ms {
      points.push(Point { file, bytes, ms })
    }
  }

  points
}

fn Period.is_bare_headers_of(self, other: Period) -> Bool {
  fit = other.fit else return false
  not @fitted.is_empty() and @fitted.all(point => fit.likeliest().headers.has(point.bytes))
}

// Why a file is no evidence of a setup.
type Reason =
  | before_a_loss
  | in_a_burst_of_the_old_setup
  | in_a_burst_of_the_new_setup  // only the setup after the burst explains it

// The files that still count as evidence, and those that were set aside, by their numbers.
data Sifted { kept: List<Point>, set_aside: Map<Int, Reason> = Map() }

fn divide(
  recordings: [Recording],
  points: [Point],
  tolerance: Int,
  search: Search,
) -> List<Period> {
  proved require drive.is_in_order(recordings), is_series_of(points, recordings)
  claim is_history_of(result, recordings)
  claim every period in result { period.is_established(recordings, tolerance, search) }

  var sifted = Sifted { kept: points }
  settled = sifted.settle_without_bursts(recordings, tolerance, search)
  if settled.is_empty() {
    all = all_files(recordings)
    return [Period { files: all, sure: all, fitted: [], fit: none }]
  }

  build_periods(recordings, settled, sifted, proof_only(tolerance), search)
}

fn all_files(recordings: [Recording]) -> Range { Range { low: 0, high: recordings.size - 1 } }

// The stretches rest on `points`, are in order, and go from the first recording to the last.
spec fn are_settled_from(
  settled: [Settled],
  points: [Point],
  recordings: [Recording],
  tolerance: Int,
  search: Search,
) -> Bool {
  is_series_of(points, recordings)
    and (every each in settled {
      changes.rests_on(each.fit, each.fitted, points, tolerance, search)
    })
    and changes.are_judged_in_order(settled, points)
    and (settled.is_empty()
      or (settled[0].own.low == 0 and settled[settled.size - 1].own.high == recordings.size - 1))
}

// Without a burst, its neighbors may be one setup, or other brief files may pass for another. So
// this starts again until none is left.
fn Sifted.settle_without_bursts(
  edit self,
  recordings: [Recording],
  tolerance: Int,
  search: Search,
) -> List<Settled> {
  proved require is_series_of(@kept, recordings)
  claim are_settled_from(result, @kept, recordings, tolerance, search)

  all = all_files(recordings)
  loop {
    invariant is_series_of(@kept, recordings)

    found = @divide_without_losses(tolerance, search.headers)
    settled = changes.settle(found, @kept, all, tolerance, search)
    Bursts { stopped, for_next } = bursts.find(found, settled, recordings[all.high].bytes, search)
    if stopped.is_empty() { return settled }
    @kept.retain(point => not stopped.has(point.file))
    for file in stopped {
      @set_aside[file] = if for_next.has(file) {
        :in_a_burst_of_the_new_setup
      } else {
        :in_a_burst_of_the_old_setup
      }
    }
  }
}

// Losses are looked for only as far as another setup, which may itself have been made by losses. So
// this starts again until it finds no more.
fn Sifted.divide_without_losses(edit self, tolerance: Int, headers: Range) -> List<Stretch> {
  proved require lines.is_series(@kept)
  claim lines.is_series(@kept) and lines.are_among(@kept, old @kept)
  claim stretches.are_parts_of(result, @kept)

  loop {
    found = stretches.divide(@kept, tolerance, headers)
    before_losses = losses.find(found, @kept, tolerance, headers)
    if before_losses.is_empty() { return found }
    @kept.retain(point => not before_losses.has(point.file))
    for file in before_losses { @set_aside[file] = :before_a_loss }
  }
}

// Makes a period of each stretch, and gives each file between two of them to one or the other.
fn build_periods(
  recordings: [Recording],
  take all_settled: List<Settled>,
  sifted: Sifted,
  tolerance: ProofOnly<Int>,
  search: Search,
) -> List<Period> {
  proved require drive.is_in_order(recordings), not all_settled.is_empty()
  proved require are_settled_from(all_settled, sifted.kept, recordings, tolerance, search)
  claim is_history_of(result, recordings)
  claim every period in result { period.is_established(recordings, tolerance, search) }

  spec turns = all_settled
  var periods = List<Period>()
  for done, settled in take all_settled {
    invariant periods.size == done

    // Each period keeps its stretch's setup, and only gains files at its ends.
    invariant every period in periods { period.is_established(recordings, tolerance, search) }
    invariant every at, period in periods {
      period.sure == turns[at].sure
        and identical(period.fit, turns[at].fit)
        and period.fitted == turns[at].fitted
        and period.files.low <= turns[at].own.low
        and turns[at].own.high <= period.files.high
    }

    invariant done == 0
      or (periods[0].files.low == 0 and periods[done - 1].files.high == turns[done - 1].own.high)
    invariant every at in 1..done { periods[at - 1].files.high + 1 == periods[at].files.low }

    Settled { own, sure, fitted, fit } = take settled
    var period = Period { files: own, sure, fitted, fit }
    period.samples = period.infer_samples(recordings, search)
    if not periods.is_empty() {
      edit earlier = periods[periods.size - 1]
      period.files.low = first_file_after_change(recordings, earlier, period, sifted.set_aside)
      earlier.files.high = period.files.low - 1
    }

    periods.push(period)
  }

  periods
}

fn Period.infer_samples(self, recordings: [Recording], search: Search) -> Samples? {
  claim (result is none) == (@fit is none)

  setup = (try @fit).likeliest()
  lengths = recordings[@sure.low..@sure.high + 1]
    .map(recording => recording.bytes)
    .filter(bytes => bytes > setup.line.header)
  anchors: List<Int> = if setup.headers.low == setup.headers.high {
    [setup.line.header]
  } else {
    lines.commonest(@fitted).first_items(3).map(point => point.bytes)
  }

  samples.infer(lengths, anchors, setup.rate, setup.line.header, search.sample_bytes)
}

// Returns the times between which the first file with the later period's setup started.
pub fn time_of_change(recordings: [Recording], earlier: Period, later: Period) -> Range {
  proved require drive.is_in_order(recordings), are_neighbors(earlier, later, recordings)
  claim result.low <= recordings[later.files.low].start <= result.high
  claim if result.low == result.high { is_exact_change(result.low, earlier, later, recordings) }

  var first = earlier.sure.high + 1, last = later.sure.low

  // If a side has no setup, nothing shows that the file next to the change is on that side.
  if recordings[first].start == recordings[last].start {
    if earlier.fit is none { first -= 1 }
    if later.fit is none { last += 1 }
  }

  Range { low: recordings[first].start, high: recordings[last].start }
}

// A recorder is usually stopped to change its setup, so a file between two periods is taken to be
// the old setup's last. But not if that makes it overrun or hides the files that were lost after
// it, and the new setup would shorten it. Nor if it's one of a burst that only the new setup
// explains.
fn first_file_after_change(
  recordings: [Recording],
  earlier: Period,
  later: Period,
  set_aside: Map<Int, Reason>,
) -> Int {
  claim result == later.files.low or earlier.files.high < result < later.files.low

  for file in earlier.files.high + 1..later.files.low {
    reason = set_aside.get(file)
    if reason == :in_a_burst_of_the_new_setup { return file }
    (some(old_fit), some(new_fit)) = (earlier.fit, later.fit) else continue
    bytes = recordings[file].bytes
    duration = old_fit.likeliest().line.duration(bytes)
    overrun = recordings[file].start + duration - recordings[file + 1].start
    hides_a_loss = reason == :before_a_loss and overrun > -errors_in_a_loss * old_fit.end_error_ms
    is_too_long = overrun >= old_fit.end_error_ms or hides_a_loss
    if is_too_long and new_fit.likeliest().line.duration(bytes) < duration { return file }
  }

  later.files.low
}
