// Decides whether the clock that names the files drifts from the one that takes the samples.
//
// `Drift.of` says so for one setup that the files come close to. `are_short_stops` and
// `outweighs_exact_line` say whether to believe it, when another setup fits files to the byte.
import ./exact { rate_scale }
import ./lines { Line, Pivot, Point, Range, min_files }

// How a setup has the names' clock behave.
pub type Timekeeping = no_drift | steady_drift | uneven_drift

const steps_of_uneven_drift = 10

// The two clocks, as some files show them. Each of the files ran until the next one started.
pub type Clocks {
  pub readonly pivot: Pivot,
  pub readonly noise: Int,  // how many milliseconds the errors in names may add to the pivot's time
  thirds: List<Pivot>,
  pub readonly tolerance: Int,
}
  claim 3 <= @pivot.files <= @pivot.ms and @tolerance > 0
  claim 0 <= @noise <= @tolerance * @pivot.files

pub fn Clocks.of(points: [Point], tolerance: Int) -> Clocks {
  require points.size >= 3, tolerance > 0
  claim result.tolerance == tolerance

  // In a run of files, the errors of all but the first and last names cancel out. The errors of
  // separate runs are independent, so they grow as the square root.
  runs = lines.run_lengths(points).size
  noise = min(tolerance * runs, (4 * runs * 10_000).isqrt() * tolerance / 100)
  size = points.size
  thirds = List.filled_by(3, at => Pivot.of(points[at * size / 3..(at + 1) * size / 3]))
  Clocks { pivot: Pivot.of(points), noise, thirds, tolerance }
}

// Returns the clocks of just the files of the usual length, if there are others and if their names
// take steps. One step may be just a stop.
pub fn Clocks.of_usual_files(points: [Point], usual_bytes: Int, tolerance: Int) -> Clocks? {
  usual = points.filter(point => point.bytes == usual_bytes)
  if not min_files <= usual.size < points.size { return none }
  if usual.size - lines.kinds(usual)[0].files > 1 { Clocks.of(usual, tolerance) } else { none }
}

// How many milliseconds the names' clock gained over the pivot's files.
fn gained(pivot: Pivot, rate: Int, header: Int) -> i128 {
  pivot.ms - Line { pivot, header }.payload() * rate_scale / rate
}

// In parts per billion. It's positive if the names' clock is the faster.
fn Clocks.drift(self, rate: Int, header: Int) -> Int {
  gain = gained(@pivot, rate, header)
  Int(gain * 1_000_000_000 / (@pivot.ms - gain))
}

// How far the errors in names may have moved `drift`.
fn Clocks.drift_error(self) -> Int { Int(i128(@noise) * 1_000_000_000 / @pivot.ms) }

// Whether the clocks part by more than the errors in names and a stray step or two explain.
// If the files last whole seconds, all the names in a run are rounded alike, so that many runs
// are no worse than one.
pub fn Clocks.has_drift(self, rate: Int, header: Int, in_whole_seconds: Bool = false) -> Bool {
  noise = if in_whole_seconds and @tolerance <= 1000 { @tolerance } else { @noise }
  gained(@pivot, rate, header).abs() >= noise + 2 * @tolerance
}

// Whether each third of the files gained its share of the total, give or take a quarter.
fn Clocks.is_steady(self, rate: Int, header: Int) -> Bool {
  total = gained(@pivot, rate, header)
  @thirds.all(third => {
    (gain, share) = (gained(third, rate, header), total * third.ms / @pivot.ms)
    gain.sign() == total.sign() and (gain - share).abs() <= @noise + share.abs() / 4
  })
}

// What the files show of the clocks under one setup.
pub type Drift {
  pub readonly ppb: Int,  // in parts per billion, or 0 if the files show none
  clocks: read Clocks,    // those that it was measured from
  rate: Int,
  header: Int,
}

// The files of the usual length have a say if all the files together show no drift. Under a wrong
// rate, one file of another length can be off by as much as those gain, which mustn't hide it.
pub fn Drift.of(
  all: Clocks,
  usual: Clocks?,
  rate: Int,
  header: Int,
  in_whole_seconds: Bool,
) -> Drift {
  if all.has_drift(rate, header, in_whole_seconds) {
    return Drift { ppb: all.drift(rate, header), clocks: all, rate, header }
  }

  if in_whole_seconds
      and usual is some(clocks)
      and clocks.has_drift(rate, header, in_whole_seconds) {
    return Drift { ppb: clocks.drift(rate, header), clocks, rate, header }
  }

  Drift { ppb: 0, clocks: all, rate, header }
}

// Covers the drift under any of these headers, whatever the errors in the names.
pub fn Drift.range(self, headers: Range) -> Range {
  measured = Range {
    low: @clocks.drift(@rate, headers.low) - @clocks.drift_error(),
    high: @clocks.drift(@rate, headers.high) + @clocks.drift_error(),
  }

  measured.joined(Range.only(@ppb))
}

pub fn Drift.timekeeping(self) -> Timekeeping {
  if @ppb == 0 { return :no_drift }
  if @clocks.is_steady(@rate, @header) { :steady_drift } else { :uneven_drift }
}

// Whether the names gain on an exact line in a way that their rounding can't explain. If no drift
// is allowed, that takes short stops, though another header may suit the files' average.
pub fn are_short_stops(clocks: Clocks, matches: [exact.Match], files: Int) -> Bool {
  best = matches.max_by(each => each.fitted) else return false
  (rate, header) = (best.rate, best.line.header)

  // A drift is measured against the time that the files hold, and a large header may leave none.
  if gained(clocks.pivot, rate, header) >= clocks.pivot.ms { return false }
  clocks.has_drift(rate, header)
    and clocks.drift(rate, header) > 0
    and (lines.is_nearly_all(best.fitted, files) or not clocks.is_steady(rate, header))
}

// Whether to believe a drift though nearly all files fit a line to the byte, as they still may
// under a slow one. `timekeeping_of` gives what the same search would find for other files.
pub fn outweighs_exact_line(
  found: Timekeeping,
  exact_line: Line,
  points: [Point],
  timekeeping_of: fn([Point]) -> Timekeeping?,
) -> Bool {
  is_shown = match found {
    :no_drift => false
    :steady_drift => true
    // A few short stops can pass for an uneven drift.
    :uneven_drift => count_steps(points, exact_line) >= steps_of_uneven_drift
  }

  if not is_shown { return false }

  // One file and the stop after it can fit another header, under which all the rest seem to drift.
  unbroken = without_odd_files(points) else return true
  timekeeping_of(unbroken) != :no_drift
}

// Counts the files that are off the line because their spacing is unusual.
fn count_steps(points: [Point], exact_line: Line) -> Int {
  usual = lines.commonest(points)[0]
  points.count(point => point.ms != usual.ms and not exact_line.fits(point, 0))
}

// If nearly all files are alike, but not all, returns as long a series of just such files. It's
// none too if their names take more than one step.
fn without_odd_files(points: [Point]) -> List<Point>? {
  lines.Kind { point: usual, files } = lines.kinds(points)[0]
  steps = points.count(point => point.bytes == usual.bytes) - files
  if files == points.size or steps > 1 or not lines.is_nearly_all(files, points.size) {
    return none
  }

  List.filled_by(points.size, file => Point { ..usual, file })
}
