// Works out which setups explain a stretch of files, and how long a file lasts under them.
import ./approximate { Trend }
import ./exact
import ./lines { Line, Point, Range }
import ./stretches { min_files }

// The setups that are considered.
pub data Search { headers: Range, max_drift_ppm: Int = 1000, sample_bytes: Int? = none }

pub data Setup {
  rate: Int,                      // in thousandths of a byte per second
  line: Line,                     // has the likeliest header
  headers: Range,                 // every header that fits with this rate
  fitted: Int,                    // the number of files that it fits
  drift: Int = 0,                 // in parts per billion, with the likeliest header
  drifts: Range = Range.only(0),  // with any of the headers
}

// How the likeliest setup has the names' clock behave.
pub type Timekeeping = no_drift | steady_drift | uneven_drift

pub data Fit {
  setups: List<Setup>,            // the likeliest first
  unlisted_rates: Range? = none,  // these fit too, but are too many to list
  timekeeping: Timekeeping = :no_drift,
  extremes: List<Line>,  // between them, these give any file its shortest and longest duration
  tolerance: Int,  // a mismatch of fewer milliseconds than this may be an error in the names
  has_exact_names: Bool = false,  // if so, a mismatch of even one sample is real
} where not setups.is_empty()

// Rates are tried in whole bytes per second first, or whole samples if their size is given. More
// decimals are tried only if none fits.
const rate_steps = [1000, 100, 10, 1]

// `points` are the files of a stretch that ran until the next one started.
pub fn fit(points: [Point], tolerance: Int, search: Search) -> Fit? {
  families = exact.families(points, search.headers)
  trend = Trend.of(points, tolerance, certain_header(families, points.size) else search.headers)
  for thousandths in rate_steps {
    step = thousandths * (search.sample_bytes else 1)
    matches = exact.matches(families, points, proof_only(search.headers), step)
    if trend is some(known)
        and approximate_fit(known, points, step, search) is some((rough, is_round)) {
      // Under a slowly drifting clock, nearly all intervals can still be alike.
      is_exact = matches.any(each => lines.is_nearly_all(each.fitted, points.size))
      if not is_exact or (is_round and rough.timekeeping == :steady_drift) { return rough }
    }

    if not matches.is_empty() { return exact_fit(matches, points.size, tolerance) }
  }

  none
}

// If nearly all files fit just one header to the byte, there's no need to allow for others.
fn certain_header(families: [exact.Family], files: Int) -> Range? {
  first = (try families.first()).tally
  is_certain = first.headers.low == first.headers.high and lines.is_nearly_all(first.fitted, files)
  if is_certain and families.all(family => family.tally == first) { first.headers } else { none }
}

fn exact_fit(matches: [exact.Match], files: Int, tolerance: Int) -> Fit {
  var setups = matches.map(each => {
    Setup {
      rate: each.rate,
      line: each.line,
      headers: Range.only(each.line.header),
      fitted: each.fitted,
    }
  })

  setups.sort_by(setup => (-setup.fitted, oddness(setup)))
  has_exact_names = lines.is_nearly_all(setups[0].fitted, files)
  Fit { extremes: extremes(setups), setups, tolerance, has_exact_names }
}

// Also returns whether the likeliest setup's files last a round number of seconds.
fn approximate_fit(trend: Trend, points: [Point], step: Int, search: Search) -> (Fit, Bool)? {
  found = trend.matches(step, search.max_drift_ppm)
  var ranked = found.listed.map(each => (each.unit, with_drift(each, trend)))
  ranked.sort_by(((unit, setup)) => (-(unit else 0), oddness(setup)))
  tolerance = trend.slack + 1 + trend.clocks.tolerance / 2  // The header is a guess too.

  // A setup that fits only two files may be listed as a near tie, but can't come first.
  first = try ranked.find_where(((_, setup)) => setup.is_established_by(points, tolerance))
  ranked.insert(0, ranked.remove(first))
  (unit, likeliest) = ranked[0]
  timekeeping: Timekeeping = if likeliest.drift == 0 {
    :no_drift
  } else if trend.clocks.is_steady(likeliest.rate, likeliest.line.header) {
    :steady_drift
  } else {
    :uneven_drift
  }

  setups = ranked.map(((_, setup)) => setup)
  rough = Fit {
    extremes: extremes(setups),
    setups,
    unlisted_rates: found.unlisted_rates,
    timekeeping,
    tolerance,
  }

  (rough, unit is not none)
}

fn Setup.is_established_by(self, points: [Point], tolerance: Int) -> Bool {
  if @fitted < min_files { return false }
  var fitting = 0
  for point in points {
    if @line.fits(point, tolerance) { fitting += 1 }
    if fitting == min_files { return true }
  }

  false
}

fn with_drift(found: approximate.Match, trend: Trend) -> Setup {
  approximate.Match { rate, line, headers, fitted, unit } = found
  clocks = trend.clocks
  has_drift = clocks.has_drift(rate, line.header, in_whole_seconds: unit is not none)
  drift = if has_drift { clocks.drift(rate, line.header) } else { 0 }
  drifts = Range {
    low: clocks.drift(rate, headers.low) - clocks.drift_error(),
    high: clocks.drift(rate, headers.high) + clocks.drift_error(),
  }

  Setup { rate, line, headers, fitted, drift, drifts: drifts.joined(Range.only(drift)) }
}

// Among lines through one pivot, a file's duration only rises or only falls with the header.
fn extremes(setups: [Setup]) -> List<Line> {
  var headers = Map<lines.Pivot, Range>()
  for setup in setups {
    edit known = headers.get_or_insert(setup.line.pivot, setup.headers)
    known = known.joined(setup.headers)
  }

  var ends = List<Line>()
  for pivot, range in headers {
    for header in [range.low, range.high] { ends.push(Line { pivot, header }) }
  }

  ends
}

// Orders setups that fit equally well, and never removes one. People choose round rates and small
// headers, and most clocks keep time. The weights are a matter of judgment.
fn oddness(setup: Setup) -> i128 {
  var digits = setup.rate
  while digits >= 10 and digits % 10 == 0 { digits /= 10 }
  i128(digits) * (setup.line.header + 64) * if setup.drift == 0 { 1 } else { 16 }
}

pub fn Fit.likeliest(self) -> Setup { @setups[0] }

// Whether the likeliest setup leads another only because one file fits it to the byte.
pub fn Fit.rests_on_one_file(self) -> Bool {
  @has_exact_names and @setups[@setups.size - 1].fitted < @setups[0].fitted
}

// Whether a file of this length ran until a file that started `ms` after it.
pub fn Fit.runs_until(self, bytes: Int, ms: Int, sample_bytes: Int) -> Bool {
  line = @likeliest().line

  // Dividing this by the line's payload gives milliseconds, and by its time gives bytes.
  mismatch = (ms * line.payload() - (bytes - line.header) * line.pivot.ms).abs()
  bytes > line.header
    and mismatch < @tolerance * line.payload()
    and (not @has_exact_names or mismatch < sample_bytes * line.pivot.ms)
}
