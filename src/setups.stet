// Works out which setups explain a stretch of files, and how long a file lasts under them.
import ./approximate { Trend }
import ./drift { Timekeeping }
import ./exact
import ./lines { Line, Point, Range, count_on_time, min_files }

// The setups that are considered.
pub data Search {
  headers: Range,
  max_drift_ppm: Int = 1000,
  sample_bytes: Int? = none,
  has_loose_names: Bool = false,  // they're said to be off by more than their rounding
}

pub data Setup {
  rate: Int,                      // in thousandths of a byte per second
  line: Line,                     // has the likeliest header
  headers: Range,                 // every header that fits with this rate
  fitted: Int,                    // the number of files that it fits
  drift: Int = 0,                 // in parts per billion, with the likeliest header
  drifts: Range = Range.only(0),  // with any of the headers
}

// Which setups were tried, and how a file had to fit one to be counted.
pub data Trial {
  rate_step: Int,
  headers: Range,
  max_miss_ms: Int?,  // none if it had to fit to the byte
}

pub data Fit {
  trial: Trial,
  setups: List<Setup>,  // the likeliest first
  unlisted_rates: Range? = none,  // these fit too, but are too many to list
  timekeeping: Timekeeping = :no_drift,  // under the likeliest setup
  extremes: List<Line>,  // between them, these give any file its shortest and longest duration
  end_error_ms: Int,  // a file that misses the next start by less may have run until it
  is_exact: Bool = false,  // nearly all files fit to the byte
  has_exact_names: Bool = false,  // if so, a mismatch of even one sample is real
} where not setups.is_empty()

// Rates are tried in whole bytes per second first, or whole samples if their size is given. More
// decimals are tried only if none fits, or in place of a drift.
const rate_steps = [1000, 100, 10, 1]

// All that the report relies on: `points` establish the likeliest setup, and no tie is left out.
pub spec fn Fit.is_fit_of(self, points: [Point], tolerance: Int, search: Search) -> Bool {
  opaque

  @is_established_by(points, tolerance, search)
    and @tries_enough(points, tolerance, search)
    and match @trial.max_miss_ms {
      none => @has_every_exact_tie(points)
      some(max_miss_ms) => @has_every_close_tie(points, max_miss_ms, tolerance, search)
    }
}

// Three files fit the likeliest setup. They do so to the byte, or else to within a few errors in a
// name, at a rate that differs from the reported one only by drift and by such errors.
pub spec fn Fit.is_established_by(self, points: [Point], tolerance: Int, search: Search) -> Bool {
  Setup { rate, line, fitted, .. } = @setups[0]
  leeway = approximate.most_leeway(line.pivot, search.max_drift_ppm, tolerance)
  fitted >= 3
    and 0 < @end_error_ms <= 5 * tolerance
    and if @trial.max_miss_ms is none {
      exact.count_explained(points, rate, line.header) == fitted
        and count_on_time(points, line.pivot, line.header, 0) == fitted
    } else {
      count_on_time(points, line.pivot, line.header, @end_error_ms) >= 3
        and approximate.has_rate(line.pivot, rate, line.header, leeway)
    }
}

// Every whole rate is tried. So is every header, unless one line fits nearly all files to the byte.
pub spec fn Fit.tries_enough(self, points: [Point], tolerance: Int, search: Search) -> Bool {
  Trial { rate_step, headers, max_miss_ms } = @trial
  (any decimals in [1, 10, 100, 1000] {
    rate_step * decimals == 1000 * (search.sample_bytes else 1)
  })
    and (max_miss_ms else tolerance) >= tolerance - 1
    and (headers == search.headers or is_only_header(headers, points))
}

pub spec fn is_only_header(headers: Range, points: [Point]) -> Bool {
  headers.low == headers.high and any pivot: lines.Pivot {
    points.size - count_on_time(points, pivot, headers.low, 0) <= max(points.size / 10, 2)
  }
}

// Any setup that fits as many files to the byte as the likeliest does is listed.
pub spec fn Fit.has_every_exact_tie(self, points: [Point]) -> Bool {
  every rate: Int {
    every header: Int {
      if rate > 0
          and @tries(rate, header)
          and exact.count_explained(points, rate, header) >= @setups[0].fitted {
        @lists(rate, header)
      }
    }
  }
}

// The same, where a header gives a line through the files' average, and a rate has to be within the
// allowed drift of that line's. The likeliest's own count is true of one of its headers.
pub spec fn Fit.has_every_close_tie(
  self,
  points: [Point],
  max_miss_ms: Int,
  tolerance: Int,
  search: Search,
) -> Bool {
  Setup { line, headers, fitted, .. } = @setups[0]
  leeway = approximate.least_leeway(line.pivot, search.max_drift_ppm, tolerance)
  (any header: Int {
    headers.has(header) and count_on_time(points, line.pivot, header, max_miss_ms) == fitted
  })
    and every rate: Int {
      every header: Int {
        if @tries(rate, header)
            and approximate.has_rate(line.pivot, rate, header, leeway)
            and count_on_time(points, line.pivot, header, max_miss_ms) >= fitted {
          @lists(rate, header) or (@unlisted_rates is some(rates) and rates.has(rate))
        }
      }
    }
}

pub spec fn Fit.tries(self, rate: Int, header: Int) -> Bool {
  @trial.rate_step > 0 and rate % @trial.rate_step == 0 and @trial.headers.has(header)
}

pub spec fn Fit.lists(self, rate: Int, header: Int) -> Bool {
  any setup in @setups { setup.rate == rate and setup.headers.has(header) }
}

// `points` are the files of a stretch that ran until the next one started.
pub fn fit(points: [Point], tolerance: Int, search: Search) -> Fit? {
  require tolerance > 0
  claim if result is some(found) { found.is_fit_of(points, tolerance, search) }

  families = exact.families(points, search.headers)
  headers = certain_header(families, points.size) else search.headers
  prove headers == search.headers or is_only_header(headers, points)
  trend = Trend.of(points, tolerance, headers)
  var drifting: Fit? = none
  for thousandths in rate_steps {
    invariant if drifting is some(coarse) { coarse.is_fit_of(points, tolerance, search) }

    step = thousandths * (search.sample_bytes else 1)
    matches = exact.matches(families, points, proof_only(search.headers), step)
    if drifting is none
        and trend is some(known)
        and not (search.max_drift_ppm == 0
          and drift.are_short_stops(known.clocks, matches, points.size))
        and approximate_fit(known, points, step, headers, search) is some((rough, is_round)) {
      if matches.first_where(each => lines.is_nearly_all(each.fitted, points.size)) is some(rival) {
        if is_round
            and drift.outweighs_exact_line(rough.timekeeping, rival.line, points, others => {
              other_trend = try Trend.of(others, tolerance, headers)
              (try approximate_fit(other_trend, others, step, headers, search)).0.timekeeping
            }) {
          return rough
        }
      } else if is_round or rough.timekeeping == :no_drift {
        return rough
      } else {
        // The drift may only be making up for a decimal that the rate lacks.
        drifting = rough
        continue
      }
    }

    if matches.is_empty() { continue }
    trial = Trial { rate_step: step, headers: search.headers, max_miss_ms: none }
    found = exact_fit(matches, points, trial, tolerance, search)
    coarse = drifting else return found
    if found.is_exact and oddness(found.likeliest()) < oddness(coarse.likeliest()) { return found }
  }

  drifting
}

// Whether an allowed setup fits most of the files to the byte, and at least three. `fit` may give
// a rounder one that only comes close.
pub fn has_exact_fit(points: [Point], search: Search) -> Bool {
  families = exact.families(points, search.headers)
  for thousandths in rate_steps {
    step = thousandths * (search.sample_bytes else 1)
    matches = exact.matches(families, points, proof_only(search.headers), step)
    if not matches.is_empty() { return true }
  }

  false
}

// If nearly all files fit just one header to the byte, there's no need to allow for others.
fn certain_header(families: [exact.Family], files: Int) -> Range? {
  first = (try families.first()).tally
  is_certain = first.headers.low == first.headers.high and lines.is_nearly_all(first.fitted, files)
  if is_certain and families.all(family => family.tally == first) { first.headers } else { none }
}

fn exact_fit(
  matches: [exact.Match],
  points: [Point],
  trial: Trial,
  tolerance: Int,
  search: Search,
) -> Fit {
  claim result.trial == trial and result.end_error_ms == tolerance
  claim every each in matches {
    result.lists(each.rate, each.line.header) and each.fitted <= result.setups[0].fitted
  }

  claim any each in matches {
    (each.rate, each.line, each.fitted)
      == (result.setups[0].rate, result.setups[0].line, result.setups[0].fitted)
  }

  var setups = matches.map(each => {
    Setup {
      rate: each.rate,
      line: each.line,
      headers: Range.only(each.line.header),
      fitted: each.fitted,
    }
  })

  setups.sort_by(setup => (-setup.fitted, oddness(setup)))
  is_exact = lines.is_nearly_all(setups[0].fitted, points.size)
  has_exact_names = is_exact and not search.has_loose_names
  Fit {
    trial,
    extremes: extremes(setups),
    setups,
    end_error_ms: tolerance,
    is_exact,
    has_exact_names,
  }
}

// Also returns whether the likeliest setup's files last a round number of seconds.
fn approximate_fit(
  trend: Trend,
  points: [Point],
  step: Int,
  headers: Range,
  search: Search,
) -> (Fit, Bool)? {
  proved require trend.is_trend_of(points, headers)
  claim if result is some((rough, _)) {
    rough.trial == Trial { rate_step: step, headers, max_miss_ms: trend.max_miss_ms }
      and rough.is_established_by(points, trend.clocks.tolerance, search)
      and rough.has_every_close_tie(points, trend.max_miss_ms, trend.clocks.tolerance, search)
  }

  found = trend.matches(step, search.max_drift_ppm)
  var ranked = found.listed.map(each => (each.unit, with_drift(each, trend)))
  spec unsorted = ranked
  ranked.sort_by(((unit, setup)) => (-(unit else 0), oddness(setup)))
  end_error_ms = trend.max_miss_ms + 1 + trend.clocks.tolerance / 2  // The header is a guess too.

  // A setup that fits only two files may be listed as a near tie, but can't come first.
  first = try ranked.find_where(((_, setup)) => setup.fits_three_of(points, end_error_ms))
  ranked.insert(0, ranked.remove(first))
  prove is_permutation(ranked, unsorted)
  prove every at, each in found.listed {
    ranked.has(unsorted[at])
      and unsorted[at].1.rate == each.rate
      and unsorted[at].1.headers == each.headers
  }

  (unit, likeliest) = ranked[0]
  timekeeping =
    trend.drift_under(likeliest.rate, likeliest.line.header, unit is not none).timekeeping()

  setups = ranked.map(((_, setup)) => setup)
  prove every at, entry in ranked { setups[at] == entry.1 }
  prove every each in found.listed {
    any setup in setups { setup.rate == each.rate and setup.headers == each.headers }
  }

  prove any each in found.listed {
    (each.rate, each.line, each.headers, each.fitted)
      == (setups[0].rate, setups[0].line, setups[0].headers, setups[0].fitted)
  }

  rough = Fit {
    trial: Trial { rate_step: step, headers, max_miss_ms: trend.max_miss_ms },
    extremes: extremes(setups),
    setups,
    unlisted_rates: found.unlisted_rates,
    timekeeping,
    end_error_ms,
  }

  (rough, unit is not none)
}

fn Setup.fits_three_of(self, points: [Point], max_miss_ms: Int) -> Bool {
  claim result
    == (@fitted >= 3 and count_on_time(points, @line.pivot, @line.header, max_miss_ms) >= 3)

  if @fitted < min_files { return false }
  var fitting = 0
  for point in points {
    if @line.fits(point, max_miss_ms) { fitting += 1 }
    if fitting == min_files { return true }
  }

  false
}

fn with_drift(found: approximate.Match, trend: Trend) -> Setup {
  claim result.rate == found.rate and result.line == found.line
  claim result.headers == found.headers and result.fitted == found.fitted

  approximate.Match { rate, line, headers, fitted, unit } = found
  shown = trend.drift_under(rate, line.header, in_whole_seconds: unit is not none)
  Setup { rate, line, headers, fitted, drift: shown.ppb, drifts: shown.range(headers) }
}

// Among lines through one pivot, a file's duration only rises or only falls with the header.
fn extremes(setups: [Setup]) -> List<Line> {
  var headers = Map<lines.Pivot, Range>()
  for setup in setups {
    edit known = headers.get_or_insert(setup.line.pivot, setup.headers)
    known = known.joined(setup.headers)
  }

  var ends = List<Line>()
  for pivot, range in headers {
    for header in [range.low, range.high] { ends.push(Line { pivot, header }) }
  }

  ends
}

// Orders setups that fit equally well, and never removes one. People choose round rates and small
// headers, and most clocks keep time. The weights are a matter of judgment.
fn oddness(setup: Setup) -> i128 {
  var digits = setup.rate
  while digits >= 10 and digits % 10 == 0 { digits /= 10 }
  i128(digits) * (setup.line.header + 64) * if setup.drift == 0 { 1 } else { 16 }
}

pub fn Fit.likeliest(self) -> Setup { @setups[0] }

// Whether the file runs until the next one starts, as nearly as the names can show.
pub fn Fit.fits(self, point: Point) -> Bool {
  claim result == @is_fitted_by(point)

  @likeliest().line.fits(point, @end_error_ms)
}

pub spec fn Fit.is_fitted_by(self, point: Point) -> Bool {
  lines.ends_on_time(point, @setups[0].line.pivot, @setups[0].line.header, @end_error_ms)
}

// Whether the likeliest setup leads another only because one file fits it to the byte.
pub fn Fit.rests_on_one_file(self) -> Bool {
  @is_exact and @setups[@setups.size - 1].fitted < @setups[0].fitted
}

// Whether a file of this length ran until a file that started `ms` after it.
pub fn Fit.runs_until(self, bytes: Int, ms: Int, sample_bytes: Int) -> Bool {
  line = @likeliest().line

  // Dividing this by the line's payload gives milliseconds, and by its time gives bytes.
  mismatch = (ms * line.payload() - (bytes - line.header) * line.pivot.ms).abs()
  bytes > line.header
    and mismatch < @end_error_ms * line.payload()
    and (not @has_exact_names or mismatch < sample_bytes * line.pivot.ms)
}
