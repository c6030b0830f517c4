// Works out which setups explain a stretch of files, and how long a file lasts under them.
import ./approximate { Trend }
import ./drift { Timekeeping }
import ./exact
import ./lines { Line, Point, Range, count_on_time, min_files }

// The setups that are considered.
pub data Search {
  headers: Range,
  max_drift_ppm: Int = 1000,
  sample_bytes: Int? = none,
  has_loose_names: Bool = false,  // they're said to be off by more than their rounding
}

pub data Setup {
  rate: Int,                      // in thousandths of a byte per second
  line: Line,                     // has the likeliest header
  headers: Range,                 // every header that fits with this rate
  fitted: Int,                    // the number of files that it fits
  drift: Int = 0,                 // in parts per billion, with the likeliest header
  drifts: Range = Range.only(0),  // with any of the headers
}

// Which setups were tried, and how a file had to fit one to be counted.
pub data Trial {
  rate_step: Int,
  headers: Range,
  max_miss_ms: Int?,  // none if it had to fit to the byte
}

pub data Fit {
  trial: Trial,
  setups: List<Setup>,  // the likeliest first
  unlisted_rates: Range? = none,  // these fit too, but are too many to list
  timekeeping: Timekeeping = :no_drift,  // under the likeliest setup
  extremes: List<Line>,  // between them, these give any file its shortest and longest duration
  end_error_ms: Int,  // a file that misses the next start by less may have run until it
  is_exact: Bool = false,  // nearly all files fit to the byte
  has_exact_names: Bool = false,  // if so, a mismatch of even one sample is real
} where not setups.is_empty()

// Rates are tried in whole bytes per second first, or whole samples if their size is given, and
// then with one more decimal each time. Like a rate, a step is in thousandths.
fn Search.rate_steps(self) -> [Int; 4] {
  unit = @sample_bytes else 1
  [1000 * unit, 100 * unit, 10 * unit, unit]
}

// A fit that the files only come close to.
data RoughFit {
  fit: Fit,
  has_round_duration: Bool,  // its likeliest setup has the files last a round number of seconds
}

// What's worked out about some files once, for the searches at every step.
type Candidates {
  points: [Point],
  tolerance: Int,
  search: Search,
  families: List<exact.Family>,
  rough_headers: Range,  // those that a rough fit may have
  trend: Trend?,
}
  claim exact.are_families_of(@families, @points, @search.headers) and @tolerance > 0
  claim @rough_headers == @search.headers or is_only_header(@rough_headers, @points)
  claim if @trend is some(trend) {
    trend.is_trend_of(@points, @rough_headers) and trend.clocks.tolerance == @tolerance
  }

// All that the report relies on: `points` establish the likeliest setup, and no tie is left out.
pub spec fn Fit.is_fit_of(self, points: [Point], tolerance: Int, search: Search) -> Bool {
  opaque

  @is_established_by(points, tolerance, search)
    and @tries_enough(points, tolerance, search)
    and match @trial.max_miss_ms {
      none => @has_every_exact_tie(points)
      some(max_miss_ms) => @has_every_close_tie(points, max_miss_ms, tolerance, search)
    }
}

// Three files fit the likeliest setup. They do so to the byte, or else to within a few errors in a
// name, at a rate that differs from the reported one only by drift and by such errors.
pub spec fn Fit.is_established_by(self, points: [Point], tolerance: Int, search: Search) -> Bool {
  Setup { rate, line, fitted, .. } = @setups[0]
  leeway = approximate.most_leeway(line.pivot, search.max_drift_ppm, tolerance)
  fitted >= 3
    and 0 < @end_error_ms <= 5 * tolerance
    and if @trial.max_miss_ms is none {
      exact.count_explained(points, rate, line.header) == fitted
        and count_on_time(points, line.pivot, line.header, 0) == fitted
    } else {
      count_on_time(points, line.pivot, line.header, @end_error_ms) >= 3
        and approximate.has_rate(line.pivot, rate, line.header, leeway)
    }
}

// Every whole rate is tried. So is every header, unless one line fits nearly all files to the byte.
pub spec fn Fit.tries_enough(self, points: [Point], tolerance: Int, search: Search) -> Bool {
  Trial { rate_step, headers, max_miss_ms } = @trial
  search.is_rate_step(rate_step)
    and (max_miss_ms else tolerance) >= tolerance - 1
    and (headers == search.headers or is_only_header(headers, points))
}

pub spec fn Search.is_rate_step(self, step: Int) -> Bool {
  any decimals in [1, 10, 100, 1000] { step * decimals == 1000 * (@sample_bytes else 1) }
}

pub spec fn is_only_header(headers: Range, points: [Point]) -> Bool {
  headers.low == headers.high and any pivot: lines.Pivot {
    points.size - count_on_time(points, pivot, headers.low, 0) <= max(points.size / 10, 2)
  }
}

// Any setup that fits as many files to the byte as the likeliest does is listed.
pub spec fn Fit.has_every_exact_tie(self, points: [Point]) -> Bool {
  every rate: Int {
    every header: Int {
      if rate > 0
          and @tries(rate, header)
          and exact.count_explained(points, rate, header) >= @setups[0].fitted {
        @lists(rate, header)
      }
    }
  }
}

// The same, where a header gives a line through the files' average, and a rate has to be within the
// allowed drift of that line's. The likeliest's own count is true of one of its headers.
pub spec fn Fit.has_every_close_tie(
  self,
  points: [Point],
  max_miss_ms: Int,
  tolerance: Int,
  search: Search,
) -> Bool {
  Setup { line, headers, fitted, .. } = @setups[0]
  leeway = approximate.least_leeway(line.pivot, search.max_drift_ppm, tolerance)
  (any header: Int {
    headers.has(header) and count_on_time(points, line.pivot, header, max_miss_ms) == fitted
  })
    and every rate: Int {
      every header: Int {
        if @tries(rate, header)
            and approximate.has_rate(line.pivot, rate, header, leeway)
            and count_on_time(points, line.pivot, header, max_miss_ms) >= fitted {
          @lists(rate, header) or (@unlisted_rates is some(rates) and rates.has(rate))
        }
      }
    }
}

pub spec fn Fit.tries(self, rate: Int, header: Int) -> Bool {
  @trial.rate_step > 0 and rate % @trial.rate_step == 0 and @trial.headers.has(header)
}

pub spec fn Fit.lists(self, rate: Int, header: Int) -> Bool {
  any setup in @setups { setup.rate == rate and setup.headers.has(header) }
}

// `points` are the files of a stretch that ran until the next one started.
pub fn fit(points: [Point], tolerance: Int, search: Search) -> Fit? {
  require tolerance > 0
  claim if result is some(found) { found.is_fit_of(points, tolerance, search) }

  // A finer step is tried only if nothing fits at a coarser one.
  (candidates, steps) = (Candidates.of(points, tolerance, search), search.rate_steps())
  for at, step in steps {
    if take candidates.choose(step, finer_steps: steps[at + 1..]) is some(found) { return found }
  }

  none
}

// Returns the first kind of fit that there is at this step, in order of preference.
fn Candidates.choose(self, step: Int, finer_steps: [Int]) -> Fit? {
  proved require @search.is_rate_step(step),
    every finer in finer_steps { @search.is_rate_step(finer) }
  claim if result is some(found) { found.is_fit_of(@points, @tolerance, @search) }

  matches = @exact_matches(step)
  var rough = @rough_fit(step, matches)

  if matches.first_where(each => lines.is_nearly_all(each.fitted, @points.size)) is some(rival) {
    // 1. A drift that shows even though nearly all files fit a setup to the byte.
    if rough.take() is some(drifting) and @outweighs(drifting, rival) { return drifting.fit }

    // 2. That setup.
    return @fit_to_the_byte(matches, step)
  }

  if rough.take() is some(close) {
    // 3. An exact rate with more decimals, in place of a drift that only makes up for them.
    if @finer_than(close, finer_steps) is some(finer) { return finer }

    // 4. A setup that fits once the names are taken as rounded, or the clock as drifting.
    return close.fit
  }

  // 5. A setup that over half of the files fit to the byte.
  @fit_to_the_byte(matches, step)
}

// Whether an allowed setup fits most of the files to the byte, and at least three. `fit` may give
// a rounder one that only comes close.
pub fn has_exact_fit(points: [Point], search: Search) -> Bool {
  families = exact.families(points, search.headers)
  headers: ProofOnly<Range> = proof_only(search.headers)
  search.rate_steps().any(step => not exact.matches(families, points, headers, step).is_empty())
}

fn Candidates.of(points: [Point], tolerance: Int, search: Search) -> Candidates {
  require tolerance > 0

  families = exact.families(points, search.headers)
  rough_headers = certain_header(families, points.size) else search.headers
  trend = Trend.of(points, tolerance, rough_headers)
  Candidates { points, tolerance, search, families, rough_headers, trend }
}

fn Candidates.exact_matches(self, step: Int) -> List<exact.Match> {
  exact.matches(@families, @points, proof_only(@search.headers), step)
}

fn Candidates.fit_to_the_byte(self, matches: [exact.Match], step: Int) -> Fit? {
  if matches.is_empty() { return none }
  trial = Trial { rate_step: step, headers: @search.headers, max_miss_ms: none }
  exact_fit(matches, @points, trial, @tolerance, @search)
}

// With no drift allowed, a rough fit mustn't hide the stops that the exact `matches` show.
fn Candidates.rough_fit(self, step: Int, matches: [exact.Match]) -> RoughFit? {
  trend = try @trend
  if @search.max_drift_ppm == 0 and drift.are_short_stops(trend.clocks, matches, @points.size) {
    return none
  }

  approximate_fit(trend, @points, step, @rough_headers, @search)
}

fn Candidates.outweighs(self, rough: RoughFit, rival: exact.Match) -> Bool {
  rough.has_round_duration
    and drift.outweighs_exact_line(rough.fit.timekeeping, rival.line, @points, others => {
      trend = try Trend.of(others, @tolerance, @rough_headers)
      step = rough.fit.trial.rate_step
      approximate_fit(trend, others, step, @rough_headers, @search)?.fit.timekeeping
    })
}

// A drift that leaves the files with no round duration may stand for a decimal that the rate lacks.
// Returns a fit at one of the steps that nearly all files fit to the byte, if it's the likelier.
fn Candidates.finer_than(self, rough: RoughFit, steps: [Int]) -> Fit? {
  if rough.has_round_duration or rough.fit.timekeeping == :no_drift { return none }
  for step in steps {
    finer = @fit_to_the_byte(@exact_matches(step), step) else continue
    if finer.is_exact and oddness(finer.likeliest()) < oddness(rough.fit.likeliest()) {
      return finer
    }
  }

  none
}

// If nearly all files fit just one header to the byte, there's no need to allow for others.
fn certain_header(families: [exact.Family], files: Int) -> Range? {
  first = (try families.first()).tally
  is_certain = first.headers.low == first.headers.high and lines.is_nearly_all(first.fitted, files)
  if is_certain and families.all(family => family.tally == first) { first.headers } else { none }
}

fn exact_fit(
  matches: [exact.Match],
  points: [Point],
  trial: Trial,
  tolerance: Int,
  search: Search,
) -> Fit {
  claim result.trial == trial and result.end_error_ms == tolerance
  claim every each in matches {
    result.lists(each.rate, each.line.header) and each.fitted <= result.setups[0].fitted
  }

  claim any each in matches {
    (each.rate, each.line, each.fitted)
      == (result.setups[0].rate, result.setups[0].line, result.setups[0].fitted)
  }

  var setups = matches.map(each => {
    Setup {
      rate: each.rate,
      line: each.line,
      headers: Range.only(each.line.header),
      fitted: each.fitted,
    }
  })

  setups.sort_by(setup => (-setup.fitted, oddness(setup)))
  is_exact = lines.is_nearly_all(setups[0].fitted, points.size)
  has_exact_names = is_exact and not search.has_loose_names
  Fit {
    trial,
    extremes: extremes(setups),
    setups,
    end_error_ms: tolerance,
    is_exact,
    has_exact_names,
  }
}

fn approximate_fit(
  trend: Trend,
  points: [Point],
  step: Int,
  headers: Range,
  search: Search,
) -> RoughFit? {
  proved require trend.is_trend_of(points, headers)
  claim if result?.fit is some(rough) {
    rough.trial == Trial { rate_step: step, headers, max_miss_ms: trend.max_miss_ms }
      and rough.is_established_by(points, trend.clocks.tolerance, search)
      and rough.has_every_close_tie(points, trend.max_miss_ms, trend.clocks.tolerance, search)
  }

  found = trend.matches(step, search.max_drift_ppm)
  var ranked = found.listed.map(each => (each.unit, with_drift(each, trend)))
  spec unsorted = ranked
  ranked.sort_by(((unit, setup)) => (-(unit else 0), oddness(setup)))
  end_error_ms = trend.max_miss_ms + 1 + trend.clocks.tolerance / 2  // The header is a guess too.

  // A setup that fits only two files may be listed as a near tie, but can't come first.
  first = try ranked.find_where(((_, setup)) => setup.fits_three_of(points, end_error_ms))
  ranked.insert(0, ranked.remove(first))
  prove is_permutation(ranked, unsorted)
  prove every at, each in found.listed {
    ranked.has(unsorted[at])
      and unsorted[at].1.rate == each.rate
      and unsorted[at].1.headers == each.headers
  }

  (unit, likeliest) = ranked[0]
  timekeeping =
    trend.drift_under(likeliest.rate, likeliest.line.header, unit is not none).timekeeping()

  setups = ranked.map(((_, setup)) => setup)
  prove every at, entry in ranked { setups[at] == entry.1 }
  prove every each in found.listed {
    any setup in setups { setup.rate == each.rate and setup.headers == each.headers }
  }

  prove any each in found.listed {
    (each.rate, each.line, each.headers, each.fitted)
      == (setups[0].rate, setups[0].line, setups[0].headers, setups[0].fitted)
  }

  rough = Fit {
    trial: Trial { rate_step: step, headers, max_miss_ms: trend.max_miss_ms },
    extremes: extremes(setups),
    setups,
    unlisted_rates: found.unlisted_rates,
    timekeeping,
    end_error_ms,
  }

  RoughFit { fit: rough, has_round_duration: unit is not none }
}

fn Setup.fits_three_of(self, points: [Point], max_miss_ms: Int) -> Bool {
  claim result
    == (@fitted >= 3 and count_on_time(points, @line.pivot, @line.header, max_miss_ms) >= 3)

  if @fitted < min_files { return false }
  var fitting = 0
  for point in points {
    if @line.fits(point, max_miss_ms) { fitting += 1 }
    if fitting == min_files { return true }
  }

  false
}

fn with_drift(found: approximate.Match, trend: Trend) -> Setup {
  claim result.rate == found.rate and result.line == found.line
  claim result.headers == found.headers and result.fitted == found.fitted

  approximate.Match { rate, line, headers, fitted, unit } = found
  shown = trend.drift_under(rate, line.header, in_whole_seconds: unit is not none)
  Setup { rate, line, headers, fitted, drift: shown.ppb, drifts: shown.range(headers) }
}

// Among lines through one pivot, a file's duration only rises or only falls with the header.
fn extremes(setups: [Setup]) -> List<Line> {
  var headers = Map<lines.Pivot, Range>()
  for setup in setups {
    edit known = headers.get_or_insert(setup.line.pivot, setup.headers)
    known = known.joined(setup.headers)
  }

  var ends = List<Line>()
  for pivot, range in headers {
    for header in [range.low, range.high] { ends.push(Line { pivot, header }) }
  }

  ends
}

// Orders setups that fit equally well, and never removes one. People choose round rates and small
// headers, and most clocks keep time. The weights are a matter of judgment.
fn oddness(setup: Setup) -> i128 {
  var digits = setup.rate
  while digits >= 10 and digits % 10 == 0 { digits /= 10 }
  i128(digits) * (setup.line.header + 64) * if setup.drift == 0 { 1 } else { 16 }
}

pub fn Fit.likeliest(self) -> Setup { @setups[0] }

// Whether the file runs until the next one starts, as nearly as the names can show.
pub fn Fit.fits(self, point: Point) -> Bool {
  claim result == @is_fitted_by(point)

  @likeliest().line.fits(point, @end_error_ms)
}

pub spec fn Fit.is_fitted_by(self, point: Point) -> Bool {
  lines.ends_on_time(point, @setups[0].line.pivot, @setups[0].line.header, @end_error_ms)
}

// Whether the likeliest setup leads another only because one file fits it to the byte.
pub fn Fit.rests_on_one_file(self) -> Bool {
  @is_exact and @setups[@setups.size - 1].fitted < @setups[0].fitted
}

// Whether a file of this length ran until a file that started `ms` after it.
pub fn Fit.runs_until(self, bytes: Int, ms: Int, sample_bytes: Int) -> Bool {
  line = @likeliest().line

  // Dividing this by the line's payload gives milliseconds, and by its time gives bytes.
  mismatch = (ms * line.payload() - (bytes - line.header) * line.pivot.ms).abs()
  bytes > line.header
    and mismatch < @end_error_ms * line.payload()
    and (not @has_exact_names or mismatch < sample_bytes * line.pivot.ms)
}
