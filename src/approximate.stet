// Finds the setups that fit a stretch once rounded names and a drifting clock are allowed for.
//
// The files' average length and interval are known closely, so every line that's considered goes
// through them. A header picks one such line, and a nominal rate then gives the drift.
part proofs/approximate

import ./drift { Clocks, Drift }
import ./exact { rate_scale }
import ./lines { Line, Pivot, Point, Range, Tally, count_on_time, min_files }

// At very high rates, a small drift spans millions of them. Only the roundest are then listed.
const max_rates_listed = 2000

// A recorder that counts samples cuts its files at a round number of seconds.
const round_seconds = [3600, 60, 1]

// Most files' lengths differ from `bytes` by a multiple of `spacing`, which is 0 if they're equal.
data Grid { bytes: Int, spacing: Int }

pub type Trend {
  pub readonly clocks: Clocks,
  usual_clocks: Clocks?,          // the same for just the files of the usual length
  pub readonly max_miss_ms: Int,  // how far a file may miss a line, and be in a tally
  tallies: List<Tally>,
  headers: Range,  // those that fit the most files, or one fewer
  grid: Grid,
}
  claim @clocks.tolerance - 1 <= @max_miss_ms and 3 * (@max_miss_ms + 1) <= 13 * @clocks.tolerance
  claim every tally in @tallies {
    @headers.low <= tally.headers.low and tally.headers.high <= @headers.high
  }

// Its tallies are true, and have every allowed header that fits as many files as one of them.
pub spec fn Trend.is_trend_of(self, points: [Point], allowed: Range) -> Bool {
  (every tally in @tallies {
    tally.fitted > 0 and lines.is_true_tally(tally, points, @clocks.pivot, @max_miss_ms)
  })
    and every header: Int {
      files = count_on_time(points, @clocks.pivot, header, @max_miss_ms)
      if allowed.has(header) and any tally in @tallies { tally.fitted <= files } {
        @has_header(header)
      }
    }
}

spec fn Trend.has_header(self, header: Int) -> Bool {
  any tally in @tallies { tally.headers.has(header) }
}

// With this setup, the pivot's files hold as much time as their names give, within `leeway` ms.
pub spec fn has_rate(pivot: Pivot, rate: Int, header: Int, leeway: Int) -> Bool {
  held = (pivot.bytes - header * pivot.files) * rate_scale
  rate > 0 and rate * (pivot.ms - leeway) <= held <= rate * (pivot.ms + leeway)
}

// What a drift can explain, along with one error in a name. No clock is off by a quarter.
pub spec fn least_leeway(pivot: Pivot, max_drift_ppm: Int, tolerance: Int) -> Int {
  min(pivot.ms * max_drift_ppm / 1_000_000 + tolerance, pivot.ms / 4)
}

// What a drift can explain, if both names of every file are off too.
pub spec fn most_leeway(pivot: Pivot, max_drift_ppm: Int, tolerance: Int) -> Int {
  pivot.ms * max_drift_ppm / 1_000_000 + 2 * tolerance * pivot.files
}

pub data Match {
  rate: Int,
  line: Line,  // has the likeliest header
  headers: Range,
  fitted: Int,
  unit: Int?,  // a round number of seconds, if that header has the files hold a multiple of one
}

pub data Matches { listed: List<Match>, unlisted_rates: Range? }

pub fn Trend.of(points: [Point], tolerance: Int, allowed: Range) -> Trend? {
  claim if result is some(trend) {
    trend.is_trend_of(points, allowed) and trend.clocks.tolerance == tolerance
  }

  // A file that is on none of the coarse grids may have lost a moment, which would pass for drift.
  // A grid that's finer than half a second only shows the size of a sample.
  grids = common_grids(points)
  totals = lines.Pivot.of(points)
  coarse = grids.filter(each => not 0 < each.spacing < totals.bytes * 500 / totals.ms)
  regular = points.filter(point => coarse.is_empty() or coarse.any(each => each.has(point.bytes)))
  grid = grids.max_by(each => (each.spacing == 0, each.spacing)) else Grid { bytes: 0, spacing: 1 }
  rough = try trend_through(regular, points, grid, tolerance, allowed)

  // The stretch was found with twice the margin, so it may include some very short gaps.
  best = rough.tallies.max_by(tally => tally.fitted) else panic("a trend has a tally")
  line = Line { pivot: rough.clocks.pivot, header: best.headers.middle() }
  close = regular.filter(point => line.fits(point, rough.max_miss_ms))
  trend_through(close, points, grid, tolerance, allowed) else rough
}

fn trend_through(
  regular: [Point],
  all: [Point],
  grid: Grid,
  tolerance: Int,
  allowed: Range,
) -> Trend? {
  claim if result is some(trend) {
    trend.is_trend_of(all, allowed) and trend.clocks.tolerance == tolerance
  }

  if regular.size < min_files { return none }
  clocks = Clocks.of(regular, tolerance)

  // The pivot's own error counts double for a file of twice the average length.
  max_miss_ms = tolerance - 1 + 2 * pivot_error(clocks) / regular.size
  tallies = clocks.pivot.tally(all, max_miss_ms, allowed)
  most = try tallies.map(tally => tally.fitted).max()
  good = tallies.filter(tally => tally.fitted >= most - 1)
  headers = good[0].headers.joined(good[good.size - 1].headers)
  if most < min_files { return none }
  usual_clocks = if grid.spacing == 0 {
    Clocks.of_usual_files(regular, grid.bytes, tolerance)
  } else {
    none
  }

  Trend { clocks, usual_clocks, max_miss_ms, tallies: good, headers, grid }
}

pub fn Trend.drift_under(self, rate: Int, header: Int, in_whole_seconds: Bool) -> Drift {
  Drift.of(@clocks, @usual_clocks, rate, header, in_whole_seconds)
}

// Besides the rounding of names, one of the files may be a moment short.
fn pivot_error(clocks: Clocks) -> Int { clocks.noise + 2 * clocks.tolerance }

fn Grid.has(self, bytes: Int) -> Bool {
  if @spacing == 0 { bytes == @bytes } else { (bytes - @bytes) % @spacing == 0 }
}

// Returns the grids that a few files suggest, and two thirds are on.
fn common_grids(points: [Point]) -> List<Grid> {
  var grids = List<Grid>()
  for at in 0..lines.pivots_tried {
    few = points[at * (points.size - min_files) / (lines.pivots_tried - 1)..].first_items(4)
    var grid = Grid { bytes: few[0].bytes, spacing: 0 }
    for point in few { grid.spacing = grid.spacing.gcd(point.bytes - grid.bytes) }
    members = points.count(point => grid.has(point.bytes))
    if members >= min_files and members * 3 >= points.size * 2 { grids.push(grid) }
  }

  grids
}

// Returns the setups whose rates are multiples of `step`, and that need no more drift than allowed.
pub fn Trend.matches(self, step: Int, max_drift_ppm: Int) -> Matches {
  require step > 0, max_drift_ppm >= 0
  claim every each in result.listed {
    @is_true_match(each)
      and has_rate(
        @clocks.pivot,
        each.rate,
        each.line.header,
        most_leeway(@clocks.pivot, max_drift_ppm, @clocks.tolerance),
      )
  }

  // No setup is left out, though it may be given only as part of a range of rates.
  claim every rate: Int {
    every header: Int {
      if rate % step == 0
          and @has_header(header)
          and has_rate(
            @clocks.pivot,
            rate,
            header,
            least_leeway(@clocks.pivot, max_drift_ppm, @clocks.tolerance),
          ) {
        (result.unlisted_rates is some(rates) and rates.has(rate))
          or any each in result.listed { each.rate == rate and each.headers.has(header) }
      }
    }
  }

  pivot = @clocks.pivot
  leeway = min(pivot.ms * max_drift_ppm / 1_000_000 + pivot_error(@clocks), pivot.ms / 2)
  (least_ms, most_ms) = (pivot.ms - leeway, pivot.ms + leeway)
  slowest = Int(Line { pivot, header: @headers.high }.payload() * rate_scale / most_ms) + 1
  fastest = Int(Line { pivot, header: @headers.low }.payload() * rate_scale / least_ms)

  prove least_leeway(pivot, max_drift_ppm, @clocks.tolerance)
    < leeway
    <= most_leeway(pivot, max_drift_ppm, @clocks.tolerance)
  spec wanted = least_leeway(pivot, max_drift_ppm, @clocks.tolerance)
  prove every rate: Int {
    every header: Int {
      if @has_header(header) and has_rate(pivot, rate, header, wanted) {
        slowest <= rate <= fastest and has_rate(pivot, rate, header, leeway)
      }
    }
  } by {
    rate_is_between(pivot, rate, header, @headers, wanted, leeway)
  }

  var stride = step
  while (fastest - slowest) / stride > max_rates_listed { stride *= 10 }
  var listed = List<Match>()
  for strides in slowest.ceil_div(stride)..fastest.floor_div(stride) + 1 {
    invariant every each in listed {
      @is_true_match(each) and has_rate(pivot, each.rate, each.line.header, leeway)
    }

    invariant every done: Int {
      every header: Int {
        if slowest.ceil_div(stride) <= done < strides
            and @has_header(header)
            and has_rate(pivot, done * stride, header, leeway) {
          any each in listed { each.rate == done * stride and each.headers.has(header) }
        }
      }
    }

    rate = strides * stride
    headers = @headers_at(rate, leeway) else continue
    if @match_at(rate, headers) is some(found) { listed.push(found) }
  }

  prove every rate: Int {
    if rate % step == 0 and slowest <= rate <= fastest {
      rate / step * step == rate
        and slowest.ceil_div(step) <= rate / step <= fastest.floor_div(step)
        and slowest.ceil_div(step) * step <= rate <= fastest.floor_div(step) * step
    }
  } by {
    multiple_is_between(rate, step, slowest, fastest)
  }

  prove every rate: Int {
    every header: Int {
      if stride == step
          and rate % step == 0
          and @has_header(header)
          and has_rate(pivot, rate, header, wanted) {
        any each in listed { each.rate == rate and each.headers.has(header) }
      }
    }
  } by {
    prove slowest <= rate <= fastest
    multiple_is_between(rate, stride, slowest, fastest)
    prove has_rate(pivot, rate / stride * stride, header, leeway)
    prove any each in listed {
      each.rate == rate / stride * stride and each.headers.has(header)
    }
  }

  unlisted_rates = if stride == step {
    none
  } else {
    Range.of(slowest.round_up(step), fastest.round_down(step))
  }

  Matches { listed, unlisted_rates }
}

// Returns the headers with which the files' samples last as long at this rate as their names say.
fn Trend.headers_at(self, rate: Int, leeway: i128) -> Range? {
  require rate > 0
  claim every header: Int {
    (result is some(found) and found.has(header))
      == (@headers.has(header) and has_rate(@clocks.pivot, rate, header, leeway))
  }

  pivot = @clocks.pivot
  (scale, bytes) = (i128(pivot.files) * rate_scale, pivot.bytes * rate_scale)
  not_too_long = try @headers.narrowed(-scale, rate * (pivot.ms + leeway) - bytes)
  not_too_long.narrowed(scale, bytes - rate * (pivot.ms - leeway))
}

// One of the match's headers fits as many files as it says.
pub spec fn Trend.is_true_match(self, found: Match) -> Bool {
  found.line.pivot == @clocks.pivot
    and found.headers.has(found.line.header)
    and any tally in @tallies {
      tally.fitted == found.fitted
        and any header: Int { tally.headers.has(header) and found.headers.has(header) }
    }
}

fn Trend.match_at(self, rate: Int, headers: Range) -> Match? {
  claim if result is some(found) {
    found.rate == rate and found.headers == headers and @is_true_match(found)
  } else {
    every header: Int { not (headers.has(header) and @has_header(header)) }
  }

  within = @tallies.filter(tally => tally.headers.meets(headers))
  fitted = try within.map(tally => tally.fitted).max()
  best = within.filter(tally => tally.fitted == fitted)
  best_headers = Range {
    low: max(headers.low, best[0].headers.low),
    high: min(headers.high, best[best.size - 1].headers.high),
  }

  (header, unit) = @likeliest_header(rate, headers, best_headers)
  Match { rate, line: Line { pivot: @clocks.pivot, header }, headers, fitted, unit }
}

// A few bytes of header do the same to each length as a little drift does. So this prefers files of
// a round duration, and failing that, clocks that agree. `best` has the headers that fit the most.
fn Trend.likeliest_header(self, rate: Int, headers: Range, best: Range) -> (Int, Int?) {
  claim headers.has(result.0) or best.has(result.0)

  pivot = @clocks.pivot
  without_drift = (pivot.bytes - rate * pivot.ms / rate_scale) / pivot.files
  nearest = Int(without_drift.clamp(best.low, best.high))
  for seconds in round_seconds {
    unit_bytes = rate * seconds / 1000
    if rate * seconds % 1000 != 0 or @grid.spacing % unit_bytes != 0 { continue }
    if @nearest_on_grid(nearest, unit_bytes, headers, best) is some(header) {
      return (header, seconds)
    }
  }

  guess = if @clocks.has_drift(rate, nearest) { best.middle() } else { nearest }
  sample_bytes = if rate % 1000 == 0 { @grid.spacing.gcd(rate / 1000) } else { 1 }
  (@nearest_on_grid(guess, sample_bytes, headers, best) else guess, none)
}

// Returns the header next to `target` that leaves most files with a whole number of units.
fn Trend.nearest_on_grid(self, target: Int, unit_bytes: Int, headers: Range, best: Range) -> Int? {
  claim if result is some(header) { headers.has(header) }

  below = target - (target - @grid.bytes).floor_mod(unit_bytes)
  [below, below + unit_bytes]
    .filter(header => headers.has(header))
    .min_by(header => (not best.has(header), (header - target).abs()))
}
