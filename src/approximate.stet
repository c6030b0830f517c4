// Finds the setups that fit a stretch once rounded names and a drifting clock are allowed for.
//
// The files' average length and interval are known closely, so every line that's considered goes
// through them. A header picks one such line, and a nominal rate then gives the drift.
import ./drift { Sample }
import ./exact { rate_scale }
import ./lines { Line, Point, Range, Tally }
import ./stretches { min_files }

// At very high rates, a small drift spans millions of them. Only the roundest are then listed.
const max_rates_listed = 2000

// A recorder that counts samples cuts its files at a round number of seconds.
const round_seconds = [3600, 60, 1]

// Most files' lengths differ from `bytes` by a multiple of `spacing`, which is 0 if they're equal.
data Grid { bytes: Int, spacing: Int }

pub type Trend {
  pub readonly clocks: Sample,
  pub readonly slack: Int,  // how many milliseconds a file may miss a line by
  tallies: List<Tally>,
  headers: Range,  // those that fit the most files, or one fewer
  grid: Grid,
}

pub data Match {
  rate: Int,
  line: Line,  // has the likeliest header
  headers: Range,
  fitted: Int,
  unit: Int?,  // a round number of seconds, if that header has the files hold a multiple of one
}

pub data Matches { listed: List<Match>, unlisted_rates: Range? }

pub fn Trend.of(points: [Point], tolerance: Int, allowed: Range) -> Trend? {
  // A file that is on none of the coarse grids may have lost a moment, which would pass for drift.
  // A grid that's finer than half a second only shows the size of a sample.
  grids = common_grids(points)
  totals = lines.Pivot.of(points)
  coarse = grids.filter(each => not 0 < each.spacing < totals.bytes * 500 / totals.ms)
  regular = points.filter(point => coarse.is_empty() or coarse.any(each => each.has(point.bytes)))
  grid = grids.max_by(each => (each.spacing == 0, each.spacing)) else Grid { bytes: 0, spacing: 1 }
  rough = try trend_through(regular, points, grid, tolerance, allowed)

  // The stretch was found with twice the slack, so it may include some very short gaps.
  best = rough.tallies.max_by(tally => tally.fitted) else panic("a trend has a tally")
  line = Line { pivot: rough.clocks.pivot, header: best.headers.middle() }
  close = regular.filter(point => line.fits(point, rough.slack))
  trend_through(close, points, grid, tolerance, allowed) else rough
}

fn trend_through(
  regular: [Point],
  all: [Point],
  grid: Grid,
  tolerance: Int,
  allowed: Range,
) -> Trend? {
  if regular.size < min_files { return none }
  clocks = Sample.of(regular, tolerance)

  // The pivot's own error counts double for a file of twice the average length.
  slack = tolerance - 1 + 2 * pivot_error(clocks) / regular.size
  tallies = clocks.pivot.tally(all, slack, allowed)
  most = try tallies.map(tally => tally.fitted).max()
  good = tallies.filter(tally => tally.fitted >= most - 1)
  headers = good[0].headers.joined(good[good.size - 1].headers)
  if most >= min_files { Trend { clocks, slack, tallies: good, headers, grid } } else { none }
}

// Besides the rounding of names, one of the files may be a moment short.
fn pivot_error(clocks: Sample) -> Int { clocks.noise + 2 * clocks.tolerance }

fn Grid.has(self, bytes: Int) -> Bool {
  if @spacing == 0 { bytes == @bytes } else { (bytes - @bytes) % @spacing == 0 }
}

// Returns the grids that a few files suggest, and two thirds are on.
fn common_grids(points: [Point]) -> List<Grid> {
  var grids = List<Grid>()
  for at in 0..lines.pivots_tried {
    few = points[at * (points.size - min_files) / (lines.pivots_tried - 1)..].first_items(4)
    var grid = Grid { bytes: few[0].bytes, spacing: 0 }
    for point in few { grid.spacing = grid.spacing.gcd(point.bytes - grid.bytes) }
    members = points.count(point => grid.has(point.bytes))
    if members >= min_files and members * 3 >= points.size * 2 { grids.push(grid) }
  }

  grids
}

// Returns the setups whose rates are multiples of `step`, and that need no more drift than allowed.
pub fn Trend.matches(self, step: Int, max_drift_ppm: Int) -> Matches {
  pivot = @clocks.pivot
  leeway = min(pivot.ms * max_drift_ppm / 1_000_000 + pivot_error(@clocks), pivot.ms / 2)
  (least_ms, most_ms) = (pivot.ms - leeway, pivot.ms + leeway)
  slowest = Int(Line { pivot, header: @headers.high }.payload() * rate_scale / most_ms) + 1
  fastest = Int(Line { pivot, header: @headers.low }.payload() * rate_scale / least_ms)

  var stride = step
  while (fastest - slowest) / stride > max_rates_listed { stride *= 10 }
  var listed = List<Match>()
  for rate in slowest.round_up(stride)..=fastest by stride {
    // The files' samples have to last from `least_ms` to `most_ms` at this rate.
    (scale, bytes) = (i128(pivot.files) * rate_scale, pivot.bytes * rate_scale)
    not_too_long = @headers.narrowed(-scale, rate * most_ms - bytes) else continue
    headers = not_too_long.narrowed(scale, bytes - rate * least_ms) else continue
    if @match_at(rate, headers) is some(found) { listed.push(found) }
  }

  unlisted_rates = if stride == step {
    none
  } else {
    Range.of(slowest.round_up(step), fastest.round_down(step))
  }

  Matches { listed, unlisted_rates }
}

fn Trend.match_at(self, rate: Int, headers: Range) -> Match? {
  within = @tallies.filter(
    tally => tally.headers.low <= headers.high and headers.low <= tally.headers.high
  )
  fitted = try within.map(tally => tally.fitted).max()
  best = within.filter(tally => tally.fitted == fitted)
  best_headers = Range {
    low: max(headers.low, best[0].headers.low),
    high: min(headers.high, best[best.size - 1].headers.high),
  }

  (header, unit) = @likeliest_header(rate, headers, best_headers)
  Match { rate, line: Line { pivot: @clocks.pivot, header }, headers, fitted, unit }
}

// A few bytes of header do the same to each length as a little drift does. So this prefers files of
// a round duration, and failing that, clocks that agree. `best` has the headers that fit the most.
fn Trend.likeliest_header(self, rate: Int, headers: Range, best: Range) -> (Int, Int?) {
  pivot = @clocks.pivot
  without_drift = (pivot.bytes - rate * pivot.ms / rate_scale) / pivot.files
  nearest = Int(without_drift.clamp(best.low, best.high))
  for seconds in round_seconds {
    unit_bytes = rate * seconds / 1000
    if rate * seconds % 1000 != 0 or @grid.spacing % unit_bytes != 0 { continue }
    if @nearest_on_grid(nearest, unit_bytes, headers, best) is some(header) {
      return (header, seconds)
    }
  }

  guess = if @clocks.has_drift(rate, nearest) { best.middle() } else { nearest }
  sample_bytes = if rate % 1000 == 0 { @grid.spacing.gcd(rate / 1000) } else { 1 }
  (@nearest_on_grid(guess, sample_bytes, headers, best) else guess, none)
}

// Returns the header next to `target` that leaves most files with a whole number of units.
fn Trend.nearest_on_grid(self, target: Int, unit_bytes: Int, headers: Range, best: Range) -> Int? {
  below = target - (target - @grid.bytes).floor_mod(unit_bytes)
  [below, below + unit_bytes]
    .filter(header => headers.has(header))
    .min_by(header => (not best.has(header), (header - target).abs()))
}
