// Works out which setups explain a stretch of files, and how long a file lasts under them.
import ./exact
import ./lines { Line, Point, Range }

// The setups that are considered.
pub data Search { headers: Range }

pub data Setup {
  rate: Int,       // in thousandths of a byte per second
  line: Line,      // has the likeliest header
  headers: Range,  // every header that fits with this rate
  fitted: Int,     // the number of files that it fits
}

pub data Fit {
  setups: List<Setup>,    // the likeliest first
  extremes: List<Line>,   // between them, these give any file its shortest and longest duration
  tolerance: Int,         // a mismatch of fewer milliseconds than this may be an error in the names
  has_exact_names: Bool,  // if so, a mismatch of even one sample is real
} where not setups.is_empty()

// Rates are tried in whole numbers per second first, and with more decimals only if none fits.
const rate_steps = [1000, 100, 10, 1]

// `points` are the files of a stretch that ran until the next one started.
pub fn fit(points: [Point], tolerance: Int, search: Search) -> Fit? {
  families = exact.families(points, search.headers)
  for step in rate_steps {
    matches = exact.matches(families, points.size, step)
    if not matches.is_empty() { return exact_fit(matches, points.size, tolerance) }
  }

  none
}

fn exact_fit(matches: [exact.Match], files: Int, tolerance: Int) -> Fit {
  var setups = matches.map(each => {
    Setup {
      rate: each.rate,
      line: each.line,
      headers: Range.only(each.line.header),
      fitted: each.fitted,
    }
  })

  setups.sort_by(setup => (-setup.fitted, oddness(setup.rate, setup.line.header)))
  has_exact_names = lines.is_nearly_all(setups[0].fitted, files)
  Fit { extremes: extremes(setups), setups, tolerance, has_exact_names }
}

// Among lines through one pivot, a file's duration only rises or only falls with the header.
fn extremes(setups: [Setup]) -> List<Line> {
  var headers = Map<lines.Pivot, Range>()
  for setup in setups {
    edit known = headers.get_or_insert(setup.line.pivot, setup.headers)
    known = known.joined(setup.headers)
  }

  var ends = List<Line>()
  for pivot, range in headers {
    for header in [range.low, range.high] { ends.push(Line { pivot, header }) }
  }

  ends
}

// Orders setups that fit equally well. People choose round rates and small headers.
fn oddness(rate: Int, header: Int) -> Int {
  var digits = rate
  while digits >= 10 and digits % 10 == 0 { digits /= 10 }
  digits * (header + 64)
}

pub fn Fit.likeliest(self) -> Setup { @setups[0] }

// Whether a file of this length ran until a file that started `ms` after it.
pub fn Fit.runs_until(self, bytes: Int, ms: Int, sample_bytes: Int) -> Bool {
  line = @likeliest().line

  // Dividing this by the line's payload gives milliseconds, and by its time gives bytes.
  mismatch = (ms * line.payload() - (bytes - line.header) * line.pivot.ms).abs()
  bytes > line.header
    and mismatch < @tolerance * line.payload()
    and (not @has_exact_names or mismatch < sample_bytes * line.pivot.ms)
}
