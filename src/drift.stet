// Compares the clock that names the files with the one that takes the samples.
import ./exact { rate_scale }
import ./lines { Line, Pivot, Point }

// The two clocks, as some files show them. Each of the files ran until the next one started.
pub type Clocks {
  pub readonly pivot: Pivot,
  pub readonly noise: Int,  // how many milliseconds the errors in names may add to the pivot's time
  thirds: List<Pivot>,
  pub readonly tolerance: Int,
}
  claim 3 <= @pivot.files <= @pivot.ms and @tolerance > 0
  claim 0 <= @noise <= @tolerance * @pivot.files

pub fn Clocks.of(points: [Point], tolerance: Int) -> Clocks {
  require points.size >= 3, tolerance > 0
  claim result.tolerance == tolerance

  // In a run of files, the errors of all but the first and last names cancel out. The errors of
  // separate runs are independent, so they grow as the square root.
  runs = lines.run_lengths(points).size
  noise = min(tolerance * runs, (4 * runs * 10_000).isqrt() * tolerance / 100)
  size = points.size
  thirds = List.filled_by(3, at => Pivot.of(points[at * size / 3..(at + 1) * size / 3]))
  Clocks { pivot: Pivot.of(points), noise, thirds, tolerance }
}

// How many milliseconds the names' clock gained over the pivot's files.
fn gained(pivot: Pivot, rate: Int, header: Int) -> i128 {
  pivot.ms - Line { pivot, header }.payload() * rate_scale / rate
}

// In parts per billion. It's positive if the names' clock is the faster.
pub fn Clocks.drift(self, rate: Int, header: Int) -> Int {
  gain = gained(@pivot, rate, header)
  Int(gain * 1_000_000_000 / (@pivot.ms - gain))
}

// How far the errors in names may have moved `drift`.
pub fn Clocks.drift_error(self) -> Int { Int(i128(@noise) * 1_000_000_000 / @pivot.ms) }

// Whether the clocks part by more than the errors in names and a stray step or two explain.
// If the files last whole seconds, all the names in a run are rounded alike, so that many runs
// are no worse than one.
pub fn Clocks.has_drift(self, rate: Int, header: Int, in_whole_seconds: Bool = false) -> Bool {
  noise = if in_whole_seconds and @tolerance <= 1000 { @tolerance } else { @noise }
  gained(@pivot, rate, header).abs() >= noise + 2 * @tolerance
}

// Whether each third of the files gained its share of the total, give or take a quarter.
pub fn Clocks.is_steady(self, rate: Int, header: Int) -> Bool {
  total = gained(@pivot, rate, header)
  @thirds.all(third => {
    (gain, share) = (gained(third, rate, header), total * third.ms / @pivot.ms)
    gain.sign() == total.sign() and (gain - share).abs() <= @noise + share.abs() / 4
  })
}
