// Finds the setups that fit most of a stretch's files to the byte.
import ./lines { Line, Pivot, Point, Range, Tally }
import ./stretches { min_files }

// A rate is in thousandths of a byte per second, so `rate * ms / rate_scale` is in bytes.
pub const rate_scale = 1_000_000

// Each kind of file that's tried as a pivot takes a pass over all the files.
const max_pivots = 64

// Lines through one file, which all fit the same number of files.
pub data Family { point: Point, tally: Tally }

pub data Match { line: Line, rate: Int, fitted: Int }

// Returns the lines that fit the most files, if that's over half of them. It includes those that
// fit one fewer, because a short file can lie on a wrong line by chance.
pub fn families(points: [Point], headers: Range) -> List<Family> {
  var found = List<Family>(), most = 0
  for at, kind in lines.kinds(points) {
    if at >= lines.pivots_tried and not may_hide_a_tie(kind.files, most, points.size) { break }

    // A list that might lack a tie isn't given at all. The approximate search then has its turn.
    if at == max_pivots { return [] }
    point = kind.point
    for tally in Pivot.of([point]).tally(points, 0, headers) {
      most = max(most, tally.fitted)
      if tally.fitted >= most - 1 { found.push(Family { point, tally }) }
    }
  }

  found.filter(family => is_majority(most, points.size) and family.tally.fitted >= most - 1)
}

// Two lines that each fit over half of the files must share some, which are all of one kind. So a
// kind with fewer files than they'd have to share can't be the way to a tie.
fn may_hide_a_tie(alike: Int, most: Int, files: Int) -> Bool {
  is_majority(most, files) and alike >= most + (most - 1) - files
}

fn is_majority(fitted: Int, files: Int) -> Bool { fitted >= min_files and fitted * 2 > files }

// Returns the lines of those families whose rates are multiples of `step`.
pub fn matches(found: [Family], files: Int, step: Int) -> List<Match> {
  var by_setup = Map<(Int, Int), Match>()
  for family in found {
    pivot = Pivot.of([family.point])
    for (rate, header) in setups_through(family.point, family.tally.headers, step) {
      by_setup[(rate, header)] = Match {
        line: Line { pivot, header },
        rate,
        fitted: family.tally.fitted,
      }
    }
  }

  if by_setup.any((_, each) => is_majority(each.fitted, files)) { by_setup.values() } else { [] }
}

spec fn explains(point: Point, rate: Int, header: Int) -> Bool {
  (point.bytes - header) * rate_scale == rate * point.ms
}

// Returns each rate and header that give exactly this file's length.
fn setups_through(point: Point, headers: Range, step: Int) -> List<(Int, Int)> {
  require point.ms > 0, step > 0
  claim every (rate, header) in result { explains(point, rate, header) and headers.has(header) }

  // No setup that fits is left out.
  claim every steps: Int {
    every header in headers.low..=headers.high {
      if explains(point, steps * step, header) {
        any (rate, found) in result { rate == steps * step and found == header }
      }
    }
  }

  per_step = i128(step) * point.ms
  fewest = Int(((i128(point.bytes) - headers.high) * rate_scale - 1).floor_div(per_step)) + 1
  most = Int(((i128(point.bytes) - headers.low) * rate_scale).floor_div(per_step))
  var setups = List<(Int, Int)>()
  for next in fewest..most + 1 {
    held = next * per_step
    if held % rate_scale == 0 {
      setups.push((next * step, Int(point.bytes - held / rate_scale)))
    }
  }

  setups
}
