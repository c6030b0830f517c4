// Finds the setups that fit most of a stretch's files to the byte.
part proofs/exact

import ./lines { Line, Pivot, Point, Range, Tally, min_files }

// A rate is in thousandths of a byte per second, so `rate * ms / rate_scale` is in bytes.
pub const rate_scale = 1_000_000

// Each kind of file that's tried as a pivot takes a pass over all the files.
const max_pivots = 64

// Lines through one file, which all fit the same number of files.
pub data Family { point: Point, tally: Tally }

pub data Match { line: Line, rate: Int, fitted: Int }

// The file has just the length that the setup gives it by the time that the next one starts.
pub spec fn explains(point: Point, rate: Int, header: Int) -> Bool {
  (point.bytes - header) * rate_scale == rate * point.ms
}

pub spec fn count_explained(points: [Point], rate: Int, header: Int) -> Int {
  points.count(point => explains(point, rate, header))
}

// The families are counted truly, and have every setup that fits a majority and as many as one of
// them.
pub spec fn are_families_of(found: [Family], points: [Point], headers: Range) -> Bool {
  (every family in found { is_true_family(family, points, headers) }) and every rate: Int {
    every header: Int {
      files = count_explained(points, rate, header)
      if rate > 0
          and headers.has(header)
          and files * 2 > points.size
          and any family in found { family.tally.fitted <= files } {
        is_in_a_family(found, rate, header)
      }
    }
  }
}

// Returns the lines that fit the most files, if that's over half of them. It includes those that
// fit one fewer, because a short file can lie on a wrong line by chance.
pub fn families(points: [Point], headers: Range) -> List<Family> {
  claim are_families_of(result, points, headers)

  kinds = lines.kinds(points)
  var found = List<Family>(), most = 0
  spec var tried = 0
  for at, kind in kinds {
    invariant is_search_of(found, most, kinds[..at], points, headers)

    if at >= lines.pivots_tried and not may_hide_a_tie(kind.files, most, points.size) { break }

    // A list that might lack a tie isn't given at all. The approximate search then has its turn.
    if at == max_pivots { return [] }
    point = kind.point
    through = families_through(point, points, headers)
    most = max(most, through.map(family => family.tally.fitted).max() else 0)
    found.extend(through.filter(family => family.tally.fitted >= most - 1))
    spec tried += 1
  }

  if not is_majority(most, points.size) { return [] }
  prove every rate: Int {
    every header: Int {
      files = count_explained(points, rate, header)
      if rate > 0 and headers.has(header) and files * 2 > points.size and files >= most - 1 {
        any kind in kinds[..tried] { explains(kind.point, rate, header) }
      }
    }
  } by {
    tie_has_a_tried_kind(found, most, kinds, tried, points, headers, rate, header)
  }

  found.filter(family => family.tally.fitted >= most - 1)
}

fn families_through(point: Point, points: [Point], headers: Range) -> List<Family> {
  claim every family in result {
    family.point == point and is_true_family(family, points, headers)
  }

  claim every rate: Int {
    every header: Int {
      if rate > 0
          and headers.has(header)
          and explains(point, rate, header)
          and count_explained(points, rate, header) > 0 {
        any family in result {
          family.tally.headers.has(header)
            and family.tally.fitted == count_explained(points, rate, header)
        }
      }
    }
  }

  prove every rate: Int {
    every header: Int {
      if rate > 0 and explains(point, rate, header) {
        count_through(points, point, header) == count_explained(points, rate, header)
      }
    }
  }

  Pivot.of([point]).tally(points, 0, headers).map(tally => Family { point, tally })
}

// Two lines that each fit over half of the files must share some, which are all of one kind. So a
// kind with fewer files than they'd have to share can't be the way to a tie.
fn may_hide_a_tie(alike: Int, most: Int, files: Int) -> Bool {
  is_majority(most, files) and alike >= most + (most - 1) - files
}

fn is_majority(fitted: Int, files: Int) -> Bool { fitted >= min_files and fitted * 2 > files }

// The match's line is its setup, and just so many files fit that to the byte.
pub spec fn is_true_match(found: Match, points: [Point]) -> Bool {
  Line { pivot, header } = found.line
  found.rate > 0
    and (pivot.bytes - header * pivot.files) * rate_scale == found.rate * pivot.ms
    and found.fitted == count_explained(points, found.rate, header)
    and found.fitted == lines.count_on_time(points, pivot, header, 0)
}

// Returns the lines of those families whose rates are multiples of `step`.
pub fn matches(
  found: [Family],
  points: [Point],
  headers: ProofOnly<Range>,
  step: Int,
) -> List<Match> {
  proved require are_families_of(found, points, headers)
  require step > 0
  claim every each in result { is_true_match(each, points) }
  claim result.is_empty()
    or any each in result { each.fitted >= 3 and each.fitted * 2 > points.size }

  // Every setup is there that fits a majority, and as many files as some other that's there.
  claim every rate: Int {
    every header: Int {
      files = count_explained(points, rate, header)
      if rate > 0
          and rate % step == 0
          and headers.has(header)
          and files * 2 > points.size
          and any each in result { each.fitted <= files } {
        any each in result { each.rate == rate and each.line.header == header }
      }
    }
  }

  var by_setup = Map<(Int, Int), Match>()
  for done, family in found {
    invariant every key, each in by_setup {
      key == (each.rate, each.line.header)
        and is_true_match(each, points)
        and any source in found { source.tally.fitted == each.fitted }
    }

    invariant every rate: Int {
      every header: Int {
        if rate % step == 0 and is_in_a_family(found[..done], rate, header) {
          by_setup.has((rate, header))
        }
      }
    }

    pivot = Pivot.of([family.point])
    through = setups_through(family.point, family.tally.headers, step)
    prove every rate: Int {
      every header: Int {
        if rate % step == 0
            and family.tally.headers.has(header)
            and explains(family.point, rate, header) {
          through.has((rate, header))
        }
      }
    } by {
      prove explains(family.point, rate / step * step, header)
    }

    for added, (rate, header) in through {
      invariant every key, each in by_setup {
        key == (each.rate, each.line.header)
          and is_true_match(each, points)
          and any source in found { source.tally.fitted == each.fitted }
      }

      invariant every other_rate: Int {
        every other: Int {
          if other_rate % step == 0 and is_in_a_family(found[..done], other_rate, other) {
            by_setup.has((other_rate, other))
          }
        }
      }

      invariant every setup in through[..added] { by_setup.has(setup) }

      proof family_counts_as_setup(family, points, headers, rate, header)
      by_setup[(rate, header)] = Match {
        line: Line { pivot, header },
        rate,
        fitted: family.tally.fitted,
      }
    }
  }

  if by_setup.any((_, each) => is_majority(each.fitted, points.size)) {
    by_setup.values()
  } else {
    []
  }
}

// Returns each rate and header that give exactly this file's length.
fn setups_through(point: Point, headers: Range, step: Int) -> List<(Int, Int)> {
  require step > 0
  claim every (rate, header) in result { explains(point, rate, header) and headers.has(header) }

  // No setup that fits is left out.
  claim every steps: Int {
    every header in headers.low..=headers.high {
      if explains(point, steps * step, header) {
        any (rate, found) in result { rate == steps * step and found == header }
      }
    }
  }

  per_step = i128(step) * point.ms
  fewest = Int(((i128(point.bytes) - headers.high) * rate_scale - 1).floor_div(per_step)) + 1
  most = Int(((i128(point.bytes) - headers.low) * rate_scale).floor_div(per_step))
  var setups = List<(Int, Int)>()
  for next in fewest..most + 1 {
    held = next * per_step
    if held % rate_scale == 0 {
      setups.push((next * step, Int(point.bytes - held / rate_scale)))
    }
  }

  setups
}
