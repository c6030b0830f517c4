// Divides a station's history into stretches whose files lie on one line.
import ./lines { Line, Point, Range, are_among, come_before, is_series, min_files }
import ./losses

// This many in a row don't lie on a line by chance.
pub const files_beyond_chance = 5

const files_watched = 5    // A new line has to fit three of this many files in a row.
const files_compared = 32  // This many stand for a stretch when it's compared with another.

// `fitted` has the files that ran until the next one started.
pub type Stretch { pub readonly line: Line, pub readonly fitted: List<Point> }
  // One file, or two, never establishes a rate.
  claim @fitted.size >= 3 and is_series(@fitted)

// Each stretch has only files from `points`, and they all come before the next stretch's.
pub spec fn are_parts_of(stretches: [Stretch], points: [Point]) -> Bool {
  (every stretch in stretches { are_among(stretch.fitted, points) })
    and every later in 0..stretches.size {
      every earlier in 0..later {
        come_before(stretches[earlier].fitted, stretches[later].fitted)
      }
    }
}

fn Stretch.of(line: Line, points: [Point], max_miss_ms: Int) -> Stretch? {
  proved require is_series(points)
  claim if result is some(stretch) { are_among(stretch.fitted, points) }

  fitted = points.filter(point => line.fits(point, max_miss_ms))
  if fitted.size >= min_files { Stretch { line, fitted } } else { none }
}

// `tolerance` is the error that a name's time stays below, in milliseconds.
pub fn divide(points: [Point], tolerance: Int, headers: Range) -> List<Stretch> {
  proved require is_series(points)
  claim are_parts_of(result, points)

  // Both a file and the pivot that it's compared with may be off.
  max_miss_ms = 2 * (tolerance - 1)
  rough = find(points, max_miss_ms, headers)

  // A small change of header hides in that margin, but shows if the files fit to the byte.
  var stretches = List<Stretch>()
  edges = boundaries(rough, points, max_miss_ms)
  for at, stretch in rough {
    invariant are_parts_of(stretches, points)
    invariant every done in stretches {
      every later in rough[at..] { come_before(done.fitted, later.fitted) }
    }

    // A stretch that wasn't split may keep files beyond its edge, and none can count for two.
    taken = stretches.last().map(earlier => position(earlier.last_file(), points) + 1) else 0
    own = points[min(max(edges[at], taken), edges[at + 1])..edges[at + 1]]
    var exact = find(own, 0, headers)
    is_exact = lines.is_nearly_all(exact.sum(part => part.fitted.size), stretch.fitted.size)

    // If the files keep their length and only their spacing shifts, it's the clock that changed.
    exact.dedup_by(part => part.typical_file().bytes)
    if exact.size > 1 and is_exact {
      stretches.append(refitted(exact, own, max_miss_ms, headers))
    } else {
      stretches.push(stretch)
    }
  }

  stretches
}

fn find(points: [Point], max_miss_ms: Int, headers: Range) -> List<Stretch> {
  proved require is_series(points)
  claim are_parts_of(result, points)

  // Each step gives the other better lines to work with.
  var stretches = without_coincidences(follow(points, max_miss_ms, headers), points)
  for _ in 0..2 {
    stretches = merged(
      refitted(stretches, points, max_miss_ms, headers),
      proof_only(points),
      max_miss_ms,
      headers,
    )
  }

  stretches
}

// Follows one line until some files in a row miss it, and agree on another.
fn follow(points: [Point], max_miss_ms: Int, headers: Range) -> List<Stretch> {
  proved require is_series(points)
  claim are_parts_of(result, points)

  var stretches = List<Stretch>(), misses = List<Point>()
  for done, point in points {
    invariant misses.size <= done and misses == points[done - misses.size..done]
    invariant are_parts_of(stretches, points[..done - misses.size])

    if not stretches.is_empty() and stretches[stretches.size - 1].add_if_fits(point, max_miss_ms) {
      misses.clear()
      continue
    }

    misses.push(point)
    recent = misses.last_items(files_watched)
    if recent.size < min_files { continue }
    line = lines.best_line(recent, recent, max_miss_ms, headers) else continue
    if Stretch.of(line, recent, max_miss_ms) is none { continue }
    next = Stretch.of(line, misses, max_miss_ms) else panic("the recent files are among the misses")
    misses.clear()
    if stretches.is_empty()
        or not stretches[stretches.size - 1].absorb(next, max_miss_ms, headers) {
      stretches.push(next)
    }
  }

  stretches
}

fn Stretch.add_if_fits(edit self, point: Point, max_miss_ms: Int) -> Bool {
  proved require come_before(@fitted, [point])
  claim @fitted == if result { old @fitted + [point] } else { old @fitted }

  if not @line.fits(point, max_miss_ms) { return false }
  @fitted.push(point)
  true
}

fn Stretch.absorb(edit self, next: Stretch, max_miss_ms: Int, headers: Range) -> Bool {
  proved require come_before(@fitted, next.fitted)
  claim result or identical(self, old self)
  claim if result { @fitted == old @fitted + next.fitted }

  @line = common_line(self, next, max_miss_ms, headers) else return false
  @fitted.extend(next.fitted)
  true
}

// A line through similar files has a header that is only a guess, so files of another length can
// miss it although nothing has changed. Then there's another line that fits both.
fn common_line(earlier: Stretch, later: Stretch, max_miss_ms: Int, headers: Range) -> Line? {
  (before, after) =
    (lines.spread(earlier.fitted, files_compared), lines.spread(later.fitted, files_compared))
  both = before + after
  line = try lines.best_line(both, both, max_miss_ms, headers)
  if fits_most_of(line, before, max_miss_ms) and fits_most_of(line, after, max_miss_ms) {
    line
  } else {
    none
  }
}

// A few of a stretch's files may have fitted its line by luck, even if it has only three.
fn fits_most_of(line: Line, points: [Point], max_miss_ms: Int) -> Bool {
  points.count(point => line.fits(point, max_miss_ms)) >= points.size * 7 / 8
}

// Among many files that start and stop at random, a few lie on a line by chance. So a stretch needs
// a long run, or a quarter of the files that lie between its neighbors.
fn without_coincidences(take stretches: List<Stretch>, points: [Point]) -> List<Stretch> {
  proved require are_parts_of(stretches, points)
  claim are_parts_of(result, points)

  var kept = stretches
  loop {
    invariant are_parts_of(kept, points)

    is_real = List.filled_by(kept.size, at => {
      from = if at == 0 { 0 } else { position(kept[at - 1].last_file(), points) + 1 }
      to = if kept.get(at + 1) is some(next) {
        position(next.fitted[0], points)
      } else {
        points.size
      }

      kept[at].fitted.size * 4 >= to - from or kept[at].has_run_of(files_beyond_chance)
    })

    if not is_real.has(false) { return kept }
    var real = List<Stretch>()
    for at, stretch in take kept {
      if is_real[at] { real.push(stretch) }
    }

    kept = real
  }
}

fn Stretch.last_file(self) -> Point { @fitted[@fitted.size - 1] }

pub fn position(point: Point, points: [Point]) -> Int {
  claim if is_series(points) and points.has(point) { points.get(result) == point }

  points.partition_point(other => other.file < point.file)
}

// Removes the changes that there's too little evidence for.
fn merged(
  take stretches: List<Stretch>,
  points: ProofOnly<[Point]>,
  max_miss_ms: Int,
  headers: Range,
) -> List<Stretch> {
  proved require are_parts_of(stretches, points)
  claim are_parts_of(result, points)
  claim every_change_is_shown(result, max_miss_ms)

  var kept = List<Stretch>()
  for done, stretch in take stretches {
    invariant are_parts_of(kept + (old stretches)[done..], points)

    var later = stretch
    loop {
      invariant are_parts_of(kept + [later] + (old stretches)[done + 1..], points)

      var earlier = kept.pop() else break
      if later.adds_nothing_to(earlier, max_miss_ms)
          or earlier.absorb(later, max_miss_ms, headers) {
        later = earlier
      } else if not earlier.adds_nothing_to(later, max_miss_ms) {
        kept.push(earlier)
        break
      }
    }

    kept.push(later)
  }

  kept
}

// On each side of a change, three files fit their own line and not the other.
spec fn every_change_is_shown(stretches: [Stretch], max_miss_ms: Int) -> Bool {
  every at in 1..stretches.size {
    unexplained(stretches[at].fitted, stretches[at - 1].line, max_miss_ms) >= 3
      and unexplained(stretches[at - 1].fitted, stretches[at].line, max_miss_ms) >= 3
  }
}

spec fn unexplained(points: [Point], line: Line, max_miss_ms: Int) -> Int {
  points.count(point => not lines.ends_on_time(point, line.pivot, line.header, max_miss_ms))
}

// One short file and two ordinary ones often lie on a line, so the ordinary ones don't count.
fn Stretch.adds_nothing_to(self, neighbor: Stretch, max_miss_ms: Int) -> Bool {
  claim result or unexplained(@fitted, neighbor.line, max_miss_ms) >= 3

  var own_files = 0
  for point in @fitted {
    if not neighbor.line.fits(point, max_miss_ms) { own_files += 1 }
    if own_files >= min_files { return losses.is_out_of_step(self, neighbor, max_miss_ms) }
  }

  true
}

pub fn Stretch.has_run_of(self, files: Int) -> Bool { lines.has_run_of(@fitted, files) }

pub fn Stretch.typical_file(self) -> Point {
  lines.commonest(lines.spread(@fitted, files_compared))[0]
}

// Fits each stretch again, now to all of its files at once.
fn refitted(
  stretches: [Stretch],
  points: [Point],
  max_miss_ms: Int,
  headers: Range,
) -> List<Stretch> {
  proved require is_series(points)
  claim are_parts_of(result, points)

  edges = boundaries(stretches, points, max_miss_ms)
  var fresh = List<Stretch>()
  for at, stretch in stretches {
    invariant are_parts_of(fresh, points[..edges[at]])

    own = points[edges[at]..edges[at + 1]]
    same = Stretch.of(stretch.line, own, max_miss_ms) else continue
    line = lines.best_line(own, same.fitted, max_miss_ms, headers) else same.line
    fresh.push(match Stretch.of(line, own, max_miss_ms) {
      some(again) if again.fitted.size >= same.fitted.size => again
      else => same
    })
  }

  fresh
}

// Returns where each stretch begins among the points, and then where the last one ends. A change is
// noticed late, so each is moved back to where the two lines together fit the most files.
fn boundaries(stretches: [Stretch], points: [Point], max_miss_ms: Int) -> List<Int> {
  claim result.size == max(stretches.size, 1) + 1
  claim every edge in result { 0 <= edge <= points.size }
  claim every at in 1..stretches.size { result[at] <= position(stretches[at].fitted[0], points) }

  var edges: List<Int> = [0]
  for at in 1..max(stretches.size, 1) {
    (earlier, later) = (stretches[at - 1], stretches[at])
    noticed = position(later.fitted[0], points)
    var edge = noticed, gain = 0, best_gain = 0
    for back in reverse edges[at - 1]..noticed {
      gain += Int(later.line.fits(points[back], max_miss_ms))
        - Int(earlier.line.fits(points[back], max_miss_ms))
      if gain > best_gain { (edge, best_gain) = (back, gain) }
    }

    edges.push(edge)
  }

  edges + [points.size]
}
