// Divides a station's history into stretches whose files lie on one line.
import ./lines { Line, Point, Range }

// Any two files lie on some line, so it takes a third to show that the line is real.
pub const min_files = 3

const files_watched = 5        // A new line has to fit three of this many files in a row.
const files_sampled = 32       // This many stand for a stretch when it's compared with another.
const files_to_slow_down = 10  // See `is_missing_files`.

// `fitted` has the files that ran until the next one started.
pub type Stretch { pub readonly line: Line, pub readonly fitted: List<Point> }
  // One file, or two, never establishes a rate.
  claim @fitted.size >= 3

fn Stretch.of(line: Line, points: [Point], slack: Int) -> Stretch? {
  fitted = points.filter(point => line.fits(point, slack))
  if fitted.size >= min_files { Stretch { line, fitted } } else { none }
}

// `tolerance` is the error that a name's time stays below, in milliseconds.
pub fn divide(points: [Point], tolerance: Int, headers: Range) -> List<Stretch> {
  // Both a file and the pivot that it's compared with may be off.
  slack = 2 * (tolerance - 1)
  rough = find(points, slack, headers)

  // A small change of header hides in that slack, but shows if the files fit to the byte.
  var stretches = List<Stretch>()
  for at, stretch in rough {
    own = own_points(rough, at, points)
    exact = find(own, 0, headers)
    if exact.size > 1
        and lines.is_nearly_all(exact.sum(part => part.fitted.size), stretch.fitted.size) {
      stretches.append(refitted(exact, own, slack, headers))
    } else {
      stretches.push(stretch)
    }
  }

  stretches
}

fn find(points: [Point], slack: Int, headers: Range) -> List<Stretch> {
  var kept = List<Stretch>()
  for stretch in take refitted(follow(points, slack, headers), points, slack, headers) {
    kept.push(stretch)
    while merge_last_two(edit kept, slack, headers) {}
  }

  refitted(kept, points, slack, headers)
}

// Follows one line until some files in a row miss it, and agree on another.
fn follow(points: [Point], slack: Int, headers: Range) -> List<Stretch> {
  var stretches = List<Stretch>(), misses = List<Point>()
  for point in points {
    if not stretches.is_empty() and stretches[stretches.size - 1].add_if_fits(point, slack) {
      misses.clear()
      continue
    }

    misses.push(point)
    recent = misses.last_items(files_watched)
    if recent.size < min_files { continue }
    line = lines.best_line(recent, recent, slack, headers) else continue
    if Stretch.of(line, recent, slack) is none { continue }
    next = Stretch.of(line, misses, slack) else panic("the recent files are among the misses")
    misses.clear()
    if stretches.is_empty() or not stretches[stretches.size - 1].absorb(next, slack, headers) {
      stretches.push(next)
    }
  }

  stretches
}

fn Stretch.add_if_fits(edit self, point: Point, slack: Int) -> Bool {
  if not @line.fits(point, slack) { return false }
  @fitted.push(point)
  true
}

// Takes in the next stretch if one line fits both. A line through similar files has a header that
// is only a guess, so files of another length can miss it although nothing has changed.
fn Stretch.absorb(edit self, next: Stretch, slack: Int, headers: Range) -> Bool {
  (ours, theirs) = (lines.spread(@fitted, files_sampled), lines.spread(next.fitted, files_sampled))
  both = ours + theirs
  line = lines.best_line(both, both, slack, headers) else return false
  if not (fits_sample(line, ours, slack) and fits_sample(line, theirs, slack)) { return false }
  @line = line
  @fitted.extend(next.fitted)
  true
}

// A few of a stretch's files may have fitted its line by luck.
fn fits_sample(line: Line, sample: [Point], slack: Int) -> Bool {
  sample.count(point => line.fits(point, slack)) >= max(min_files, sample.size * 7 / 8)
}

// Returns whether the two became one.
fn merge_last_two(edit stretches: List<Stretch>, slack: Int, headers: Range) -> Bool {
  if stretches.size < 2 { return false }
  later = stretches.pop() else panic("there are two")
  edit earlier = stretches[stretches.size - 1]
  if earlier.absorb(later, slack, headers) or later.is_missing_files(earlier, slack) { return true }
  if earlier.is_missing_files(later, slack) {
    earlier = later
    return true
  }

  stretches.push(later)
  false
}

// If every other file is lost, the rest look like half the rate. So files of the usual length that
// are further apart count as gaps, unless that goes on for longer than luck would have it.
fn Stretch.is_missing_files(self, neighbor: Stretch, slack: Int) -> Bool {
  if @fitted.size > neighbor.fitted.size { return false }
  if lines.run_lengths(@fitted).any(length => length >= files_to_slow_down) { return false }
  ours = lines.commonest(@fitted)[0]
  theirs = lines.commonest(lines.spread(neighbor.fitted, files_sampled))[0]
  ours.ms > theirs.ms and neighbor.line.fits(Point { ..theirs, bytes: ours.bytes }, slack)
}

// Fits each stretch again, now to all of its files at once.
fn refitted(stretches: [Stretch], points: [Point], slack: Int, headers: Range) -> List<Stretch> {
  List.filled_by(stretches.size, at => {
    own = own_points(stretches, at, points)
    line = lines.best_line(own, stretches[at].fitted, slack, headers) else return stretches[at]
    again = Stretch.of(line, own, slack) else return stretches[at]
    if again.fitted.size >= stretches[at].fitted.size { again } else { stretches[at] }
  })
}

// Returns the points from a stretch's first fitted file up to the next stretch's.
fn own_points(stretches: [Stretch], at: Int, points: [Point]) -> [Point] {
  from = if at == 0 { 0 } else { position(stretches[at], points) }
  to = if stretches.get(at + 1) is some(next) { position(next, points) } else { points.size }
  points[from..to]
}

fn position(stretch: Stretch, points: [Point]) -> Int {
  points.partition_point(point => point.file < stretch.fitted[0].file)
}
