// A file that runs until the next one starts has `header + rate * interval` bytes. So such files
// lie on a straight line, with length against interval, and this module finds and tests lines.
// It uses whole numbers throughout, so that "fits to the byte" means just that.
//
// Three margins of time are used with lines, all in milliseconds:
// - `tolerance` is about the names. Each is off by less than this, as --tolerance says.
// - `max_miss_ms` is about a search. It counts a file as on a line if the file ends at most this
//   far from the next start. Each search sets its own from the tolerance, and 0 means to the byte.
// - `Fit.end_error_ms` is about the setup that was chosen. It's how far off a file's end may be
//   under that setup. That's the tolerance, or more if the setup itself is only approximate.

// Any two files lie on some line, so it takes a third to show that the line is real.
pub const min_files = 3

// Both ends are included.
pub data Range { low: Int, high: Int } where low <= high

pub fn Range.of(low: Int, high: Int) -> Range? {
  if low <= high { Range { low, high } } else { none }
}

pub fn Range.only(value: Int) -> Range { Range { low: value, high: value } }
pub fn Range.has(self, value: Int) -> Bool { @low <= value <= @high }
pub fn Range.meets(self, other: Range) -> Bool { @low <= other.high and other.low <= @high }
pub fn Range.middle(self) -> Int { @low + (@high - @low) / 2 }

pub fn Range.joined(self, other: Range) -> Range {
  Range { low: min(@low, other.low), high: max(@high, other.high) }
}

// Returns the part of the range in which `value * factor <= bound`.
pub fn Range.narrowed(self, factor: i128, bound: i128) -> Range? {
  claim every value: Int {
    (result is some(kept) and kept.has(value)) == (@has(value) and value * factor <= bound)
  }

  match (@low * factor <= bound, @high * factor <= bound) {
    (true, true) => self
    (true, false) => Range { low: @low, high: Int(bound.floor_div(factor)) }
    (false, true) => Range { low: Int(-bound.floor_div(-factor)), high: @high }
    (false, false) => none
  }
}

// A file's place in its station's series, its length, and the time until the next file starts.
pub data Point { file: Int, bytes: Int, ms: Int } where ms > 0

// The files are in order, so none of them is there twice.
pub spec fn is_series(points: [Point]) -> Bool {
  every later in 0..points.size {
    every earlier in 0..later { points[earlier].file < points[later].file }
  }
}

pub spec fn are_among(some_points: [Point], points: [Point]) -> Bool {
  every point in some_points { points.has(point) }
}

pub spec fn come_before(earlier: [Point], later: [Point]) -> Bool {
  every one in earlier {
    every other in later { one.file < other.file }
  }
}

// The totals of some files. A line is drawn through their average.
pub data Pivot { files: Int, bytes: i128, ms: i128 } where files > 0 and ms > 0

pub fn Pivot.of(points: [Point]) -> Pivot {
  claim result.files == points.size and result.ms >= points.size
  claim if points.size == 1 {
    result.bytes == points[0].bytes and result.ms == points[0].ms
  }

  Pivot {
    files: points.size,
    bytes: points.sum(point => i128(point.bytes)),
    ms: points.sum(point => i128(point.ms)),
  }
}

pub data Line { pivot: Pivot, header: Int }

// The bytes of samples that the pivot's files hold.
pub fn Line.payload(self) -> i128 { @pivot.bytes - i128(@header) * @pivot.files }

// How many milliseconds a file of this length lasts, rounded down.
pub fn Line.duration(self, bytes: Int) -> i128 {
  claim if @payload() > 0 { result >= 0 }
  claim if @payload() > 0 {
    result * @payload() <= max(bytes - @header, 0) * @pivot.ms < (result + 1) * @payload()
  }

  max(i128(bytes) - @header, 0) * @pivot.ms / @payload()
}

// At the rate that the pivot's files have with this header, the file holds some samples, and they
// end within `max_miss_ms` milliseconds of the next file's start.
pub spec fn ends_on_time(point: Point, pivot: Pivot, header: Int, max_miss_ms: Int) -> Bool {
  payload = pivot.bytes - header * pivot.files
  late = (point.bytes - header) * pivot.ms - point.ms * payload
  point.bytes > header and payload > 0 and -max_miss_ms * payload <= late <= max_miss_ms * payload
}

pub spec fn count_on_time(points: [Point], pivot: Pivot, header: Int, max_miss_ms: Int) -> Int {
  points.count(point => ends_on_time(point, pivot, header, max_miss_ms))
}

pub fn Line.fits(self, point: Point, max_miss_ms: Int) -> Bool {
  claim result == ends_on_time(point, @pivot, @header, max_miss_ms)

  held = (i128(point.bytes) - @header) * @pivot.ms
  point.bytes > @header
    and @payload() > 0
    and (point.ms - max_miss_ms) * @payload() <= held <= (point.ms + max_miss_ms) * @payload()
}

// How many bytes the file's length is from the line, rounded up.
pub fn Line.miss_bytes(self, point: Point) -> i128 {
  held = (i128(point.bytes) - @header) * @pivot.ms
  ((held - point.ms * @payload()).abs() + @pivot.ms - 1) / @pivot.ms
}

// Returns the allowed headers with which a line through the pivot fits the point.
pub fn Pivot.headers_fitting(self, point: Point, max_miss_ms: Int, allowed: Range) -> Range? {
  claim every header: Int {
    (result is some(found) and found.has(header))
      == (allowed.has(header) and ends_on_time(point, self, header, max_miss_ms))
  }

  (latest, earliest) = (i128(point.ms + max_miss_ms), i128(point.ms - max_miss_ms))
  held = point.bytes * @ms
  var headers = try allowed.narrowed(1, point.bytes - 1)
  headers = try headers.narrowed(@files, @bytes - 1)
  headers = try headers.narrowed(latest * @files - @ms, latest * @bytes - held)
  headers.narrowed(@ms - earliest * @files, held - earliest * @bytes)
}

// Some neighboring headers, each of which fits the same number of files.
pub data Tally { headers: Range, fitted: Int }

// Each header of the tally fits just the number of files that it says.
pub spec fn is_true_tally(tally: Tally, points: [Point], pivot: Pivot, max_miss_ms: Int) -> Bool {
  every header: Int {
    if tally.headers.has(header) {
      count_on_time(points, pivot, header, max_miss_ms) == tally.fitted
    }
  }
}

// Counts the points that each header fits. Headers that fit none are left out.
pub fn Pivot.tally(self, points: [Point], max_miss_ms: Int, allowed: Range) -> List<Tally> {
  claim every tally in result {
    allowed.low <= tally.headers.low
      and tally.headers.high <= allowed.high
      and is_true_tally(tally, points, self, max_miss_ms)
  }

  claim every tally in result { tally.fitted > 0 }
  claim every header: Int {
    if allowed.has(header) and count_on_time(points, self, header, max_miss_ms) > 0 {
      any tally in result { tally.headers.has(header) }
    }
  }

  claim every later in 0..result.size {
    every earlier in 0..later { result[earlier].headers.high < result[later].headers.low }
  }

  var steps = Map<Int, Int>()
  for done, point in points {
    invariant every header: Int {
      steps.entry_list().sum(entry => if entry.key <= header { entry.value } else { 0 })
        == if allowed.has(header) {
          count_on_time(points[..done], self, header, max_miss_ms)
        } else {
          0
        }
    }

    headers = @headers_fitting(point, max_miss_ms, allowed) else continue
    steps.get_or_insert(headers.low, 0) += 1
    steps.get_or_insert(headers.high + 1, 0) -= 1
  }

  edges = steps.map((header, step) => (header, step)).sorted()
  prove every later in 0..edges.size {
    every earlier in 0..later { edges[earlier].0 < edges[later].0 }
  }

  prove every header: Int {
    level(edges, header)
      == if allowed.has(header) { count_on_time(points, self, header, max_miss_ms) } else { 0 }
  }

  var tallies = List<Tally>(), fitted = 0
  for at, (low, step) in edges {
    invariant fitted == edges[..at].sum(edge => edge.1)
    invariant every tally in tallies {
      allowed.low <= tally.headers.low
        and tally.headers.high <= allowed.high
        and is_true_tally(tally, points, self, max_miss_ms)
    }

    invariant every tally in tallies { at == edges.size or tally.headers.high < edges[at].0 }
    invariant every header: Int {
      if (at == edges.size or header < edges[at].0) and level(edges, header) > 0 {
        any tally in tallies { tally.headers.has(header) }
      }
    }

    fitted += step
    prove every header: Int {
      if low <= header and (at + 1 == edges.size or header < edges[at + 1].0) {
        level(edges, header) == fitted
      }
    } by {
      level_between_edges(edges, at + 1, header)
    }

    if fitted > 0 {
      tally = Tally { headers: Range { low, high: edges[at + 1].0 - 1 }, fitted }
      prove level(edges, tally.headers.low) == fitted and level(edges, tally.headers.high) == fitted
      prove allowed.has(tally.headers.low) and allowed.has(tally.headers.high)
      prove every header: Int {
        if tally.headers.has(header) { level(edges, header) == fitted }
      }

      prove is_true_tally(tally, points, self, max_miss_ms)
      tallies.push(tally)
    }
  }

  tallies
}

// The total of the steps up to this header.
spec fn level(edges: [(Int, Int)], header: Int) -> Int {
  edges.sum(edge => if edge.0 <= header { edge.1 } else { 0 })
}

proof fn level_between_edges(edges: [(Int, Int)], passed: Int, header: Int) {
  require 0 <= passed <= edges.size
  require every at, edge in edges { (edge.0 <= header) == (at < passed) }
  claim level(edges, header) == edges[..passed].sum(edge => edge.1)
}

// How many files are tried as the pivot. One on the true line is enough.
pub const pivots_tried = 8

// Returns a line through one of the `candidates` that fits as many of the points as any does.
pub fn best_line(points: [Point], candidates: [Point], max_miss_ms: Int, allowed: Range) -> Line? {
  var best: Line? = none, most = 0
  for candidate in spread(candidates, pivots_tried) {
    pivot = Pivot.of([candidate])
    for tally in pivot.tally(points, max_miss_ms, allowed) {
      if tally.fitted > most {
        best = Line { pivot, header: tally.headers.middle() }
        most = tally.fitted
      }
    }

    if most == points.size { break }
  }

  best
}

// Returns at most `count` of the points, evenly spaced.
pub fn spread(points: [Point], count: Size) -> List<Point> {
  taken = min(count, points.size)
  List.filled_by(taken, at => points[at * points.size / taken])
}

// One of the files of some length and interval, and how many there are.
pub data Kind { point: Point, files: Int }

pub spec fn are_alike(one: Point, other: Point) -> Bool {
  one.bytes == other.bytes and one.ms == other.ms
}

pub spec fn count_alike(points: [Point], model: Point) -> Int {
  points.count(point => are_alike(point, model))
}

// The commonest comes first. Longer files win a tie, since files are cut short more often than they
// overrun.
pub fn kinds(points: [Point]) -> List<Kind> {
  claim every kind in result { kind.files == count_alike(points, kind.point) }
  claim every point in points {
    any kind in result { are_alike(kind.point, point) }
  }

  claim every later in 0..result.size {
    every earlier in 0..later { result[earlier].files >= result[later].files }
  }

  var found = Map<(Int, Int), Kind>()
  for done, point in points {
    invariant every earlier in points[..done] { found.has((earlier.bytes, earlier.ms)) }
    invariant every key, kind in found {
      key == (kind.point.bytes, kind.point.ms)
        and kind.files == count_alike(points[..done], kind.point)
    }

    found.get_or_insert((point.bytes, point.ms), Kind { point, files: 0 }).files += 1
  }

  found.values().sorted_by(kind => (-kind.files, -kind.point.bytes))
}

// Returns a file of each kind, the commonest first.
pub fn commonest(points: [Point]) -> List<Point> { kinds(points).map(kind => kind.point) }

// Whether `part` leaves out no more than a tenth of `whole`, or a file or two of a short series.
pub fn is_nearly_all(part: Int, whole: Int) -> Bool {
  whole - part <= max(whole / 10, min(whole / 4, 2))
}

// Returns the size of each unbroken run of files among the points.
pub fn run_lengths(points: [Point]) -> List<Int> {
  claim result.size <= points.size

  var lengths = List<Int>()
  for at, point in points {
    if at == 0 or points[at - 1].file + 1 != point.file { lengths.push(0) }
    lengths[lengths.size - 1] += 1
  }

  lengths
}

pub fn has_run_of(points: [Point], files: Int) -> Bool {
  run_lengths(points).any(length => length >= files)
}
