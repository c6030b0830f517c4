// Decides which of the files at a change are certain to be one setup's or the other's.
//
// A stretch's line can't decide that. Its header is only a guess, so it tilts to take in a stray
// file at its end. Here each setup is worked out without that file, which is then held against it.
import ./lines { Point, Range, are_among, is_series, min_files }
import ./setups { Fit, Search }
import ./stretches { Stretch, position }

// A schedule may be recent, so a usual length is also looked for among this many files by a change.
// The new setup has more, so that a few lost files in a row can't pass for its schedule.
const old_files_near = 5
const new_files_near = 20

// A stretch, once the files at its ends have been judged.
pub data Settled {
  own: Range,           // the files that go to this setup, whatever becomes of those beyond them
  sure: Range,          // those of them that are certain to be its files
  fitted: List<Point>,  // the files that `fit` rests on
  fit: Fit?,
}

// The setups take turns, and a file at a change is certain only if it fits.
pub spec fn are_judged_in_order(settled: [Settled], points: [Point]) -> Bool {
  (every each in settled {
    each.own.low <= each.sure.low and each.sure.high <= each.own.high
  })
    and every at in 1..settled.size {
      (earlier, later) = (settled[at - 1], settled[at])
      earlier.own.high < later.own.low
        and earlier.is_judged(earlier.own.high, points)
        and later.is_judged(later.own.low, points)
    }
}

pub spec fn Settled.is_judged(self, file: Int, points: [Point]) -> Bool {
  any point in points {
    point.file == file and if @sure.has(file) and @fit is some(fit) { fit.is_fitted_by(point) }
  }
}

// The setup rests on different files from among `points`.
pub spec fn rests_on(
  fit: Fit?,
  fitted: [Point],
  points: [Point],
  tolerance: Int,
  search: Search,
) -> Bool {
  is_series(fitted)
    and are_among(fitted, points)
    and if fit is some(known) { known.is_fit_of(fitted, tolerance, search) }
}

// A stretch's setup, as the files that aren't in question show it.
type Side {
  witnesses: List<Point>,
  fit: Fit?,
  leeway: i128,  // how many bytes a file may miss the setup by
  tolerance: Int,
  search: Search,
}

// How well a file fits a side, from the worst to the best.
type Evidence = nothing | clock_step | fits_a_tie | fits | fits_and_adjoins

// A setup's outermost file. `at` is its place among the points.
data Edge { at: Int, evidence: Evidence }

// `all` is the whole of the station's series.
pub fn settle(
  found: [Stretch],
  points: [Point],
  all: Range,
  tolerance: Int,
  search: Search,
) -> List<Settled> {
  proved require is_series(points), stretches.are_parts_of(found, points)
  proved require every point in points { all.has(point.file) }

  // Losing a stray file never leaves a rate that only one or two files establish.
  claim every each in result { each.fit is none or each.fitted.size >= 3 }
  claim every each in result { rests_on(each.fit, each.fitted, points, tolerance, search) }
  claim result.size == found.size and are_judged_in_order(result, points)
  claim result.is_empty()
    or (result[0].own.low == all.low and result[result.size - 1].own.high == all.high)

  var sides = List.filled_by(found.size, at => {
    fitted = found[at].fitted
    inner = fitted[Int(at > 0)..fitted.size - Int(at < found.size - 1)]
    Side.of(fitted, inner, tolerance, search)
  })

  var settled = List<Settled>(), first: Edge? = none
  for at, stretch in found {
    invariant sides.size == found.size and settled.size == at
    invariant (first is none) == (at == 0 or at == found.size)
    invariant if 0 < at == found.size { settled[at - 1].own.high == all.high }
    invariant if first is some(edge) {
      0 <= edge.at < points.size
        and settled[at - 1].own.high < points[edge.at].file
        and settled[at - 1].is_judged(settled[at - 1].own.high, points)
        and any point in found[at].fitted { points[edge.at].file <= point.file }
    }

    invariant every later in at..found.size {
      sides[later].is_side_of(found[later].fitted, tolerance, search)
    }

    change = sides.get(at + 1).map(later => edges(points, first?.at else 0, sides[at], later))
    last = change.map(((last_old, _)) => last_old)
    own = Range {
      low: first.map(edge => points[edge.at].file) else all.low,
      high: last.map(edge => points[edge.at].file) else all.high,
    }

    outermost = [first, last].filter_map(edge => points[(try edge).at])
    fitted = sides[at].fitted(stretch, own, outermost, proof_only(points))
    var fit = sides[at].fit.take()
    if fitted.size < min_files {
      fit = none
    } else if fitted != sides[at].witnesses {
      fit = setups.fit(fitted, tolerance, search)
    }

    // A setup that fits none of its own files isn't established.
    fitting = fitting_files(points, own, first, last, fit)
    if fitting is none { fit = none }
    sure = without_clock_steps(fitting else own, own, first, last)
    settled.push(Settled { own, sure, fitted, fit })
    first = change.map(((_, first_new)) => first_new)
  }

  settled
}

// An edge was judged by a trial setup, and may only be the best of files that all fit badly. So
// this moves each one inward until it's at a file that fits the setup that will be reported.
fn fitting_files(points: [Point], own: Range, first: Edge?, last: Edge?, fit: Fit?) -> Range? {
  proved require is_series(points)
  proved require if first is some(edge) { points.get(edge.at)?.file == own.low }
  proved require if last is some(edge) { points.get(edge.at)?.file == own.high }
  proved require every point in points {
    (first is not none or own.low <= point.file) and (last is not none or point.file <= own.high)
  }

  claim if result is some(files) { own.low <= files.low and files.high <= own.high }
  claim if result is some(files) and fit is some(known) {
    every edge in [first, last] {
      if edge is some(outer) and files.has(points[outer.at].file) {
        known.is_fitted_by(points[outer.at])
      }
    }
  }

  known = fit else return own
  candidates = points[first?.at else 0..last.map(edge => edge.at + 1) else points.size]
  low = try candidates.first_where(point => known.fits(point))
  high = try candidates.last_where(point => known.fits(point))
  Range {
    low: if first is none { own.low } else { low.file },
    high: if last is none { own.high } else { high.file },
  }
}

fn without_clock_steps(files: Range, own: Range, first: Edge?, last: Edge?) -> Range {
  claim files.low <= result.low and result.high <= files.high

  Range.of(
    max(files.low, own.low + Int(first?.evidence == :clock_step)),
    min(files.high, own.high - Int(last?.evidence == :clock_step)),
  ) else files
}

// Returns the old setup's last file and the new one's first. The old setup's begin at `from`.
fn edges(points: [Point], from: Int, earlier: Side, later: Side) -> (Edge, Edge) {
  proved require is_series(points), are_among(later.witnesses, points), 0 <= from < points.size
  proved require every witness in later.witnesses { points[from].file < witness.file }
  claim from <= result.0.at < result.1.at < points.size
  claim any witness in later.witnesses { points[result.1.at].file <= witness.file }

  var last_old = Edge { at: from, evidence: :nothing }
  for at in reverse from..position(later.witnesses[0], points) {
    last_old = Edge { at, evidence: earlier.evidence(points[at]) }
    lead = Int(last_old.evidence) - Int(later.evidence(points[at]))
    is_old = lead > 0 or (lead == 0 and not has_only_new_length(points[at], earlier, later))
    if last_old.evidence != :nothing and is_old { break }
  }

  var first_new = last_old
  end = position(later.last_witness(), points) + 1
  for at in last_old.at + 1..end {
    first_new = Edge { at, evidence: later.evidence(points[at]) }
    if first_new.evidence != :nothing and not has_only_old_length(points[at], earlier, later) {
      break
    }
  }

  (last_old, first_new)
}

// Under a drifting clock, a file fits both setups if their headers differ by little.
fn has_only_new_length(point: Point, earlier: Side, later: Side) -> Bool {
  point.bytes == later.witnesses[0].bytes and point.bytes != earlier.last_witness().bytes
}

// A stop can make the old setup's last file fit the new one exactly, and lengths can't show that.
fn has_only_old_length(point: Point, earlier: Side, later: Side) -> Bool {
  earlier.has_usual_length(point, earlier.witnesses.last_items(old_files_near))
    and not later.has_usual_length(point, later.witnesses.first_items(new_files_near))
}

// `inner` has those of a stretch's files that aren't next to a change.
fn Side.of(fitted: [Point], inner: [Point], tolerance: Int, search: Search) -> Side {
  claim result.is_side_of(fitted, tolerance, search)

  // A file that's just like the one in the middle isn't a stray.
  middle = fitted[fitted.size / 2]
  var witnesses = fitted.filter(point => {
    inner[0].file <= point.file <= inner[inner.size - 1].file
      or (point.bytes, point.ms) == (middle.bytes, middle.ms)
  })

  var fit = if is_like_pair(witnesses) {
    setups.fit(witnesses.repeat(2), tolerance, search)
  } else if witnesses.size >= min_files {
    setups.fit(witnesses, tolerance, search)
  } else {
    none
  }

  if fit is none and witnesses != fitted {
    witnesses = fitted
    fit = setups.fit(witnesses, tolerance, search)
  }

  Side {
    leeway: fit.map(known => leeway(known, witnesses)) else 0,
    witnesses,
    fit,
    tolerance,
    search,
  }
}

// Two files that are alike allow the same setups as four would. So they're counted twice to get a
// setup that a third file can be held against, but that one is never reported.
fn is_like_pair(files: [Point]) -> Bool { files.size == 2 and files[0].bytes == files[1].bytes }

spec fn Side.is_side_of(self, fitted: [Point], tolerance: Int, search: Search) -> Bool {
  are_among(@witnesses, fitted)
    and if @fit is some(fit) and @witnesses.size >= 3 {
      fit.is_fit_of(@witnesses, tolerance, search)
    }
}

// If a setup's files miss it at all, the next may miss it by a little more than any so far.
fn leeway(fit: Fit, witnesses: [Point]) -> i128 {
  line = fit.likeliest().line

  // Under a drifting clock any name may be off, even if the intervals so far were all alike.
  if fit.timekeeping != :no_drift { return fit.end_error_ms * line.payload() / line.pivot.ms }
  misses = witnesses
    .filter(point => line.fits(point, fit.end_error_ms))
    .map(point => line.miss_bytes(point))
    .filter(bytes => bytes > 0)

  // One stray file doesn't lower the standard of those that fit to the byte.
  if fit.is_exact and misses.size == 1 { 0 } else { 2 * (misses.max() else 0) }
}

// Returns the files that the setup finally rests on. Those at its edges count even if the stretch's
// line missed them, and one beyond them only if it could be the setup's and is needed.
fn Side.fitted(
  self,
  stretch: Stretch,
  own: Range,
  outermost: [Point],
  points: ProofOnly<[Point]>,
) -> List<Point> {
  proved require is_series(points), are_among(stretch.fitted, points), are_among(outermost, points)
  claim is_series(result) and are_among(result, points)

  var fitted = stretch.fitted.filter(point => own.has(point.file))
  for point in outermost { fitted.push_unique(point) }
  if fitted.size < min_files and @fit is some(fit) {
    for point in stretch.fitted {
      invariant are_among(fitted, points) and has_no_repeats(fitted)

      if fit.fits(point) { fitted.push_unique(point) }
    }
  }

  fitted.sorted_by(point => point.file)
}

spec fn has_no_repeats(points: [Point]) -> Bool {
  every later in 0..points.size {
    every earlier in 0..later { points[earlier].file != points[later].file }
  }
}

fn Side.last_witness(self) -> Point { @witnesses[@witnesses.size - 1] }

// Whether half of the `near` files, or of all the setup's, are as long as this one.
fn Side.has_usual_length(self, point: Point, near: [Point]) -> Bool {
  @is_usual_among(point, near) or @is_usual_among(point, @witnesses)
}

fn Side.is_usual_among(self, point: Point, files: [Point]) -> Bool {
  files.count(file => (file.bytes - point.bytes).abs() <= @leeway) * 2 >= files.size
}

fn Side.evidence(self, point: Point) -> Evidence {
  span = Range { low: @witnesses[0].file, high: @last_witness().file }
  fit = @fit else return if span.has(point.file) { :fits } else { :nothing }
  adjoins = span.low - 1 <= point.file <= span.high + 1
  if @fits_closely(point, fit) {
    return if adjoins { :fits_and_adjoins } else { :fits }
  }

  // A clock that drifts slightly moves one name in many. That file isn't certain, but giving it to
  // the other setup would put a long gap in an unbroken record.
  if fit.fits(point) and @is_usual_among(point, @witnesses) { return :clock_step }

  if adjoins and not span.has(point.file) and @fits_a_tie(point) { :fits_a_tie } else { :nothing }
}

fn Side.fits_closely(self, point: Point, fit: Fit) -> Bool {
  fit.fits(point) and fit.likeliest().line.miss_bytes(point) <= @leeway
}

// A short file may choose among setups that tie. A file and a stop often fit one of those by chance
// too, but together they usually last longer than any of the setup's files.
fn Side.fits_a_tie(self, point: Point) -> Bool {
  if @witnesses.all(witness => witness.ms <= point.ms) { return false }
  copies = if is_like_pair(@witnesses) { 2 } else { 1 }
  with_file = (@witnesses.repeat(copies) + [point]).sorted_by(each => each.file)
  setups.fit(with_file, @tolerance, @search) is some(fit) and @fits_closely(point, fit)
}
