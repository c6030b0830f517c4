// Tells lost files, and a clock that was set back, from another rate.
//
// Files of the usual length at another spacing lie on the line of another rate. Two checks keep
// that from passing for a setup. Each is for its own input, and such files make a setup only if
// both let them.
// - `is_out_of_step` is for a stretch that's next to the true setup's, whatever their spacings.
//   It's asked while a history is divided. Only it catches stops that last no whole number of
//   files, and the faster rate that a clock makes by being set back.
// - `find` is for spacings that are whole multiples of a closer one, whichever stretches their
//   files fell into. Only it catches losses that outnumber the unbroken files, or that leave those
//   no stretch. It's asked after each division, which is then made again without the files it
//   names.
import ./bursts
import ./lines { Point, Range, min_files }
import ./stretches { Stretch, files_beyond_chance, position }

// Files that keep their length but are further apart are gaps, until there are this many in a row.
const files_to_slow_down = 10

// Like files with more than this many others between them are judged apart.
const max_files_between = 32

// Whether the stretch has the neighbor's usual files, and only their spacing makes them look
// different.
pub fn is_out_of_step(stretch: Stretch, neighbor: Stretch, max_miss_ms: Int) -> Bool {
  (ours, theirs) = (stretch.typical_file(), neighbor.typical_file())
  if not neighbor.line.fits(Point { ..theirs, bytes: ours.bytes }, max_miss_ms) { return false }
  is_smaller = stretch.fitted.size <= neighbor.fitted.size

  // Files that are further apart count as gaps, unless that goes on longer than luck would have it.
  if ours.ms > theirs.ms {
    return is_smaller and not stretch.has_run_of(files_to_slow_down)
  }

  // After a clock is set back, new files fall between the old, and every other one looks faster.
  ours.ms < theirs.ms
    and not stretch.has_run_of(min_files)
    and (is_smaller or neighbor.has_run_of(files_to_slow_down))
}

// `owners` has the stretch that each point fits, if there is one.
data Division {
  found: [Stretch],
  points: [Point],
  owners: List<Int?>,
  tolerance: Int,
  headers: Range,
}

// A file that's as long as a model. The next one starts `spacings` times as late as the model's.
data Member { at: Int, spacings: Int }

// The members around a model, in order.
data Group { members: List<Member>, meets_slower_setup: Bool }

// Returns the files that are no evidence of a rate, because those after them were lost. Files are
// numbered by their place in the station's series. `found` only shows where other setups are.
pub fn find(found: [Stretch], points: [Point], tolerance: Int, headers: Range) -> Set<Int> {
  var owners = List<Int?>.filled(points.size, none)
  for owner, stretch in found {
    for point in stretch.fitted { owners[position(point, points)] = owner }
  }

  division = Division { found, points, owners, tolerance, headers }
  var before_losses = Set<Int>(), is_judged = List.filled(points.size, false)
  for model in 0..points.size {
    if is_judged[model] { continue }
    group = division.group_around(model)
    close = group.members.filter(member => member.spacings == 1)
    wide = group.members.filter(member => member.spacings > 1)
    for member in close { is_judged[member.at] = true }

    if wide.is_empty() or not division.makes_a_setup(close, group) { continue }
    if division.is_interleaved(close, wide) { continue }
    for member in wide {
      if not division.may_be_at_a_change(member.at, model) {
        before_losses.add(points[member.at].file)
      }
    }
  }

  before_losses
}

// Returns how many of the model's spacings pass before the next start. It's none if that's no
// whole number, or the lengths differ by more than the few samples that a cut by the clock
// explains.
fn Division.spacings(self, at: Int, model: Int) -> Int? {
  (ours, theirs) = (@points[at], @points[model])
  if (ours.bytes - theirs.bytes).abs() > max(theirs.bytes - @headers.high, 0) / 1000 { return none }

  // The error in the model's spacing counts once for each, and the file has one of its own.
  [1, (ours.ms + theirs.ms / 2) / theirs.ms].first_where(count => {
    count > 0 and (ours.ms - count * theirs.ms).abs() <= i128(count + 1) * (@tolerance - 1)
  })
}

fn Division.group_around(self, model: Int) -> Group {
  (before, after) = (@group_beside(model, -1), @group_beside(model, 1))
  Group {
    members: before.members.reversed() + [Member { at: model, spacings: 1 }] + after.members,
    meets_slower_setup: before.meets_slower_setup or after.meets_slower_setup,
  }
}

// Goes from the model in the direction of `step`, as far as another setup.
fn Division.group_beside(self, model: Int, step: Int) -> Group {
  var members = List<Member>(), at = model + step, others = 0, of_other_setups = 0
  while 0 <= at < @points.size and others <= max_files_between and of_other_setups < min_files {
    if @spacings(at, model) is some(spacings) {
      if spacings > 1 and @is_in_a_long_run(at) {
        return Group { members: @without_slower_setup(members, at), meets_slower_setup: true }
      }

      members.push(Member { at, spacings })
      (others, of_other_setups) = (0, 0)
    } else {
      others += 1
      of_other_setups += Int(@is_another_setups(at, model))
    }

    at += step
  }

  Group { members, meets_slower_setup: false }
}

// A stretch of a few unlike files may be just a burst of restarts, which divides nothing.
fn Division.is_another_setups(self, at: Int, model: Int) -> Bool {
  owner = @owners[at] else return false
  fitted = @found[owner].fitted
  owner != @owners[model]
    and (fitted.size >= files_beyond_chance
      or bursts.has_like_lengths(fitted.map(file => file.bytes)))
}

// Whether it's one of enough files in a row with its spacing to make a slower setup. They needn't
// be in a stretch. They're held against each other, since rounded names may put only some of them
// at a multiple of a model's.
fn Division.is_in_a_long_run(self, at: Int) -> Bool {
  var files = 1
  for step in [-1, 1] {
    var next = at + step
    while files < files_to_slow_down
        and @points.get(next)?.file == @points[at].file + (next - at)
        and @spacings(next, at) == 1 {
      files += 1
      next += step
    }
  }

  files == files_to_slow_down
}

// The slower setup may have lost files too, so it has all of its spacing beyond the last close
// file.
fn Division.without_slower_setup(self, members: [Member], slower: Int) -> List<Member> {
  from = members.find_last_where(member => member.spacings == 1) else 0
  first = members[from..].find_where(member => @spacings(member.at, slower) == 1)
  copy members[..first.map(at => from + at) else members.size]
}

// Whether the close files are as many as any setup needs. They're held against the wider ones and
// the odd ones separately, so that nine losses are never too many if the rest make a setup.
fn Division.makes_a_setup(self, close: [Member], group: Group) -> Bool {
  (files, members) = (close.map(member => @points[member.at]), group.members)

  // Briefer files may be the same setup's, after restarts.
  shortest = members.map(member => @points[member.at].bytes).min() else panic("there's a model")
  span = @points[members[0].at..members[members.size - 1].at + 1]
  odd = span.count(point => point.bytes >= shortest) - members.size
  is_a_quarter = close.size * 3 >= max(members.size - close.size, odd)
  close.size >= min_files
    and (is_a_quarter or lines.has_run_of(files, files_beyond_chance))
    and (lines.has_run_of(files, min_files) or not group.meets_slower_setup)
}

// After a clock is set back, new files fall between the old, so each close spacing and one beside
// it add up to the true one. Losses can do that too, but many of them aren't so regular. This only
// keeps `find` from taking the true spacing for losses, and leaves the rest to `is_out_of_step`.
fn Division.is_interleaved(self, close: [Member], wide: [Member]) -> Bool {
  if wide.sum(member => member.spacings - 1) < files_to_slow_down { return false }
  widest = wide.max_by(member => member.spacings) else panic("some files were lost")
  wide.count(member => member.spacings == widest.spacings) >= min_files and close.all(member => {
    rest = @points[widest.at].ms - @points[member.at].ms
    [member.at - 1, member.at + 1].any(beside => {
      @points.get(beside) is some(point)
        and @spacings(beside, member.at) != 1
        and (point.ms - rest).abs() < 3 * @tolerance
    })
  })
}

// Whether the file is next to another setup's, and could be that one's short first or last file, or
// is needed to make its three. It's then judged as any file at a change is.
fn Division.may_be_at_a_change(self, at: Int, model: Int) -> Bool {
  owner = @owners[at] else return false
  [at - 1, at + 1].any(beside => {
    0 <= beside < @points.size
      and @owners[beside] == owner
      and @spacings(beside, model) is none
      and (@points[beside].bytes > @points[at].bytes or @found[owner].fitted.size == min_files)
  })
}
