// Tells a burst of restarts from a setup that didn't last long.
//
// A weak battery makes a recorder write a few brief files, with a stop after each. Three of those
// often lie near a line by chance, which would pass for a low rate and hide the stops.
import ./changes { Settled }
import ./lines { Point, min_files }
import ./setups { Fit, Search }
import ./stretches { Stretch, files_beyond_chance }

// Files are numbered by their place in the station's series.
pub data Bursts {
  stopped: Set<Int> = Set(),   // the files that passed for a setup, but have a stop after them
  for_next: Set<Int> = Set(),  // those of them that only the setup after them explains
}

// `doubtful` has the files that fit the setup if they may do so by chance, and is otherwise empty.
data Candidate { fit: read Fit?, doubtful: List<Point> }

// `settled` has an entry for each stretch. `last_bytes` is the length of the station's last file.
pub fn find(found: [Stretch], settled: [Settled], last_bytes: Int, search: Search) -> Bursts {
  // A burst is no one's neighbor, so a setup is compared with the nearest that's still kept.
  var bursts = Bursts {}, kept = List<Candidate>()
  for at, stretch in found {
    final_bytes: Int? = if at == found.size - 1 { last_bytes } else { none }
    later = Candidate {
      fit: settled[at].fit,
      doubtful: doubtful_files(stretch, settled[at], final_bytes, search),
    }

    if kept.last() is some(earlier) and later.stopped_under(earlier) is some(files) {
      bursts.stopped.extend(files)
      continue
    }

    while kept.last() is some(earlier) and earlier.stopped_under(later) is some(files) {
      bursts.stopped.extend(files)
      bursts.for_next.extend(files)
      _ = kept.pop()
    }

    kept.push(later)
  }

  bursts
}

fn doubtful_files(
  stretch: Stretch,
  settled: Settled,
  final_bytes: Int?,
  search: Search,
) -> List<Point> {
  // Settling may have added a file at an edge, or left out one that fits but isn't certain.
  var files = (stretch.fitted + settled.fitted).sorted_by(point => point.file)
  files.dedup()
  if settled.fit is some(fit) { files.retain(point => fit.fits(point)) }
  if files.size >= files_beyond_chance { return [] }

  // A record may end before a new setup can be worked out. Its last file then counts too.
  var lengths = files.map(point => point.bytes)
  if settled.fit is none and final_bytes is some(bytes) { lengths.push(bytes) }
  if has_like_lengths(lengths) or setups.has_exact_fit(files, search) { [] } else { files }
}

// Whether three of the lengths are within 1% of the longest of those three.
pub fn has_like_lengths(lengths: [Int]) -> Bool {
  rising = lengths.sorted()
  for at in min_files - 1..rising.size {
    if rising[at] - rising[at - (min_files - 1)] <= rising[at] / 100 { return true }
  }

  false
}

// Returns the doubtful files that have a stop after them under the neighbor's setup. It's none if
// there aren't any, or if a doubtful file would run past the next start.
fn Candidate.stopped_under(self, neighbor: Candidate) -> List<Int>? {
  fit = try neighbor.fit
  stopped = @doubtful.filter(point => not fit.fits(point))
  all_end_early = stopped.all(point => fit.likeliest().line.duration(point.bytes) < point.ms)
  if all_end_early and not stopped.is_empty() { stopped.map(point => point.file) } else { none }
}
