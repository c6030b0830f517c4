// A weak battery restarts a recorder several times. These tests compare the survey with what
// happened.
import random
import ./drive { Listing }
import ./lines { Range }
import ./recorder { Recorder }
import ./setups { Search }
import ./survey { Station }

// At a change, the setup that didn't write the burst has half the rate.
type Place = at_the_start | in_the_middle | at_the_end | before_a_change | after_a_change

// A brief file, how many seconds it lasts, and how many the stop after it does.
data Restart { path: Text, bytes: Int, lasts: Int, stop: Int }

fn surveyed(post: Recorder) -> Station {
  stations: List<drive.Station> = [drive.Station("A", post.files)]
  search = Search { headers: Range { low: 0, high: 512 } }
  survey.of(Listing { stations, skipped: [], unreadable: [] }, search, none).stations[0]
}

fn restart(edit post: Recorder, lasts: Int, stop: Int) -> Restart {
  post.record(1s * lasts)
  post.pause(1s * stop)
  file = post.files[post.files.size - 1]
  Restart { path: file.path, bytes: file.bytes, lasts, stop }
}

fn random_history(seed: Int, place: Place, rate: Int) -> (Recorder, List<Restart>) {
  var rng = random.new(u64(seed)), post = Recorder { rate, header: 64 }, burst = List<Restart>()
  if place == :after_a_change { post.rate = rate / 2 }
  if place != :at_the_start { post.record(10m, 8) }
  post.rate = rate
  for _ in 0..rng.between(3, 8) {
    burst.push(restart(edit post, rng.between(10, 90), rng.between(10, 400)))
  }

  if place == :before_a_change { post.rate = rate / 2 }
  post.record(10m, if place == :at_the_end { 1 } else { 8 })
  (post, burst)
}

// Whether three of the files have like lengths, or lie on a line to the byte.
fn meets_the_exception(burst: [Restart]) -> Bool {
  files = burst.map(file => (file.bytes, file.lasts + file.stop)).sorted()
  for high, c in files {
    for middle, b in files[..high] {
      for a in files[..middle] {
        is_on_a_line = (b.0 - a.0) * (c.1 - a.1) == (c.0 - a.0) * (b.1 - a.1)
        if a.0 * 100 >= c.0 * 99 or is_on_a_line { return true }
      }
    }
  }

  false
}

// The seeds are fixed, because five files can lie near a line by chance too.
test "a burst of restarts makes no setup, and each of its stops is a gap" {
  (place, rate) = (each(Place.at_the_start, :in_the_middle, :at_the_end), each(8, 400))
  for seed in 0..500 {
    (post, burst) = random_history(seed, place, rate)
    if meets_the_exception(burst) { continue }
    station = surveyed(post)
    expect station.periods.size == 1
    expect station.breaks.all(found => found.kind == :gap)
    expect station.breaks.map(gap => (gap.file, gap.seconds.likeliest.units))
      == burst.map(file => (file.path, file.stop * 1000))
  }
}

test "a burst at a change makes no third setup, and each stop is within a gap's range" {
  (place, rate) = (each(Place.before_a_change, :after_a_change), each(8, 400))
  for seed in 0..500 {
    (post, burst) = random_history(seed, place, rate)

    // A file and a stop that's as long are just what half the rate gives.
    if meets_the_exception(burst) or burst.any(file => (file.stop - file.lasts).abs() <= 1) {
      continue
    }

    station = surveyed(post)
    expect station.periods.size == 2
    for file in burst {
      gap = station.breaks.first_where(found => found.kind == :gap and found.file == file.path)
      expect gap is some(found)
        and found.seconds.low.units <= file.stop * 1000 <= found.seconds.high.units
    }
  }
}
