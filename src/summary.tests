// Surveys random stations whose true history is known, and counts a window's minutes one by one.
import random
import ./drawn { listing_of }
import ./drive
import ./lines { Range }
import ./recorder { Recorder, new_year }
import ./setups { Search }
import ./window { Dates }

const minute = 60_000
const minutes_per_day = 1440

// Minutes count from the new year. A station with too few files has no setup.
data Truth { station: drive.Station, files: List<(Int, Int)>, has_setup: Bool }

fn random_station(name: Str, edit rng: random.Rng) -> Truth {
  var post = Recorder { elapsed: rng.between(-48, 48) * 30 * minute }, files = List<(Int, Int)>()
  has_setup = rng.below(5) > 0
  for at in 0..if has_setup { rng.between(8, 40) } else { 2 } {
    is_faulty = at % 6 == 5
    minutes = if is_faulty and rng.below(2) == 0 { rng.between(40, 119) } else { 120 }
    files.push((post.elapsed / minute, post.elapsed / minute + minutes))
    post.record(1m * minutes)
    if is_faulty { post.pause(30m * rng.between(-1, 40)) }
  }

  Truth { station: drive.Station(name, post.files), files, has_setup }
}

// Whether the station recorded that minute, or none if its day is unknown.
fn Truth.records(self, at: Int) -> Bool? {
  if @has_setup { return @files.any(((from, to)) => from <= at < to) }
  if at < @files[0].0.round_down(minutes_per_day) { false } else { none }
}

// Returns the start and length of each gap.
fn Truth.gaps(self, minutes: [Int]) -> List<(Int, Int)> {
  is_gap = minutes.map(at => if @has_setup { @records(at) == false } else { at < @files[0].0 })
  minutes
    .chunks_by(at => is_gap[at - minutes[0]])
    .filter(run => is_gap[run[0] - minutes[0]])
    .map(run => (run[0], Int(run.size)))
}

fn least_minutes(truths: [Truth], minutes: [Int]) -> Int {
  minutes.count(at => truths.all(truth => truth.records(at) else false))
}

fn true_share(truths: [Truth], minutes: [Int]) -> Share {
  most_minutes = minutes.count(at => truths.all(truth => truth.records(at) else true))
  low = Percent.units(least_minutes(truths, minutes) * 10_000 / minutes.size)
  is_known = minutes.all(at => truths.all(truth => truth.records(at) is not none))
  Share {
    likeliest: if is_known { low } else { none },
    low,
    high: Percent.units(most_minutes * 10_000 / minutes.size),
  }
}

fn Truth.summed_up(self, minutes: [Int]) -> Station {
  gaps = @gaps(minutes)
  Station {
    name: @station.name,
    percent: true_share([self], minutes),
    gaps: gaps.size,
    longest_gap_seconds: gaps.map(gap => gap.1).max().map(length => Seconds.units(length * minute)),
  }
}

test "the summary and the gaps match a count of the minutes" (seed: u64) {
  var rng = random.new(seed)
  truths = List.filled_by(rng.between(1, 3), at => random_station("S{at}", edit rng))
  first = rng.between(-2, 4)
  last = first + rng.below(3)
  minutes = List.filled_by((last - first + 1) * minutes_per_day, at => first * minutes_per_day + at)
  [from, to] = [first, last].map(day => time.date(Moment.from_ms(new_year) + 24h * day))
    else panic("there are two")

  listing = listing_of(truths.map(truth => truth.station))
  search = Search { headers: Range.only(512) }
  worst_first = truths.sorted_by(truth => least_minutes([truth], minutes))
  expected = Summary {
    from,
    to,
    stations: worst_first.map(truth => truth.summed_up(minutes)),
    all_at_once: true_share(truths, minutes),
  }

  found = survey.of(listing, search, none, Dates { from, to })
  expect found.summary == expected
  expect survey.summary_of(listing, search, none, Dates { from, to }) == expected
  for at, truth in truths {
    gaps = found.stations[at].breaks.filter(each => each.kind == :gap)
    expect gaps.map(gap => (gap.start.ms() - new_year, gap.seconds.likeliest.units))
      == truth.gaps(minutes).map(((start, length)) => (start * minute, length * minute))
  }
}

test "a file that lasts to the end of the calendar takes the window there" {
  var post = Recorder {}
  post.record(1h, 6)
  post.add_bytes(200_000_000_000_000)
  listing = listing_of([drive.Station("A", post.files)])
  sums = survey.summary_of(listing, Search { headers: Range.only(512) }, none, Dates {})
    else panic("there are recordings")
  expect "{sums.to}" == "9999-12-31" and sums.all_at_once.likeliest == 99.99
}
