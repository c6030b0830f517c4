// Sums up how much of a window each station recorded.
part proofs/summary

import time
import ./outages { Outages }
import ./survey { Findings, Percent, Seconds }
import ./timeline { Timeline }
import ./window { Window }

// The worst station comes first.
pub data Summary { from: time.Date, to: time.Date, stations: List<Station>, all_at_once: Share }

pub data Station { name: Text, percent: Share, gaps: Int, longest_gap_seconds: Seconds? }

// `likeliest` is none if a day is unknown.
pub data Share { likeliest: Percent?, low: Percent, high: Percent }

spec fn Share.is_at_most(self, other: Share) -> Bool {
  @low <= other.low
    and @high <= other.high
    and if @likeliest is some(own) { other.likeliest is some(theirs) and own <= theirs }
}

// Each figure is the time without these outages, over the window's length, rounded down.
spec fn Share.is_left_by(self, missed: Outages, window: Window) -> Bool {
  @low.units == missed.low_ms(window) * 10_000 / window.ms()
    and @high.units == missed.high_ms(window) * 10_000 / window.ms()
    and if @likeliest is some(percent) {
      not missed.has_unknown_day
        and percent.units == missed.likeliest_ms(window) * 10_000 / window.ms()
    } else {
      missed.has_unknown_day
    }
}

pub fn of(findings: [Findings], window: Window) -> Summary {
  claim result.stations.size == findings.size
  claim every station in result.stations { result.all_at_once.is_at_most(station.percent) }

  var stations = List<(Int, Station)>(), of_all = Outages.new()
  spec var counted = List<Outages>()
  for done, found in findings {
    invariant stations.size == done and counted.size == done

    // Each station's share comes from its own outages, which are among those of all the stations.
    invariant every at in 0..done {
      of_all.include(counted[at]) and stations[at].1.percent.is_left_by(counted[at], window)
    }

    own = Outages.of(found.times, window)
    station = describe(found.name, found.times, share(own, window), window)
    stations.push((own.recorded(window).range.low, station))
    of_all.add(own)
    spec counted = counted + [own]
  }

  all_at_once = share(of_all, window)
  prove every at in 0..stations.size { all_at_once.is_at_most(stations[at].1.percent) } by {
    shares_keep_order(all_at_once, of_all, stations[at].1.percent, counted[at], window)
  }

  stations.sort_by(((least_ms, _)) => least_ms)
  Summary {
    from: time.Date.from_day_number(window.first),
    to: time.Date.from_day_number(window.last),
    stations: stations.map(((_, station)) => station),
    all_at_once,
  }
}

fn describe(name: Str, times: Timeline, percent: Share, window: Window) -> Station {
  gaps = times.breaks_in(window).filter(found => found.kind() == :gap)
  longest = gaps.map(gap => gap.length.ms).max()
  Station {
    name,
    percent,
    gaps: gaps.size,
    longest_gap_seconds: longest.map(ms => Seconds.units(ms)),
  }
}

fn share(missed: Outages, window: Window) -> Share {
  claim result.is_left_by(missed, window)

  recorded = missed.recorded(window)
  Share {
    likeliest: if missed.has_unknown_day { none } else { percent_of(window, recorded.ms) },
    low: percent_of(window, recorded.range.low),
    high: percent_of(window, recorded.range.high),
  }
}

fn percent_of(window: Window, ms: Int) -> Percent { Percent.units(ms * 10_000 / window.ms()) }
