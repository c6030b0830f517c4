// Sums up how much of a window each station recorded.
import time
import ./outages { Outages }
import ./survey { Findings, Percent, Seconds }
import ./timeline { Timeline }
import ./window { Window }

// The worst station comes first.
pub data Summary { from: time.Date, to: time.Date, stations: List<Station>, all_at_once: Share }

pub data Station { name: Text, percent: Share, gaps: Int, longest_gap_seconds: Seconds? }

// `likeliest` is none if a day is unknown.
pub data Share { likeliest: Percent?, low: Percent, high: Percent }

pub fn of(findings: [Findings], window: Window) -> Summary {
  var stations = List<(Int, Station)>(), of_all = Outages.new()
  for found in findings {
    own = Outages.of(found.times, window)
    station = describe(found.name, found.times, share(own, window), window)
    stations.push((own.recorded(window).range.low, station))
    of_all.add(own)
  }

  stations.sort_by(((least_ms, _)) => least_ms)
  Summary {
    from: time.Date.from_day_number(window.first),
    to: time.Date.from_day_number(window.last),
    stations: stations.map(((_, station)) => station),
    all_at_once: share(of_all, window),
  }
}

fn describe(name: Str, times: Timeline, percent: Share, window: Window) -> Station {
  gaps = times.breaks_in(window).filter(found => found.kind == :gap)
  longest = gaps.map(gap => gap.length.ms).max()
  Station {
    name,
    percent,
    gaps: gaps.size,
    longest_gap_seconds: longest.map(ms => Seconds.units(ms)),
  }
}

fn share(missed: Outages, window: Window) -> Share {
  recorded = missed.recorded(window)
  Share {
    likeliest: if missed.has_unknown_day { none } else { percent_of(window, recorded.ms) },
    low: percent_of(window, recorded.range.low),
    high: percent_of(window, recorded.range.high),
  }
}

fn percent_of(window: Window, ms: Int) -> Percent {
  edges = window.span()
  Percent.units(ms * 10_000 / (edges.to - edges.from))
}
