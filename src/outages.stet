// Works out how much of a window was recorded, by one station or by several at once.
import ./coverage { Span }
import ./timeline { Estimate, Timeline }
import ./window { Window }

// The times in a window when some station wasn't recording, in no order.
pub type Outages {
  least: List<Span> = [],  // if each file is at its longest, and each unknown day is full
  likeliest: List<Span> = [],
  most: List<Span> = [],  // if each file is at its shortest, and each unknown day is empty
  pub readonly has_unknown_day: Bool = false,
}

pub fn Outages.new() -> Outages { Outages {} }

pub fn Outages.of(times: Timeline, window: Window) -> Outages {
  (edges, unknown) = (window.span(), times.unknown_days(window))
  Outages {
    least: coverage.holes(times.longest + unknown, edges),
    likeliest: coverage.holes(times.likeliest, edges),
    most: coverage.holes(times.shortest, edges) + unknown,
    has_unknown_day: not unknown.is_empty(),
  }
}

pub fn Outages.add(edit self, other: Outages) {
  @least.extend(other.least)
  @likeliest.extend(other.likeliest)
  @most.extend(other.most)
  @has_unknown_day = @has_unknown_day or other.has_unknown_day
}

// Returns the time with no outage.
pub fn Outages.recorded(self, window: Window) -> Estimate {
  edges = window.span()
  Estimate.of(ms_without(@most, edges), ms_without(@likeliest, edges), ms_without(@least, edges))
}

fn ms_without(outages: [Span], edges: Span) -> Int {
  coverage.holes(outages, edges).sum(hole => hole.to - hole.from)
}
