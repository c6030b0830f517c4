// Works out how much of a window was recorded, by one station or by several at once.
import ./coverage { Span }
import ./timeline { Estimate, Timeline }
import ./window { Window }

// The times in a window when some station wasn't recording, in no order.
pub type Outages {
  least: List<Span> = [],  // if each file is at its longest, and each unknown day is full
  likeliest: List<Span> = [],
  most: List<Span> = [],  // if each file is at its shortest, and each unknown day is empty
  pub readonly has_unknown_day: Bool = false,
}
  claim coverage.are_covered_by(@least, @likeliest) and coverage.are_covered_by(@likeliest, @most)

// Under each reading, these have all of the other's outages.
pub spec fn Outages.include(self, other: Outages) -> Bool {
  coverage.are_covered_by(other.least, @least)
    and coverage.are_covered_by(other.likeliest, @likeliest)
    and coverage.are_covered_by(other.most, @most)
    and (@has_unknown_day or not other.has_unknown_day)
}

// The time in the window with no outage, at the low end, at the likeliest and at the high end.
pub spec fn Outages.low_ms(self, window: Window) -> Int { time_without(@most, window) }
pub spec fn Outages.likeliest_ms(self, window: Window) -> Int { time_without(@likeliest, window) }
pub spec fn Outages.high_ms(self, window: Window) -> Int { time_without(@least, window) }

spec fn time_without(outages: [Span], window: Window) -> Int {
  window.ms() - window.recorded_ms(outages)
}

pub proof fn more_outages_leave_less(all: Outages, own: Outages, window: Window) {
  require all.include(own)
  claim all.low_ms(window) <= own.low_ms(window)
  claim all.likeliest_ms(window) <= own.likeliest_ms(window)
  claim all.high_ms(window) <= own.high_ms(window)
}

pub fn Outages.new() -> Outages { Outages {} }

pub fn Outages.of(times: Timeline, window: Window) -> Outages {
  claim result.likeliest_ms(window) == window.recorded_ms(times.likeliest)
  claim result.has_unknown_day == not times.is_known_throughout(window)

  (edges, unknown) = (window.span(), times.unknown_days(window))
  likeliest = coverage.holes(times.likeliest, edges)
  proof coverage.opposites_add_up(times.likeliest, likeliest, edges.from, edges.to)
  Outages {
    least: coverage.holes(times.longest + unknown, edges),
    likeliest,
    most: coverage.holes(times.shortest, edges) + unknown,
    has_unknown_day: not unknown.is_empty(),
  }
}

pub fn Outages.add(edit self, other: Outages) {
  claim @include(other) and @include(old self)

  @least.extend(other.least)
  @likeliest.extend(other.likeliest)
  @most.extend(other.most)
  @has_unknown_day = @has_unknown_day or other.has_unknown_day
}

// Returns the time with no outage.
pub fn Outages.recorded(self, window: Window) -> Estimate {
  claim result.ms == @likeliest_ms(window)
  claim result.range.low == @low_ms(window) and result.range.high == @high_ms(window)

  edges = window.span()

  // The three times are in order because each list of outages covers the one before.
  proof coverage.more_moments_record_more(@least, @likeliest, edges.from, edges.to)
  proof coverage.more_moments_record_more(@likeliest, @most, edges.from, edges.to)
  Estimate.of(ms_without(@most, edges), ms_without(@likeliest, edges), ms_without(@least, edges))
}

fn ms_without(outages: [Span], edges: Span) -> Int {
  coverage.holes(outages, edges).sum(hole => hole.to - hole.from)
}
