// Adds up how much of each day was recorded.
import ./names { ms_per_day }

// The time from `from` up to, but not including, `to`.
pub data Span { from: Int, to: Int } where from <= to

pub fn Span.has(self, moment: Int) -> Bool { @from <= moment < @to }

// Returns the moment itself if it's inside, or else the nearer edge.
pub fn Span.nearest(self, moment: Int) -> Int { moment.clamp(@from, @to) }

// How much of the time from `from` to `to` is inside.
pub fn Span.ms_inside(self, from: Int, to: Int) -> Int { max(min(to, @to) - max(from, @from), 0) }

pub spec fn is_recorded(spans: [Span], moment: Int) -> Bool {
  any span in spans { span.from <= moment < span.to }
}

// Looks at each millisecond in turn, and counts it if any span holds it.
pub spec fn recorded_ms(spans: [Span], from: Int, to: Int) -> Int {
  claim 0 <= result <= max(to - from, 0)
  decreases to - from

  if to <= from { return 0 }
  recorded_ms(spans, from, to - 1) + if is_recorded(spans, to - 1) { 1 } else { 0 }
}

// `day` counts from 1970.
pub spec fn recorded_on(spans: [Span], day: Int) -> Int {
  recorded_ms(spans, day * ms_per_day, (day + 1) * ms_per_day)
}

// The same files, none of which lasts longer in `inner` than in `outer`.
pub spec fn lie_within(inner: [Span], outer: [Span]) -> Bool {
  inner.size == outer.size
    and every at, span in inner { span.from == outer[at].from and span.to <= outer[at].to }
}

// Longer files never make for less recorded time.
pub proof fn longer_spans_record_more(inner: [Span], outer: [Span], from: Int, to: Int) {
  require lie_within(inner, outer)
  claim recorded_ms(inner, from, to) <= recorded_ms(outer, from, to)
  decreases to - from

  if from < to { longer_spans_record_more(inner, outer, from, to - 1) }
}

// Every moment that `inner` holds is in `outer` too.
pub spec fn are_covered_by(inner: [Span], outer: [Span]) -> Bool {
  every moment: Int {
    if is_recorded(inner, moment) { is_recorded(outer, moment) }
  }
}

pub proof fn more_moments_record_more(inner: [Span], outer: [Span], from: Int, to: Int) {
  require are_covered_by(inner, outer)
  claim recorded_ms(inner, from, to) <= recorded_ms(outer, from, to)
  decreases to - from

  if from < to { more_moments_record_more(inner, outer, from, to - 1) }
}

pub proof fn opposites_add_up(spans: [Span], others: [Span], from: Int, to: Int) {
  require from <= to
  require every moment in from..to { is_recorded(spans, moment) != is_recorded(others, moment) }
  claim recorded_ms(spans, from, to) + recorded_ms(others, from, to) == to - from
  decreases to - from

  if from < to { opposites_add_up(spans, others, from, to - 1) }
}

pub proof fn some_span_reaches_in(spans: [Span], from: Int, to: Int) {
  claim (recorded_ms(spans, from, to) > 0)
    == any span in spans { max(span.from, from) < min(span.to, to) }
  decreases to - from

  if from < to { some_span_reaches_in(spans, from, to - 1) }
}

// From `from` to `to`, nothing is recorded before `start` and everything is from then on.
proof fn adds_a_run(spans: [Span], first: Int, from: Int, start: Int, to: Int) {
  require first <= from <= to and from <= start
  require every moment in from..to { is_recorded(spans, moment) == (start <= moment) }
  claim recorded_ms(spans, first, to) == recorded_ms(spans, first, from) + max(to - start, 0)
  decreases to - from

  if from < to { adds_a_run(spans, first, from, start, to - 1) }
}

// Returns how far recording has reached after each span. If the next one starts later than that,
// the time between is a gap.
pub fn reaches(spans: [Span]) -> List<Int> {
  require every at in 1..spans.size { spans[at - 1].from <= spans[at].from }
  claim result.size == spans.size

  // Each is the latest end so far.
  claim every at, end in result {
    (every a in 0..=at { spans[a].to <= end }) and any a in 0..=at { spans[a].to == end }
  }

  // A gap has no recorded time in it, and the rest of the time between two starts was recorded.
  claim every at in 1..spans.size {
    every moment in spans[at - 1].from..spans[at].from {
      is_recorded(spans, moment) == (moment < result[at - 1])
    }
  }

  var ends = List<Int>()
  for span in spans {
    ends.push(if ends.last() is some(end) and end > span.to { end } else { span.to })
  }

  ends
}

pub fn last_end(spans: [Span]) -> Int {
  claim (every span in spans { span.to <= result }) and any span in spans { span.to == result }

  spans.map(span => span.to).max() else panic("there's a span")
}

// Returns the time between the edges that no span holds. The spans may be in any order.
pub fn holes(spans: [Span], edges: Span) -> List<Span> {
  claim every moment: Int {
    is_recorded(result, moment) == (edges.has(moment) and not is_recorded(spans, moment))
  }

  claim result.sum(hole => hole.to - hole.from)
    == edges.to - edges.from - recorded_ms(spans, edges.from, edges.to)

  sorted = spans.sorted_by(each => each.from)
  var found = List<Span>(), reach = edges.from
  for done, span in sorted {
    invariant every earlier in sorted[..done] { edges.nearest(earlier.to) <= reach }
    invariant every moment: Int {
      is_recorded(found, moment)
        == (edges.from <= moment < reach and not is_recorded(sorted, moment))
    }

    invariant found.sum(hole => hole.to - hole.from)
      == reach - edges.from - recorded_ms(spans, edges.from, reach)

    start = edges.nearest(span.from)
    proof adds_a_run(
      spans,
      edges.from,
      reach,
      max(start, reach),
      max(reach, edges.nearest(span.to)),
    )
    if reach < start { found.push(Span { from: reach, to: start }) }
    reach = max(reach, edges.nearest(span.to))
  }

  proof adds_a_run(spans, edges.from, reach, edges.to, edges.to)
  if reach < edges.to { found.push(Span { from: reach, to: edges.to }) }
  found
}

// Returns the milliseconds that were recorded on each of `day_count` days.
pub fn by_day(spans: [Span], first_day: Int, day_count: Size) -> List<Int> {
  require every at in 1..spans.size { spans[at - 1].from <= spans[at].from }
  claim result.size == day_count

  // Overlapping time is counted once, and none is left out.
  claim every at, ms in result { ms == recorded_on(spans, first_day + at) }

  // No day is more than fully recorded.
  claim every ms in result { 0 <= ms <= ms_per_day }

  var totals = List.filled(day_count, 0), reach = Int.min_value()

  for done, span in spans {
    // The totals are right for the spans so far, and `reach` is the furthest that those go.
    invariant every at, ms in totals { ms == recorded_on(spans[..done], first_day + at) }
    invariant if done == 0 {
      reach == Int.min_value()
    } else {
      any earlier in spans[..done] { earlier.from <= spans[done - 1].from and earlier.to == reach }
    }

    prove every at in 0..day_count {
      recorded_on(spans[..done + 1], first_day + at)
        == recorded_on(spans[..done], first_day + at)
          + share_of_day(max(span.from, reach), span.to, first_day + at)
    } by {
      adds_only_new_time(
        spans,
        done,
        reach,
        (first_day + at) * ms_per_day,
        (first_day + at + 1) * ms_per_day,
      )
    }

    if span.to > reach {
      add_to_days(edit totals, first_day, Span { from: max(span.from, reach), to: span.to })
      reach = span.to
    }
  }

  totals
}

fn add_to_days(edit totals: [Int], first_day: Int, span: Span) {
  claim every at, ms in totals {
    ms == (old totals)[at] + share_of_day(span.from, span.to, first_day + at)
  }

  low = max(span.from.floor_div(ms_per_day) - first_day, 0)
  high = min(span.to.ceil_div(ms_per_day) - first_day, totals.size)
  if high <= low { return }
  for next in low..high {
    midnight = (first_day + next) * ms_per_day
    totals[next] += min(span.to, midnight + ms_per_day) - max(span.from, midnight)
  }
}

spec fn share_of_day(from: Int, to: Int, day: Int) -> Int {
  max(min(to, (day + 1) * ms_per_day) - max(from, day * ms_per_day), 0)
}

// The earlier spans start no later than the next one, so all of its time before `reach` is theirs.
proof fn adds_only_new_time(spans: [Span], next: Int, reach: Int, from: Int, to: Int) {
  require 0 <= next < spans.size
  require every earlier in spans[..next] { earlier.to <= reach }
  require reach <= spans[next].from
    or any earlier in spans[..next] { earlier.from <= spans[next].from and earlier.to == reach }
  claim recorded_ms(spans[..next + 1], from, to)
    == recorded_ms(spans[..next], from, to)
      + max(min(spans[next].to, to) - max(max(spans[next].from, reach), from), 0)
  decreases to - from

  if from < to { adds_only_new_time(spans, next, reach, from, to - 1) }
}
