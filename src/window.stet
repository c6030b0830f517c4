// Works out which days to report on.
import time
import ./coverage { Span }
import ./names { ms_per_day }

// Whole days, which count from 1970. Both ends are included.
pub data Window { first: time.DayNumber, last: time.DayNumber } where first <= last

// The ends of a window that was asked for, either of which may have been left out.
pub data Dates { from: time.Date? = none, to: time.Date? = none }

pub fn Window.day_count(self) -> Size { @last - @first + 1 }

pub fn Window.span(self) -> Span {
  Span { from: @first * ms_per_day, to: (@last + 1) * ms_per_day }
}

pub fn Window.ms(self) -> Int { @day_count() * ms_per_day }

pub spec fn Window.recorded_ms(self, spans: [Span]) -> Int {
  coverage.recorded_ms(spans, @first * ms_per_day, (@last + 1) * ms_per_day)
}

// Returns, for each span that reaches into the window, the whole days that it does so on.
pub fn Window.days_reached_by(self, spans: [Span]) -> List<Span> {
  claim every days in result { @span().from <= days.from < days.to <= @span().to }
  claim every day in @first..=@last { is_reached(result, day) == is_reached(spans, day) }

  edges = @span()
  var found = List<Span>()
  for span in spans {
    (from, to) = (max(span.from, edges.from), min(span.to, edges.to))
    if from < to {
      found.push(Span { from: from.round_down(ms_per_day), to: to.round_up(ms_per_day) })
    }
  }

  found
}

pub spec fn is_reached(spans: [Span], day: Int) -> Bool {
  any span in spans {
    max(span.from, day * ms_per_day) < min(span.to, (day + 1) * ms_per_day)
  }
}

// `records` has the days of each station's whole record. Without any, there's no window.
pub fn Dates.window(self, records: [Window]) -> Window? {
  earliest = try records.map(record => record.first).min()
  latest = try records.map(record => record.last).max()
  (from, to) = (@from?.day_number(), @to?.day_number())
  Window {
    first: from else min(earliest, to else earliest),
    last: to else max(latest, from else latest),
  }
}
