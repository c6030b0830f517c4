// Works out which days to report on.
import time
import ./coverage { Span }
import ./names { ms_per_day }

// Whole days, which count from 1970. Both ends are included.
pub data Window { first: time.DayNumber, last: time.DayNumber } where first <= last

// The ends of a window that was asked for, either of which may have been left out.
pub data Dates { from: time.Date? = none, to: time.Date? = none }

pub fn Window.day_count(self) -> Size { @last - @first + 1 }

pub fn Window.span(self) -> Span {
  Span { from: @first * ms_per_day, to: (@last + 1) * ms_per_day }
}

// `records` has the days of each station's whole record. Without any, there's no window.
pub fn Dates.window(self, records: [Window]) -> Window? {
  earliest = try records.map(record => record.first).min()
  latest = try records.map(record => record.last).max()
  (from, to) = (@from?.day_number(), @to?.day_number())
  Window {
    first: from else min(earliest, to else earliest),
    last: to else max(latest, from else latest),
  }
}
