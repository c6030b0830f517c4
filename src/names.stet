// Reads a recording's start time from its name.
import time

// Milliseconds since 1970 by the clock that named the files, from 1900 to the end of 9999.
pub type Instant = Int where -2_208_988_800_000 <= it <= time.max_millis

pub const ms_per_day = 86_400_000

// `pattern` is the name with * in place of the time.
pub data Name { pattern: Text, start: Instant, has_fraction: Bool }

// A way to write a time: a year, a day, and then the first few of the hour, minute and second.
data Layout { has_month: Bool, clock_fields: Int }

// Longer layouts come first, so that no part of a time is left in the station's name.
const layouts = [
  Layout { has_month: true, clock_fields: 3 },
  Layout { has_month: false, clock_fields: 3 },
  Layout { has_month: true, clock_fields: 2 },
  Layout { has_month: false, clock_fields: 2 },
  Layout { has_month: true, clock_fields: 1 },
  Layout { has_month: false, clock_fields: 1 },
  Layout { has_month: true, clock_fields: 0 },
  Layout { has_month: false, clock_fields: 0 },
]

// A later one is likelier to be a serial number, or a two-digit year and a month.
const last_year = 2099

const digits = ascii_set("0123456789")
pub const separators = ascii_set("-_.:Tt ")

// What may come before the hour, the minute and the second, as in 12h34m56.
const clock_separators = [separators, ascii_set("-_.:T hH"), ascii_set("-_.:T mM")]

// A time as it's written, which may not exist. Without a month, `day` counts from 1 January.
data Stamp {
  year: Int,
  month: Int?,
  day: Int,
  clock: [Int; 3],
  clock_fields: Int,
  ms: Int?,
  from: Int,
  end: Int,
}

// Returns none if the name has no time in it. A serial number may look like a date too, so the
// fullest time is taken, and of those the first that doesn't run on into another.
pub fn parse(name: Str) -> Name? {
  var best: Stamp? = none
  for at in 0..name.size {
    if not name[at].is_digit() or (at > 0 and name[at - 1].is_digit()) { continue }
    stamp = read_longest_stamp(name, at) else continue
    if stamp.instant() is none { continue }
    if best.map(earlier => stamp.outranks(earlier)) else true { best = stamp }
  }

  stamp = try best
  Name {
    pattern: "{name[..stamp.from]}*{name[stamp.end..]}",
    start: try stamp.instant(),
    has_fraction: stamp.ms is not none,
  }
}

fn Stamp.outranks(self, earlier: Stamp) -> Bool {
  @clock_fields > earlier.clock_fields
    or (@clock_fields == earlier.clock_fields and @from < earlier.end)
}

fn read_longest_stamp(text: [u8], at: Int) -> Stamp? {
  for layout in layouts {
    if read_stamp(text, at, layout) is some(stamp) { return stamp }
  }

  none
}

fn read_stamp(text: [u8], from: Int, layout: Layout) -> Stamp? {
  var at = from, clock = [0; 3]
  year = try read_field(text, edit at, 4, separators)
  month: Int? = if layout.has_month { try read_field(text, edit at, 2, separators) } else { none }
  day = try read_field(text, edit at, if layout.has_month { 2 } else { 3 }, separators)

  // A shorter number that stands so far from the date is likelier to be a station's.
  has_seconds = layout.clock_fields == 3
  if has_seconds { at = text.skip(at, separators) }
  for field in 0..layout.clock_fields {
    clock[field] = try read_field(text, edit at, 2, clock_separators[field])
  }

  // With no separator at all, more digits could as well make it a date with a month.
  may_run_on = layout.has_month or text.skip(from, digits) < at
  ms = if has_seconds { read_fraction(text, edit at, may_run_on) } else { none }
  if text.skip(at, digits) > at { return none }
  Stamp { year, month, day, clock, clock_fields: layout.clock_fields, ms, from, end: at }
}

// Reads `width` digits, which may follow one of `allowed`.
fn read_field(text: [u8], edit at: Int, width: Int, allowed: AsciiSet) -> Int? {
  if allowed.has(try text.get(at)) { at += 1 }
  field = try text.slice(at, at + width)
  at += width
  field.parse_digits(10)
}

// Reads a fraction of a second, if there is one, and returns its whole milliseconds. If it
// `may_run_on`, three or six digits need no point before them.
fn read_fraction(text: [u8], edit at: Int, may_run_on: Bool) -> Int? {
  has_point = (try text.get(at)) is '.' | ','
  from = at + Int(has_point)
  fraction = text[from..text.skip(from, digits)]
  if not has_point and not (may_run_on and fraction.size is 3 | 6) { return none }
  ms = try fraction.first_items(3).parse_digits(10)
  at = from + fraction.size
  ms * 10.pow(3 - min(fraction.size, 3))
}

fn Stamp.instant(self) -> Instant? {
  (hour, minute, second) = (@clock[0], @clock[1], @clock[2])
  if @year > last_year { return none }
  if hour > 23 or minute > 59 or second > 60 { return none }  // 60 is a leap second.
  day = (try @date()).day_number()
  Instant.of(day * ms_per_day + ((hour * 60 + minute) * 60 + second) * 1000 + (@ms else 0))
}

fn Stamp.date(self) -> time.Date? {
  if @month is some(month) { return time.Date.of(@year, month, @day) }
  date = try (try time.Date.of(@year, 1, 1)).plus_days(@day - 1)
  if date.year == @year { date } else { none }
}
