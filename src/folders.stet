// Tells the folders that stand for dates from those that name stations.
//
// A name alone can't do that, since 2027/101/ may be a day or a station. But a date folder holds
// the recordings of its date, and so do the folders beside it. Numbered folders in a year, such as
// those of weeks, count as dates too if they follow one another in time.
import time
import ./lines { Range, is_nearly_all }
import ./names { Instant, ms_per_day }

const starts_tried = 10

// Folders may go by the clock of another zone than the names do.
const hours_ahead = [0, 3, -3, 6, -6, 9, -9, 12, -12]

// A folder that's named for a visit or a restart holds recordings from at most this far off.
const max_days_from_visit = 730

// A year's first or last week may lie in another year.
const days_beyond_year = 7

// What a folder's number may stand for.
type Part =
  | year
  | month
  | day
  | day_of_year
  | hour
  | minute
  | month_and_day
  | year_and_month
  | year_and_day
  | short_date
  | date_and_hour

data Reading { part: Part, hours_ahead: Int }

fn Reading.number_at(self, start: Instant) -> Int {
  moment = Moment.from_ms(start) + 1h * @hours_ahead
  (date, clock) = (time.date(moment), time.time_of_day(moment))
  (year, month, day) = (Int(date.year), Int(date.month), Int(date.day))
  match @part {
    :year => year
    :month => month
    :day => day
    :day_of_year => date.day_of_year()
    :hour => clock.hour
    :minute => clock.minute
    :month_and_day => month * 100 + day
    :year_and_month => year * 100 + month
    :year_and_day => year * 1000 + date.day_of_year()
    :short_date => year % 100 * 10_000 + month * 100 + day
    :date_and_hour => ((year * 100 + month) * 100 + day) * 100 + clock.hour
  }
}

// `digits` is empty unless the name is all numbers. `starts` has every recording below the folder.
data Folder { path: Text, parent: Text, name: Text, digits: Text, starts: List<Instant> }

// A folder that's taken for a date because it follows others. `span` is from its first start to its
// last.
data Turn { path: Text, span: Range }

// What the folders down to some depth amount to.
data Place { station: Text, is_dated: Bool, turn: Turn? = none }

// The recordings that are directly in one folder, and whose names differ only in their time. The
// folder's path is empty or ends with a slash.
pub data Series { folder: Text, pattern: Text, starts: List<Instant> }

// A series, as a part of the station that has this name.
data Member { name: Text, span: Range, turn: Turn? }

// Returns the station of each series, which is its path without the date folders.
pub fn station_names(series: [Series]) -> List<Text> {
  levels = by_depth(series)
  (apart, joined) = (judge(levels, joins_turns: false), judge(levels, joins_turns: true))
  var members = series.map(each => each.member(joined))

  // Without its number, a folder may have the name of a station that records at the same time.
  loop {
    var clashing = Set<Text>()
    for name, group in members.group_by(member => member.name) {
      if has_clash(group) { clashing.add(name) }
    }

    if clashing.is_empty() { return members.map(member => member.name) }
    for at, each in series {
      if clashing.has(members[at].name) { members[at] = each.member(apart) }
    }
  }
}

fn Series.member(self, places: Map<Text, Place>) -> Member {
  place = place_of(places, @folder)
  Member { name: "{place.station}{@pattern}", span: span_of(@starts), turn: place.turn }
}

// Whether something else in the station records during a folder's turn.
fn has_clash(members: [Member]) -> Bool {
  turns = Set.of(members.filter_map(member => member.turn)).map(turn => turn.span)
  not follow_one_another(turns)
    or members.any(member => member.turn is none and turns.any(span => span.meets(member.span)))
}

// Whether, in order of time, each span starts after the one before it ends.
fn follow_one_another(spans: [Range]) -> Bool {
  // No moment is in two of them.
  claim if result {
    every moment: Int { spans.count(span => span.has(moment)) <= 1 }
  }

  ordered = spans.sorted_by(span => span.low)
  for at in 1..ordered.size {
    if ordered[at].low <= ordered[at - 1].high { return false }
  }

  true
}

fn span_of(starts: [Instant]) -> Range {
  (some(low), some(high)) = (starts.min(), starts.max()) else panic("a folder has a recording")
  Range { low, high }
}

// Returns the place of each folder by its path.
fn judge(levels: [Map<Text, Folder>], joins_turns: Bool) -> Map<Text, Place> {
  var places = Map<Text, Place>(), turns = Set<Text>()
  places[""] = Place { station: "", is_dated: false }
  for depth, level in levels {
    below = if joins_turns and levels.get(depth + 1) is some(next) {
      next.values().filter(folder => folder.is_numbered()).group_by(folder => folder.parent)
    } else {
      Map()
    }

    alike = level.values().group_by(folder => {
      above = place_of(places, folder.parent)
      (above.station, above.is_dated, folder.digits.size)
    })

    for (_, is_below_a_date, _), folders in alike {
      dates = date_names(folders, is_below_a_date)
      turns.extend(taking_turns(folders, dates, below))
      for folder in folders {
        above = place_of(places, folder.parent)
        places[folder.path] = if turns.has(folder.path) {
          turn = Turn { path: folder.path, span: span_of(folder.starts) }
          Place { ..above, is_dated: true, turn }
        } else if dates.has(folder.name) {
          Place { ..above, is_dated: true }
        } else {
          Place { ..above, station: "{above.station}{folder.name}/" }
        }
      }
    }
  }

  places
}

// If these are a station's years, and their numbered folders follow one another, returns the paths
// of those and of any of the years that `dates` lacks. `numbered` is by parent.
fn taking_turns(
  folders: [Folder],
  dates: Set<Text>,
  numbered: Map<Text, List<Folder>>,
) -> List<Text> {
  // A year may have too many files from the one before it to pass for a date.
  are_all_years = folders.all(folder => folder.is_year())
    and follow_one_another(folders.map(folder => span_of(folder.starts)))
  var paths = List<Text>(), spans = List<Range>(), numbers = Set<Text>()
  for year in folders {
    inside = numbered.get(year.path) else continue
    if not dates.has(year.name) {
      if not are_all_years { continue }
      paths.push(year.path)
    } else if not year.is_year() {
      continue
    }

    for folder in inside {
      paths.push(folder.path)
      spans.push(span_of(folder.starts))
      numbers.add(folder.name)
    }
  }

  // One number by itself divides nothing, and is likelier to be a station.
  if numbers.size >= 2 and follow_one_another(spans) { paths } else { [] }
}

fn Folder.is_numbered(self) -> Bool { @name.size <= 2 and @name.parse_digits(10) is not none }

fn Folder.is_year(self) -> Bool {
  @name.size == 4 and [0, days_beyond_year, -days_beyond_year].any(days => {
    @holds_any(Reading { part: :year, hours_ahead: 24 * days })
  })
}

fn place_of(places: Map<Text, Place>, path: Str) -> Place {
  places.get(path) else panic("a folder is judged before what it holds")
}

fn by_depth(series: [Series]) -> List<Map<Text, Folder>> {
  var levels = List<Map<Text, Folder>>()
  for each in series {
    var parent = ""
    for depth, name in each.folder.split('/').filter(name => not name.is_empty()) {
      path = "{parent}{name}/"
      levels.grow_to(depth + 1, Map())
      edit folder = levels[depth].get_or_insert_by(path, () => {
        Folder { path, parent, name, digits: numbers_of(name).join(""), starts: [] }
      })

      folder.starts.extend(each.starts)
      parent = path
    }
  }

  levels
}

// It's empty unless the name is all numbers. Each gets at least two digits, so that 2027-2-9 is the
// same as 20270209.
fn numbers_of(name: Str) -> List<Text> {
  numbers = name.split_in(names.separators).filter(number => not number.is_empty())
  if not numbers.all(number => number.bytes.all(byte => byte.is_digit())) { return [] }
  numbers.map(number => number.pad_start(2, '0'))
}

// Folders of one name are judged alike, so that no station is divided between two answers.
fn date_names(folders: [Folder], is_below_a_date: Bool) -> Set<Text> {
  reading = shared_reading(folders, is_below_a_date)
  var dates = Set<Text>()
  for folder in folders {
    if folder.has_serial_number() { continue }
    if folder.is_visit() or (reading is some(known) and folder.holds_any(known)) {
      dates.add(folder.name)
    }
  }

  dates
}

// Two stations that record at the same time can't both fit one reading, so neither is a date.
fn shared_reading(folders: [Folder], is_below_a_date: Bool) -> Reading? {
  if folders[0].digits.is_empty() { return none }
  var best: Reading? = none, most = 0
  for hours in hours_ahead {
    for part in Part.all {
      // One small number by itself is likelier to be a station, even if it matches the month.
      has_year = part is :year | :year_and_month | :year_and_day | :short_date | :date_and_hour
      if folders.size == 1 and not has_year and not is_below_a_date { continue }
      reading = Reading { part, hours_ahead: hours }
      fitting = folders.count(folder => folder.fits(reading))
      if fitting == folders.size { return reading }
      if fitting > most { (best, most) = (reading, fitting) }
    }
  }

  if is_nearly_all(most, folders.size) { best } else { none }
}

fn Folder.fits(self, reading: Reading) -> Bool {
  number = @digits.to_int() else return false
  taken = min(starts_tried, @starts.size)
  var fitting = 0
  for at in 0..taken {
    if reading.number_at(@starts[at * @starts.size / taken]) == number { fitting += 1 }
  }

  is_nearly_all(fitting, taken)
}

fn Folder.holds_any(self, reading: Reading) -> Bool {
  number = @digits.to_int() else return false
  @starts.any(start => reading.number_at(start) == number)
}

// A whole date is no station's number. It may go on to the minute, the second or a second date.
fn Folder.is_visit(self) -> Bool {
  written = match @digits.size {
    8 | 16 => @digits[..8]
    12 | 14 => @digits[..]
    else => return false
  }

  visit = names.parse(written) else return false
  @starts.any(start => (start - visit.start).abs() <= max_days_from_visit * ms_per_day)
}

// Whether the date that the name may start with is followed by neither a time of day nor a date.
fn Folder.has_serial_number(self) -> Bool {
  var ends = List<Int>()
  for number in numbers_of(@name) { ends.push((ends.last() else 0) + number.size) }

  // A year and a day of the year have seven digits.
  date_end = if ends.has(7) { 7 } else { 8 }
  number_end = ends.first_where(end => end > date_end) else return false
  (date, number, rest) = (@digits[..date_end], @digits[date_end..number_end], @digits[date_end..])
  is_second_date = rest.size <= 8 and is_just_a_time(rest)
  not is_second_date and not is_just_a_time("{date}T{number}")
}

fn is_just_a_time(text: Str) -> Bool { names.parse(text)?.pattern == "*" }
