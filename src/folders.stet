// Tells the folders that stand for dates from those that name stations.
//
// A name alone can't do that, since 2027/101/ may be a day or a station. But a date folder holds
// the recordings of its date, and so do the folders beside it.
import time
import ./lines { is_nearly_all }
import ./names { Instant, ms_per_day }

const starts_sampled = 10

// Folders may go by the clock of another zone than the names do.
const hours_ahead = [0, 3, -3, 6, -6, 9, -9, 12, -12]

// A folder that's named for a visit or a restart holds recordings from at most this far off.
const max_days_from_visit = 730

// What a folder's number may stand for.
type Part =
  | year
  | month
  | day
  | day_of_year
  | hour
  | minute
  | month_and_day
  | year_and_month
  | year_and_day
  | short_date
  | date_and_hour

data Reading { part: Part, hours_ahead: Int }

fn Reading.number_at(self, start: Instant) -> Int {
  moment = Moment.from_ms(start) + 1h * @hours_ahead
  (date, clock) = (time.date(moment), time.time_of_day(moment))
  (year, month, day) = (Int(date.year), Int(date.month), Int(date.day))
  match @part {
    :year => year
    :month => month
    :day => day
    :day_of_year => date.day_of_year()
    :hour => clock.hour
    :minute => clock.minute
    :month_and_day => month * 100 + day
    :year_and_month => year * 100 + month
    :year_and_day => year * 1000 + date.day_of_year()
    :short_date => year % 100 * 10_000 + month * 100 + day
    :date_and_hour => ((year * 100 + month) * 100 + day) * 100 + clock.hour
  }
}

// `digits` is empty unless the name is all numbers. `starts` has every recording below the folder.
data Folder { path: Text, parent: Text, name: Text, digits: Text, starts: List<Instant> }

// What the folders down to some depth amount to.
data Place { station: Text, is_dated: Bool }

// `starts` has the recordings that are directly in each folder, whose path is empty or ends with a
// slash. Returns each of those paths without its date folders.
pub fn without_dates(starts: Map<Text, List<Instant>>) -> Map<Text, Text> {
  var places = Map<Text, Place>()
  places[""] = Place { station: "", is_dated: false }
  for level in by_depth(starts) {
    alike = level.values().group_by(folder => (place_of(places, folder.parent), folder.digits.size))
    for (above, _), folders in alike {
      dates = date_names(folders, above.is_dated)
      for folder in folders {
        places[folder.path] = if dates.has(folder.name) {
          Place { ..above, is_dated: true }
        } else {
          Place { ..above, station: "{above.station}{folder.name}/" }
        }
      }
    }
  }

  Map.of(starts.keys(), path => (path, place_of(places, path).station))
}

fn place_of(places: Map<Text, Place>, path: Str) -> Place {
  places.get(path) else panic("a folder is judged before what it holds")
}

fn by_depth(starts: Map<Text, List<Instant>>) -> List<Map<Text, Folder>> {
  var levels = List<Map<Text, Folder>>()
  for direct, times in starts {
    var parent = ""
    for depth, name in direct.split('/').filter(name => not name.is_empty()) {
      path = "{parent}{name}/"
      levels.grow_to(depth + 1, Map())
      edit folder = levels[depth].get_or_insert_by(path, () => {
        Folder { path, parent, name, digits: digits_of(name), starts: [] }
      })

      folder.starts.extend(times)
      parent = path
    }
  }

  levels
}

// Each number gets at least two digits, so that 2027-2-9 is the same as 20270209.
fn digits_of(name: Str) -> Text {
  numbers = name.split_in(names.separators).filter(number => not number.is_empty())
  if not numbers.all(number => number.bytes.all(byte => byte.is_digit())) { return "" }
  numbers.map(number => number.pad_start(2, '0')).join("")
}

// Folders of one name are judged alike, so that no station is divided between two answers.
fn date_names(folders: [Folder], is_below_a_date: Bool) -> Set<Text> {
  reading = shared_reading(folders, is_below_a_date)
  var dates = Set<Text>()
  for folder in folders {
    if folder.is_visit() or (reading is some(known) and folder.holds_any(known)) {
      dates.add(folder.name)
    }
  }

  dates
}

// Two stations that record at the same time can't both fit one reading, so neither is a date.
fn shared_reading(folders: [Folder], is_below_a_date: Bool) -> Reading? {
  if folders[0].digits.is_empty() { return none }
  var best: Reading? = none, most = 0
  for hours in hours_ahead {
    for part in Part.all {
      // One small number by itself is likelier to be a station, even if it matches the month.
      has_year = part is :year | :year_and_month | :year_and_day | :short_date | :date_and_hour
      if folders.size == 1 and not has_year and not is_below_a_date { continue }
      reading = Reading { part, hours_ahead: hours }
      fitting = folders.count(folder => folder.fits(reading))
      if fitting == folders.size { return reading }
      if fitting > most { (best, most) = (reading, fitting) }
    }
  }

  if is_nearly_all(most, folders.size) { best } else { none }
}

fn Folder.fits(self, reading: Reading) -> Bool {
  number = @digits.to_int() else return false
  taken = min(starts_sampled, @starts.size)
  var fitting = 0
  for at in 0..taken {
    if reading.number_at(@starts[at * @starts.size / taken]) == number { fitting += 1 }
  }

  is_nearly_all(fitting, taken)
}

fn Folder.holds_any(self, reading: Reading) -> Bool {
  number = @digits.to_int() else return false
  @starts.any(start => reading.number_at(start) == number)
}

// A whole date is no station's number. It may go on to the minute, the second or a second date.
fn Folder.is_visit(self) -> Bool {
  written = match @digits.size {
    8 | 16 => @digits[..8]
    12 | 14 => @digits[..]
    else => return false
  }

  visit = names.parse(written) else return false
  @starts.any(start => (start - visit.start).abs() <= max_days_from_visit * ms_per_day)
}
