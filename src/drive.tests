import file_details
import random
import system { FakeDisk }
import zone
import ./drawn { one_of }
import ./recorder

with Fs, Disk, FileInfo, FileControl = FakeDisk.new()

fn add(path: Str, bytes: Size) { Fs.files["post/{path}"] = List.filled(bytes, u8(0)) }

fn summary(station: Station) -> Text {
  "{station.name} {station.recordings.map(recording => recording.bytes)}"
}

test "recordings are grouped by station, and ordered by time" {
  add("B/2027-01-02.raw", 2)
  add("B/20270101.raw", 1)
  add("B/2026/20261231.raw", 3)
  add("A_20270101.raw", 0)
  expect list("post", "").stations.map(summary) == ["A_*.raw [0]", "B/*.raw [3, 1, 2]"]
}

test "other entries are accounted for" {
  add("20270101.raw", 1)
  add("20270101.raw.md5", 33)
  add("notes.raw", 1)
  file_details.make_pipe("post/20270102.raw", 0o600)
  file_details.make_symlink("20270101.raw", "post/latest")

  listing = list("post", ".raw")
  expect listing.stations.map(summary) == ["*.raw [1]"]
  expect listing.skipped.map(entry => "{entry.path}: {entry.reason}") == [
    "20270102.raw: not a regular file",
    "latest: a link, which isn't followed",
    "notes.raw: no start time in its name",
  ]
}

test "a folder that can't be read is reported, and the rest are listed" {
  add("A/20270101.raw", 1)
  add("B/20270101.raw", 2)
  file_details.chmod("post/A", 0)

  listing = list("post", "")
  expect listing.stations.map(summary) == ["B/*.raw [2]"]
  expect listing.unreadable == [`"A": access is denied`]
}

test "numbered stations below a date folder aren't one station" {
  (one, other) = each(("4711", "4712"), ("T01", "T02"), ("101", "102"))
  for hour in 10..14 { add("2027/{one}/20270101T{hour}.raw", 1) }
  for hour in [10, 13] { add("2027/{other}/20270101T{hour}.raw", 2) }
  expect list("post", "").stations.map(summary)
    == ["{one}/*.raw [1, 1, 1, 1]", "{other}/*.raw [2, 2]"]
}

test "a year's folder can be surveyed by itself" {
  for day in [1, 2, 4] { add("00{day}/2027010{day}T12.raw", day) }
  expect list("post", "").stations.map(summary) == ["*.raw [1, 2, 4]"]
}

// S stands for the station's folder, and the rest is a format for the time.
const layouts = [
  "S",
  "S/%Y",
  "%Y/S",
  "%Y/S/%j",
  "%Y/%m/S/%d",
  "%Y/%m/%d/S",
  "S/%Y/%j/%H",
  "S/%Y/%-m/%-d",
  "%Y-%m/%Y-%m-%d/S",
  "%Y%m%d/S",
  "S/%Y.%j",
  "S/%Y/%m%d",
]

const station_pairs = [
  ("1", "2"),
  ("01", "02"),
  ("00", "10"),
  ("101", "102"),
  ("2026", "2027"),
  ("20261", "20262"),
  ("T", "T01"),
  ("ANMO", "4711"),
]

// A file's length tells whose it is. The second station has an outage.
test "each station has just its own files, however the folders are arranged" (seed: u64) {
  var rng = random.new(seed)
  layout = one_of(edit rng, layouts)
  (one, other) = one_of(edit rng, station_pairs)
  spacing = 1h * one_of(edit rng, [1, 5, 24, 500])
  first = Moment.from_ms(recorder.new_year) + 1h * rng.between(-100, 3000)
  for at in 0..12 {
    start = first + spacing * at
    path = zone.format("{layout}/%Y%m%dT%H.raw", start)
    add(path.replace("S", one), 1)
    if not 4 <= at < 7 { add(path.replace("S", other), 2) }
  }

  lengths = list("post", "").stations.map(station => station.recordings.map(file => file.bytes))
  expect lengths.sorted() == [List.filled(12, 1), List.filled(9, 2)]
}

fn station_names(paths: [Str]) -> List<Text> {
  for path in paths { add(path, 1) }
  list("post", "").stations.map(station => station.name)
}

test "date folders don't divide a station, and other folders do" {
  (path, name) = each(
    ("A/2027/02/09/20270209.raw", "A/*.raw"),
    ("2027-02-09/A/20270209.raw", "A/*.raw"),
    ("2027/A/040/20270209.raw", "A/*.raw"),
    ("A/2028/20271231T235959.raw", "A/*.raw"),
    ("02/4711/20270209.raw", "02/4711/*.raw"),
  )
  expect station_names([path]) == [name]
}

test "a folder's date isn't a file's time" { expect station_names(["20270209/notes.txt"]) == [] }

test "folders that are named for visits or restarts don't divide a station" {
  paths = [
    "A/2027-04-20/20270105.raw",
    "A/20270420T120000/20270601.raw",
    "A/20270701-20270731/20270715.raw",
  ]
  expect station_names(paths) == ["A/*.raw"]
}

test "a day's folder may hold a backlog, or go by another zone" {
  hours_ahead = each(0, 1, -8, 13)
  for at in 0..6 * 24 {
    start = Moment.from_ms(recorder.new_year) + 1h * at
    stored = if 24 <= at < 72 { Moment.from_ms(recorder.new_year) + 72h } else { start }
    folder = zone.format("%Y/%j", stored + 1h * hours_ahead)
    add(zone.format("{folder}/%Y%m%dT%H.raw", start), 1)
  }

  expect station_names([]) == ["*.raw"]
}

test "a station's folder that mostly matches the month doesn't divide it" {
  add("20261231/01/20261231.raw", 1)
  for day in 10..22 { add("202701{day}/01/202701{day}.raw", 1) }
  expect station_names([]).size == 1
}

// N stands for a numbered folder, which is in the year of its first recording.
const numbered_layouts = ["S/Y/N", "Y/N/S", "S/Y/N/%j"]

test "numbered folders that follow one another hide no outage, whatever their numbers" (seed: u64) {
  var rng = random.new(seed), numbers = List.filled_by(100, at => at)
  rng.shuffle(edit numbers)
  layout = one_of(edit rng, numbered_layouts)
  (width, spacing) = (rng.between(1, 2), 1h * one_of(edit rng, [1, 5, 24, 500]))
  var start = Moment.from_ms(recorder.new_year) - spacing * rng.below(40), count = 0
  for number in numbers[..rng.between(2, 6)] {
    folder = layout.replace("Y", zone.format("%Y", start)).replace("N", number.zero_pad(width))
    for _ in 0..rng.between(1, 8) {
      path = zone.format("{folder}/%Y%m%dT%H.raw", start)
      add(path.replace("S", "ANMO"), 1)
      add(path.replace("S", "COLA"), 2)
      start += spacing * rng.between(1, 3)
      count += 1
    }
  }

  expect list("post", "").stations.map(summary)
    == ["ANMO/*.raw {List.filled(count, 1)}", "COLA/*.raw {List.filled(count, 2)}"]
}

// Each folder is a station for a few days. Their numbers can't be read as dates.
test "stations that record at the same time aren't merged as numbered folders" (seed: u64) {
  var rng = random.new(seed), days = List<(Int, Int)>()
  fourth = one_of(edit rng, ["2027/74/", "2027/", ""])
  for at, folder in ["2027/71/", "2027/72/", "2027/73/", fourth] {
    first = rng.between(1, 25)
    days.push((first, first + rng.below(4)))
    for day in [days[at].0, days[at].1] { add("{folder}202701{day.zero_pad(2)}.raw", at) }
  }

  // A file's length tells whose it is.
  for station in list("post", "").stations {
    owners = Set.of(station.recordings.map(file => file.bytes)).keys()
    for day in 1..=31 {
      expect owners.count(owner => days[owner].0 <= day <= days[owner].1) <= 1
    }
  }
}

// Each file is a folder and a date.
fn stations_of(files: [(Str, Str)]) -> List<Text> {
  for (folder, date) in files { add("{folder}/{date}.raw", 1) }
  station_names([])
}

test "only folders of one or two digits, directly inside a year, take turns" {
  (one, other, stations) = each(
    ("2026/9", "2026/7", "*.raw"),
    ("2026/101", "2026/102", "101/*.raw 102/*.raw"),
    ("2026/T1", "2026/T2", "T1/*.raw T2/*.raw"),
    ("2026/A/10", "2026/A/12", "A/10/*.raw A/12/*.raw"),
    ("2026/03/40", "2026/03/42", "40/*.raw 42/*.raw"),
    ("4711/10", "4711/12", "4711/10/*.raw 4711/12/*.raw"),
    ("A/2026/10", "B/2026/13", "A/10/*.raw B/13/*.raw"),
  )
  expect stations_of([(one, "20260308"), (other, "20260316")]).join(" ") == stations
}

test "a station that has one number in every year keeps it" {
  expect stations_of([("2026/10", "20260308"), ("2027/10", "20270308")]) == ["10/*.raw"]
}

test "folders have to follow one another in every year, and a tie doesn't" {
  earlier = [("2026/10", "20260308"), ("2026/11", "20260309")]
  later = [
    ("2027/10", "20270308"),
    ("2027/11", "20270309"),
    ("2027/10", each("20270309", "20270310")),
  ]
  expect stations_of(earlier[..] + later) == ["10/*.raw", "11/*.raw"]
}

test "a copy in a second week's folder divides its station" {
  files = [("2026/10", "20260308"), ("2026/11", "20260308"), ("2026/11", "20260309")]
  expect stations_of(files) == ["10/*.raw", "11/*.raw"]
}

test "a new year's first folder may hold the old year's last files" {
  files = [("A/2025/52", "20251223"), ("A/2026/01", "20251229"), ("A/2026/01", "20251230")]
  expect stations_of(files) == ["A/*.raw"]
}

test "numbered folders stay apart if they'd join a station that records during one of them" {
  weeks = [("2026/10", "20260303"), ("2026/10", "20260308"), ("2026/12", "20260316")]
  (path, stations) = each(
    ("2026/20260305.raw", "*.raw 10/*.raw 12/*.raw"),
    ("2026/064/20260305.raw", "*.raw 10/*.raw 12/*.raw"),
    ("2026/20260312.raw", "*.raw"),
    ("2026/20260305.log", "*.log *.raw"),
  )
  add(path, 1)
  expect stations_of(weeks).join(" ") == stations
}

// N stands for the number, and the rest is a format for the date.
const dated_folders = ["%Y%m%d_N", "%Y-%m-%d_N", "%Y-%-m-%-d N", "%Y%j_N", "%Y.%j.N"]

// Whether the digits are an hour that may go on to the millisecond, or a date in either form.
fn is_time_or_date(digits: Str) -> Bool {
  field = digits.bytes.chunks(2).map(pair => pair.parse_digits(10) else panic("they're digits"))
  year = digits.first_bytes(4).to_int() else panic("they're digits")
  match digits.size {
    1 | 2 | 4 | 6 => field[0] < 24 and field[1..].all(number => number <= 60)
    9 => is_time_or_date(digits[..6])
    7 => 1900 <= year <= 2099
    8 => 1900 <= year <= 2099 and 1 <= field[2] <= 12 and 1 <= field[3] <= 31
    else => false
  }
}

test "a date and then any number that's no time or date is a station's folder" (seed: u64) {
  var rng = random.new(seed), expected = Set<Text>()
  for _ in 0..40 {
    start = Moment.from_ms(recorder.new_year) + 24h * rng.below(365)
    width = rng.between(1, 10)
    number = rng.below(10.pow(width)).zero_pad(width)
    if is_time_or_date(number) { continue }
    layout = one_of(edit rng, dated_folders)
    folder = zone.format(layout, start).replace("N", number)
    add(zone.format("{folder}/%Y%m%dT05.raw", start + 24h), 1)
    expected.add("{folder}/*.raw")
  }

  expect Set.of(station_names([])) == expected
}

test "a serial number that only begins like a date is none" {
  expect stations_of([("2027121_196432701", "20270502")]) == ["2027121_196432701/*.raw"]
}

test "eight digits after a date aren't a time with hundredths" {
  expect stations_of([("20260301_12345678", "20260301")]) == ["20260301_12345678/*.raw"]
}

test "a date and then a time of day or another date is a visit's folder" {
  folder = each(
    "20260301_1001",
    "20260301_100159",
    "202603011001",
    "2026-03-01T10-01-59",
    "20260301T100159.25",
    "20260301_0800-1700",
    "20260301_20260331",
    "2026-03-01_1999-12-31",
    "2026030120260331",
  )
  expect stations_of([(folder, "20260301"), ("20260401", "20260302")]) == ["*.raw"]
}
