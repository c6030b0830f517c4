import random
import zone

fn described(path: Str) -> Text {
  name = parse(path) else return "none"
  "{name.pattern} {time.format_ms(Moment.from_ms(name.start))}"
}

test "the usual ways to write a time" {
  written = each(
    "20270209T123456",
    "20270209123456",
    "20270209_123456",
    "2027-02-09T12:34:56",
    "2027-02-09 12-34-56",
    "2027.040.12.34.56",
    "2027040123456",
  )
  expect described("ANMO_{written}.raw") == "ANMO_*.raw 2027-02-09T12:34:56.000Z"
}

expect described("20270209T1234Z") == "*Z 2027-02-09T12:34:00.000Z"
expect described("2027020912.raw") == "*.raw 2027-02-09T12:00:00.000Z"
expect described("IU.ANMO.00.BHZ.2028.366") == "IU.ANMO.00.BHZ.* 2028-12-31T00:00:00.000Z"
expect described("20270209T123456.5.raw") == "*.raw 2027-02-09T12:34:56.500Z"
expect described("20270209T123456.012999.raw") == "*.raw 2027-02-09T12:34:56.012Z"
expect described("20161231T235960") == "* 2017-01-01T00:00:00.000Z"
expect described("ST2001_20270209_123456.raw") == "ST2001_*.raw 2027-02-09T12:34:56.000Z"

test "a time that doesn't exist isn't read as a shorter one" {
  path = each(
    "20270209T250000.raw",
    "20270230T120000.raw",
    "2027.366.raw",
    "2027.000.raw",
    "18991231.raw",
    "21000101.raw",
    "99991231T235960",
    "",
  )
  expect described(path) == "none"
}

test "a time reads back, up to 2099" (start: Instant) {
  moment = Moment.from_ms(start)
  expected = Name { pattern: "é_*Z", start, has_fraction: true }
  expect parse("é_{time.format_ms(moment)}")
    == if time.date(moment).year <= 2099 { some(expected) } else { none }
}

test "no path makes it panic" (before: Text, after: Text) { _ = parse("{before}20270209{after}") }

test "no part of a time is left in the station's name" {
  expect described("A_2027-02-09_12h34m56s.raw") == "A_*s.raw 2027-02-09T12:34:56.000Z"
  expect described("A_20270209t123456.raw") == "A_*.raw 2027-02-09T12:34:56.000Z"
  expect described("A_2027-02-09__12-34-56.raw") == "A_*.raw 2027-02-09T12:34:56.000Z"
  expect described("A_20270209_123456250.raw") == "A_*.raw 2027-02-09T12:34:56.250Z"
}

test "any usual date goes with any usual time of day" {
  date = each("20270209", "2027-02-09", "2027_02_09", "2027.040", "2027040")
  between = each("T", "t", "_", " ", ".", "__", " - ", "_T")
  (clock, read) = each(
    ("123456", "12:34:56.000"),
    ("12-34-56", "12:34:56.000"),
    ("1234-56", "12:34:56.000"),
    ("12h34m56", "12:34:56.000"),
    ("12H34M56", "12:34:56.000"),
    ("12:34:56.25", "12:34:56.250"),
    ("12:34:56,25", "12:34:56.250"),
    ("123456250", "12:34:56.250"),
    ("123456250999", "12:34:56.250"),
  )
  expect described("A_{date}{between}{clock}.raw") == "A_*.raw 2027-02-09T{read}Z"
}

test "a station's number after a date isn't an hour" {
  station = each("_T01", "__01", "__1001", "_h01")
  expect described("20270209{station}.raw") == "*{station}.raw 2027-02-09T00:00:00.000Z"
}

test "other digits in a name aren't taken for its time" {
  expect described("SN2001123_20270209T123456.raw") == "SN2001123_*.raw 2027-02-09T12:34:56.000Z"
  expect described("453001212.2027.02.09.12.34.56.Z") == "453001212.*.Z 2027-02-09T12:34:56.000Z"
  expect described("A_270209_120000.raw") == "none"
}

type RecentSecond = Int where 1_609_459_200 <= it < 4_102_444_800  // from 2021 to 2099

test "a number before the time is part of the station's name" (second: RecentSecond, seed: u64) {
  var rng = random.new(seed)
  start = Moment.from_seconds(second)
  written = zone.format(each("%Y%m%dT%H%M%S", "%Y-%m-%d_%H-%M-%S", "%Y.%j.%H.%M.%S"), start)

  // These begin like a date, and often go on like one, but none is a whole time to the second.
  var number = "{rng.between(1990, 2030)}"
  for _ in 0..rng.below(9) { number.add("{rng.below(3)}") }
  prefix = each("{number}_", "SN{number}.", "{number.first_bytes(10)}_01_", "{number}_ANMO_")
  name = parse("{prefix}{written}.raw") else panic("it has a time")
  expect name.pattern == "{prefix}*.raw" and name.start == start.ms()
}

test "a time with a two-digit year is skipped, and never misread" (second: RecentSecond) {
  written =
    zone.format(each("%y%m%d_%H%M%S", "%y%m%d%H%M%S", "%y%m%d%H"), Moment.from_seconds(second))
  expect described("A_{written}.raw") == "none"
}
