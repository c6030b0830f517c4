// Writes a survey for people to read.
import printf
import time
import ./survey { Break, Day, Estimate, Period, Seconds, Setup, Station, Survey }

const setups_listed = 6  // More than this are described as a range, unless all are asked for.

pub fn text(found: Survey, lists_all_setups: Bool) -> Text {
  var sections = found.stations.map(station => station_lines(station, lists_all_setups))
  if found.stations.is_empty() { sections.push(["No recordings were found."]) }
  if not found.skipped.is_empty() {
    heading: List<Text> = ["Skipped"]
    sections.push(heading + found.skipped.map(entry => "  {entry.path}: {entry.reason}"))
  }

  // Names come from the drive, and mustn't be able to add a line or control the terminal.
  sections.map(rows => rows.map(row => "{printf.replace_control_chars(row)}\n").join("")).join("\n")
}

fn station_lines(station: Station, lists_all_setups: Bool) -> List<Text> {
  var rows: List<Text> = ["Station {station.name}, {station.recordings.with_noun("recording")}"]
  for period in station.periods {
    rows.push("  {period_heading(period)}")
    for row in setup_lines(period, lists_all_setups) { rows.push("    {row}") }
  }

  if not station.breaks.is_empty() { rows.push("  Gaps and overlaps") }
  for found in station.breaks { rows.push("    {break_line(found)}") }
  rows.push("  Recorded share of each day")
  for days in station.days.chunks_by(day => if is_empty(day) { none } else { some(day.date) }) {
    rows.push("    {days_line(days)}")
  }

  rows
}

fn period_heading(period: Period) -> Text {
  start = "{moment(period.start)}, {period.recordings.with_noun("recording")}"
  change = period.change else return "Setup from {start}"
  if change.earliest == change.latest { return "New setup from {start}" }
  "New setup from {start} (it began between {moment(change.earliest)} and {moment(change.latest)})"
}

fn setup_lines(period: Period, lists_all: Bool) -> List<Text> {
  likeliest = period.setups.first() else return ["unknown: the lengths don't establish a rate"]
  var rows: List<Text> = [setup_line(likeliest)]
  others = period.setups[1..]
  for group in others.chunks_by(setup => setup.files_fitted) {
    count = group.size.with_noun("other setup fits", "other setups fit")
    rows.push(
      if group[0].files_fitted == likeliest.files_fitted {
        "{count} equally well:"
      } else {
        "{count} all but one of the same files, so can't be ruled out:"
      }
    )

    if lists_all or group.size <= setups_listed {
      for setup in group.sorted_by(each => -each.bytes_per_second) {
        rows.push("  {setup_line(setup)}")
      }
    } else {
      rows.push("  {range_line(group)}")
    }
  }

  if period.may_be_bare_headers {
    rows.push("the files are small enough to be bare headers, with no samples at all")
  }

  rows
}

fn setup_line(setup: Setup) -> Text {
  "{number(setup.bytes_per_second)} B/s, header {ranged(setup.header_bytes, bytes => "{bytes} B")}"
}

fn range_line(group: [Setup]) -> Text {
  by_rate = group.sorted_by(setup => setup.bytes_per_second)
  "from {setup_line(by_rate[by_rate.size - 1])} to {setup_line(by_rate[0])} (--all-setups lists them)"
}

fn break_line(found: Break) -> Text {
  place = match found.kind {
    :gap => "after"
    :overlap => "in"
  }

  "{moment(found.start)}  {found.kind} of {ranged(found.seconds, duration)} {place} {found.file}"
}

fn is_empty(day: Day) -> Bool { day.seconds is some(seconds) and seconds.high == 0 }

// Several days are given only if they're all empty.
fn days_line(days: [Day]) -> Text {
  day = days[0]
  (some(percent), some(seconds)) = (day.percent, day.seconds) else return "{day.date}  unknown"
  if days.size > 1 {
    return "{day.date}    0.00%  and every day to {days[days.size - 1].date}"
  }

  line = "{day.date}  {percent.likeliest.text().pad_start(6)}%  {duration(seconds.likeliest)}"
  if percent.low == percent.high { line } else { "{line} ({percent.low}% to {percent.high}%)" }
}

fn ranged<T: Equal + Copy>(estimate: Estimate<T>, write: fn(T) -> Text) -> Text {
  if estimate.low == estimate.high { return write(estimate.likeliest) }
  "{write(estimate.likeliest)} ({write(estimate.low)} to {write(estimate.high)})"
}

fn number<D: Decimal>(value: D) -> Text { "{value.text().without_trailing_zeros()}" }

// There's no zone in it, because times are those of the clock that named the files.
fn moment(at: Moment) -> Text {
  time.format(at).trim_suffix("Z").trim_suffix(".000").replace("T", " ")
}

fn duration(seconds: Seconds) -> Text {
  ms = seconds.units
  (hours, minutes, rest) = (ms / 3_600_000, ms / 60_000 % 60, ms % 60_000)
  var written = ""
  if hours > 0 { written.add("{hours}h") }
  if minutes > 0 { written.add("{minutes}m") }
  if rest > 0 or ms == 0 { written.add("{number(Seconds.units(rest))}s") }
  written
}

expect duration(0) == "0s"
expect duration(0.01) == "0.01s"
expect duration(90_061.5) == "25h1m1.5s"
