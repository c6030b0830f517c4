// Writes a survey for people to read.
import printf
import time
import ./summary { Share, Summary }
import ./survey {
  Break, Day, Estimate, PartialSample, Period, Ppm, Seconds, Setup, Station, Survey,
}

const setups_listed = 6  // More than this are described as a range, unless all are asked for.

pub fn text(found: Survey, lists_all_setups: Bool) -> Text {
  var sections = found.stations.map(station => station_lines(station, lists_all_setups))
  if found.summary is some(sums) { sections.insert(0, summary_lines(sums)) }
  if found.stations.is_empty() { sections.push(["No recordings were found."]) }
  if not found.skipped.is_empty() {
    heading: List<Text> = ["Skipped"]
    sections.push(heading + found.skipped.map(entry => "  {entry.path}: {entry.reason}"))
  }

  join_sections(sections, found.unreadable)
}

pub fn summary_text(sums: Summary, unreadable: [Text]) -> Text {
  join_sections([summary_lines(sums)], unreadable)
}

// Every report ends with what couldn't be read.
fn join_sections(take sections: List<List<Text>>, unreadable: [Text]) -> Text {
  if not unreadable.is_empty() {
    heading: List<Text> = ["Couldn't be read, so some gaps may not be real"]
    sections.push(heading + unreadable.map(problem => "  {problem}"))
  }

  // Names come from the drive, and mustn't be able to add a line or control the terminal.
  sections.map(rows => rows.map(row => "{printf.replace_control_chars(row)}\n").join("")).join("\n")
}

fn summary_lines(sums: Summary) -> List<Text> {
  var rows: List<Text> = ["Summary of {sums.from} to {sums.to}"]
  for station in sums.stations {
    gaps = match station.longest_gap_seconds {
      some(longest) => "{station.gaps.with_noun("gap")}, longest {duration(longest)}"
      none => "no gaps"
    }

    rows.push("  {share_line(station.percent, "{station.name}, {gaps}")}")
  }

  rows.push("  {share_line(sums.all_at_once, "all stations at once")}")
  rows
}

fn share_line(share: Share, label: Str) -> Text {
  figure = share.likeliest.map(percent => "{percent}%") else "unknown"
  line = "{figure.pad_start(7)}  {label}"
  if share.low == share.high { line } else { "{line} ({share.low}% to {share.high}%)" }
}

fn station_lines(station: Station, lists_all_setups: Bool) -> List<Text> {
  var rows: List<Text> = ["Station {station.name}, {station.recordings.with_noun("recording")}"]
  for period in station.periods {
    rows.push("  {period_heading(period)}")
    for row in setup_lines(period, lists_all_setups) { rows.push("    {row}") }
  }

  if not station.breaks.is_empty() { rows.push("  Gaps and overlaps") }
  for found in station.breaks { rows.push("    {break_line(found)}") }
  if not station.partial_samples.is_empty() { rows.push("  Partial final samples") }
  for partial in station.partial_samples { rows.push("    {partial_line(partial)}") }
  rows.push("  Recorded share of each day")
  for days in station.days.chunks_by(day => if is_empty(day) { none } else { some(day.date) }) {
    rows.push("    {days_line(days)}")
  }

  rows
}

fn period_heading(period: Period) -> Text {
  start = "{moment(period.start)}, {period.recordings.with_noun("recording")}"
  change = period.change else return "Setup from {start}"
  if change.earliest == change.latest { return "New setup from {start}" }
  "New setup from {start} (it began between {moment(change.earliest)} and {moment(change.latest)})"
}

fn setup_lines(period: Period, lists_all: Bool) -> List<Text> {
  likeliest = period.setups.first() else return ["unknown: the lengths don't establish a rate"]
  var rows: List<Text> = [setup_line(likeliest)]
  if period.sample_bytes is some(size) {
    rows.push(
      "samples of {size} B{if period.is_sample_size_inferred { ", or a factor of that" } else { "" }}"
    )
  }

  if drift_line(period) is some(row) { rows.push(row) }
  if period.timekeeping == :uneven_drift and likeliest.drift_ppm.likeliest > 0 {
    rows.push("short stops would look the same: try --max-drift 0")
  }

  others = period.setups[1..].sorted_by(setup => -setup.bytes_per_second)
  ties = others.filter(setup => setup.files_fitted >= likeliest.files_fitted)
  near_ties = others.filter(setup => setup.files_fitted < likeliest.files_fitted)
  rows += group_lines(ties, "equally well", lists_all)
  rows += group_lines(near_ties, "one file fewer, which is too little to rule them out", lists_all)
  if period.unlisted_rates is some(rates) {
    rows.push(
      "the rates from {number(rates.low)} to {number(rates.high)} B/s fit too, and are too many to list"
    )
  }

  if period.may_be_bare_headers {
    rows.push("the files are small enough to be bare headers, with no samples at all")
  }

  rows
}

fn group_lines(group: [Setup], how_well: Str, lists_all: Bool) -> List<Text> {
  if group.is_empty() { return [] }
  heading: List<Text> = [
    "{group.size.with_noun("other setup fits", "other setups fit")} {how_well}:",
  ]
  if lists_all or group.size <= setups_listed {
    return heading + group.map(setup => "  {setup_line(setup)}")
  }

  (fastest, slowest) = (setup_line(group[0]), setup_line(group[group.size - 1]))
  heading + ["  from {fastest}", "  to {slowest} (--all-setups lists them)"]
}

fn setup_line(setup: Setup) -> Text {
  header = ranged(setup.header_bytes, bytes => "{bytes} B")
  line = "{number(setup.bytes_per_second)} B/s, header {header}"
  if setup.drift_ppm.low == setup.drift_ppm.high { return line }
  "{line}, drift {ranged(setup.drift_ppm, parts_per_million)}"
}

fn drift_line(period: Period) -> Text? {
  kind = match try period.timekeeping {
    :no_drift => return none
    :steady_drift => "steady"
    :uneven_drift => "uneven"
  }

  drift = period.setups[0].drift_ppm.likeliest
  daily = Seconds.units(drift.units.abs() * 86_400 / 1_000_000)
  line = "{kind} clock drift: the names {if drift > 0 { "gain" } else { "lose" }} {duration(daily)} a day"
  may_be_none = period.setups.any(setup => setup.drift_ppm.low <= 0 <= setup.drift_ppm.high)
  if may_be_none { "{line}, though another header or rate fits with no drift" } else { line }
}

fn break_line(found: Break) -> Text {
  place = match (found.kind, found.file) {
    (:gap, some(file)) => "after {file}"
    (:overlap, some(file)) => "in {file}"
    (_, none) => "before {found.next_file else panic("a break names one file or the other")}"
  }

  line = "{moment(found.start)}  {found.kind} of {ranged(found.seconds, duration)} {place}"
  lost = found.lost_samples?.with_noun("sample") else found.lost_bytes?.with_noun("byte")
  "{line}, {lost else return line} lost"
}

fn partial_line(partial: PartialSample) -> Text {
  cuts = partial.cuts.map(cut => "{cut.stray_bytes} of {cut.sample_bytes} B").join(" or ")
  doubt = if partial.is_size_known { "" } else { ", if that's the size of a sample" }
  "{partial.file} ends with {cuts}{doubt}"
}

fn is_empty(day: Day) -> Bool { day.seconds is some(seconds) and seconds.high == 0 }

// Several days are given only if they're all empty.
fn days_line(days: [Day]) -> Text {
  day = days[0]
  (some(percent), some(seconds)) = (day.percent, day.seconds) else return "{day.date}  unknown"
  if days.size > 1 {
    return "{day.date}    0.00%  and every day to {days[days.size - 1].date}"
  }

  line = "{day.date}  {percent.likeliest.text().pad_start(6)}%  {duration(seconds.likeliest)}"
  if percent.low == percent.high { line } else { "{line} ({percent.low}% to {percent.high}%)" }
}

fn ranged<T: Equal + Copy>(estimate: Estimate<T>, write: fn(T) -> Text) -> Text {
  if estimate.low == estimate.high { return write(estimate.likeliest) }
  "{write(estimate.likeliest)} ({write(estimate.low)} to {write(estimate.high)})"
}

fn number<D: Decimal>(value: D) -> Text { "{value.text().without_trailing_zeros()}" }

fn parts_per_million(drift: Ppm) -> Text {
  rounded = drift.round(1, :half_even) else panic("a drift is far from the limits of its type")
  "{if rounded > 0 { "+" } else { "" }}{number(rounded)} ppm"
}

// There's no zone in it, because times are those of the clock that named the files.
fn moment(at: Moment) -> Text {
  time.format(at).trim_suffix("Z").trim_suffix(".000").replace("T", " ")
}

fn duration(seconds: Seconds) -> Text {
  ms = seconds.units
  (hours, minutes, rest) = (ms / 3_600_000, ms / 60_000 % 60, ms % 60_000)
  var written = ""
  if hours > 0 { written.add("{hours}h") }
  if minutes > 0 { written.add("{minutes}m") }
  if rest > 0 or ms == 0 { written.add("{number(Seconds.units(rest))}s") }
  written
}

expect duration(0) == "0s"
expect duration(0.01) == "0.01s"
expect duration(90_061.5) == "25h1m1.5s"
