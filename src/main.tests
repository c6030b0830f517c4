// These tests run the real main on a simulated machine. Those of each subject are in end_to_end/,
// and share the helpers below.
import time
import zone
import server/scenarios { CommandResult, main_host, run_command, write_file }

// Recordings of one length, at one spacing. Most tests have a header of 64 bytes, so ten minutes
// are 1,264 bytes at 2 B/s, 2,464 at 4 B/s and 4,864 at 8 B/s.
pub data Run {
  prefix: Text = "A_",  // each path is this, the time and ".raw"
  time_format: Text = "%Y%m%dT%H%M%S",
  start: Moment,
  count: Int = 1,
  spacing: Duration = 10m,
  bytes: Int,
}

// Reads a time such as "2026-03-01T23:00".
pub fn moment(text: Str) -> Moment { time.parse("{text}:00Z") else panic("it's a time") }

pub const march_1 = moment("2026-03-01T00:00")
pub const january_1 = moment("2027-01-01T00:00")

// Plays the scene on a machine that has these recordings in the folder post/.
pub fn with_post(runs: [Run], scene: fn()) {
  scenarios.run(main, autostart: false, () => {
    for run in runs {
      for at in 0..run.count {
        stamp = zone.format(run.time_format, run.start + run.spacing * at)
        write_file("post/{run.prefix}{stamp}.raw", List.filled(run.bytes, u8(0)))
      }
    }

    scene()
  })
}

pub fn expect_report(runs: [Run], options: Str, expected: Str) {
  with_post(runs, () => {
    expect run_command("post {options}") == CommandResult { stdout: expected }
  })
}

pub const to_the_hour = "%Y%m%dT%H"

// Five hours at 4 B/s, of which the fourth is half lost.
pub const hourly = [
  Run { time_format: to_the_hour, start: january_1, count: 3, spacing: 1h, bytes: 14_464 },
  Run { time_format: to_the_hour, start: january_1 + 3h, bytes: 7264 },
  Run { time_format: to_the_hour, start: january_1 + 4h, bytes: 14_464 },
]

test "a report lists the setups that tie, and what they leave open" with scenarios {
  expected = """
    Station A_*.raw, 5 recordings
      Setup from 2027-01-01 00:00:00, 5 recordings
        4 B/s, header 64 B
        1 other setup fits equally well:
          3 B/s, header 3664 B
      Gaps and overlaps
        2027-01-01 03:30:00  gap of 30m (30m to 40m) after A_20270101T03.raw, 7,200 bytes lost
      Recorded share of each day
        2027-01-01   18.75%  4h30m (18.05% to 18.75%)

    """
  with_post(hourly, () => {
    expect run_command("post --max-header 4096") == CommandResult { stdout: expected }
    expect run_command("post --header 64").stdout.contains("gap of 30m after")
  })
}

test "the same survey as JSON" with scenarios {
  with_post(hourly, () => {
    output = run_command("post --max-header 4096 --json").stdout
    document = json.parse(output)
    station = document.at("stations").item(0)
    period = station.at("periods").item(0)
    expect period.at("setups").items().map(setup => setup.at("bytes_per_second").float()) == [4, 3]
    expect period.at("setups").item(1).at("header_bytes").at("likeliest").int() == 3664
    expect output.contains(`"kind":"gap","start":"2027-01-01T03:30:00.000Z"`)
    expect output.contains(`"lost_bytes":7200}`)
    expect output.contains(`"percent":{"likeliest":18.75,"low":18.05,"high":18.75}`)
  })
}

test "many ties are given as a range, unless all are asked for" with scenarios {
  run = Run { time_format: "%Y%m%dT%H%M", start: january_1, count: 4, spacing: 1m, bytes: 664 }
  with_post([run], () => {
    brief = run_command("post").stdout
    expect brief.contains("10 other setups fit equally well")
    expect brief.contains("from 11 B/s, header 4 B\n      to 1 B/s, header 604 B")
    expect brief.contains("small enough to be bare headers")
    expect run_command("post --all-setups").stdout.count("B/s") == 11
  })
}

// Six setups tie with station A's likeliest, and seven with B's.
const six_and_seven_ties = [
  Run { start: march_1, count: 4, spacing: 1m, bytes: 664 },
  Run { prefix: "B_", start: march_1, count: 4, spacing: 1m, bytes: 660 },
]

test "six ties are listed, and seven are a range" with scenarios {
  expected = """
    Station A_*.raw, 4 recordings
      Setup from 2026-03-01 00:00:00, 4 recordings
        10 B/s, header 64 B
        6 other setups fit equally well:
          11 B/s, header 4 B
          9 B/s, header 124 B
          8 B/s, header 184 B
          7 B/s, header 244 B
          6 B/s, header 304 B
          5 B/s, header 364 B
      Recorded share of each day
        2026-03-01    0.27%  4m

    Station B_*.raw, 4 recordings
      Setup from 2026-03-01 00:00:00, 4 recordings
        10 B/s, header 60 B
        7 other setups fit equally well:
          from 11 B/s, header 0 B
          to 4 B/s, header 420 B (--all-setups lists them)
      Recorded share of each day
        2026-03-01    0.27%  4m

    """
  expect_report(six_and_seven_ties, "--max-header 420", expected)
}

test "--all-setups lists seven ties too, from the fastest" with scenarios {
  expected = """
    Station A_*.raw, 4 recordings
      Setup from 2026-03-01 00:00:00, 4 recordings
        10 B/s, header 64 B
        6 other setups fit equally well:
          11 B/s, header 4 B
          9 B/s, header 124 B
          8 B/s, header 184 B
          7 B/s, header 244 B
          6 B/s, header 304 B
          5 B/s, header 364 B
      Recorded share of each day
        2026-03-01    0.27%  4m

    Station B_*.raw, 4 recordings
      Setup from 2026-03-01 00:00:00, 4 recordings
        10 B/s, header 60 B
        7 other setups fit equally well:
          11 B/s, header 0 B
          9 B/s, header 120 B
          8 B/s, header 180 B
          7 B/s, header 240 B
          6 B/s, header 300 B
          5 B/s, header 360 B
          4 B/s, header 420 B
      Recorded share of each day
        2026-03-01    0.27%  4m

    """
  expect_report(six_and_seven_ties, "--max-header 420 --all-setups", expected)
}

test "a setup that fits one file fewer is listed, and widens the day's range" with scenarios {
  expected = """
    Station A_*.raw, 8 recordings
      Setup from 2026-03-01 00:00:00, 8 recordings
        2 B/s, header 64 B
        1 other setup fits one file fewer, which is too little to rule them out:
          1 B/s, header 664 B
      Recorded share of each day
        2026-03-01    5.20%  1h15m (4.86% to 5.20%)

    """
  runs = [
    Run { start: march_1, count: 5, bytes: 1264 },
    Run { start: march_1 + 50m, bytes: 664 },
    Run { start: march_1 + 55m, count: 2, bytes: 1264 },
  ]
  expect_report(runs, "--max-header 700", expected)
}

test "a file without the suffix is neither a recording nor skipped" with scenarios {
  expected = """
    Station A_*.raw, 4 recordings
      Setup from 2026-03-01 00:00:00, 4 recordings
        1 B/s, header 64 B
        1 other setup fits equally well:
          2 B/s, header 4 B
        the files are small enough to be bare headers, with no samples at all
      Recorded share of each day
        2026-03-01    0.27%  4m

    Skipped
      notes.raw: no start time in its name

    """
  with_post([Run { start: march_1, count: 4, spacing: 1m, bytes: 124 }], () => {
    write_file("post/A_20260301T000000.raw.md5", "x".repeat(33))
    write_file("post/notes.raw", "notes")
    expect run_command("post --suffix .raw") == CommandResult { stdout: expected }
  })
}

test "empty days share a line, and too few files are unknown" with scenarios {
  with_post(hourly, () => {
    write_file("post/A_20270301T00.raw", "")
    write_file("post/B_20270101T00.raw", "1234")
    write_file("post/two\nlines", "")
    output = run_command("post").stdout
    expect output.contains("2027-01-02    0.00%  and every day to 2027-03-01\n")
    expect output.ends_with("""
      Station B_*.raw, 1 recording
        Setup from 2027-01-01 00:00:00, 1 recording
          unknown: the lengths don't establish a rate
        Recorded share of each day
          2027-01-01  unknown

      Skipped
        two�lines: no start time in its name

      """)
  })
}

test "each exit code" with scenarios {
  with_post(hourly, () => {
    expect run_command("--help").stdout.contains("usage")
    expect run_command("post --suffix .wav")
      == CommandResult { stdout: "No recordings were found.\n" }
    expect run_command("x")
      == CommandResult { exit_code: 2, stderr: "survey: \"x\": no such file or folder\n" }
    expect run_command("post --tolerance 0s").exit_code == 2

    main_host().edit_disk(disk => { disk.denied = ["post/A_20270101T04.raw"] })
    partial = run_command("post")
    expect partial.exit_code == 1
    expect partial.stdout.contains("4 recordings")
    expect partial.stdout.contains("Couldn't be read, so some gaps may not be real\n")
    expect partial.stderr == "survey: \"A_20270101T04.raw\": access is denied\n"
  })
}
