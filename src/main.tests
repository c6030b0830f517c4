// These tests run the real main on a simulated machine. Those of each subject are in end_to_end/,
// and share the helpers below.
import time
import zone
import server/scenarios { CommandResult, main_host, run_command, write_file }

// Recordings of one length, at one spacing. Most tests have a header of 64 bytes, so ten minutes
// are 1,264 bytes at 2 B/s, 2,464 at 4 B/s and 4,864 at 8 B/s.
pub data Run {
  prefix: Text = "A_",  // each path is this, the time and ".raw"
  time_format: Text = "%Y%m%dT%H%M%S",
  start: Moment,
  count: Int = 1,
  spacing: Duration = 10m,
  bytes: Int,
}

// Reads a time such as "2026-03-01T23:00".
pub fn moment(text: Str) -> Moment { time.parse("{text}:00Z") else panic("it's a time") }

pub const march_1 = moment("2026-03-01T00:00")
pub const january_1 = moment("2027-01-01T00:00")

// Plays the scene on a machine that has these recordings in the folder post/.
pub fn with_post(runs: [Run], scene: fn()) {
  scenarios.run(main, autostart: false, () => {
    for run in runs {
      for at in 0..run.count {
        stamp = zone.format(run.time_format, run.start + run.spacing * at)
        write_file("post/{run.prefix}{stamp}.raw", List.filled(run.bytes, u8(0)))
      }
    }

    scene()
  })
}

pub fn expect_report(runs: [Run], options: Str, expected: Str) {
  with_post(runs, () => {
    expect run_command("post {options}") == CommandResult { stdout: expected }
  })
}

const to_the_hour = "%Y%m%dT%H"

// Five hours at 4 B/s, of which the fourth is half lost.
pub const hourly = [
  Run { time_format: to_the_hour, start: january_1, count: 3, spacing: 1h, bytes: 14_464 },
  Run { time_format: to_the_hour, start: january_1 + 3h, bytes: 7264 },
  Run { time_format: to_the_hour, start: january_1 + 4h, bytes: 14_464 },
]

test "a report lists the setups that tie, and what they leave open" with scenarios {
  expected = """
    Station A_*.raw, 5 recordings
      Setup from 2027-01-01 00:00:00, 5 recordings
        4 B/s, header 64 B
        1 other setup fits equally well:
          3 B/s, header 3664 B
      Gaps and overlaps
        2027-01-01 03:30:00  gap of 30m (30m to 40m) after A_20270101T03.raw, 7,200 bytes lost
      Recorded share of each day
        2027-01-01   18.75%  4h30m (18.05% to 18.75%)

    """
  with_post(hourly, () => {
    expect run_command("post --max-header 4096") == CommandResult { stdout: expected }
    expect run_command("post --header 64").stdout.contains("gap of 30m after")
  })
}

test "the same survey as JSON" with scenarios {
  with_post(hourly, () => {
    output = run_command("post --max-header 4096 --json").stdout
    document = json.parse(output)
    station = document.at("stations").item(0)
    period = station.at("periods").item(0)
    expect period.at("setups").items().map(setup => setup.at("bytes_per_second").float()) == [4, 3]
    expect period.at("setups").item(1).at("header_bytes").at("likeliest").int() == 3664
    expect output.contains(`"kind":"gap","start":"2027-01-01T03:30:00.000Z"`)
    expect output.contains(`"lost_bytes":7200}`)
    expect output.contains(`"percent":{"likeliest":18.75,"low":18.05,"high":18.75}`)
  })
}

test "many ties are given as a range, unless all are asked for" with scenarios {
  run = Run { time_format: "%Y%m%dT%H%M", start: january_1, count: 4, spacing: 1m, bytes: 664 }
  with_post([run], () => {
    brief = run_command("post").stdout
    expect brief.contains("10 other setups fit equally well")
    expect brief.contains("from 11 B/s, header 4 B\n      to 1 B/s, header 604 B")
    expect brief.contains("small enough to be bare headers")
    expect run_command("post --all-setups").stdout.count("B/s") == 11
  })
}

test "a partial last sample is certain only if the size is known" with scenarios {
  with_post(hourly, () => {
    write_file("post/A_20270101T03.raw", List.filled(7267, u8(0)))
    expect run_command("post").stdout
      .contains("T03.raw ends with 1 of 2 B or 3 of 4 B, if that's the size of a sample\n")

    known = run_command("post --sample-size 4").stdout
    expect known.contains("gap of 30m after A_20270101T03.raw, 1,800 samples lost\n")
    expect known.contains("T03.raw ends with 3 of 4 B\n")
  })
}

test "an inferred sample size could be any of its factors" with scenarios {
  full = Run {
    prefix: "B_",
    time_format: to_the_hour,
    start: january_1 + 10h,
    count: 5,
    spacing: 1h,
    bytes: 64 + 30 * 3600,
  }

  short = List.filled_by(4, at => {
    Run { ..full, start: january_1 + 1h * at, count: 1, bytes: 3070 + 6 * at }
  })

  with_post(hourly + short + [full], () => {
    expect run_command("post").stdout.contains("samples of 6 B, or a factor of that\n")
  })
}

test "empty days share a line, and too few files are unknown" with scenarios {
  with_post(hourly, () => {
    write_file("post/A_20270301T00.raw", "")
    write_file("post/B_20270101T00.raw", "1234")
    write_file("post/two\nlines", "")
    output = run_command("post").stdout
    expect output.contains("2027-01-02    0.00%  and every day to 2027-03-01\n")
    expect output.ends_with("""
      Station B_*.raw, 1 recording
        Setup from 2027-01-01 00:00:00, 1 recording
          unknown: the lengths don't establish a rate
        Recorded share of each day
          2027-01-01  unknown

      Skipped
        two�lines: no start time in its name

      """)
  })
}

test "each exit code" with scenarios {
  with_post(hourly, () => {
    expect run_command("--help").stdout.contains("usage")
    expect run_command("post --suffix .wav")
      == CommandResult { stdout: "No recordings were found.\n" }
    expect run_command("x")
      == CommandResult { exit_code: 2, stderr: "survey: \"x\": no such file or folder\n" }
    expect run_command("post --tolerance 0s").exit_code == 2

    main_host().edit_disk(disk => { disk.denied = ["post/A_20270101T04.raw"] })
    partial = run_command("post")
    expect partial.exit_code == 1
    expect partial.stdout.contains("4 recordings")
    expect partial.stdout.contains("Couldn't be read, so some gaps may not be real\n")
    expect partial.stderr == "survey: \"A_20270101T04.raw\": access is denied\n"
  })
}

test "a lost week is a gap between the folders of weeks" with scenarios {
  expected = """
    Station ANMO/*.raw, 10 recordings
      Setup from 2026-03-08 23:00:00, 10 recordings
        2 B/s, header 64 B
      Gaps and overlaps
        2026-03-08 23:50:00  gap of 168h40m after ANMO/2026/10/20260308T234000.raw, 1,214,400 bytes lost
      Recorded share of each day
        2026-03-08    3.47%  50m
        2026-03-09    0.00%  and every day to 2026-03-15
        2026-03-16    3.47%  50m

    """
  runs = [
    Run { prefix: "ANMO/2026/10/", start: moment("2026-03-08T23:00"), count: 5, bytes: 1264 },
    Run { prefix: "ANMO/2026/12/", start: moment("2026-03-16T00:30"), count: 5, bytes: 1264 },
  ]
  expect_report(runs, "--max-header 512", expected)
}

test "the last files of March in April's folder don't divide a station" with scenarios {
  expected = """
    Station ANMO/*.raw, 10 recordings
      Setup from 2026-03-31 06:00:00, 10 recordings
        2 B/s, header 64 B
      Gaps and overlaps
        2026-03-31 06:50:00  gap of 10m after ANMO/2026/03/20260331T064000.raw, 1,200 bytes lost
        2026-03-31 07:30:00  gap of 34h30m after ANMO/2026/04/20260331T072000.raw, 248,400 bytes lost
      Recorded share of each day
        2026-03-31    5.55%  1h20m
        2026-04-01    1.38%  20m

    """
  runs = [
    Run { prefix: "ANMO/2026/03/", start: moment("2026-03-31T06:00"), count: 5, bytes: 1264 },
    Run { prefix: "ANMO/2026/04/", start: moment("2026-03-31T07:00"), count: 3, bytes: 1264 },
    Run { prefix: "ANMO/2026/04/", start: moment("2026-04-01T18:00"), count: 2, bytes: 1264 },
  ]
  expect_report(runs, "--max-header 512", expected)
}

test "numbered stations that record side by side stay apart" with scenarios {
  expected = """
    Station 10/*.raw, 9 recordings
      Setup from 2026-03-08 06:00:00, 9 recordings
        2 B/s, header 64 B
      Recorded share of each day
        2026-03-08    6.25%  1h30m

    Station 11/*.raw, 7 recordings
      Setup from 2026-03-08 06:00:00, 7 recordings
        2 B/s, header 64 B
      Gaps and overlaps
        2026-03-08 06:40:00  gap of 20m after 2026/11/20260308T063000.raw, 2,400 bytes lost
      Recorded share of each day
        2026-03-08    4.86%  1h10m

    """
  runs = [
    Run { prefix: "2026/10/", start: moment("2026-03-08T06:00"), count: 9, bytes: 1264 },
    Run { prefix: "2026/11/", start: moment("2026-03-08T06:00"), count: 4, bytes: 1264 },
    Run { prefix: "2026/11/", start: moment("2026-03-08T07:00"), count: 3, bytes: 1264 },
  ]
  expect_report(runs, "--max-header 512", expected)
}

test "a dead station isn't merged with one whose folder has the same date" with scenarios {
  expected = """
    Summary of 2026-03-01 to 2026-03-01
       25.00%  20260301_45300124/*.raw, 1 gap, longest 18h
       50.00%  20260301_45300123/*.raw, 1 gap, longest 12h
       25.00%  all stations at once

    """
  runs = [
    Run { prefix: "20260301_45300123/", start: march_1, count: 12, spacing: 1h, bytes: 3664 },
    Run { prefix: "20260301_45300124/", start: march_1, count: 6, spacing: 1h, bytes: 3664 },
  ]
  expect_report(runs, "--header 64 --summary", expected)
}

test "a second copy of the files hides no change of rate" with scenarios {
  expected = """
    Station A_*.raw, 36 recordings
      Setup from 2026-03-01 00:00:00, 12 recordings
        4 B/s, header 64 B
      New setup from 2026-03-01 01:00:00, 24 recordings
        2 B/s, header 64 B
      Gaps and overlaps
        2026-03-01 00:00:00  overlap of 10m in 20260501/A_20260301T000000.raw
        2026-03-01 00:10:00  overlap of 10m in 20260501/A_20260301T001000.raw
        2026-03-01 00:20:00  overlap of 10m in 20260501/A_20260301T002000.raw
        2026-03-01 00:30:00  overlap of 10m in 20260501/A_20260301T003000.raw
        2026-03-01 00:40:00  overlap of 10m in 20260501/A_20260301T004000.raw
        2026-03-01 00:50:00  overlap of 10m in 20260501/A_20260301T005000.raw
        2026-03-01 01:00:00  overlap of 20m in 20260501/A_20260301T010000.raw
        2026-03-01 01:20:00  overlap of 20m in 20260501/A_20260301T012000.raw
        2026-03-01 01:40:00  overlap of 20m in 20260501/A_20260301T014000.raw
        2026-03-01 02:00:00  overlap of 20m in 20260501/A_20260301T020000.raw
        2026-03-01 02:20:00  overlap of 20m in 20260501/A_20260301T022000.raw
        2026-03-01 02:40:00  overlap of 20m in 20260501/A_20260301T024000.raw
        2026-03-01 03:00:00  overlap of 20m in 20260501/A_20260301T030000.raw
        2026-03-01 03:20:00  overlap of 20m in 20260501/A_20260301T032000.raw
        2026-03-01 03:40:00  overlap of 20m in 20260501/A_20260301T034000.raw
        2026-03-01 04:00:00  overlap of 20m in 20260501/A_20260301T040000.raw
        2026-03-01 04:20:00  overlap of 20m in 20260501/A_20260301T042000.raw
        2026-03-01 04:40:00  overlap of 20m in 20260501/A_20260301T044000.raw
      Recorded share of each day
        2026-03-01   20.83%  5h

    """
  runs = ["20260401/A_", "20260501/A_"].flat_map(prefix => [
    Run { prefix, start: march_1, count: 6, bytes: 2464 },
    Run { prefix, start: march_1 + 1h, count: 12, spacing: 20m, bytes: 2464 },
  ])

  expect_report(runs, "--header 64", expected)
}

test "a copy of the old setup's last file doesn't move it to the new one" with scenarios {
  expected = """
    Summary of 2026-03-01 to 2026-03-01
        8.85%  A_*.raw, 2 gaps, longest 21h50m (8.42% to 8.85%)
        8.85%  all stations at once (8.42% to 8.85%)

    """
  runs = [
    Run { prefix: "20260401/A_", start: march_1, count: 6, bytes: 1264 },
    Run { prefix: "20260401/A_", start: march_1 + 1h, bytes: 964 },
    Run { prefix: "20260501/A_", start: march_1 + 1h, bytes: 964 },
    Run { prefix: "20260501/A_", start: march_1 + 70m, count: 6, bytes: 7264 },
  ]
  expect_report(runs, "--header 64 --summary", expected)
}

test "each copy is an overlap, which is cut to the window" with scenarios {
  runs = [
    Run { prefix: "20260401/A_", start: moment("2026-03-01T23:05"), count: 6, bytes: 1264 },
    Run { prefix: "20260501/A_", start: moment("2026-03-01T23:55"), bytes: 1264 },
    Run { prefix: "20260601/A_", start: moment("2026-03-01T23:55"), bytes: 1264 },
  ]
  with_post(runs, () => {
    expected = """
        Gaps and overlaps
          2026-03-02 00:00:00  overlap of 5m in 20260501/A_20260301T235500.raw
          2026-03-02 00:00:00  overlap of 5m in 20260601/A_20260301T235500.raw
          2026-03-02 00:05:00  gap of 23h55m after 20260601/A_20260301T235500.raw, 172,200 bytes lost
      """
    expect run_command("post --header 64 --from 2026-03-02").stdout.contains(expected)
  })
}

test "copies establish no setup, and their overlaps aren't guessed" with scenarios {
  expected = """
    Station A_*.raw, 6 recordings
      Setup from 2026-03-01 00:00:00, 6 recordings
        unknown: the lengths don't establish a rate
      Recorded share of each day
        2026-03-01  unknown

    """
  runs = ["20260401/A_", "20260501/A_"].map(prefix => {
    Run { prefix, start: march_1, count: 3, bytes: 2464 }
  })

  expect_report(runs, "", expected)
}

// A file that starts so many minutes into a run.
data OddFile { minute: Int, bytes: Int }

// Gives some files of a run of minutes another length.
fn with_odd_files(run: Run, odd: [OddFile]) -> List<Run> {
  List.filled_by(run.count, at => {
    bytes = odd.first_where(file => file.minute == at)?.bytes else run.bytes
    Run { ..run, start: run.start + 1m * at, count: 1, bytes }
  })
}

const power_cuts = [
  OddFile { minute: 2, bytes: 1536 },
  OddFile { minute: 5, bytes: 2048 },
  OddFile { minute: 8, bytes: 3072 },
]

test "files that end on a disk block leave the size of a sample open" with scenarios {
  expected = """
    Station A_*.raw, 12 recordings
      Setup from 2026-03-01 00:00:00, 12 recordings
        60 B/s, header 64 B
      Gaps and overlaps
        2026-03-01 00:02:24.533  gap of 35.467s after A_20260301T000200.raw, 2,128 bytes lost
        2026-03-01 00:05:33.066  gap of 26.934s after A_20260301T000500.raw, 1,616 bytes lost
        2026-03-01 00:08:50.133  gap of 9.867s after A_20260301T000800.raw, 592 bytes lost
      Partial final samples
        A_20260301T000200.raw ends with 2 of 3 B, if that's the size of a sample
        A_20260301T000500.raw ends with 1 of 3 B, if that's the size of a sample
        A_20260301T000800.raw ends with 2 of 3 B, if that's the size of a sample
      Recorded share of each day
        2026-03-01    0.74%  10m47.732s

    Station B_*.raw, 12 recordings
      Setup from 2026-03-01 00:00:00, 12 recordings
        80 B/s, header 64 B
      Gaps and overlaps
        2026-03-01 00:02:18.400  gap of 41.6s after B_20260301T000200.raw, 3,328 bytes lost
        2026-03-01 00:05:24.800  gap of 35.2s after B_20260301T000500.raw, 2,816 bytes lost
        2026-03-01 00:08:37.600  gap of 22.4s after B_20260301T000800.raw, 1,792 bytes lost
        2026-03-01 00:09:20.050  gap of 39.95s after B_20260301T000900.raw, 3,196 bytes lost
      Recorded share of each day
        2026-03-01    0.67%  9m40.85s

    """
  usual = Run { start: march_1, count: 12, spacing: 1m, bytes: 3664 }
  clean_stop = OddFile { minute: 9, bytes: 1668 }
  runs = with_odd_files(usual, power_cuts)
    + with_odd_files(Run { ..usual, prefix: "B_", bytes: 4864 }, power_cuts[..] + [clean_stop])
  expect_report(runs, "--header 64", expected)
}

test "other files show the size of a sample, despite those that end on a block" with scenarios {
  expected = """
    Station A_*.raw, 24 recordings
      Setup from 2026-03-01 00:00:00, 24 recordings
        60 B/s, header 64 B
        samples of 3 B, or a factor of that
      Gaps and overlaps
        2026-03-01 00:02:24.500  gap of 35.5s after A_20260301T000200.raw, 710 samples lost
        2026-03-01 00:05:33.050  gap of 26.95s after A_20260301T000500.raw, 539 samples lost
        2026-03-01 00:08:50.100  gap of 9.9s after A_20260301T000800.raw, 198 samples lost
        2026-03-01 00:11:15.050  gap of 44.95s after A_20260301T001100.raw, 899 samples lost
        2026-03-01 00:13:25.150  gap of 34.85s after A_20260301T001300.raw, 697 samples lost
        2026-03-01 00:16:40.350  gap of 19.65s after A_20260301T001600.raw, 393 samples lost
        2026-03-01 00:18:50.550  gap of 9.45s after A_20260301T001800.raw, 189 samples lost
        2026-03-01 00:21:07.450  gap of 52.55s after A_20260301T002100.raw, 1,051 samples lost
      Partial final samples
        A_20260301T000200.raw ends with 2 of 3 B
        A_20260301T000500.raw ends with 1 of 3 B
        A_20260301T000800.raw ends with 2 of 3 B
        A_20260301T002100.raw ends with 1 of 3 B
      Recorded share of each day
        2026-03-01    1.39%  20m6.2s

    """
  stops = [
    OddFile { minute: 11, bytes: 967 },
    OddFile { minute: 13, bytes: 1573 },
    OddFile { minute: 16, bytes: 2485 },
    OddFile { minute: 18, bytes: 3097 },
    OddFile { minute: 21, bytes: 512 },
  ]
  usual = Run { start: march_1, count: 24, spacing: 1m, bytes: 3664 }
  expect_report(with_odd_files(usual, power_cuts[..] + stops), "--header 64", expected)
}
