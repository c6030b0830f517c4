// The size of a sample, and the files that end partway through one.
import server/scenarios { run_command, write_file }
import ../main { Run, expect_report, hourly, january_1, march_1, to_the_hour, with_post }

test "a partial last sample is certain only if the size is known" with scenarios {
  with_post(hourly, () => {
    write_file("post/A_20270101T03.raw", List.filled(7267, u8(0)))
    expect run_command("post").stdout
      .contains("T03.raw ends with 1 of 2 B or 3 of 4 B, if that's the size of a sample\n")

    known = run_command("post --sample-size 4").stdout
    expect known.contains("gap of 30m after A_20270101T03.raw, 1,800 samples lost\n")
    expect known.contains("T03.raw ends with 3 of 4 B\n")
  })
}

test "an inferred sample size could be any of its factors" with scenarios {
  full = Run {
    prefix: "B_",
    time_format: to_the_hour,
    start: january_1 + 10h,
    count: 5,
    spacing: 1h,
    bytes: 64 + 30 * 3600,
  }

  short = List.filled_by(4, at => {
    Run { ..full, start: january_1 + 1h * at, count: 1, bytes: 3070 + 6 * at }
  })

  with_post(hourly + short + [full], () => {
    expect run_command("post").stdout.contains("samples of 6 B, or a factor of that\n")
  })
}

// A file that starts so many minutes into a run.
data OddFile { minute: Int, bytes: Int }

// Gives some files of a run of minutes another length.
fn with_odd_files(run: Run, odd: [OddFile]) -> List<Run> {
  List.filled_by(run.count, at => {
    bytes = odd.first_where(file => file.minute == at)?.bytes else run.bytes
    Run { ..run, start: run.start + 1m * at, count: 1, bytes }
  })
}

const power_cuts = [
  OddFile { minute: 2, bytes: 1536 },
  OddFile { minute: 5, bytes: 2048 },
  OddFile { minute: 8, bytes: 3072 },
]

test "files that end on a disk block leave the size of a sample open" with scenarios {
  expected = """
    Station A_*.raw, 12 recordings
      Setup from 2026-03-01 00:00:00, 12 recordings
        60 B/s, header 64 B
      Gaps and overlaps
        2026-03-01 00:02:24.533  gap of 35.467s after A_20260301T000200.raw, 2,128 bytes lost
        2026-03-01 00:05:33.066  gap of 26.934s after A_20260301T000500.raw, 1,616 bytes lost
        2026-03-01 00:08:50.133  gap of 9.867s after A_20260301T000800.raw, 592 bytes lost
      Partial final samples
        A_20260301T000200.raw ends with 2 of 3 B, if that's the size of a sample
        A_20260301T000500.raw ends with 1 of 3 B, if that's the size of a sample
        A_20260301T000800.raw ends with 2 of 3 B, if that's the size of a sample
      Recorded share of each day
        2026-03-01    0.74%  10m47.732s

    Station B_*.raw, 12 recordings
      Setup from 2026-03-01 00:00:00, 12 recordings
        80 B/s, header 64 B
      Gaps and overlaps
        2026-03-01 00:02:18.400  gap of 41.6s after B_20260301T000200.raw, 3,328 bytes lost
        2026-03-01 00:05:24.800  gap of 35.2s after B_20260301T000500.raw, 2,816 bytes lost
        2026-03-01 00:08:37.600  gap of 22.4s after B_20260301T000800.raw, 1,792 bytes lost
        2026-03-01 00:09:20.050  gap of 39.95s after B_20260301T000900.raw, 3,196 bytes lost
      Recorded share of each day
        2026-03-01    0.67%  9m40.85s

    """
  usual = Run { start: march_1, count: 12, spacing: 1m, bytes: 3664 }
  clean_stop = OddFile { minute: 9, bytes: 1668 }
  runs = with_odd_files(usual, power_cuts)
    + with_odd_files(Run { ..usual, prefix: "B_", bytes: 4864 }, power_cuts[..] + [clean_stop])
  expect_report(runs, "--header 64", expected)
}

test "other files show the size of a sample, despite those that end on a block" with scenarios {
  expected = """
    Station A_*.raw, 24 recordings
      Setup from 2026-03-01 00:00:00, 24 recordings
        60 B/s, header 64 B
        samples of 3 B, or a factor of that
      Gaps and overlaps
        2026-03-01 00:02:24.500  gap of 35.5s after A_20260301T000200.raw, 710 samples lost
        2026-03-01 00:05:33.050  gap of 26.95s after A_20260301T000500.raw, 539 samples lost
        2026-03-01 00:08:50.100  gap of 9.9s after A_20260301T000800.raw, 198 samples lost
        2026-03-01 00:11:15.050  gap of 44.95s after A_20260301T001100.raw, 899 samples lost
        2026-03-01 00:13:25.150  gap of 34.85s after A_20260301T001300.raw, 697 samples lost
        2026-03-01 00:16:40.350  gap of 19.65s after A_20260301T001600.raw, 393 samples lost
        2026-03-01 00:18:50.550  gap of 9.45s after A_20260301T001800.raw, 189 samples lost
        2026-03-01 00:21:07.450  gap of 52.55s after A_20260301T002100.raw, 1,051 samples lost
      Partial final samples
        A_20260301T000200.raw ends with 2 of 3 B
        A_20260301T000500.raw ends with 1 of 3 B
        A_20260301T000800.raw ends with 2 of 3 B
        A_20260301T002100.raw ends with 1 of 3 B
      Recorded share of each day
        2026-03-01    1.39%  20m6.2s

    """
  stops = [
    OddFile { minute: 11, bytes: 967 },
    OddFile { minute: 13, bytes: 1573 },
    OddFile { minute: 16, bytes: 2485 },
    OddFile { minute: 18, bytes: 3097 },
    OddFile { minute: 21, bytes: 512 },
  ]
  usual = Run { start: march_1, count: 24, spacing: 1m, bytes: 3664 }
  expect_report(with_odd_files(usual, power_cuts[..] + stops), "--header 64", expected)
}
