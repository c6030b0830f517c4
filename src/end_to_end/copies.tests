// Files that are on the drive more than once.
import server/scenarios { run_command }
import ../main { Run, expect_report, march_1, moment, with_post }

test "a second copy of the files hides no change of rate" with scenarios {
  expected = """
    Station A_*.raw, 36 recordings
      Setup from 2026-03-01 00:00:00, 12 recordings
        4 B/s, header 64 B
      New setup from 2026-03-01 01:00:00, 24 recordings
        2 B/s, header 64 B
      Gaps and overlaps
        2026-03-01 00:00:00  overlap of 10m in 20260501/A_20260301T000000.raw
        2026-03-01 00:10:00  overlap of 10m in 20260501/A_20260301T001000.raw
        2026-03-01 00:20:00  overlap of 10m in 20260501/A_20260301T002000.raw
        2026-03-01 00:30:00  overlap of 10m in 20260501/A_20260301T003000.raw
        2026-03-01 00:40:00  overlap of 10m in 20260501/A_20260301T004000.raw
        2026-03-01 00:50:00  overlap of 10m in 20260501/A_20260301T005000.raw
        2026-03-01 01:00:00  overlap of 20m in 20260501/A_20260301T010000.raw
        2026-03-01 01:20:00  overlap of 20m in 20260501/A_20260301T012000.raw
        2026-03-01 01:40:00  overlap of 20m in 20260501/A_20260301T014000.raw
        2026-03-01 02:00:00  overlap of 20m in 20260501/A_20260301T020000.raw
        2026-03-01 02:20:00  overlap of 20m in 20260501/A_20260301T022000.raw
        2026-03-01 02:40:00  overlap of 20m in 20260501/A_20260301T024000.raw
        2026-03-01 03:00:00  overlap of 20m in 20260501/A_20260301T030000.raw
        2026-03-01 03:20:00  overlap of 20m in 20260501/A_20260301T032000.raw
        2026-03-01 03:40:00  overlap of 20m in 20260501/A_20260301T034000.raw
        2026-03-01 04:00:00  overlap of 20m in 20260501/A_20260301T040000.raw
        2026-03-01 04:20:00  overlap of 20m in 20260501/A_20260301T042000.raw
        2026-03-01 04:40:00  overlap of 20m in 20260501/A_20260301T044000.raw
      Recorded share of each day
        2026-03-01   20.83%  5h

    """
  runs = ["20260401/A_", "20260501/A_"].flat_map(prefix => [
    Run { prefix, start: march_1, count: 6, bytes: 2464 },
    Run { prefix, start: march_1 + 1h, count: 12, spacing: 20m, bytes: 2464 },
  ])

  expect_report(runs, "--header 64", expected)
}

test "a copy of the old setup's last file doesn't move it to the new one" with scenarios {
  expected = """
    Summary of 2026-03-01 to 2026-03-01
        8.85%  A_*.raw, 2 gaps, longest 21h50m (8.42% to 8.85%)
        8.85%  all stations at once (8.42% to 8.85%)

    """
  runs = [
    Run { prefix: "20260401/A_", start: march_1, count: 6, bytes: 1264 },
    Run { prefix: "20260401/A_", start: march_1 + 1h, bytes: 964 },
    Run { prefix: "20260501/A_", start: march_1 + 1h, bytes: 964 },
    Run { prefix: "20260501/A_", start: march_1 + 70m, count: 6, bytes: 7264 },
  ]
  expect_report(runs, "--header 64 --summary", expected)
}

test "each copy is an overlap, which is cut to the window" with scenarios {
  runs = [
    Run { prefix: "20260401/A_", start: moment("2026-03-01T23:05"), count: 6, bytes: 1264 },
    Run { prefix: "20260501/A_", start: moment("2026-03-01T23:55"), bytes: 1264 },
    Run { prefix: "20260601/A_", start: moment("2026-03-01T23:55"), bytes: 1264 },
  ]
  with_post(runs, () => {
    expected = """
        Gaps and overlaps
          2026-03-02 00:00:00  overlap of 5m in 20260501/A_20260301T235500.raw
          2026-03-02 00:00:00  overlap of 5m in 20260601/A_20260301T235500.raw
          2026-03-02 00:05:00  gap of 23h55m after 20260601/A_20260301T235500.raw, 172,200 bytes lost
      """
    expect run_command("post --header 64 --from 2026-03-02").stdout.contains(expected)
  })
}

test "a file's own overlap comes before its copy's, and the gap after both" with scenarios {
  runs = [
    Run { prefix: "20260401/A_", start: march_1, count: 6, bytes: 1264 },
    Run { prefix: "20260401/A_", start: march_1 + 55m, bytes: 1264 },
    Run { prefix: "20260501/A_", start: march_1 + 55m, bytes: 1264 },
    Run { prefix: "20260501/A_", start: march_1 + 2h, count: 6, bytes: 1264 },
  ]
  with_post(runs, () => {
    expect run_command("post --header 64").stdout.contains("""
        Gaps and overlaps
          2026-03-01 00:55:00  overlap of 5m in 20260401/A_20260301T005500.raw
          2026-03-01 00:55:00  overlap of 10m in 20260501/A_20260301T005500.raw
          2026-03-01 01:05:00  gap of 55m after 20260501/A_20260301T005500.raw, 6,600 bytes lost
        Recorded
      """)
  })
}

test "copies establish no setup, and their overlaps aren't guessed" with scenarios {
  expected = """
    Station A_*.raw, 6 recordings
      Setup from 2026-03-01 00:00:00, 6 recordings
        unknown: the lengths don't establish a rate
      Recorded share of each day
        2026-03-01  unknown

    """
  runs = ["20260401/A_", "20260501/A_"].map(prefix => {
    Run { prefix, start: march_1, count: 3, bytes: 2464 }
  })

  expect_report(runs, "", expected)
}
