// Lost files and bursts of restarts, which are gaps and not a slower setup.
import zone
import server/scenarios
import ../main { Run, expect_report, march_1 }

test "three lost files are three gaps, and don't halve the rate" with scenarios {
  expected = """
    Station A_*.raw, 8 recordings
      Setup from 2026-03-01 00:00:00, 8 recordings
        8 B/s, header 64 B
      Gaps and overlaps
        2026-03-01 00:30:00  gap of 10m after A_20260301T002000.raw, 4,800 bytes lost
        2026-03-01 00:50:00  gap of 10m after A_20260301T004000.raw, 4,800 bytes lost
        2026-03-01 01:10:00  gap of 10m after A_20260301T010000.raw, 4,800 bytes lost
      Recorded share of each day
        2026-03-01    5.55%  1h20m

    """
  runs = [
    Run { start: march_1, count: 2, bytes: 4864 },
    Run { start: march_1 + 20m, count: 3, spacing: 20m, bytes: 4864 },
    Run { start: march_1 + 80m, count: 3, bytes: 4864 },
  ]
  expect_report(runs, "--header 64", expected)
}

test "files that are lost just after a change make no third setup" with scenarios {
  expected = """
    Station A_*.raw, 15 recordings
      Setup from 2026-03-01 00:00:00, 6 recordings
        2 B/s, header 64 B
      New setup from 2026-03-01 01:00:00, 9 recordings (it began between 2026-03-01 01:00:00 and 2026-03-01 02:00:00)
        8 B/s, header 64 B
      Gaps and overlaps
        2026-03-01 01:10:00  gap of 10m (0s to 10m) after A_20260301T010000.raw, 4,800 bytes lost
        2026-03-01 01:30:00  gap of 10m (0s to 10m) after A_20260301T012000.raw, 4,800 bytes lost
        2026-03-01 01:50:00  gap of 10m (0s to 10m) after A_20260301T014000.raw, 4,800 bytes lost
      Recorded share of each day
        2026-03-01   10.41%  2h30m (10.41% to 12.50%)

    """
  runs = [
    Run { start: march_1, count: 6, bytes: 1264 },
    Run { start: march_1 + 1h, count: 3, spacing: 20m, bytes: 4864 },
    Run { start: march_1 + 2h, count: 6, bytes: 4864 },
  ]
  expect_report(runs, "--header 64", expected)
}

test "a file that was lost just after a doubled rate is a gap" with scenarios {
  expected = """
    Station A_*.raw, 13 recordings
      Setup from 2026-03-01 00:00:00, 6 recordings
        2 B/s, header 64 B
      New setup from 2026-03-01 01:00:00, 7 recordings (it began between 2026-03-01 01:00:00 and 2026-03-01 01:20:00)
        4 B/s, header 64 B
      Gaps and overlaps
        2026-03-01 01:10:00  gap of 10m (0s to 10m) after A_20260301T010000.raw, 2,400 bytes lost
      Recorded share of each day
        2026-03-01    9.02%  2h10m (9.02% to 9.72%)

    """
  runs = [
    Run { start: march_1, count: 6, bytes: 1264 },
    Run { start: march_1 + 1h, bytes: 2464 },
    Run { start: march_1 + 80m, count: 6, bytes: 2464 },
  ]
  expect_report(runs, "--header 64", expected)
}

test "a burst of restarts is four gaps, and no new setup" with scenarios {
  expected = """
    Station A_*.raw, 16 recordings
      Setup from 2026-03-01 00:00:00, 16 recordings
        8 B/s, header 64 B
      Gaps and overlaps
        2026-03-01 01:00:31  gap of 2m22s after A_20260301T010000.raw, 1,136 bytes lost
        2026-03-01 01:03:47  gap of 23s after A_20260301T010253.raw, 184 bytes lost
        2026-03-01 01:04:39  gap of 2m2s after A_20260301T010410.raw, 976 bytes lost
        2026-03-01 01:07:36  gap of 6m23s after A_20260301T010641.raw, 3,064 bytes lost
      Recorded share of each day
        2026-03-01    8.52%  2h2m49s

    """
  runs = [
    Run { start: march_1, count: 6, bytes: 4864 },
    Run { start: march_1 + 1h, bytes: 312 },
    Run { start: march_1 + 62m + 53s, bytes: 496 },
    Run { start: march_1 + 64m + 10s, bytes: 296 },
    Run { start: march_1 + 66m + 41s, bytes: 504 },
    Run { start: march_1 + 73m + 59s, count: 6, bytes: 4864 },
  ]
  expect_report(runs, "--max-header 512", expected)
}

test "a burst of restarts at the end of a record" with scenarios {
  expected = """
    Station A_*.raw, 11 recordings
      Setup from 2026-03-01 00:00:00, 11 recordings
        8 B/s, header 64 B
      Gaps and overlaps
        2026-03-01 01:00:16  gap of 2m1s after A_20260301T010000.raw, 968 bytes lost
        2026-03-01 01:03:36  gap of 7m37s after A_20260301T010217.raw, 3,656 bytes lost
        2026-03-01 01:12:08  gap of 5m30s after A_20260301T011113.raw, 2,640 bytes lost
        2026-03-01 01:18:05  gap of 5m24s after A_20260301T011738.raw, 2,592 bytes lost
      Recorded share of each day
        2026-03-01    4.39%  1h3m17s

    """
  runs = [
    Run { start: march_1, count: 6, bytes: 4864 },
    Run { start: march_1 + 1h, bytes: 192 },
    Run { start: march_1 + 62m + 17s, bytes: 696 },
    Run { start: march_1 + 71m + 13s, bytes: 504 },
    Run { start: march_1 + 77m + 38s, bytes: 280 },
    Run { start: march_1 + 83m + 29s, bytes: 224 },
  ]
  expect_report(runs, "--max-header 512", expected)
}

test "three files that are alike, or fit to the byte, still make a setup" with scenarios {
  alike: List<Run> = [Run { start: march_1 + 1h, count: 3, spacing: 15m, bytes: 1864 }]
  exact: List<Run> = [
    Run { start: march_1 + 1h, bytes: 564 },
    Run { start: march_1 + 64m + 10s, bytes: 884 },
    Run { start: march_1 + 71m, bytes: 1524 },
  ]
  (files, resumes, day) =
    each((alike, march_1 + 105m, "11.45%  2h45m"), (exact, march_1 + 83m + 10s, " 9.94%  2h23m10s"))

  expected = """
    Station A_*.raw, 15 recordings
      Setup from 2026-03-01 00:00:00, 6 recordings
        4 B/s, header 64 B
      New setup from 2026-03-01 01:00:00, 3 recordings
        2 B/s, header 64 B
      New setup from 2026-03-01 {zone.format("%T", resumes)}, 6 recordings
        4 B/s, header 64 B
      Recorded share of each day
        2026-03-01   {day}

    """
  usual = Run { start: march_1, count: 6, bytes: 2464 }
  expect_report([usual] + files + [Run { ..usual, start: resumes }], "--max-header 512", expected)
}
