// Changes of setup, and the files at them.
import server/scenarios
import ../main { Run, expect_report, march_1 }

test "a full file before a stop, which the new rate would make longer" with scenarios {
  expected = """
    Station A_*.raw, 12 recordings
      Setup from 2026-03-01 00:00:00, 6 recordings
        4 B/s, header 64 B
      New setup from 2026-03-01 01:15:00, 6 recordings (it began between 2026-03-01 00:50:00 and 2026-03-01 01:15:00)
        2 B/s, header 64 B
      Gaps and overlaps
        2026-03-01 01:00:00  gap of 15m (5m to 15m) after A_20260301T005000.raw, 3,600 bytes lost
      Recorded share of each day
        2026-03-01    8.33%  2h (8.33% to 9.02%)

    """
  runs = [
    Run { start: march_1, count: 6, bytes: 2464 },
    Run { start: march_1 + 75m, count: 6, bytes: 1264 },
  ]
  expect_report(runs, "--max-header 512", expected)
}

test "a file that a stop cut short" with scenarios {
  expected = """
    Station A_*.raw, 12 recordings
      Setup from 2026-03-01 00:00:00, 6 recordings
        8 B/s, header 64 B
      New setup from 2026-03-01 01:08:00, 6 recordings (it began between 2026-03-01 00:50:00 and 2026-03-01 01:08:00)
        2 B/s, header 64 B
      Gaps and overlaps
        2026-03-01 00:54:00  gap of 14m (2m to 14m) after A_20260301T005000.raw, 6,720 bytes lost
      Recorded share of each day
        2026-03-01    7.91%  1h54m (7.91% to 8.75%)

    """
  runs = [
    Run { start: march_1, count: 5, bytes: 4864 },
    Run { start: march_1 + 50m, bytes: 1984 },
    Run { start: march_1 + 68m, count: 6, bytes: 1264 },
  ]
  expect_report(runs, "--max-header 512", expected)
}

test "a short first file that fits the new setup to the byte" with scenarios {
  expected = """
    Station A_*.raw, 13 recordings
      Setup from 2026-03-01 00:00:00, 6 recordings
        2 B/s, header 64 B
      New setup from 2026-03-01 01:09:50, 7 recordings (it began between 2026-03-01 00:50:00 and 2026-03-01 01:09:50)
        8 B/s, header 64 B
      Gaps and overlaps
        2026-03-01 01:00:00  gap of 9m50s (9m50s to 17m20s) after A_20260301T005000.raw, 1,180 bytes lost
      Recorded share of each day
        2026-03-01    8.34%  2h10s (7.82% to 8.34%)

    """
  runs = [
    Run { start: march_1, count: 6, bytes: 1264 },
    Run { start: march_1 + 69m + 50s, bytes: 144 },
    Run { start: march_1 + 70m, count: 6, bytes: 4864 },
  ]
  expect_report(runs, "--max-header 512", expected)
}

test "a short first file makes no overlap" with scenarios {
  expected = """
    Station A_*.raw, 12 recordings
      Setup from 2026-03-01 00:00:00, 5 recordings
        4 B/s, header 64 B
      New setup from 2026-03-01 00:59:30, 7 recordings (it began between 2026-03-01 00:40:00 and 2026-03-01 00:59:30)
        10 B/s, header 64 B
      Gaps and overlaps
        2026-03-01 00:50:00  gap of 9m30s (9m30s to 15m30s) after A_20260301T004000.raw, 2,280 bytes lost
      Recorded share of each day
        2026-03-01    7.67%  1h50m30s (7.25% to 7.67%)

    """
  runs = [
    Run { start: march_1, count: 5, bytes: 2464 },
    Run { start: march_1 + 59m + 30s, bytes: 364 },
    Run { start: march_1 + 1h, count: 6, bytes: 6064 },
  ]
  expect_report(runs, "--max-header 512", expected)
}

test "a change with no stop has an exact time and no gap" with scenarios {
  expected = """
    Station A_*.raw, 12 recordings
      Setup from 2026-03-01 00:00:00, 6 recordings
        4 B/s, header 64 B
      New setup from 2026-03-01 01:00:00, 6 recordings
        2 B/s, header 64 B
      Recorded share of each day
        2026-03-01    8.33%  2h

    """
  runs = [
    Run { start: march_1, count: 6, bytes: 2464 },
    Run { start: march_1 + 1h, count: 6, bytes: 1264 },
  ]
  expect_report(runs, "--max-header 512", expected)
}

test "a stop that makes the old setup's last file fit the new one" with scenarios {
  expected = """
    Station A_*.raw, 12 recordings
      Setup from 2026-03-01 00:00:00, 6 recordings
        4 B/s, header 64 B
      New setup from 2026-03-01 01:10:00, 6 recordings (it began between 2026-03-01 00:50:00 and 2026-03-01 01:10:00)
        2 B/s, header 64 B
      Gaps and overlaps
        2026-03-01 01:00:00  gap of 10m (0s to 10m) after A_20260301T005000.raw, 2,400 bytes lost
      Recorded share of each day
        2026-03-01    8.33%  2h (8.33% to 9.02%)

    """
  runs = [
    Run { start: march_1, count: 6, bytes: 2464 },
    Run { start: march_1 + 70m, count: 6, bytes: 1264 },
  ]
  expect_report(runs, "--max-header 512", expected)
}

test "two setups can have the same usual length" with scenarios {
  expected = """
    Station A_*.raw, 18 recordings
      Setup from 2026-03-01 00:00:00, 6 recordings
        4 B/s, header 64 B
      New setup from 2026-03-01 01:00:00, 12 recordings
        2 B/s, header 64 B
      Recorded share of each day
        2026-03-01   20.83%  5h

    """
  runs = [
    Run { start: march_1, count: 6, bytes: 2464 },
    Run { start: march_1 + 1h, count: 12, spacing: 20m, bytes: 2464 },
  ]
  expect_report(runs, "--max-header 512", expected)
}
