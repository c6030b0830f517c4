// Which folders divide a station.
import server/scenarios
import ../main { Run, expect_report, march_1, moment }

test "a lost week is a gap between the folders of weeks" with scenarios {
  expected = """
    Station ANMO/*.raw, 10 recordings
      Setup from 2026-03-08 23:00:00, 10 recordings
        2 B/s, header 64 B
      Gaps and overlaps
        2026-03-08 23:50:00  gap of 168h40m after ANMO/2026/10/20260308T234000.raw, 1,214,400 bytes lost
      Recorded share of each day
        2026-03-08    3.47%  50m
        2026-03-09    0.00%  and every day to 2026-03-15
        2026-03-16    3.47%  50m

    """
  runs = [
    Run { prefix: "ANMO/2026/10/", start: moment("2026-03-08T23:00"), count: 5, bytes: 1264 },
    Run { prefix: "ANMO/2026/12/", start: moment("2026-03-16T00:30"), count: 5, bytes: 1264 },
  ]
  expect_report(runs, "--max-header 512", expected)
}

test "the last files of March in April's folder don't divide a station" with scenarios {
  expected = """
    Station ANMO/*.raw, 10 recordings
      Setup from 2026-03-31 06:00:00, 10 recordings
        2 B/s, header 64 B
      Gaps and overlaps
        2026-03-31 06:50:00  gap of 10m after ANMO/2026/03/20260331T064000.raw, 1,200 bytes lost
        2026-03-31 07:30:00  gap of 34h30m after ANMO/2026/04/20260331T072000.raw, 248,400 bytes lost
      Recorded share of each day
        2026-03-31    5.55%  1h20m
        2026-04-01    1.38%  20m

    """
  runs = [
    Run { prefix: "ANMO/2026/03/", start: moment("2026-03-31T06:00"), count: 5, bytes: 1264 },
    Run { prefix: "ANMO/2026/04/", start: moment("2026-03-31T07:00"), count: 3, bytes: 1264 },
    Run { prefix: "ANMO/2026/04/", start: moment("2026-04-01T18:00"), count: 2, bytes: 1264 },
  ]
  expect_report(runs, "--max-header 512", expected)
}

test "numbered stations that record side by side stay apart" with scenarios {
  expected = """
    Station 10/*.raw, 9 recordings
      Setup from 2026-03-08 06:00:00, 9 recordings
        2 B/s, header 64 B
      Recorded share of each day
        2026-03-08    6.25%  1h30m

    Station 11/*.raw, 7 recordings
      Setup from 2026-03-08 06:00:00, 7 recordings
        2 B/s, header 64 B
      Gaps and overlaps
        2026-03-08 06:40:00  gap of 20m after 2026/11/20260308T063000.raw, 2,400 bytes lost
      Recorded share of each day
        2026-03-08    4.86%  1h10m

    """
  runs = [
    Run { prefix: "2026/10/", start: moment("2026-03-08T06:00"), count: 9, bytes: 1264 },
    Run { prefix: "2026/11/", start: moment("2026-03-08T06:00"), count: 4, bytes: 1264 },
    Run { prefix: "2026/11/", start: moment("2026-03-08T07:00"), count: 3, bytes: 1264 },
  ]
  expect_report(runs, "--max-header 512", expected)
}

test "a dead station isn't merged with one whose folder has the same date" with scenarios {
  expected = """
    Summary of 2026-03-01 to 2026-03-01
       25.00%  20260301_45300124/*.raw, 1 gap, longest 18h
       50.00%  20260301_45300123/*.raw, 1 gap, longest 12h
       25.00%  all stations at once

    """
  runs = [
    Run { prefix: "20260301_45300123/", start: march_1, count: 12, spacing: 1h, bytes: 3664 },
    Run { prefix: "20260301_45300124/", start: march_1, count: 6, spacing: 1h, bytes: 3664 },
  ]
  expect_report(runs, "--header 64 --summary", expected)
}
