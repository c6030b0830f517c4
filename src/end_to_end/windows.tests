// Reports on a window of dates.
import server/scenarios { run_command, write_file }
import ../main { Run, expect_report, hourly, moment, with_post }

test "a bad date is refused, and its option is named" with scenarios {
  option = each("--from", "--to")
  with_post(hourly, () => {
    for date in [
      "1899-12-31", "2100-01-01", "2026-02-29", "2026-3-1", "20260301", "2026-03-01T00", "",
    ] {
      refused = run_command("post {option}={date}")
      expect refused.exit_code == 2 and refused.stdout == ""
      expect refused.stderr.lines()[0].contains(option)
    }
  })
}

test "a window may be any days from 1900 to 2099, but can't end before it starts" with scenarios {
  with_post(hourly, () => {
    expect run_command("post --from 1900-01-01 --to 2099-12-31").exit_code == 0
    refused = run_command("post --from 2026-03-02 --to 2026-03-01")
    expect refused.exit_code == 2 and refused.stdout == ""
    expect refused.stderr.contains("--from is after --to")
  })
}

test "a window has just its own days, in the record or outside it" with scenarios {
  runs = [
    Run { start: moment("2026-03-01T23:00"), count: 18, bytes: 1264 },
    Run { prefix: "B_", start: moment("2026-03-03T01:00"), count: 2, bytes: 1264 },
  ]
  with_post(runs, () => {
    output = run_command("post --header 64 --from 2026-03-02 --to 2026-03-04").stdout
    expect output.contains("day\n    2026-03-02    8.33%  2h\n    2026-03-03    0.00%  and every")
    expect output.ends_with("""
        Recorded share of each day
          2026-03-02    0.00%  0s
          2026-03-03  unknown
          2026-03-04  unknown

      """)
  })
}

test "the gap before a record names its first file and has no loss" with scenarios {
  with_post(hourly, () => {
    command = "post --header 64 --from 2026-12-31"
    expect run_command(command).stdout.contains("""
        Gaps and overlaps
          2026-12-31 00:00:00  gap of 24h before A_20270101T00.raw
          2027-01-01 03:30:00  gap of 30m after A_20270101T03.raw, 7,200 bytes lost
          2027-01-01 05:00:00  gap of 19h after A_20270101T04.raw, 273,600 bytes lost

      """)
    expect run_command("{command} --json").stdout
      .contains(`"high":86400.000},"next_file":"A_20270101T00.raw"}`)
  })
}

test "an overlap, a gap and the partial samples are cut to the window" with scenarios {
  expected = """
    Summary of 2026-03-01 to 2026-03-01
        3.61%  A_*.raw, 1 gap, longest 23h8m
        3.61%  all stations at once

    Station A_*.raw, 18 recordings
      Setup from 2026-02-28 22:55:00, 18 recordings
        4 B/s, header 64 B
        samples of 4 B
      Gaps and overlaps
        2026-03-01 00:00:00  overlap of 5m in A_20260228T235800.raw
        2026-03-01 00:52:00  gap of 23h8m after A_20260301T004800.raw, 83,280 samples lost
      Partial final samples
        A_20260301T004800.raw ends with 3 of 4 B
      Recorded share of each day
        2026-03-01    3.61%  52m

    """
  runs = [
    Run { start: moment("2026-02-28T22:55"), bytes: 2464 },
    Run { start: moment("2026-02-28T23:05"), bytes: 1265 },
    Run { start: moment("2026-02-28T23:15"), count: 5, bytes: 2464 },
    Run { start: moment("2026-02-28T23:58"), count: 5, bytes: 2464 },
    Run { start: moment("2026-03-01T00:48"), bytes: 1027 },
    Run { start: moment("2026-03-02T01:00"), count: 5, bytes: 2464 },
  ]
  expect_report(
    runs,
    "--max-header 512 --sample-size 4 --from 2026-03-01 --to 2026-03-01",
    expected,
  )
}

test "a partial sample is listed only if its file starts in the window" with scenarios {
  runs = [
    Run { start: moment("2026-03-01T23:00"), count: 5, bytes: 2464 },
    Run { start: moment("2026-03-01T23:50"), count: 2, bytes: 1267 },
    Run { start: moment("2026-03-02T00:10"), count: 5, bytes: 2464 },
  ]
  with_post(runs, () => {
    for (window, file) in [("--to 2026-03-01", "01T235000"), ("--from 2026-03-02", "02T000000")] {
      lines = run_command("post --header 64 --sample-size 4 {window}").stdout.lines()
      expect lines.filter(line => line.contains("ends with"))
        == ["    A_202603{file}.raw ends with 3 of 4 B"]
    }
  })
}

test "a station with no file in the window is listed, with its whole record's setups"
    with scenarios {
  expected = """
    Summary of 2026-03-01 to 2026-03-03
        0.00%  B_*.raw, 1 gap, longest 72h
        0.00%  C_*.raw, 1 gap, longest 72h
        0.23%  A_*.raw, 1 gap, longest 71h50m
        0.00%  all stations at once

    Station A_*.raw, 12 recordings
      Setup from 2026-02-28 22:10:00, 6 recordings
        2 B/s, header 64 B
      New setup from 2026-02-28 23:10:00, 6 recordings
        4 B/s, header 64 B
      Gaps and overlaps
        2026-03-01 00:10:00  gap of 71h50m after A_20260301T000000.raw, 1,034,400 bytes lost
      Recorded share of each day
        2026-03-01    0.69%  10m
        2026-03-02    0.00%  and every day to 2026-03-03

    Station B_*.raw, 5 recordings
      Setup from 2026-02-26 00:00:00, 5 recordings
        2 B/s, header 64 B
      Gaps and overlaps
        2026-03-01 00:00:00  gap of 72h after B_20260226T004000.raw, 518,400 bytes lost
      Recorded share of each day
        2026-03-01    0.00%  and every day to 2026-03-03

    Station C_*.raw, 5 recordings
      Setup from 2026-03-06 00:00:00, 5 recordings
        2 B/s, header 64 B
      Gaps and overlaps
        2026-03-01 00:00:00  gap of 72h before C_20260306T000000.raw
      Recorded share of each day
        2026-03-01    0.00%  and every day to 2026-03-03

    """
  runs = [
    Run { start: moment("2026-02-28T22:10"), count: 6, bytes: 1264 },
    Run { start: moment("2026-02-28T23:10"), count: 6, bytes: 2464 },
    Run { prefix: "B_", start: moment("2026-02-26T00:00"), count: 5, bytes: 1264 },
    Run { prefix: "C_", start: moment("2026-03-06T00:00"), count: 5, bytes: 1264 },
  ]
  expect_report(runs, "--max-header 512 --from 2026-03-01 --to 2026-03-03", expected)
}

test "with no recordings, a window changes nothing" with scenarios {
  format = each("", " --json")
  with_post([], () => {
    write_file("post/notes.txt", "")
    for window in ["--summary", "--from 2026-03-01 --to 2026-03-02"] {
      expect run_command("post {window}{format}") == run_command("post{format}")
    }
  })
}
