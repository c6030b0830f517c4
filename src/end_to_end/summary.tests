// The summary of a window, before the stations or by itself.
import server/scenarios { main_host, run_command, write_file }
import ../main { Run, expect_report, hourly, moment, with_post }

test "a station that died comes first in the summary, and has a gap to the window's end"
    with scenarios {
  expected = """
    Summary of 2026-03-01 to 2026-03-01
        4.51%  B_*.raw, 1 gap, longest 22h55m
      100.00%  A_*.raw, no gaps
        4.51%  all stations at once

    Station A_*.raw, 7 recordings
      Setup from 2026-02-28 22:00:00, 7 recordings
        1 B/s, header 64 B
      Recorded share of each day
        2026-03-01  100.00%  24h

    Station B_*.raw, 9 recordings
      Setup from 2026-02-28 23:35:00, 9 recordings
        2 B/s, header 64 B
      Gaps and overlaps
        2026-03-01 01:05:00  gap of 22h55m after B_20260301T005500.raw, 165,000 bytes lost
      Recorded share of each day
        2026-03-01    4.51%  1h5m

    """
  runs = [
    Run { start: moment("2026-02-28T22:00"), count: 7, spacing: 4h, bytes: 14_464 },
    Run { prefix: "B_", start: moment("2026-02-28T23:35"), count: 9, bytes: 1264 },
  ]
  expect_report(runs, "--max-header 512 --from 2026-03-01 --to 2026-03-01", expected)
}

test "an unknown day makes a share unknown, and counts as empty and as full" with scenarios {
  expected = """
    Summary of 2026-03-01 to 2026-03-03
      unknown  B_*.raw, 1 gap, longest 25h (0.00% to 66.66%)
        4.16%  A_*.raw, 2 gaps, longest 46h
      unknown  all stations at once (0.00% to 2.77%)

    Station A_*.raw, 18 recordings
      Setup from 2026-03-01 23:00:00, 18 recordings
        2 B/s, header 64 B
      Gaps and overlaps
        2026-03-01 00:00:00  gap of 23h before A_20260301T230000.raw
        2026-03-02 02:00:00  gap of 46h after A_20260302T015000.raw, 331,200 bytes lost
      Recorded share of each day
        2026-03-01    4.16%  1h
        2026-03-02    8.33%  2h
        2026-03-03    0.00%  0s

    Station B_*.raw, 2 recordings
      Setup from 2026-03-02 01:00:00, 2 recordings
        unknown: the lengths don't establish a rate
      Gaps and overlaps
        2026-03-01 00:00:00  gap of 25h before B_20260302T010000.raw
      Recorded share of each day
        2026-03-01    0.00%  0s
        2026-03-02  unknown
        2026-03-03  unknown

    """
  runs = [
    Run { start: moment("2026-03-01T23:00"), count: 18, bytes: 1264 },
    Run { prefix: "B_", start: moment("2026-03-02T01:00"), count: 2, bytes: 1264 },
  ]
  expect_report(runs, "--max-header 512 --from 2026-03-01 --to 2026-03-03", expected)
}

test "a share's range covers the setups that tie" with scenarios {
  expected = """
    Summary of 2026-03-01 to 2026-03-01
        2.43%  A_*.raw, 1 gap, longest 23h25m (2.08% to 2.43%)
        2.43%  all stations at once (2.08% to 2.43%)

    Station A_*.raw, 7 recordings
      Setup from 2026-02-28 23:30:00, 7 recordings
        2 B/s, header 64 B
        1 other setup fits equally well:
          1 B/s, header 664 B
      Gaps and overlaps
        2026-03-01 00:35:00  gap of 23h25m (23h25m to 23h30m) after A_20260301T003000.raw, 168,600 bytes lost
      Recorded share of each day
        2026-03-01    2.43%  35m (2.08% to 2.43%)

    """
  runs = [
    Run { start: moment("2026-02-28T23:30"), count: 6, bytes: 1264 },
    Run { start: moment("2026-03-01T00:30"), bytes: 664 },
  ]
  expect_report(runs, "--max-header 700 --from 2026-03-01", expected)
}

test "the worst station goes by the low end of its time, before that's rounded" with scenarios {
  // The shares of two centuries are all 0.00%. C's low end is 60m, and its likeliest is 70m.
  runs = [
    Run { start: moment("2026-03-01T00:00"), count: 8, bytes: 1264 },
    Run { prefix: "B_", start: moment("2026-03-01T00:00"), count: 7, bytes: 1264 },
    Run { prefix: "C_", start: moment("2026-03-01T00:00"), count: 6, bytes: 1264 },
    Run { prefix: "C_", start: moment("2026-03-01T01:00"), count: 2, bytes: 664 },
  ]
  with_post(runs, () => {
    lines = run_command("post --max-header 700 --summary --from 1900-01-01 --to 2099-12-31").stdout
      .lines()
    expect lines[1..4].map(line => line[..12]) == ["    0.00%  C", "    0.00%  B", "    0.00%  A"]
  })
}

test "the summary alone covers every station's days, and ties keep their order" with scenarios {
  expected = """
    Summary of 2026-03-01 to 2026-03-02
        2.08%  B_*.raw, 2 gaps, longest 23h30m
        2.08%  C_*.raw, 3 gaps, longest 23h30m
        4.16%  A_*.raw, 2 gaps, longest 23h
        1.73%  all stations at once

    """
  runs = [
    Run { start: moment("2026-03-01T23:00"), count: 12, bytes: 1264 },
    Run { prefix: "B_", start: moment("2026-03-01T23:30"), count: 6, bytes: 1264 },
    Run { prefix: "C_", start: moment("2026-03-01T23:20"), count: 5, bytes: 1264 },
    Run { prefix: "C_", start: moment("2026-03-02T00:20"), bytes: 1264 },
  ]
  expect_report(runs, "--max-header 512 --summary", expected)
}

test "the summary alone has what couldn't be read, but not what was skipped" with scenarios {
  expected = """
    Summary of 2027-01-01 to 2027-01-01
       14.58%  A_*.raw, 1 gap, longest 20h30m
       14.58%  all stations at once

    Couldn't be read, so some gaps may not be real
      "A_20270101T04.raw": access is denied

    """
  with_post(hourly, () => {
    write_file("post/notes.txt", "")
    main_host().edit_disk(disk => { disk.denied = ["post/A_20270101T04.raw"] })
    partial = run_command("post --header 64 --summary")
    expect partial.exit_code == 1 and partial.stdout == expected
  })
}

test "the JSON begins with the summary" with scenarios {
  expected = [
    `{"summary":{"from":"2026-03-01","to":"2026-03-01","stations":[{"name":"B_*.raw",`,
    `"percent":{"low":0.00,"high":100.00},"gaps":1,"longest_gap_seconds":82800.000},`,
    `{"name":"A_*.raw","percent":{"likeliest":4.16,"low":4.16,"high":4.16},"gaps":2,`,
    `"longest_gap_seconds":79200.000}],"all_at_once":{"low":0.00,"high":4.16}},`,
    `"stations":[{"name":"A_*.raw","recordings":6,`,
    `"periods":[{"start":"2026-03-01T01:00:00.000Z","recordings":6,"may_be_bare_headers":false,`,
    `"is_sample_size_inferred":false,"timekeeping":"no_drift",`,
    `"setups":[{"bytes_per_second":2.000,"header_bytes":{"likeliest":64,"low":64,"high":64},`,
    `"drift_ppm":{"likeliest":0.000,"low":0.000,"high":0.000},"files_fitted":5}]}],`,
    `"breaks":[{"kind":"gap","start":"2026-03-01T00:00:00.000Z",`,
    `"seconds":{"likeliest":3600.000,"low":3600.000,"high":3600.000},`,
    `"next_file":"A_20260301T010000.raw"},{"kind":"gap","start":"2026-03-01T02:00:00.000Z",`,
    `"seconds":{"likeliest":79200.000,"low":79200.000,"high":79200.000},`,
    `"file":"A_20260301T015000.raw","lost_bytes":158400}],"partial_samples":[],`,
    `"days":[{"date":"2026-03-01","seconds":{"likeliest":3600.000,"low":3600.000,`,
    `"high":3600.000},"percent":{"likeliest":4.16,"low":4.16,"high":4.16}}]},{"name":"B_*.raw",`,
    `"recordings":3,"periods":[{"start":"2026-03-01T23:00:00.000Z","recordings":3,`,
    `"may_be_bare_headers":false,"is_sample_size_inferred":false,"setups":[]}],`,
    `"breaks":[{"kind":"gap","start":"2026-03-01T00:00:00.000Z",`,
    `"seconds":{"likeliest":82800.000,"low":82800.000,"high":82800.000},`,
    `"next_file":"B_20260301T230000.raw"}],"partial_samples":[],`,
    `"days":[{"date":"2026-03-01"}]}],"skipped":[],"unreadable":[]}`,
    "\n",
  ].join("")
  runs = [
    Run { start: moment("2026-03-01T01:00"), count: 6, bytes: 1264 },
    Run { prefix: "B_", start: moment("2026-03-01T23:00"), count: 3, bytes: 1264 },
  ]
  expect_report(runs, "--max-header 512 --json --to 2026-03-01", expected)
}

test "--summary doesn't shorten the JSON" with scenarios {
  with_post(hourly, () => {
    write_file("post/notes.txt", "")
    expect run_command("post --json --summary") == run_command("post --json --from 2027-01-01")
  })
}
