// The names' clock: its drift, the stops that look like one, and the errors that names may have.
import random
import server/scenarios { CommandResult, run_command }
import ../main { Run, expect_report, january_1, march_1, with_post }

test "a drifting clock is reported as drift, and not as gaps" with scenarios {
  with_post([Run { start: january_1, count: 7, spacing: 1h + 1s, bytes: 14_464 }], () => {
    expected = """
      Station A_*.raw, 7 recordings
        Setup from 2027-01-01 00:00:00, 7 recordings
          4 B/s, header 64 B, drift +277.8 ppm (+231.5 ppm to +324.1 ppm)
          steady clock drift: the names gain 23.999s a day
        Recorded share of each day
          2027-01-01   29.17%  7h7s

      """
    expect run_command("post --header 64") == CommandResult { stdout: expected }
    expect run_command("post").stdout.contains("though another header or rate fits with no drift")
  })
}

test "a clock that loses time steadily has a negative drift" with scenarios {
  expected = """
    Station A_*.raw, 7 recordings
      Setup from 2026-03-01 00:00:06, 7 recordings
        1 B/s, header 64 B, drift -277.8 ppm (-324.1 ppm to -231.5 ppm)
        steady clock drift: the names lose 23.999s a day
      Recorded share of each day
        2026-03-01   29.15%  6h59m53s

    """
  runs = [Run { start: march_1 + 6s, count: 7, spacing: 1h - 1s, bytes: 3664 }]
  expect_report(runs, "--header 64", expected)
}

test "a clock that loses time unevenly isn't called steady" with scenarios {
  // The names lose a second an hour, but only for the first five.
  runs = [
    Run { start: january_1 + 5s, count: 5, spacing: 1h - 1s, bytes: 14_464 },
    Run { start: january_1 + 5h, count: 5, spacing: 1h, bytes: 14_464 },
  ]
  with_post(runs, () => {
    output = run_command("post --header 64").stdout
    expect output.contains("    uneven clock drift: the names lose 13.333s a day\n")
    expect not output.contains("Gaps")
  })
}

// These are 130 files at 1 B/s. Each of the first ten runs has a stop of one second after it.
const with_ten_stops = List.filled_by(11, at => {
  Run { start: march_1 + (40m + 1s) * at, count: if at < 10 { 4 } else { 90 }, bytes: 664 }
})

test "ten one-second stops are an uneven drift, with a word of doubt" with scenarios {
  expected = """
    Station A_*.raw, 130 recordings
      Setup from 2026-03-01 00:00:00, 130 recordings
        1 B/s, header 64 B, drift +129.2 ppm (+116.3 ppm to +142.1 ppm)
        uneven clock drift: the names gain 11.162s a day
        short stops would look the same: try --max-drift 0
      Recorded share of each day
        2026-03-01   90.28%  21h40m10.077s

    """
  expect_report(with_ten_stops, "--header 64", expected)
}

test "with no drift allowed, ten one-second stops are ten gaps" with scenarios {
  expected = """
    Station A_*.raw, 130 recordings
      Setup from 2026-03-01 00:00:00, 130 recordings
        1 B/s, header 64 B
      Gaps and overlaps
        2026-03-01 00:40:00  gap of 1s after A_20260301T003000.raw, 1 byte lost
        2026-03-01 01:20:01  gap of 1s after A_20260301T011001.raw, 1 byte lost
        2026-03-01 02:00:02  gap of 1s after A_20260301T015002.raw, 1 byte lost
        2026-03-01 02:40:03  gap of 1s after A_20260301T023003.raw, 1 byte lost
        2026-03-01 03:20:04  gap of 1s after A_20260301T031004.raw, 1 byte lost
        2026-03-01 04:00:05  gap of 1s after A_20260301T035005.raw, 1 byte lost
        2026-03-01 04:40:06  gap of 1s after A_20260301T043006.raw, 1 byte lost
        2026-03-01 05:20:07  gap of 1s after A_20260301T051007.raw, 1 byte lost
        2026-03-01 06:00:08  gap of 1s after A_20260301T055008.raw, 1 byte lost
        2026-03-01 06:40:09  gap of 1s after A_20260301T063009.raw, 1 byte lost
      Recorded share of each day
        2026-03-01   90.27%  21h40m

    """
  expect_report(with_ten_stops, "--header 64 --max-drift 0", expected)
}

// Some exact setup's header is as long as the average file, which then holds no time at all.
test "with no drift allowed, files that hold no time under a setup show no stops" with scenarios {
  runs = [
    Run { start: march_1, count: 2, spacing: 5s, bytes: 40 },
    Run { start: march_1 + 10s, bytes: 16 },
    Run { start: march_1 + 13s, bytes: 24 },
    Run { start: march_1 + 17s, count: 5, spacing: 5s, bytes: 40 },
  ]
  with_post(runs, () => {
    strict = run_command("post --max-drift 0")
    expect strict.exit_code == 0 and strict.stdout == run_command("post").stdout
  })
}

test "one reboot under a perfect clock is a gap, and no drift" with scenarios {
  expected = """
    Station A_*.raw, 13 recordings
      Setup from 2026-03-01 00:00:00, 13 recordings
        1 B/s, header 64 B
      Gaps and overlaps
        2026-03-02 07:30:00  gap of 30s after A_20260302T060000.raw, 30 bytes lost
      Recorded share of each day
        2026-03-01  100.00%  24h
        2026-03-02   99.96%  23h59m30s
        2026-03-03  100.00%  24h

    """
  runs = [
    Run { start: march_1, count: 5, spacing: 6h, bytes: 21_664 },
    Run { start: march_1 + 30h, bytes: 5464 },
    Run { start: march_1 + 31h + 30m + 30s, bytes: 16_234 },
    Run { start: march_1 + 36h, count: 6, spacing: 6h, bytes: 21_664 },
  ]
  expect_report(runs, "", expected)
}

test "a name that's late is a gap and an overlap, unless it's within the tolerance" with scenarios {
  seconds_late = [0, 0, 0, 0, 0, 20, 0, 0, 30, 0]
  runs = List.filled_by(10, at => {
    Run { start: january_1 + 1h * at + 1s * seconds_late[at], bytes: 14_464 }
  })

  with_post(runs, () => {
    strict = run_command("post --header 64").stdout
    expect strict.contains("05:00:00  gap of 20s") and strict.contains("06:00:00  overlap of 20s")
    expect not run_command("post --header 64 --tolerance 1m").stdout.contains("Gaps")
  })
}

test "one late name within the tolerance that's given is no gap" with scenarios {
  runs = [
    Run { start: january_1 + 10h + 10s, count: 5, spacing: 1h, bytes: 14_464 },
    Run { start: january_1 + 15h + 20s, bytes: 14_464 },
    Run { start: january_1 + 16h + 10s, count: 6, spacing: 1h, bytes: 14_464 },
  ]
  with_post(runs, () => {
    expect run_command("post --header 64").stdout.contains("gap of 10s")
    expect not run_command("post --header 64 --tolerance 1m").stdout.contains("Gaps")
  })
}

test "a late name within the tolerance leaves the setup and the day exact" with scenarios {
  expected = """
    Station A_*.raw, 12 recordings
      Setup from 2026-03-01 00:00:00, 12 recordings
        2 B/s, header 64 B
      Recorded share of each day
        2026-03-01    8.33%  2h

    """
  runs = [
    Run { start: march_1, count: 5, bytes: 1264 },
    Run { start: march_1 + 50m + 20s, bytes: 1264 },
    Run { start: march_1 + 1h, count: 6, bytes: 1264 },
  ]
  expect_report(runs, "--header 64 --tolerance 1m", expected)
}

test "one name with a fraction doesn't make the others look exact" with scenarios {
  spacing = 600_250ms
  runs = [
    Run { start: january_1, count: 29, spacing, bytes: 64 + 2401 },
    Run { time_format: "%Y%m%dT%H%M%S%.3f", start: january_1 + spacing * 29, bytes: 64 + 2401 },
  ]
  with_post(runs, () => {
    expect not run_command("post --header 64").stdout.contains("Gaps")
  })
}

type LateNames = Int where 0 <= it <= 12
type NamesWithFractions = Int where 0 <= it <= 30

// A recorder writes 30 files with no stop, and its last few names have fractions.
test "an unbroken record has no breaks, whatever errors its names are allowed" (
  seed: u64,
  late_names: LateNames,
  with_fractions: NamesWithFractions,
) with scenarios {
  var rng = random.new(seed), delays = List.filled(30, 0s)
  for _ in 0..late_names { delays[rng.below(30)] = 1s * rng.between(1, 19) }
  quarters = rng.between(2400, 2403)
  runs = List.filled_by(30, at => Run {
    time_format: if at < 30 - with_fractions { "%Y%m%dT%T" } else { "%Y%m%dT%T%.3f" },
    start: january_1 + 250ms * quarters * at + delays[at],
    bytes: 64 + quarters,
  })

  with_post(runs, () => {
    result = run_command("post --header 64{if late_names > 0 { " --tolerance 20s" } else { "" }}")
    expect result.stdout.contains("Setup from 2027-01-01 00:00:")
      and result.stdout.contains(" 4 B/s")
    expect not result.stdout.contains("Gaps") and not result.stdout.contains("New setup")
  })
}
