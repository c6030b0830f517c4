// Saving the report with --output.
import file_details
import server/scenarios {
  CommandResult, check_all_or_nothing, check_concurrent, main_host, read_file, run_command,
  write_file,
}
import ../main { Run, march_1, moment, with_post }

// Station A has one gap, and the status page has last night's report.
fn with_status_page(scene: fn()) {
  runs = [
    Run { start: moment("2026-03-01T00:00"), count: 5, bytes: 1264 },
    Run { start: moment("2026-03-01T01:10"), bytes: 1264 },
  ]
  with_post(runs, () => {
    write_file("status/index.html", "<p>Status</p>\n")
    write_file("status/old.txt", "last night\n")
    scene()
  })
}

fn all_files() -> Map<Text, List<u8>> { main_host().edit_disk(disk => copy disk.files) }

// The command has to print nothing, mention `named` on standard error and change no file.
fn expect_refusal(command: Str, exit_code: Int, named: Str) {
  before = all_files()
  refused = run_command(command)
  expect refused.exit_code == exit_code and refused.stdout == ""
  expect refused.stderr.contains(named)
  expect all_files() == before
}

test "reports are saved beside a status page, and failed runs leave nothing there" with scenarios {
  skipped = """
    No recordings were found.

    Skipped
      index.html: no start time in its name
      index.json: no start time in its name
      old.txt: no start time in its name
      report.txt: no start time in its name

    """
  with_status_page(() => {
    expect run_command("post --header 64 --output status/report.txt") == CommandResult {}
    write_file("status/index.json", "\{}\n")
    options = "--header 64 --json --from 2026-03-01 --to 2026-03-02"
    expect run_command("post {options} --output status/index.json") == CommandResult {}
    expect_refusal("gone --output status/never.txt", 2, "gone")
    expect_refusal("post --header 64 --summary --output status/march/report.txt", 3, "report.txt")
    expect_refusal("post --header 64 --output status", 3, "status")
    expect run_command("status") == CommandResult { stdout: skipped }
    expect not main_host().edit_disk(disk => disk.is_folder("status/march"))
  })
}

test "a saved report is what would have been printed, with the same messages" with scenarios {
  options = each("", "--json", "--summary", "--summary --json", "--all-setups", "--suffix .wav")
  file = each("status/old.txt", "new.txt")
  denied: List<Text> = each([], ["post/A_20260301T004000.raw"])
  with_status_page(() => {
    write_file("post/two\nlinés", "")
    main_host().edit_disk(disk => { disk.denied = denied })
    printed = run_command("post {options}")
    var expected = all_files()
    expected[file] = copy printed.stdout.bytes

    expect run_command("post --output {file} {options}") == CommandResult { ..printed, stdout: "" }
    expect all_files() == expected
  })
}

test "a wrong option, or a folder that can't be opened, leaves the old report" with scenarios {
  with_status_page(() => {
    expect_refusal("post --output ''", 2, "--output")
    expect_refusal("post --output=", 2, "--output")
    expect_refusal("post --output", 2, "--output")
    expect_refusal("post --output --json", 2, "--output")
    expect_refusal("post --output status/old.txt --tolerance 0s", 2, "--tolerance")
    expect_refusal("gone --output status/old.txt", 2, "gone")
    expect_refusal("gone --output status", 2, "gone")
    expect run_command("--help").stdout.contains("--output FILE")
  })
}

test "a report that can't be saved exits with 3, and its file is named" with scenarios {
  denied: List<Text> = each([], ["post/A_20260301T004000.raw"])
  with_status_page(() => {
    write_file("/dev/printer", "")
    main_host().edit_disk(disk => { disk.denied = denied })
    for file in ["status/", "status/new/", "status/old.txt/new.txt", "/dev/printer"] {
      expect_refusal("post --output {file}", 3, file)
    }

    expect run_command("post --output none/new.txt").stderr
      == "survey: the report wasn't saved to \"none/new.txt\": no such file or folder\n"
  })
}

test "a report is never saved in the surveyed folder" with scenarios {
  with_status_page(() => {
    write_file("post/B/notes.txt", "")
    for file in [
      "post/new.txt", "post/A_20260301T000000.raw", "post/B/notes.txt", "status/../post/new.txt",
      "/here/post/new.txt",
    ] {
      expect_refusal("post --output {file}", 3, "{file}\": that would change the surveyed folder")
    }

    expect_refusal(". --output new.txt", 3, "new.txt")
    for file in ["post.txt", "post/../new.txt"] {
      expect run_command("post --output {file}") == CommandResult {}
    }

    expect read_file("post.txt") == run_command("post").stdout
    expect read_file("new.txt") == run_command("post").stdout
  })
}

test "a report of an unbroken record is refused in the surveyed folder too" with scenarios {
  with_post([Run { start: march_1, count: 5, bytes: 1264 }], () => {
    expect_refusal("post --output post/report.txt", 3, "surveyed")
  })
}

fn make_link(at: Path, target: Path) {
  main_host().run_function(() => file_details.make_symlink(target, at))
}

test "no link leads a report into the surveyed folder" with scenarios {
  with_status_page(() => {
    make_link("drive", "post")
    make_link("status/recording", "../post/A_20260301T000000.raw")
    make_link("status/dangling", "../post/new.txt")
    make_link("status/twice", "dangling")
    main_host().run_function(() => {
      file_details.make_hard_link("post/A_20260301T011000.raw", "status/hard")
    })

    for folder in ["post", "drive"] {
      for file in [
        "post/new.txt", "drive/new.txt", "status/recording", "status/dangling", "status/twice",
        "status/hard",
      ] {
        expect_refusal("{folder} --output {file}", 3, "{file}\": that would change the surveyed")
      }
    }
  })
}

test "a hard link to a copy is a recording too" with scenarios {
  with_status_page(() => {
    write_file("post/20260401/A_20260301T011000.raw", all_files()["post/A_20260301T011000.raw"])
    main_host().run_function(() => {
      file_details.make_hard_link("post/A_20260301T011000.raw", "status/one")
      file_details.make_hard_link("post/20260401/A_20260301T011000.raw", "status/other")
    })

    for file in ["status/one", "status/other"] {
      expect_refusal("post --output {file}", 3, "that would change the surveyed")
    }
  })
}

test "a link to anywhere else is followed, and a backup's hard link is left as it was"
    with scenarios {
  with_status_page(() => {
    make_link("latest", "status/new.txt")
    write_file("status/old.txt", "x".repeat(1264))
    main_host().run_function(() => file_details.make_hard_link("status/old.txt", "backup.txt"))
    for file in ["latest", "status/old.txt"] {
      expect run_command("post --output {file}") == CommandResult {}
    }

    report = run_command("post").stdout
    expect read_file("status/new.txt") == report and read_file("status/old.txt") == report
    expect read_file("backup.txt") == "x".repeat(1264)
  })
}

// An error while listing rightly saves a third report, of what could be read. The tests below have
// the errors.
test "a kill or a power cut leaves the old report or the new one" with scenarios {
  file = each("status/old.txt", "status/new.txt")
  with_status_page(() => check_all_or_nothing("post --header 64 --output {file}", except: [:error]))
}

test "two runs that save at once leave one whole report" with scenarios {
  file = each("status/old.txt", "status/new.txt")
  with_status_page(() => check_concurrent("post --output {file}", "post --json --output {file}"))
}

test "a full disk leaves the old report, and nothing beside it" with scenarios {
  (file, room) = (each("status/old.txt", "status/new.txt"), each(0, 1, 100))
  with_status_page(() => {
    main_host().edit_disk(disk => { disk.free_bytes = room })
    expect_refusal("post --output {file}", 3, file)
  })
}

test "whichever call the disk fails, the exit code says which report is there" with scenarios {
  (file, calls_before) = (each("status/old.txt", "status/new.txt"), each(0..=80))
  with_status_page(() => {
    var expected = all_files()
    report = run_command("post").stdout
    main_host().edit_disk(disk => { disk.failing_calls = [calls_before] })

    run = run_command("post --output {file}")
    saved = read_file(file) else ""
    match run.exit_code {
      0 => expect saved == report
      1 => {
        problem = run.stderr.trim_prefix("survey: ")
        expect saved.starts_with("Station") or saved.starts_with("No recordings")
        expect saved.ends_with("Couldn't be read, so some gaps may not be real\n  {problem}")
      }
      2 => expect run.stderr.contains("post")
      else => expect run.exit_code == 3 and run.stderr.contains(file)
    }

    if run.exit_code <= 1 { expected[file] = copy saved.bytes }
    expect run.stdout == "" and all_files() == expected

    // The last choice is past the run's last call, so each has had its turn.
    if calls_before == 80 {
      expect main_host().edit_disk(disk => disk.failing_calls.size) == 1
    }
  })
}

test "a report is saved with a warning if only its folder's sync fails" with scenarios {
  with_status_page(() => {
    main_host().edit_disk(disk => { disk.syncs_before_failure = 1 })
    warning = "survey: the report is in \"status/old.txt\", but the disk didn't confirm it\n"
    expect run_command("post --output status/old.txt") == CommandResult { stderr: warning }
    expect read_file("status/old.txt") == run_command("post").stdout
  })
}
