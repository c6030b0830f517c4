// These tests run the real main on a simulated machine.
import server/scenarios { CommandResult, run_command }

test "it counts each station's recordings" with scenarios {
  scenarios.run(main, autostart: false, files: [("post/A_20270101.raw", "1234")], () => {
    expect run_command("post") == CommandResult { stdout: "A_*.raw: 1\n" }
    expect run_command("x")
      == CommandResult { exit_code: 2, stderr: "survey: \"x\": no such file or folder\n" }
    expect run_command("--help").stdout.contains("usage")
  })
}
