// Saves the report. No other module changes a file.
import io

// The report's file is one that the survey has to leave alone.
pub type OnDrive {}

// Replaces `file` in one step, unless it's in `folder`, which is the one that was surveyed.
pub fn save(file: Path, report: Str, folder: Path) {
  if io.is_within(file, folder) { fail OnDrive {} }

  // Unlike `io.save`, this refuses a device, which can't be replaced in one step.
  io.save_with(file, add => add(report))
}
