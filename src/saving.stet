// Saves the report. No other module changes a file.
import file_details
import io
import ./drive { Listing }

// The report's file is one that the survey has to leave alone.
pub type OnDrive {}

// A report that's `unconfirmed` is in its file, but a power cut may bring the old one back.
pub type Saved = durable | unconfirmed

// Replaces `file` in one step, unless it's in `folder`, which `listing` is of. A failure leaves
// `file` as it was.
pub fn save(file: Path, report: Str, folder: Path, listing: Listing) -> Saved {
  // Apart from lookups, it saves and reads back one file, which was found not to be on the drive.
  claim never uses files except [
    file_details.metadata,
    file_details.resolve_link,
    io.is_same_file,
    io.is_within,
    io.stat,
    io.read,
    io.save_with,
  ]
  claim before io.save_with(path, _, _) { was_cleared(path, file, folder, listing) }
  claim before io.read(path, _) { was_cleared(path, file, folder, listing) }

  // `is_within` wouldn't follow a link to a file that isn't there yet, though a save does.
  target = file_details.resolve_link(file)
  if io.is_within(target, folder) or is_recording(target, folder, listing) { fail OnDrive {} }

  // Unlike `io.save`, this refuses a device, which can't be replaced in one step.
  io.save_with(target, add => add(report)) catch e {
    if e.reason is not :other { fail e }

    // A failing disk can strand the save's hidden file. Starting another save removes it.
    io.save_with(target, _ => fail io.error(target, :canceled)) catch _ {}

    // The folder is synced last, so the file may have been replaced by now.
    if holds(target, report) { return :unconfirmed }
    fail e
  }

  :durable
}

spec fn was_cleared(path: Path, file: Path, folder: Path, listing: Listing) -> Bool {
  file_details.resolve_link(file) returned path
    and io.is_within(path, folder) returned false
    and is_recording(path, folder, listing) returned false
}

fn holds(file: Path, report: Str) -> Bool {
  io.stat(file)?.size == report.size and io.read(file) == report.bytes
}

// A hard link gives a recording a name outside the folder, and a save opens what it replaces.
fn is_recording(file: Path, folder: Path, listing: Listing) -> Bool {
  found = file_details.metadata(file, follow: true) else return false
  if found.links == 1 { return false }
  for station in listing.stations {
    for recording in station.recordings {
      if recording.bytes != found.size { continue }
      for listed in recording.paths() {
        path = folder.inside(listed) else panic("a listed path is below its folder")
        if io.is_same_file(file, path) { return true }
      }
    }
  }

  false
}

// It's false if the file can't be looked up.
pub fn is_folder(file: Path) -> Bool {
  (io.stat(file) catch _ { none })?.kind == :folder
}
