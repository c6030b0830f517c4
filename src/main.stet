// survey [OPTIONS] FOLDER
import cli
import file_trees
import io
import printf
import system
import ./drive

// No recording is opened, and nothing is changed: the program only opens and lists folders, and
// looks up what they hold.
claim never uses files except [io.Folder.open_to_read, file_trees.walk_in, file_trees.metadata_of]

// Works out how much time the recordings below a folder hold, from their names and lengths alone.
data Options {
  folder: cli.File,
  suffix: Text = "",  // look only at files whose names end with this
}

Options is cli.Cli { folder as "FOLDER" }

fn report_error(exit_code: u8, message: Str) -> u8 {
  io.report(exit_code, "survey: {system.unquoted_line(message)}")
}

fn main() -> u8 {
  options = cli.read<Options>("survey") catch e { return cli.report(e) }
  listing = drive.list(options.folder.path(), options.suffix) catch e {
    return report_error(2, "{e}")
  }

  for station in listing.stations {
    Console.print("{printf.replace_control_chars(station.name)}: {station.recordings.size}")
  }

  for problem in listing.unreadable { _ = report_error(1, problem) }
  if listing.unreadable.is_empty() { 0 } else { 1 }
}
