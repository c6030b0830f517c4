// survey [OPTIONS] FOLDER
import cli
import file_trees
import io
import json
import system
import time
import ./drive { Listing }
import ./lines { Range }
import ./report
import ./saving
import ./setups { Search }
import ./survey
import ./window { Dates }

// No recording is opened, and nothing is changed: apart from saving its report, the program only
// opens and lists folders, and looks up what they hold.
claim never uses files except [
  io.Folder.open_to_read,
  file_trees.walk_in,
  file_trees.metadata_of,
  io.stat,
  saving.save,
]

type HeaderBytes = Int where 0 <= it <= 16_777_216
type SampleBytes = Int where 1 <= it <= 16_777_216
type DriftPpm = Int where 0 <= it <= 100_000
type Tolerance = Duration where 1ms <= it <= 24h, "has to be from 1ms to 24h"
type Date = time.Date where 1900 <= it.year <= 2099, "has to be from 1900 to 2099"

// Works out how much time the recordings below a folder hold, from their names and lengths alone.
data Options {
  folder: cli.File,
  suffix: Text = "",  // look only at files whose names end with this
  header: HeaderBytes?,  // the size of a header, if you know it
  max_header: HeaderBytes = 16_384,  // the largest header to consider
  sample_size: SampleBytes?,  // the size of a sample with all its channels, if you know it
  max_drift: DriftPpm = 1000,  // the largest clock drift to consider, in parts per million
  tolerance: Tolerance?,  // names are off by less than this (1s, or 100ms if they have fractions)
  from: Date?,  // the first day to report on, such as 2026-03-01
  to: Date?,  // the last day to report on
  summary: Bool,  // sum up each station's share of those days, and leave the rest out of the text
  json: Bool,  // write the survey as JSON
  all_setups: Bool,  // list tied setups one by one, however many there are
  output: cli.File?,  // save the report to this file, outside FOLDER, in place of printing it
} where is_in_order(from, to), "--from is after --to"

Options is cli.Cli {
  folder as "FOLDER",
  header as "--header BYTES",
  max_header as "--max-header BYTES",
  sample_size as "--sample-size BYTES",
  max_drift as "--max-drift PPM",
  from as "--from DATE",
  to as "--to DATE",
  output as "--output FILE"
}

fn is_in_order(from: Date?, to: Date?) -> Bool {
  (some(first), some(last)) = (from, to) else return true
  first <= last
}

fn Options.search(self) -> Search {
  Search {
    headers: @header.map(Range.only) else Range { low: 0, high: @max_header },
    max_drift_ppm: @max_drift,
    sample_bytes: @sample_size,
  }
}

fn Options.dates(self) -> Dates? {
  if @from is none and @to is none and not @summary { return none }
  Dates { from: @from, to: @to }
}

fn report_on(listing: Listing, options: Options) -> Text {
  (search, tolerance, dates) = (options.search(), options.tolerance?.ms(), options.dates())
  if options.summary
      and not options.json
      and dates is some(asked)
      and survey.summary_of(listing, search, tolerance, asked) is some(sums) {
    return report.summary_text(sums, listing.unreadable)
  }

  found = survey.of(listing, search, tolerance, dates)
  if options.json { "{json.encode(found)}\n" } else { report.text(found, options.all_setups) }
}

fn report_error(exit_code: u8, message: Str) -> u8 {
  io.report(exit_code, "survey: {system.unquoted_line(message)}")
}

fn report_unsaved(file: cli.File, reason: Str) -> u8 {
  report_error(3, "the report wasn't saved to \"{file}\": {reason}")
}

fn main() -> u8 {
  // What's saved is the run's one report, and the folder that it's kept out of is the listed one.
  claim report_on.calls.size <= 1
  claim before saving.save(_, text, folder, listed) {
    report_on(listed) returned text and drive.list(folder) returned listed
  }

  // A run that exits with 2 hasn't touched FILE, and one that saves prints no report.
  claim if result == 2 { saving.save never called }
  claim saving.save never called or io.with_stdout never called

  options = cli.read<Options>("survey") catch e { return cli.report(e) }
  listing = drive.list(options.folder.path(), options.suffix) catch e {
    // If FILE is a folder, the limits deny the links in it, and one may lead to the recordings.
    if e.reason is :denied and options.output is some(file) and saving.is_folder(file.path()) {
      return report_unsaved(file, "it's a folder")
    }

    return report_error(2, "{e}")
  }

  output = report_on(listing, options)
  if options.output is some(file) {
    saved = saving.save(file.path(), output, options.folder.path(), listing) catch e {
      return match e {
        saving.OnDrive(_) => report_unsaved(file, "that would change the surveyed folder")
        io.Error(failure) => report_unsaved(file, "{failure.reason}")
      }
    }

    if saved == :unconfirmed {
      _ = report_error(0, "the report is in \"{file}\", but the disk didn't confirm it")
    }
  } else {
    io.with_stdout(add => add(output)) catch e {
      return report_error(3, "the report is incomplete: {e}")
    }
  }

  for problem in listing.unreadable { _ = report_error(1, problem) }
  if listing.unreadable.is_empty() { 0 } else { 1 }
}
