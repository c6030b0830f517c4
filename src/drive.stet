// Lists the recordings on a drive from its folders and inodes.
import file_trees
import io
import system
import ./folders
import ./names { Instant }

// `path` is relative to the folder that is surveyed. `has_fraction` is about the time in its name.
// `copies` has the paths of the station's other files with the same start and length.
pub data Recording {
  path: Text,
  start: Instant,
  bytes: Int,
  has_fraction: Bool = false,
  copies: List<Text> = [],
}

pub fn Recording.paths(self) -> List<Text> { [@path] + @copies }
pub fn Recording.last_path(self) -> Str { @copies.last() else @path }

// The recordings are in order of their start, and then of their length. Copies are there just once,
// so that nothing that's worked out from starts and lengths can be changed by them.
pub type Station { pub readonly name: Text, pub readonly recordings: List<Recording> }
  claim is_in_order(@recordings)
  claim every later in 0..@recordings.size {
    every earlier in 0..later { comes_before(@recordings[earlier], @recordings[later]) }
  }

pub spec fn is_in_order(recordings: [Recording]) -> Bool {
  every later in 0..recordings.size {
    every earlier in 0..later { recordings[earlier].start <= recordings[later].start }
  }
}

spec fn are_copies(one: Recording, other: Recording) -> Bool {
  one.start == other.start and one.bytes == other.bytes
}

spec fn comes_before(one: Recording, other: Recording) -> Bool {
  one.start < other.start or (one.start == other.start and one.bytes < other.bytes)
}

// The file is the recording's first, or one of its copies.
spec fn Recording.stands_for(self, file: Recording) -> Bool {
  are_copies(self, file) and (@path == file.path or @copies.has(file.path))
}

pub fn Station.new(name: Str, take files: List<Recording>) -> Station {
  // No file is lost, made up or counted twice.
  claim every file in old files {
    any recording in result.recordings { recording.stands_for(file) }
  }

  claim every recording in result.recordings {
    any file in old files { are_copies(recording, file) and recording.path == file.path }
  }

  claim result.recordings.sum(each => 1 + each.copies.size)
    == (old files).sum(each => 1 + each.copies.size)

  files.sort_by(file => (file.start, file.bytes))
  spec sorted = files
  var recordings = List<Recording>()
  for done, file in take files {
    invariant every later in 0..recordings.size {
      every earlier in 0..later { comes_before(recordings[earlier], recordings[later]) }
    }

    invariant every recording in recordings {
      every next in sorted[done..] { not comes_before(next, recording) }
    }

    invariant recordings.sum(each => 1 + each.copies.size)
      == sorted[..done].sum(each => 1 + each.copies.size)

    invariant every earlier in sorted[..done] {
      any recording in recordings { recording.stands_for(earlier) }
    }

    invariant every recording in recordings {
      any earlier in sorted[..done] {
        are_copies(recording, earlier) and recording.path == earlier.path
      }
    }

    if recordings.last() is some(last) and (last.start, last.bytes) == (file.start, file.bytes) {
      edit original = recordings[recordings.size - 1]
      original.copies.extend(file.paths())
      original.has_fraction = original.has_fraction or file.has_fraction
    } else {
      recordings.push(file)
    }
  }

  Station { name, recordings }
}

pub data Skipped { path: Text, reason: Text }

pub data Listing {
  stations: List<Station>,
  skipped: List<Skipped>,  // entries that aren't recordings
  unreadable: List<Text>,  // why each entry that may hold recordings couldn't be examined
}

type Lister {
  series: Map<(Text, Text), List<Recording>> = Map(),  // by folder and pattern
  skipped: List<Skipped> = [],
  unreadable: List<Text> = [],
}

// Looks at the files below `folder` whose names end with `suffix`.
pub fn list(folder: Path, suffix: Str) -> Listing {
  var lister = Lister {}
  file_trees.walk_in(io.Folder.open_to_read(folder), entry => {
    lister.visit(entry, suffix) catch e { lister.unreadable.push("{e}") }
    :enter
  })

  Lister { series, skipped, unreadable } = take lister
  Listing { stations: by_station(series), skipped, unreadable }
}

// Series belong to one station if they differ only in their date folders.
fn by_station(take series: Map<(Text, Text), List<Recording>>) -> List<Station> {
  station_names = folders.station_names(series.map(((folder, pattern), recordings) => {
    folders.Series { folder, pattern, starts: recordings.map(recording => recording.start) }
  }))

  var by_name = Map<Text, List<Recording>>(), at = 0
  for _, edit recordings in series {
    by_name.get_or_insert(station_names[at], []).append(replace(edit recordings, []))
    at += 1
  }

  var stations = List<Station>()
  for name, edit recordings in by_name {
    stations.push(Station(name, replace(edit recordings, [])))
  }

  stations.sort_by(station => station.name[..])
  stations
}

fn Lister.visit(edit self, entry: file_trees.WalkEntry, suffix: Str) {
  path = system.decode_file_name(entry.relative_path)
  match entry.event {
    :failed(reason) => fail file_trees.error_at(entry, reason)
    :leaving(..) | :found(:folder) => {}
    // A link is reported whatever its name, since it may stand for a folder of recordings.
    :found(:link) => @skipped.push(Skipped { path, reason: "a link, which isn't followed" })
    :found(_) => if path.ends_with(suffix) { @add_file(entry, path) }
  }
}

// The name is judged first, which spares the drive a lookup for each file that isn't a recording.
fn Lister.add_file(edit self, entry: file_trees.WalkEntry, take path: Text) {
  name_at = if path.find_last('/') is some(slash) { slash + 1 } else { 0 }
  name = names.parse(path[name_at..])
    else return @skipped.push(Skipped { path, reason: "no start time in its name" })
  metadata = file_trees.metadata_of(entry) else fail file_trees.error_at(entry, :missing)
  if metadata.kind != :file {
    return @skipped.push(Skipped { path, reason: "not a regular file" })
  }

  recording = Recording {
    path,
    start: name.start,
    bytes: metadata.size,
    has_fraction: name.has_fraction,
  }

  @series.get_or_insert((path[..name_at], name.pattern), []).push(recording)
}
