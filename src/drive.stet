// Lists the recordings on a drive from its folders and inodes.
import file_trees
import io
import system
import ./folders
import ./names { Instant }

// `path` is relative to the folder that is surveyed. `has_fraction` is about the time in its name.
pub data Recording { path: Text, start: Instant, bytes: Int, has_fraction: Bool = false }

// The recordings are in order of their start, and then of their length.
pub type Station { pub readonly name: Text, pub readonly recordings: List<Recording> }
  claim is_in_order(@recordings)

pub spec fn is_in_order(recordings: [Recording]) -> Bool {
  every later in 0..recordings.size {
    every earlier in 0..later { recordings[earlier].start <= recordings[later].start }
  }
}

pub fn Station.new(name: Str, take recordings: List<Recording>) -> Station {
  claim is_permutation(result.recordings, old recordings)

  recordings.sort_by(recording => (recording.start, recording.bytes))
  Station { name, recordings }
}

pub data Skipped { path: Text, reason: Text }

pub data Listing {
  stations: List<Station>,
  skipped: List<Skipped>,  // entries that aren't recordings
  unreadable: List<Text>,  // why each entry that may hold recordings couldn't be examined
}

type Lister {
  series: Map<(Text, Text), List<Recording>> = Map(),  // by folder and pattern
  skipped: List<Skipped> = [],
  unreadable: List<Text> = [],
}

// Looks at the files below `folder` whose names end with `suffix`.
pub fn list(folder: Path, suffix: Str) -> Listing {
  var lister = Lister {}
  file_trees.walk_in(io.Folder.open_to_read(folder), entry => {
    lister.visit(entry, suffix) catch e { lister.unreadable.push("{e}") }
    :enter
  })

  Lister { series, skipped, unreadable } = take lister
  Listing { stations: by_station(series), skipped, unreadable }
}

// Series belong to one station if they differ only in their date folders.
fn by_station(take series: Map<(Text, Text), List<Recording>>) -> List<Station> {
  station_names = folders.station_names(series.map(((folder, pattern), recordings) => {
    folders.Series { folder, pattern, starts: recordings.map(recording => recording.start) }
  }))

  var by_name = Map<Text, List<Recording>>(), at = 0
  for _, edit recordings in series {
    by_name.get_or_insert(station_names[at], []).append(replace(edit recordings, []))
    at += 1
  }

  var stations = List<Station>()
  for name, edit recordings in by_name {
    stations.push(Station(name, replace(edit recordings, [])))
  }

  stations.sort_by(station => station.name[..])
  stations
}

fn Lister.visit(edit self, entry: file_trees.WalkEntry, suffix: Str) {
  path = system.decode_file_name(entry.relative_path)
  match entry.event {
    :failed(reason) => fail file_trees.error_at(entry, reason)
    :leaving(..) | :found(:folder) => {}
    // A link is reported whatever its name, since it may stand for a folder of recordings.
    :found(:link) => @skipped.push(Skipped { path, reason: "a link, which isn't followed" })
    :found(_) => if path.ends_with(suffix) { @add_file(entry, path) }
  }
}

// The name is judged first, which spares the drive a lookup for each file that isn't a recording.
fn Lister.add_file(edit self, entry: file_trees.WalkEntry, take path: Text) {
  name_at = if path.find_last('/') is some(slash) { slash + 1 } else { 0 }
  name = names.parse(path[name_at..])
    else return @skipped.push(Skipped { path, reason: "no start time in its name" })
  metadata = file_trees.metadata_of(entry) else fail file_trees.error_at(entry, :missing)
  if metadata.kind != :file {
    return @skipped.push(Skipped { path, reason: "not a regular file" })
  }

  recording = Recording {
    path,
    start: name.start,
    bytes: metadata.size,
    has_fraction: name.has_fraction,
  }

  @series.get_or_insert((path[..name_at], name.pattern), []).push(recording)
}
