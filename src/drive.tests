import file_details
import system { FakeDisk }

with Fs, Disk, FileInfo, FileControl = FakeDisk.new()

fn add(path: Str, bytes: Size) { Fs.files["post/{path}"] = List.filled(bytes, u8(0)) }

fn summary(station: Station) -> Text {
  "{station.name} {station.recordings.map(recording => recording.bytes)}"
}

test "recordings are grouped by station, and ordered by time" {
  add("B/2027-01-02.raw", 2)
  add("B/20270101.raw", 1)
  add("B/2026/20261231.raw", 3)
  add("A_20270101.raw", 0)
  expect list("post", "").stations.map(summary) == ["A_*.raw [0]", "B/*.raw [3, 1, 2]"]
}

test "other entries are accounted for" {
  add("20270101.raw", 1)
  add("20270101.raw.md5", 33)
  add("notes.raw", 1)
  file_details.make_pipe("post/20270102.raw", 0o600)
  file_details.make_symlink("20270101.raw", "post/latest")

  listing = list("post", ".raw")
  expect listing.stations.map(summary) == ["*.raw [1]"]
  expect listing.skipped.map(entry => "{entry.path}: {entry.reason}") == [
    "20270102.raw: not a regular file",
    "latest: a link, which isn't followed",
    "notes.raw: no start time in its name",
  ]
}

test "a folder that can't be read is reported, and the rest are listed" {
  add("A/20270101.raw", 1)
  add("B/20270101.raw", 2)
  file_details.chmod("post/A", 0)

  listing = list("post", "")
  expect listing.stations.map(summary) == ["B/*.raw [2]"]
  expect listing.unreadable == [`"A": access is denied`]
}

test "numbered stations below a date folder aren't one station" {
  (one, other) = each(("4711", "4712"), ("T01", "T02"), ("101", "102"))
  for hour in 10..14 { add("2027/{one}/20270101T{hour}.raw", 1) }
  for hour in [10, 13] { add("2027/{other}/20270101T{hour}.raw", 2) }
  expect list("post", "").stations.map(summary)
    == ["{one}/*.raw [1, 1, 1, 1]", "{other}/*.raw [2, 2]"]
}

test "a year's folder can be surveyed by itself" {
  for day in [1, 2, 4] { add("00{day}/2027010{day}T12.raw", day) }
  expect list("post", "").stations.map(summary) == ["*.raw [1, 2, 4]"]
}
