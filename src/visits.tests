// Someone visits a station to change its setup. These tests compare the survey with what happened.
import ./drive { Listing }
import ./lines { Range }
import ./recorder { Recorder, new_year }
import ./report
import ./setups { Search }
import ./survey { Survey }

fn surveyed(post: Recorder) -> Survey {
  stations: List<drive.Station> = [drive.Station { name: "A", recordings: post.files }]
  search = Search { headers: Range { low: 0, high: 16_384 } }
  survey.of(Listing { stations, skipped: [], unreadable: [] }, search, none)
}

fn reported(post: Recorder) -> Text { report.text(surveyed(post), false) }

test "a file that a stop cut short doesn't begin the new setup" {
  var post = Recorder { rate: 800 }
  post.record(1h, 11)
  post.record(15m)
  post.pause(50m)
  post.rate = 200
  post.record(10m, 72)

  text = reported(post)
  expect text.contains("New setup from 2027-01-01 12:05:00, 72 recordings (it began between")
  expect text.contains("2027-01-01 11:15:00  gap of 50m (")
  expect text.contains("2027-01-01   96.52%")
}

test "the new setup's short first file isn't an overlap" {
  var post = Recorder { rate: 480 }
  post.record(10m, 6)
  post.pause(9m + 50s)
  post.rate = 1200
  post.record(10s)
  post.record(10m, 6)

  text = reported(post)
  expect text.contains("New setup from 2027-01-01 01:09:50, 7 recordings")
  expect text.contains("2027-01-01 01:00:00  gap of 9m50s (")
  expect not text.contains("overlap of")
}
