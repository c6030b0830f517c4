import ./drift { Timekeeping }
import ./recorder { Recorder }

type FileNumber = Int where 0 <= it < 9
type Cut = Int where 1 <= it <= 1_440_512

const usual_search = Search { headers: Range { low: 0, high: 16_384 } }

// Gives each period's files, and its likeliest rate and header.
fn described(post: Recorder) -> List<Text> {
  find(post.files, 1000, usual_search).map(period => {
    files = "{period.files.low}-{period.files.high}"
    setup = period.fit?.likeliest() else return "{files} unknown"
    "{files} {F64(setup.rate) / 1000} {setup.line.header}"
  })
}

test "three files say too little" {
  var post = Recorder {}
  post.record(1h, each(1, 2, 3))
  expect described(post) == ["0-{post.files.size - 1} unknown"]
}

test "of setups that tie, the likeliest has a round rate and a small header" {
  (rate, header) = each((400, 512), (400, 4096), (777, 137), (1200, 0))
  var post = Recorder { rate, header }
  post.record(1h, 4)
  expect described(post) == ["0-3 {rate} {header}"]
}

test "a rate can have decimals" {
  var post = Recorder { rate: 375 }
  for length in [10m, 20m, 5m, 10m, 10m] {
    post.record(length)
    post.pause(length)
  }

  expect described(post) == ["0-4 187.5 512"]
}

test "one short file never establishes a rate" (file: FileNumber, cut: Cut, is_varied: Bool) {
  var post = Recorder {}
  for at in 0..9 {
    post.record(if is_varied { 1h + 1m * at } else { 1h })
  }

  post.files[file].bytes -= cut
  expect described(post) == ["0-8 400 512"]
}

test "a file at a change goes to the old setup, unless it would overrun" {
  is_old = each(true, false)
  var post = Recorder {}
  post.record(1h, 4)
  if not is_old { post.rate = 800 }
  post.record(40m)
  post.pause(20m)
  post.rate = 800
  post.record(1h, 4)
  first_new = if is_old { 5 } else { 4 }
  expect described(post) == ["0-{first_new - 1} 400 512", "{first_new}-8 800 512"]
}

test "bare headers aren't a very low rate" {
  var post = Recorder {}
  post.record(1h, 4)
  post.rate = 0
  post.record(1h, 20)
  post.rate = 400
  post.record(1h, 4)
  expect described(post) == ["0-27 400 512"]
}

test "drift is measured, whichever way it goes and however the names are rounded" {
  drift_ppm = each(-700, -40, 20, 139, 278, 900)
  var post = Recorder { drift_ppm, name_step: each(1, 1000) }
  is_varied = each(false, true)
  for at in 0..96 {
    post.record(if is_varied { 10m * (1 + at * at % 7) } else { 1h })
  }

  expect described(post) == ["0-95 400 512"]
  fit = find(post.files, 1000, usual_search)[0].fit else panic("there's a setup")
  expect fit.timekeeping == :steady_drift
  expect fit.likeliest().drifts.has(drift_ppm * 1000)
  expect (fit.likeliest().drift - drift_ppm * 1000).abs() < 7000  // a second in 47 hours is 6 ppm
}

test "a rate that only two files fit is never the likeliest" {
  // With the short file, the average length suits 25 B/s, which only the other two then fit.
  var post = Recorder { rate: 100 }
  post.record(1m, 4)
  post.files[1].bytes -= 125
  expect described(post) == ["0-3 100 462"]
}

test "a setup is reported only if the files that it finally rests on fit it" {
  // Some of the first three files suggest 800 B/s, but no setup fits all of them.
  var post = Recorder {}
  for (bytes, lasts) in [(5118, 5s), (5944, 9s), (5832, 9s), (2215, 6s)] {
    post.record(lasts)
    post.files[post.files.size - 1].bytes = bytes
  }

  (post.rate, post.header) = (4, 4096)
  post.record(1m, 3)
  expect described(post) == ["0-3 unknown", "4-6 unknown"]
}

fn likeliest_with_header(post: Recorder) -> (Int, Timekeeping) {
  fit = find(post.files, 1000, Search { headers: Range.only(post.header) })[0].fit
    else panic("there's a setup")
  (fit.likeliest().rate, fit.timekeeping)
}

// `rate` is in thousandths of a byte per second.
fn hours_at(rate: Int) -> Recorder {
  var post = Recorder { rate: 0 }
  for _ in 0..24 {
    post.record(1h)
    post.add_bytes(rate * 3600 / 1000)
  }

  post
}

test "31.25 samples of 3 bytes a second aren't 93.7 B/s and a drift" {
  expect likeliest_with_header(hours_at(93_750)) == (93_750, :no_drift)
}

test "the rates of digitizers that halve 1,000 Hz are exact, and a round rate's drift is one" {
  (halvings, sample_bytes) = (each(4, 5), each(1, 2, 3, 4, 6, 12))
  rate = (1_000_000 >> halvings) * sample_bytes
  expect likeliest_with_header(hours_at(rate)) == (rate, :no_drift)

  // A recorder that's cut by the clock, and whose digitizer runs 250 ppm fast.
  round_rate = 200_000 * sample_bytes
  expect likeliest_with_header(hours_at(round_rate + round_rate / 4000))
    == (round_rate, :steady_drift)
}

test "two like files and an odd one give a rate, and the setups that fit only the two are listed" {
  // With its stop, the third file fits 450 B/s and a header of 1,096 bytes, as the first two do.
  var post = Recorder { header: 4096 }
  post.record(1m, 2)
  post.record(15s)
  post.pause(5s)
  post.record(1m)

  expect described(post) == ["0-3 450 1096"]
  fit = find(post.files, 1000, usual_search)[0].fit else panic("there's a setup")
  expect fit.setups.any(
    setup => (setup.rate, setup.line.header, setup.fitted) == (400_000, 4096, 2)
  )
}
