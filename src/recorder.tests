// A simulated recorder, which the tests use to make series whose true history they know.
import ./drive { Recording }

pub const new_year = 1_798_761_600_000  // 2027-01-01

pub data Recorder {
  header: Int = 512,
  rate: Int = 400,  // bytes per second
  drift_ppm: Int = 0,
  name_step: Int = 1000,  // a name's time is rounded down to this many milliseconds
  elapsed: Int = 0,       // true milliseconds since the new year
  files: List<Recording> = [],
}

// Writes `count` files, one after the other.
pub fn Recorder.record(edit self, each_lasts: Duration, count: Int = 1) {
  for _ in 0..count {
    by_clock = @elapsed + (@elapsed * @drift_ppm).floor_div(1_000_000)
    @files.push(Recording {
      path: "file{@files.size}",
      start: new_year + by_clock.round_down(@name_step),
      bytes: @header + @rate * each_lasts.ms() / 1000,
      has_fraction: @name_step < 1000,
    })

    @elapsed += each_lasts.ms()
  }
}

pub fn Recorder.pause(edit self, lasts: Duration) { @elapsed += lasts.ms() }

// Changes the length of the latest file.
pub fn Recorder.add_bytes(edit self, bytes: Int) { @files[@files.size - 1].bytes += bytes }
