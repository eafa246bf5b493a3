// What the reader makes of a text, for the tests of reading to share.
import ./format { Format }
import ./reading { read_recording }
import ./units { Level, Time }

// Each spike's number, time and samples, in order of time.
pub fn rows(text: Str, format: Format = Format {}) -> List<(Int, Time, List<Level>)> {
  read_recording(text, format).recording.spikes
    .map(spike => (spike.number, spike.time, spike.samples))
}

pub fn refusal(text: Str, format: Format = Format {}) -> Text {
  _ = read_recording(text, format) catch e { return e.reason }
  "accepted"
}

pub fn notice(text: Str) -> Text? { read_recording(text, Format {}).layout.notice() }
