import ./reading { Format, read_recording }
import ./units { seconds }

// The times as they're exported, or else why the text is refused.
fn outcome(heading: Str, chosen: TimeUnit, separator: Str = ",") -> Text {
  text = "{heading}\n" + "100000,5,-50\n100500,5,-50".replace(",", separator)
  reading = read_recording(text, Format { time_unit: chosen }) catch e { return e.reason }
  reading.recording.spikes.map(spike => seconds(spike.time)).join(" ")
}

fn says(name: Str, unit: Str) -> Text { "Line 1: “{name}” says that the times are in {unit}. " }

const choose_it = "Choose that unit, or delete this heading."

const convert_them =
  "That unit can't be chosen, so convert them to seconds, and change this heading."

test "either mu names microseconds" {
  name = each("Time (\u{3bc}s)", "Time (\u{b5}s)")
  expect outcome("{name},v1,v2", :seconds) == says(name, "microseconds") + choose_it
  expect outcome("{name},v1,v2", :microseconds) == "0.100000 0.100500"
}

test "milliseconds are found however they're set off" {
  name = each(
    "time.ms",
    "Time..ms.",
    "timeMs",
    "time_mS",
    "time/ms",
    "time-ms",
    "time_msecs",
    "time_millisecond",
    "spike_ms",
  )
  expect outcome("{name},v1,v2", :seconds) == says(name, "milliseconds") + choose_it
  expect outcome("{name},v1,v2", :milliseconds) == "100.000000 100.500000"
}

test "a unit that can't be chosen has to be converted" {
  (name, unit) =
    each(("time_ns", "nanoseconds"), ("time_min", "minutes"), ("Time (min)", "minutes"))
  expect outcome("{name},v1,v2", TimeUnit.all[each(0..4)]) == says(name, unit) + convert_them
}

test "a name that only ends in a unit's letters gives none" {
  name = each("times", "timestamps", "TIMESTAMPS", "items", "time_bins", "Zeit")
  chosen = TimeUnit.all[each(0..4)]
  expect outcome("{name},v1,v2", chosen) == outcome("", chosen)
}

test "between spaces, a word in brackets belongs to the name before it" {
  (margin, name) = each(("", "Time (ms)"), ("", "Time [ms]"), ("# ", "Time (ms)"))
  heading = "{margin}{name} v1 v2"
  expect outcome(heading, :seconds, separator: " ") == says(name, "milliseconds") + choose_it
  expect outcome(heading, :milliseconds, separator: " ") == "100.000000 100.500000"
}

expect outcome(each("Time (s) v1 v2", "Recorded for 30 min"), :seconds, separator: " ")
  == "100000.000000 100500.000000"
