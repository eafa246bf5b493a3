// Times and voltages are whole numbers, so that no count depends on how a float was rounded.

pub const levels_per_microvolt = 10
pub const max_level = 10_000_000
pub const max_time = 4_000_000_000_000_000

// A voltage in tenths of a microvolt, up to a volt either way.
pub type Level = i32 where -max_level <= it <= max_level

// A moment in microseconds. The range has room for times that are counted from 1970.
pub type Time = Int where -max_time <= it <= max_time

// A voltage as it's typed and shown. Its `units` are levels.
pub type Microvolts = Decimal(1)

// A time as it's shown. Its `units` are microseconds.
pub type Seconds = Decimal(6)

// The units that a person can choose for a text's times and voltages.
pub table TimeUnit | title: Str {
  seconds          | "Seconds"
  milliseconds     | "Milliseconds"
  microseconds     | "Microseconds"
  samples          | "Samples"
}

pub table VoltageUnit | title: Str   | in_microvolts: F64 {
  microvolts          | "Microvolts" | 1.0
  millivolts          | "Millivolts" | 1000.0
  volts               | "Volts"      | 1_000_000.0
}

pub fn nearest_level(level: F64) -> Level {
  i32(level.round().to_int_clamped(-max_level, max_level))
}

pub fn microvolts(level: Int) -> Text { "{Microvolts.units(level)} µV".replace("-", "−") }

pub fn milliseconds(microseconds: Int) -> Text { "{F64(microseconds) / 1000.0} ms" }

// This has no unit after it, since it's also written to files.
pub fn seconds(time: Time) -> Text {
  claim Seconds.read(result)?.units == time

  "{Seconds.units(time)}"
}

// A time for a sentence, with no zeros at the end of its decimals.
pub fn short_seconds(microseconds: Int) -> Text {
  var text = "{Seconds.units(microseconds)}"
  while text.ends_with("0") { text.truncate(text.size - 1) }
  text.trim_suffix(".").replace("-", "−")
}

expect [0, 10_000_000, -500].map(time => short_seconds(time)) == ["0", "10", "−0.0005"]
expect microvolts(-1234) == "−123.4 µV" and microvolts(5) == "0.5 µV"
expect milliseconds(1500) == "1.5 ms" and milliseconds(2000) == "2 ms"
expect seconds(12_000_345) == "12.000345" and seconds(-500) == "-0.000500"
