import decimal { Places }
import ./reading_helpers { refusal, rows }
import ./units { TimeUnit }

test "spikes that are just 2 ms apart aren't read as closer" {
  expect rows("16.7674375,5,-50\n16.7694375,5,-50").map(row => row.1) == [16_767_438, 16_769_438]
  in_samples = Format { time_unit: :samples, sample_rate: 48_000 }
  expect rows("24501,5,-50\n24597,5,-50", format: in_samples).map(row => row.1)
    == [510_438, 512_438]
}

test "a gap of whole milliseconds is read exactly, on any clock and in any unit" (start: i32) {
  sample_rate = each(24_000, 30_000, 32_000, 48_000, 96_000)
  (time_unit, per_second) = each(
    (TimeUnit.seconds, 1.0),
    (TimeUnit.milliseconds, 1000.0),
    (TimeUnit.microseconds, 1_000_000.0),
    (TimeUnit.samples, F64(sample_rate)),
  )

  // These are written as a script would write them, with a float's error in their last digits.
  tick = per_second / F64(sample_rate)
  lines = List.filled_by(40, i => "{F64(Int(start) + i * sample_rate / 1000) * tick},5,-50")
  times = rows(lines.join("\n"), format: Format { time_unit, sample_rate: F64(sample_rate) })
    .map(row => row.1)
  for i in 1..times.size { expect times[i] - times[i - 1] == 1000 }
}

// The rate is in ten-thousandths of a hertz, so that whole numbers can say what's right.
type FineRate = Int where 10_000_000 <= it <= 10_000_000_000
type FourPlaces = Decimal(4)

test "at any rate, a time in samples is read to the nearest microsecond" (
  rate: FineRate,
  sample: u32,
) {
  format = Format { time_unit: :samples, sample_rate: F64(FourPlaces.units(rate)) }
  time = rows("{sample},5,-50", format: format)[0].1

  // That's within half a microsecond, and a thousandth more for the lean.
  error = i128(time) * i128(rate) - i128(sample) * 10_000_000_000
  expect 1000 * max(error, -error) <= 502 * i128(rate)
}

fn time_of(written: Str, format: Format = Format {}) -> Time {
  rows("{written},5,-50", format: format)[0].1
}

test "times from 1970 round as those near zero do" {
  (written, exported) = each(
    ("1700000000.0000004", "1700000000.000000"),
    ("1700000000.0000005", "1700000000.000001"),
    ("-1700000000.0000005", "-1700000000.000000"),
    ("-1700000000.0000006", "-1700000000.000001"),
    ("0.00001249999999999", "0.000013"),
    ("1700000000.00001249999999999", "1700000000.000013"),
  )
  expect units.seconds(time_of(written)) == exported
}

test "two spikes from 1970 that are just 2 ms apart are read so" {
  (time_unit, first, second) = each(
    (TimeUnit.seconds, "1700000000.000033333", "1700000000.002033333"),
    (TimeUnit.seconds, "1.700000000000033333e9", "1.700000000002033333e9"),
    (TimeUnit.milliseconds, "1700000000000.033333", "1700000000002.033333"),
  )
  expect time_of(first, format: Format { time_unit }) == 1_700_000_000_000_033
  expect time_of(second, format: Format { time_unit }) == 1_700_000_000_002_033
}

type WholeSeconds = Int where -3_999_999_999 <= it <= 3_999_999_999

// A time within the first second. `finer` counts hundred-millionths of a microsecond, from the
// point where rounding turns.
data Early { microsecond: Int, finer: Int }
  where 0 <= microsecond < 999_999 and -49_950_000 <= finer < 50_000_000

// Each has how many ten-thousandths of its unit make a second.
const clocks: List<(Format, Int)> = [
  (Format { time_unit: :seconds }, 10_000),
  (Format { time_unit: :milliseconds }, 10_000_000),
  (Format { time_unit: :microseconds }, 10_000_000_000),
  (Format { time_unit: :samples, sample_rate: 30_000 }, 300_000_000),
  (Format { time_unit: :samples, sample_rate: 24_414.0625 }, 244_140_625),
]

// The time this many seconds later, written out exactly. With fewer than 18 places, it has an
// exponent.
fn Early.written(self, later_by: Int, per_second: Int, places: Places = 18) -> Text {
  steps = (i128(later_by) * 1_000_000 + @microsecond) * 100_000_000 + 49_950_000 + @finer
  digits = decimal.text(steps * per_second, places)
  if places == 18 { digits } else { "{digits}e{places - 18}" }
}

test "adding whole seconds to a written time adds just those, so it changes no gap" (
  early: Early,
  later_by: WholeSeconds,
  places: Places,
) {
  for (format, per_second) in clocks {
    near_zero = time_of(early.written(0, per_second), format: format)
    later = time_of(early.written(later_by, per_second, places: places), format: format)
    expect later == near_zero + later_by * 1_000_000
  }
}

test "a time in the first second rounds as its float does, with a lean to the later side" (
  early: Early,
) {
  for (format, per_second) in clocks {
    written = early.written(0, per_second)
    number = written.to_float() else panic("it's a number")
    rounded = (number * (1e10 / F64(per_second)) + 0.0005).round()
    expect F64(time_of(written, format: format)) == rounded
  }
}

test "a time may have any number of digits, and any exponent" {
  expect time_of("1700000000.000033{"3".repeat(6000)}") == 1_700_000_000_000_033
  expect time_of("0.{"0".repeat(6000)}17e6010") == 1_700_000_000_000_000
  expect time_of(each("0e999999999999", "-0.0", "1e-999999999999", "-1e-999999999999", "-1e-300"))
    == 0
  expect time_of("+.17E+10") == 1_700_000_000_000_000 and time_of("-4e9") == -units.max_time
  large = each("4000000000.000001", "-4000000000.000001", "1e13", "-1e19", "1e300")
  expect refusal("{large},5,-50") == "Line 1: “{large}” is too large to be a time."
}
