// Turns a written time into microseconds. A float can't hold a time from 1970 to better than a
// quarter of a microsecond, so the whole seconds are taken out exactly before the rest is rounded.
import big { Integer }
import decimal
import ./format { Format }
import ./units { Time }

// Many clocks tick on half a microsecond. Times lean later by far more than a float's error, so
// that all of those round the same way, and the gaps between them are kept.
const time_lean = 0.0005

pub spec fn is_time(cell: Str, format: Format, time: Int) -> Bool {
  split_seconds(cell, format.units_per_second()) is some(split)
    and (split.rest * format.microseconds_per_unit() + time_lean).round().to_int() is some(rest)
    and time == split.seconds * 1_000_000 + rest
}

// It's none if the cell isn't a number, or is too large.
pub fn time_in(cell: Str, format: Format) -> Time? {
  claim if result is some(time) { is_time(cell, format, time) }

  split = try split_seconds(cell, format.units_per_second())
  rest = try (split.rest * format.microseconds_per_unit() + time_lean).round().to_int()
  Time.of(try (try split.seconds.checked_mul(1_000_000)).checked_add(rest))
}

// `rest` is in the unit that the time was written in. It's from zero up to a second, even if the
// time is negative.
data Split { seconds: Int, rest: F64 }

// It's none if the cell isn't a number, or has more seconds than an Int can count.
fn split_seconds(cell: Str, units_per_second: F64) -> Split? {
  // A number that's beyond a float, either way, could have too large an exponent to work out.
  if try cell.to_float() == 0.0 { return Split { seconds: 0, rest: 0.0 } }

  (time, time_scale) = try digits_of(cell)
  (second, second_scale) = try digits_of("{units_per_second}")
  scale = min(time_scale, second_scale)
  parts = try shifted(time, time_scale - scale).div_rem_floor(shifted(second, second_scale - scale))
  Split { seconds: try parts.quotient.to_int(), rest: try "{parts.remainder}e{scale}".to_float() }
}

// A number's digits, and the power of ten that the last one stands for.
fn digits_of(number: Str) -> (Integer, Int)? {
  written = try decimal.split(number)
  digits = try Integer.parse_decimal(written.digits(), max_digits: number.size)
  (if written.is_negative { digits.neg() } else { digits }, written.scale())
}

fn shifted(digits: Integer, places: Int) -> Integer { digits.mul(Integer.from_int(10).pow(places)) }

expect split_seconds("1700000000.25", 1.0) == Split { seconds: 1_700_000_000, rest: 0.25 }
expect split_seconds("-25e1", 1000.0) == Split { seconds: -1, rest: 750.0 }
expect split_seconds("48829", 24_414.0625) == Split { seconds: 2, rest: 0.875 }
expect split_seconds(each("x", "1e19"), 1.0) is none
