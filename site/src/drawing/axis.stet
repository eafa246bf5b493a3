// Places values along one side of a plot.
import ../rules/envelope { Envelope }
import ../rules/recording { Recording }

// This keeps an axis from being empty when all of its values are the same.
const least_margin = 10.0

// A label may reach this many digits' widths past each end of a plot, and still be in its panel.
const spare_on_left = 7.0
const spare_on_right = 2.5

pub data Axis { low: F64, high: F64 } where low < high

// Covers `low` to `high`, with a share of that span to spare at each end.
pub fn Axis.around(low: F64, high: F64, spare: F64) -> Axis {
  margin = max((high - low) * spare, least_margin)
  Axis { low: low - margin, high: high + margin }
}

pub fn Axis.of_spikes(recording: Recording, positions: [Size], spare: F64) -> Axis {
  var low = recording.spikes[positions[0]].samples[0], high = low
  for position in positions {
    for level in recording.spikes[position].samples {
      (low, high) = (min(low, level), max(high, level))
    }
  }

  Axis.around(F64(low), F64(high), spare)
}

pub fn Axis.of_times(recording: Recording, spare: F64) -> Axis {
  Axis.around(F64(recording.start()), F64(recording.start() + recording.duration()), spare)
}

pub fn Axis.of_envelope(envelope: Envelope, spare: F64) -> Axis {
  low = envelope.curve(:lower).min() else 0
  high = envelope.curve(:upper).max() else 0
  Axis.around(F64(low), F64(high), spare)
}

pub fn Axis.stretched_over(self, other: Axis) -> Axis {
  Axis {
    low: if other.low < @low { other.rounded_out().low } else { @low },
    high: if other.high > @high { other.rounded_out().high } else { @high },
  }
}

pub fn Axis.span(self) -> F64 { @high - @low }

// These two give a share of the plot's width or height.
pub fn Axis.from_left(self, value: F64) -> F64 { (value - @low) / @span() }
pub fn Axis.from_top(self, value: F64) -> F64 { (@high - value) / @span() }

// The whole value that's `x` pixels along an axis of this width, with no more digits than a pixel
// can tell apart.
pub fn Axis.round_value_at(self, x: F64, width: F64) -> Int {
  step = 10.0.pow((@span() / width).log10().floor()).round().to_int_clamped(1)
  step * ((@low + @span() * x / width) / F64(step)).round().to_int_clamped()
}

pub fn Axis.in_units_of(self, unit: F64) -> Axis { Axis { low: @low / unit, high: @high / unit } }

// The smallest round number that crosses the axis in `most` steps.
fn Axis.round_step(self, most: Int) -> F64 {
  least = @span() / F64(most)
  power = 10.0.pow(least.log10().floor())
  power * ([1.0, 2.0, 5.0].first_where(factor => factor * power >= least) else 10.0)
}

// Moves both ends out to round numbers, so that a small change to what's plotted leaves them still.
pub fn Axis.rounded_out(self) -> Axis {
  step = @round_step(20)
  Axis { low: (@low / step).floor() * step, high: (@high / step).ceil() * step }
}

pub data Tick { key label: Text, value: F64 }

// Round values to label, no more than `most` steps apart from first to last.
pub fn Axis.ticks(self, most: Int) -> List<Tick> {
  step = @round_step(most)
  places = (-step.log10() - 0.001).ceil().to_int_clamped(0, 9)

  var ticks = List<Tick>(), multiple = (@low / step).ceil()
  while multiple * step <= @high {
    value = multiple * step
    sign = if value < 0.0 { "−" } else { "" }
    ticks.push(Tick { label: "{sign}{value.abs().to_fixed(places)}", value })
    multiple += 1.0
  }

  ticks
}

pub fn longest_label(ticks: [Tick]) -> Int {
  ticks.map(tick => tick.label.char_count()).max() else 0
}

// As many evenly spaced ticks as can be read side by side, along a plot that's `room` digits wide.
// The first one will have a space and `unit` after it.
pub fn Axis.ticks_across(self, most: Int, room: F64, unit: Str) -> List<Tick> {
  ticks = @ticks(most)
  width = F64(longest_label(ticks))
  first_width = width + 1.0 + F64(unit.char_count())
  inside = ticks.filter(tick => {
    middle = room * @from_left(tick.value)
    -spare_on_left <= middle - first_width / 2.0 and middle + width / 2.0 <= room + spare_on_right
  })

  spacing = room * @round_step(most) / @span()
  needed = (first_width + width) / 2.0 + 1.0
  inside.chunks((needed / spacing).ceil().to_int_clamped(1)).map(run => run[0])
}

test "labels that are too long are thinned out, and kept from sticking out" {
  minute = Axis { low: 1_700_000_000.0, high: 1_700_000_060.0 }
  expect minute.ticks_across(8, 200.0, "s") == minute.ticks(8)[..6]
  expect minute.ticks_across(8, 40.0, "s").map(it => it.label)
    == ["1700000000", "1700000020", "1700000040"]
}

test "ticks fall on round numbers" {
  expect Axis { low: -130.0, high: 60.0 }.ticks(5).map(it => it.label) == ["−100", "−50", "0", "50"]
  expect Axis { low: -0.1, high: 0.5 }.ticks(4).map(it => it.label) == ["0.0", "0.2", "0.4"]
}

expect Axis { low: 0.0, high: 95.0 }.stretched_over(Axis { low: -13.0, high: 94.0 })
  == Axis { low: -20.0, high: 95.0 }

expect Axis.around(5.0, 5.0, 0.1).from_top(5.0) == 0.5
expect Axis { low: -50.0, high: 9950.0 }.round_value_at(100.0, 300.0) == 3280
expect Axis { low: 0.0, high: 20.0 }.round_value_at(100.0, 300.0) == 7
