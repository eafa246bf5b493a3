// The axes of the waveforms and the timeline. Spikes that are off the scale set neither voltage
// axis. Both take in the selected neuron's curves, and hold still during a drag.
import ../drawing/axis { Axis }
import ../rules/scale { find_off_scale }
import ./advice
import ./bench
import ./display

// These are the shares of its span that an axis has to spare at each end.
const spare_around_traces = 0.06
const spare_around_curves = 0.03
const spare_around_isolated_curves = 0.08
const spare_around_dots = 0.08
const spare_around_times = 0.01

// There's a flag for each of the recording's spikes.
pub live is_off_scale = find_off_scale(bench.opened.recording)
pub live off_scale_count = @is_off_scale.count(is_off => is_off)

fn positions_on_scale() -> List<Size> {
  List.filled_by(@is_off_scale.size, it => Size(it)).filter(it => not @is_off_scale[it])
}

// The waveforms' voltages, which make room for whichever spikes are being shown.
pub live waveforms = match bench.inspected {
  :spike(position) => over_artifacts(@waveforms_at_rest, [position])
  :pair(first, second) =>
    over_artifacts(over_curves_at(@waveforms_at_rest, second), [first, second])
  else => @waveforms_at_rest
}

// This always has room for the selected envelope, so no handle is ever out of reach.
live waveforms_at_rest = match @selected_envelope {
  some(envelope) if display.is_isolated =>
    Axis.of_envelope(envelope, spare_around_isolated_curves).rounded_out()
  some(envelope) => @traces.stretched_over(Axis.of_envelope(envelope, spare_around_curves))
  none => @traces
}

live selected_envelope = bench.index.map(it => bench.settled.neurons[it].envelopes[bench.stretch])
live traces = Axis.of_spikes(bench.opened.recording, positions_on_scale(), spare_around_traces)

// Stretches an axis over those of these spikes that are off the scale.
fn over_artifacts(axis: Axis, positions: [Size]) -> Axis {
  artifacts = positions.filter(position => @is_off_scale[position])
  if artifacts.is_empty() { return axis }
  axis.stretched_over(Axis.of_spikes(bench.opened.recording, artifacts, spare_around_traces))
}

// With the rest hidden, the axis has only the chosen stretch's curves. A pair's later spike may be
// in another stretch, so this takes in the curves there too.
fn over_curves_at(axis: Axis, position: Size) -> Axis {
  if not display.is_isolated { return axis }
  envelope = bench.neuron?.envelopes[bench.stretch_of(position)] else return axis
  axis.stretched_over(Axis.of_envelope(envelope, spare_around_isolated_curves))
}

// The timeline cuts through the waveforms at this sample, and `slice` has each spike's level there.
pub live sample: Size = match bench.inspected {
  :handle(handle) => handle.sample
  else => advice.marked?.move.handle.sample else bench.neuron?.peak else @usual_peak
}

live usual_peak = bench.opened.recording.peak_sample(positions_on_scale())
pub live slice = bench.opened.recording.spikes.map(spike => F64(spike.samples[@sample]))

// The timeline's voltages, which grow for any of the limits that wouldn't fit.
pub live timeline = if display.is_isolated and bench.index is not none {
  around_dots(@limits)
} else {
  usual = around_dots(@slice_on_scale)
  around_dots(@slice_on_scale + @limits.filter(limit => not (usual.low < limit < usual.high)))
}

live slice_on_scale = positions_on_scale().map(position => @slice[position])

// The selected neuron's two limits in every stretch, as they were before any drag.
live limits: List<F64> = match bench.index {
  some(index) => bench.settled.neurons[index].envelopes.flat_map(it => [
    F64(it.bounds[@sample].lower),
    F64(it.bounds[@sample].upper),
  ])
  none => []
}

fn around_dots(levels: [F64]) -> Axis {
  Axis.around(levels.min() else 0.0, levels.max() else 0.0, spare_around_dots)
}

pub live times = Axis.of_times(bench.opened.recording, spare_around_times)
