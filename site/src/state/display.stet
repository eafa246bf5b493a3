// How the waveforms are shown. Nothing here changes a label.
import ../drawing/axis { Axis }
import ../drawing/phosphor { along }
import ../rules/plan { Detail, Group }
import ../rules/scale { find_off_scale }
import ./bench

// A click finds a trace that's within this share of the plot's height.
const pick_tolerance = 0.03

// While this is on, only the selected group's spikes show, and its envelope fills the plot.
pub var is_isolated = false
pub var detail = Detail.medium

pub live is_off_scale = find_off_scale(bench.opened.recording)

// The positions of the other spikes, which are the ones that set the axes.
pub live on_scale =
  List.filled_by(@is_off_scale.size, it => Size(it)).filter(it => not @is_off_scale[it])

live recording_levels = Axis.of_spikes(bench.opened.recording, @on_scale)

// A spike that's off the scale is cut off, except while it's being shown.
pub live levels = match bench.inspected {
  :spike(position) => with_room_for([position])
  :pair(first, second) => with_room_for([first, second])
  else => @usual_levels
}

fn with_room_for(shown: [Size]) -> Axis {
  off_scale = shown.filter(position => @is_off_scale[position])
  if off_scale.is_empty() { return @usual_levels }
  @usual_levels.stretched_over(Axis.of_spikes(bench.opened.recording, off_scale))
}

live selected_envelope = bench.index.map(it => bench.settled.neurons[it].envelopes[bench.stretch])

// This always has room for the selected envelope, so no handle is ever out of reach. It holds
// still during a drag.
live usual_levels = match @selected_envelope {
  some(envelope) if @is_isolated =>
    with_room_for_pair(Axis.of_envelope(envelope, 0.08).rounded_out())
  some(envelope) => @recording_levels.stretched_over(Axis.of_envelope(envelope, 0.03))
  none => @recording_levels
}

// The later spike of a pair may be in another stretch, whose curves are somewhere else.
fn with_room_for_pair(axis: Axis) -> Axis {
  :pair(_, later) = bench.inspected else return axis
  envelope = bench.neuron?.envelopes[bench.stretch_of(later)] else return axis
  axis.stretched_over(Axis.of_envelope(envelope, 0.08))
}

pub fn toggle_isolation() {
  bench.cancel_drag()
  @is_isolated = not @is_isolated
}

pub fn set_detail(wanted: Detail) {
  bench.let_go()
  @detail = wanted
}

pub fn shows(group: Group) -> Bool { not @is_isolated or group == bench.selected }

// The visible spike that passes nearest to a point, which is given as shares of the plot's size.
pub fn spike_near(from_left: F64, from_top: F64) -> Size? {
  // Leftover spikes lie among far more sorted ones, so they come first while they're selected.
  if bench.index is none and nearest_in([bench.selected], from_left, from_top) is some(found) {
    return found
  }

  nearest_in(bench.settled.groups().filter(group => shows(group)), from_left, from_top)
}

fn nearest_in(groups: [Group], from_left: F64, from_top: F64) -> Size? {
  var nearest: Size? = none, least_gap = pick_tolerance
  for position in bench.shown_from..bench.shown_to {
    spike = bench.opened.recording.spikes[position]
    if not groups.has(bench.current.group_of(bench.sorted.labels[position])) { continue }
    gap = (@levels.from_top(along(spike.samples.map(it => F64(it)), from_left)) - from_top).abs()
    if gap < least_gap { (nearest, least_gap) = (position, gap) }
  }

  nearest
}
