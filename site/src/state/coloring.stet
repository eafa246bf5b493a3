// The colors that both plots give the spikes.
import ../drawing/ink { Color, alarm, color_of }
import ./advice
import ./bench
import ./display

const background_strength = 0.8

// The color of each spike in the recording, or none if it's hidden.
pub live colors: List<Color?> = List.filled_by(bench.sorted.labels.size, position => {
  label = bench.sorted.labels[position]
  if advice.previewed is some(tightening)
      and label == :neuron(tightening.move.neuron)
      and not tightening.after.holds(
        tightening.move.neuron,
        bench.opened.recording.spikes[position],
      ) {
    return some(alarm)
  }

  group = bench.current.group_of(label)
  if display.shows(group) { some(color_of(group)) } else { none }
})

// Each color and its strength, from back to front. The selected group is painted over the others.
pub live coats: List<(Color, F64)> = bench.settled.groups()
    .reversed()
    .filter(group => group != bench.selected)
    .map(group => (color_of(group), background_strength))
  + [(color_of(bench.selected), 1.0), (alarm, 1.0)]
