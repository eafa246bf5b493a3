// The line under the waveforms, which describes whatever was last pressed there.
import ../rules/units { seconds }
import ../state/bench

pub view Inspector() {
  <div class="inspector">
    match bench.inspected {
      :spike(position) => <AboutSpike position={position}/>
      else => <Hint/>
    }
  </div>
}

view Hint() {
  <p class="muted">
    if bench.neuron is some(neuron) {
      "Drag a handle to reshape {neuron.letter.title()}, or click any trace to wrap its family."
    } else {
      "Click a bundle of traces to wrap a pair of curves around it."
    }
  </p>
}

view AboutSpike(position: Size) {
  live spike = bench.opened.recording.spikes[position]
  live group = bench.current.group_of(bench.sorted.labels[position])
  live fitted = bench.current.neurons
    .filter(it => it.envelope.fits(@spike.samples))
    .map(it => it.letter.title())

  <p role="status">
    "Spike {@spike.number} at {seconds(@spike.time)} s: "
    <strong>{@group.title()}</strong>
    if @group == :ambiguous { ", as it fits {@fitted.join(" and ")}" }
  </p>
  <button class="small" disabled={not bench.has_room} on.click={bench.wrap_family_of(position)}>
    "Wrap spikes like this"
  </button>
}
