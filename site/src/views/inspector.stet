// The line under the waveforms, which describes whatever was last pressed there.
import ../rules/handle { Handle }
import ../rules/plan { Neuron }
import ../rules/units { Microvolts, milliseconds, nearest_level, seconds }
import ../state/bench
import ../state/edits
import ../state/stepping
import ./handles { id_of, name_of }

pub view Inspector() {
  <div class="line">
    <div class="inspector">
      match bench.inspected {
        :spike(position) => <AboutSpike position={position}/>
        :pair(first, second) => <AboutPair first={first} second={second}/>
        :handle(handle) if bench.neuron is some(neuron) => <AboutHandle
          handle={handle}
          neuron={neuron}
          key={name_of(handle)}
        />
        else => <Hint/>
      }
    </div>
    <button
      class="ghost small"
      disabled={bench.shown_members.is_empty()}
      on.click={stepping.show_next_spike()}
    >
      if bench.inspected is :spike(_) { "Next spike" } else { "Show a spike" }
    </button>
  </div>
}

view Hint() {
  <p class="muted">
    if bench.neuron is some(neuron) {
      "Each faint trace is a spike. Drag the handles to reshape {neuron.letter.title()}, or click a trace to wrap its family."
    } else {
      "Click a bundle of traces to wrap a pair of curves around it."
    }
  </p>
}

view AboutSpike(position: Size) {
  live spike = bench.opened.recording.spikes[position]
  live group = bench.current.group_of(bench.sorted.labels[position])
  live fitted = bench.current.neurons
    .filter(it => it.envelopes[bench.stretch].fits(@spike.samples))
    .map(it => it.letter.title())

  <p role="status">
    "Spike {@spike.number} at {seconds(@spike.time)} s: "
    <strong>{@group.title()}</strong>
    if @group == :ambiguous { ", as it fits {@fitted.join(" and ")}" }
  </p>
  <button class="small" disabled={not bench.has_room} on.click={edits.wrap_family_of(position)}>
    "Wrap spikes like this"
  </button>
}

view AboutHandle(handle: Handle, neuron: Neuron) {
  live voltage = Microvolts.units(neuron.envelopes[bench.stretch].level_at(handle))

  <label>
    {name_of(handle)}
    <input
      id="handle-voltage"
      aria-label="Handle voltage"
      value={@voltage}
      on.change={bench.place(handle, nearest_level(F64(value.units)))}
      on.keydown.enter={Window.focus(id_of(handle))}
    />
    "µV"
  </label>
  if bench.drag_effect is some((spikes, pairs)) {
    <p><strong>"{signed(spikes, "spike", "spikes")}, {signed(pairs, "pair", "pairs")}"</strong></p>
    <small class="wide-only">"Escape puts it back."</small>
  } else {
    <small class="wide-only">
      "Arrow keys move it by 1 µV, or 10 with Shift. Press Enter to type."
    </small>
  }
}

fn signed(change: Int, one: Str, many: Str) -> Text {
  "{if change < 0 { "−" } else { "+" }}{change.abs().with_noun(one, many)}"
}

view AboutPair(first: Size, second: Size) {
  live earlier = bench.opened.recording.spikes[first]
  live later = bench.opened.recording.spikes[second]

  <p role="status">
    "Spikes {@earlier.number} and {@later.number} came "
    <strong class="alarm">"{milliseconds(@later.time - @earlier.time)} apart"</strong>
    ", at {seconds(@earlier.time)} s. Are they the same shape?"
  </p>
}
