// The main plot, which has the envelopes over the waveforms.
import icons { Icon }
import widgets/tabs
import ../drawing/axis { Axis }
import ../rules/plan { Detail, Group }
import ../rules/units { levels_per_microvolt }
import ../state/advice
import ../state/axes
import ../state/bench
import ../state/display
import ../state/edits
import ./handles { Handles }
import ./inspector { Inspector }
import ./plot { Band, Plot, Waveforms, points }
import ./save_warning { SaveReminder }
import ./stretch_controls { StretchTabs }
import ./traces { Traces }

live sample_count = bench.opened.recording.sample_count

pub view Scope() {
  live offsets = Axis { low: 0.0, high: bench.opened.recording.offset_of(@sample_count - 1) }
  live voltages = axes.waveforms.in_units_of(F64(levels_per_microvolt))

  <section class="panel scope" aria-label="Waveforms">
    <header><h2>"Waveforms"</h2><OffScale/><SaveReminder/><Tools/></header>
    <StretchTabs/>
    <tabs.Panel id="stretches" class="shown">
      <Plot across={@offsets} across_unit="ms" up={@voltages} up_unit="µV" rows={8}>
        <Traces key="{bench.opened.id} {bench.shown_from} {bench.shown_to} {axes.waveforms.low} {axes.waveforms.high}"/>
        <Curves/>
        if bench.neuron is some(neuron) { <Handles neuron={neuron} key={neuron.letter}/> }
      </Plot>
    </tabs.Panel>
    <Inspector/>
  </section>
}

view OffScale() {
  if axes.off_scale_count > 0 {
    <small class="off-scale">
      "{axes.off_scale_count.with_noun("spike is", "spikes are")} off the scale"
    </small>
  }
}

view Curves() {
  <Waveforms sample_count={@sample_count} levels={axes.waveforms}>
    // This lies under the real curve, so it shows only where the two differ.
    if advice.marked is some(marked) {
      <polyline
        class="proposed"
        points={points(marked.envelope.curve(marked.move.handle.side)).join(" ")}
      />
    }
    for neuron in bench.current.neurons {
      group = Group.neuron(neuron.letter)
      if display.shows(group) {
        <Band
          envelope={neuron.envelopes[bench.stretch]}
          group={group}
          is_faint={group != bench.selected}
        />
      }
    }
    if bench.inspected is :spike(position) { <Highlight position={position}/> }
    if bench.inspected is :pair(first, second) {
      <Highlight position={first}/>
      <Highlight position={second}/>
    }
  </Waveforms>
}

view Highlight(position: Size) {
  <polyline
    class="highlight"
    points={points(bench.opened.recording.spikes[position].samples).join(" ")}
  />
}

view Tools() {
  if bench.is_cut {
    <label>
      <input
        type="checkbox"
        role="switch"
        checked={bench.extent == :all_stretches}
        on.change={bench.toggle_extent()}
      />
      "Move in all stretches"
    </label>
  }
  <label>
    <input
      type="checkbox"
      role="switch"
      checked={display.is_isolated}
      on.change={display.toggle_isolation()}
    />
    "Hide the rest"
  </label>
  if bench.neuron is some(neuron) {
    <label>
      "Handles"
      <select value={display.detail} on.change={display.set_detail(value)}>
        for detail in Detail.all { <option value={detail.name}>{detail.title}</option> }
      </select>
    </label>
    <div class="row buttons">
      <button
        class="ghost small"
        data-tip="Draw the curves afresh around this neuron's spikes"
        disabled={bench.shown_members.is_empty()}
        on.click={edits.refit()}
      >
        <Icon name={icons.shrink}/>"Refit"
      </button>
      // The second click of a double click would delete the next neuron too.
      <button
        class="ghost small"
        aria-label="Delete {neuron.letter.title()}"
        on.click={if event.click_count < 2 { edits.delete_neuron() }}
      >
        <Icon name={icons.trash_2}/>"Delete"
      </button>
    </div>
  }
}
