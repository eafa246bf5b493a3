// The main plot, which has the envelopes over the waveforms.
import ../drawing/axis { Axis }
import ../rules/units { levels_per_microvolt }
import ../state/bench
import ./plot { Band, Plot, Waveforms }
import ./traces { Traces }

live levels = Axis.of_recording(bench.opened.recording)
live sample_count = bench.opened.recording.sample_count

pub view Scope() {
  live offsets = Axis { low: 0.0, high: bench.opened.recording.offset_of(@sample_count - 1) }

  <section class="panel scope" aria-label="Waveforms">
    <header><h2>"Waveforms"</h2></header>
    <Plot
      across={@offsets}
      across_unit="ms"
      up={@levels.in_units_of(F64(levels_per_microvolt))}
      up_unit="µV"
      rows={8}
    >
      <Traces levels={@levels} key="{bench.opened.id} {@levels.low} {@levels.high}"/>
      <Waveforms sample_count={@sample_count} levels={@levels}>
        for neuron in bench.current.neurons {
          <Band
            envelope={neuron.envelope}
            group={:neuron(neuron.letter)}
            is_faint={bench.selected != :neuron(neuron.letter)}
          />
        }
      </Waveforms>
    </Plot>
  </section>
}
