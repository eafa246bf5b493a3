// The suggestions for the selected neuron. They're derived from the plan, so they're never stale.
import ../rules/suggest { suggest }
import ../rules/tightening { Move, Tightening }
import ./bench
import ./display

var pointed_at: Move? = none

pub live suggestions: List<Tightening> = match bench.index {
  some(index) => suggest(
    bench.opened.recording, bench.settled, index, bench.stretch, display.detail, bench.extent,
  )
  none => []
}

// The suggestion that has the pointer or the focus, whose spikes are painted red.
pub live previewed: Tightening? =
  @suggestions.first_where(it => it.move == @pointed_at and bench.drag is none)

// The suggestion whose handle and curve are marked on the waveforms.
pub live marked: Tightening? = if @previewed is none { @suggestions.first() } else { @previewed }

pub fn preview(move: Move?) { @pointed_at = move }

pub fn apply(suggestion: Tightening) {
  @pointed_at = none
  Move { neuron, stretch, handle, extent, .. } = suggestion.move
  bench.change(plan => plan.place(neuron, stretch, handle, suggestion.level, extent))
  bench.inspect(:handle(handle))
}
