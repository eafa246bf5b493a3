// The edits that buttons make to the plan.
import ../rules/family
import ../rules/pairs { Refractory }
import ./bench

// Adds a neuron for the chosen stretch's spikes that have this one's label and shape.
pub fn wrap_family_of(seed: Size) {
  letter = bench.settled.free_letter() else return
  pool = bench.shown_with(bench.sorted.labels[seed])
  envelope = family.wrap_like(bench.opened.recording, pool, seed)
  bench.change(plan => _ = plan.add(envelope))
  bench.select(:neuron(letter))
}

pub fn wrap_likely_family() {
  seed = family.likely_seed(bench.opened.recording, bench.shown_with(:unsorted)) else return
  wrap_family_of(seed)
}

// Draws the selected neuron's envelope in the chosen stretch afresh, around its spikes there.
pub fn refit() {
  index = bench.index else return
  if bench.shown_members.is_empty() { return }
  envelope = family.wrap(bench.opened.recording, bench.shown_members)
  bench.change(plan => plan.set_envelope(index, bench.stretch, envelope))
}

pub fn delete_neuron() {
  :neuron(letter) = bench.selected else return
  bench.change(plan => plan.remove(letter))
}

pub fn set_refractory(limit: Refractory) { bench.change(plan => plan.refractory = limit) }
