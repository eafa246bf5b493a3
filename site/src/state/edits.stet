// The edits that buttons make to the plan.
import ../rules/family
import ../rules/pairs { Refractory }
import ./bench

// Adds a neuron for the spikes that have this one's label and shape.
pub fn wrap_family_of(seed: Size) {
  letter = bench.settled.free_letter() else return
  pool = bench.sorted.positions_of(bench.sorted.labels[seed])
  envelope = family.wrap_like(bench.opened.recording, pool, seed)
  bench.change(plan => _ = plan.add(envelope))
  bench.select(:neuron(letter))
}

pub fn wrap_likely_family() {
  seed =
    family.likely_seed(bench.opened.recording, bench.sorted.positions_of(:unsorted)) else return
  wrap_family_of(seed)
}

// Draws the selected neuron's envelope afresh, around the spikes that it has now.
pub fn refit() {
  index = bench.index else return
  if bench.members.is_empty() { return }
  envelope = family.wrap(bench.opened.recording, bench.members)
  bench.change(plan => plan.set_envelope(index, bench.stretch, envelope))
}

pub fn delete_neuron() {
  :neuron(letter) = bench.selected else return
  bench.change(plan => plan.remove(letter))
}

pub fn set_refractory(limit: Refractory) { bench.change(plan => plan.refractory = limit) }
