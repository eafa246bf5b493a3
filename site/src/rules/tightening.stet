// Works out exactly what moving one handle inward would do, by sorting the whole recording with and
// without the move. Only this file can make a Tightening, so its figures are never estimates.
import ./envelope { Envelope }
import ./handle { Handle }
import ./pairs { Refractory, count_pairs, pairs_within }
import ./plan { Extent, Plan }
import ./recording { Recording, Spike }
import ./sorting { Label, Sorting, label_of, train_of }
import ./units { Level, max_level }

// How far a handle goes toward the other curve, in levels.
pub type Depth = Int where 0 <= it <= 2 * max_level

pub data Move { neuron: Size, stretch: Size, handle: Handle, depth: Depth, extent: Extent }

pub type Tightening {
  pub readonly move: Move,

  // The handle's voltage and the envelope in the move's own stretch, and the plan that it makes.
  pub readonly level: Level,
  pub readonly envelope: Envelope,
  pub readonly after: Plan,
  pub readonly spikes_removed: Int,
  pub readonly pairs_removed: Int,

  // An ambiguous spike that this envelope lets go of may then belong to another neuron, and make
  // new pairs there.
  pub readonly handed_over: Int,
  pub readonly pairs_added_elsewhere: Int,
}

// Moving the handle to the stated voltage makes this tightening's envelope and its plan, and the
// figures are what would happen if that took the place of `before`.
pub spec fn Tightening.is_exact(self, spikes: [Spike], before: Plan) -> Bool {
  Move { neuron, stretch, handle, extent, .. } = @move
  if not @after.is_placed(before, neuron, stretch, handle, @level, extent) { return false }
  looser = before.neurons[neuron].envelopes[stretch]

  handle.sample < looser.bounds.size
    and @envelope == looser.placed(handle, @level)
    and @envelope.level_at(handle) == @level
    and @envelope.is_inside(looser)
    and is_tightened(before, @after, neuron)
    and @spikes_removed == spikes_losing(:neuron(neuron), spikes, before, @after)
    and @handed_over == spikes_losing(:ambiguous, spikes, before, @after)
    and @pairs_removed == -pairs_gained(neuron, spikes, before, @after)
    and @pairs_added_elsewhere == range_list(0, before.neurons.size).sum(other => {
      if other == neuron { 0 } else { pairs_gained(other, spikes, before, @after) }
    })
}

spec fn spikes_losing(label: Label, spikes: [Spike], before: Plan, after: Plan) -> Int {
  spikes.count(spike => label_of(before, spike) == label and label_of(after, spike) != label)
}

spec fn pairs_gained(neuron: Size, spikes: [Spike], before: Plan, after: Plan) -> Int {
  pairs_within(train_of(spikes, after, neuron), before.refractory)
    - pairs_within(train_of(spikes, before, neuron), before.refractory)
}

pub fn Tightening.new(recording: Recording, plan: Plan, move: Move) -> Tightening {
  require move.neuron < plan.neurons.size and move.stretch < plan.cuts.stretch_count()
  require move.handle.sample < plan.neurons[move.neuron].envelopes[move.stretch].bounds.size
  claim result.move == move
  claim result.is_exact(recording.spikes, plan)

  side = move.handle.side
  looser = plan.neurons[move.neuron].envelopes[move.stretch]
  level = looser.bounds[move.handle.sample].moved(side, move.depth * side.inward).level(side)
  var tightened = plan
  tightened.place(move.neuron, move.stretch, move.handle, level, move.extent)
  envelope = tightened.neurons[move.neuron].envelopes[move.stretch]
  before = Sorting(recording, plan)
  after = Sorting(recording, tightened)

  own = Label.neuron(move.neuron)
  var spikes_removed = 0, handed_over = 0
  for i in 0..recording.spikes.size {
    invariant spikes_removed == spikes_losing(own, recording.spikes[..i], plan, tightened)
    invariant handed_over == spikes_losing(:ambiguous, recording.spikes[..i], plan, tightened)

    if before.labels[i] == after.labels[i] { continue }
    if before.labels[i] == own { spikes_removed += 1 }
    if before.labels[i] == :ambiguous { handed_over += 1 }
  }

  var pairs_added_elsewhere = 0
  for neuron in 0..plan.neurons.size {
    invariant pairs_added_elsewhere == range_list(0, neuron).sum(other => {
      if other == move.neuron { 0 } else { pairs_gained(other, recording.spikes, plan, tightened) }
    })

    if neuron != move.neuron {
      pairs_added_elsewhere += change_in_pairs(neuron, before, after, plan.refractory)
    }
  }

  pairs_removed = -change_in_pairs(move.neuron, before, after, plan.refractory)
  Tightening {
    move,
    level,
    envelope,
    after: tightened,
    spikes_removed,
    pairs_removed,
    handed_over,
    pairs_added_elsewhere,
  }
}

fn change_in_pairs(neuron: Size, before: Sorting, after: Sorting, limit: Refractory) -> Int {
  count_pairs(after.trains[neuron], limit) - count_pairs(before.trains[neuron], limit)
}

// `after` is `before`, but for one neuron, whose curves are no looser in any stretch.
pub spec fn is_tightened(before: Plan, after: Plan, neuron: Size) -> Bool {
  after.keeps_all_but(before, neuron)
    and every stretch, looser in before.neurons[neuron].envelopes {
      after.neurons[neuron].envelopes[stretch].is_inside(looser)
    }
}

// Tightening does no harm that its figures leave out. Its neuron gains no spike, no other neuron
// loses one, and an unsorted spike stays unsorted.
pub proof fn has_no_other_effect(before: Plan, after: Plan, neuron: Size, spike: Spike) {
  require is_tightened(before, after, neuron)

  spec was = label_of(before, spike)
  spec now = label_of(after, spike)
  claim now == was
    or (was == :neuron(neuron) and now == :unsorted)
    or (was == :ambiguous and now is :neuron(other) and other != neuron)
}

// So the spikes that a neuron loses are just what its count drops by.
pub proof fn count_drops_by_those_lost(spikes: [Spike], before: Plan, after: Plan, neuron: Size) {
  require is_tightened(before, after, neuron)

  claim train_of(spikes, after, neuron).size
    == train_of(spikes, before, neuron).size - spikes_losing(:neuron(neuron), spikes, before, after)

  if spikes.last() is some(last) {
    count_drops_by_those_lost(spikes[..spikes.size - 1], before, after, neuron)
    has_no_other_effect(before, after, neuron, last)
  }
}
