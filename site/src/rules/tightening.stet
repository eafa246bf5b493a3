// Works out exactly what moving one handle inward would do, by sorting the whole recording with and
// without the move. Only this file can make a Tightening, so its figures are never estimates.
import ./envelope { Envelope }
import ./handle { Handle }
import ./pairs { Refractory, count_pairs, pairs_within }
import ./recording { Recording, Spike }
import ./sorting { Label, Sorting, label_of, train_of }
import ./units { Level, max_level }

// How far a handle goes toward the other curve, in levels.
pub type Depth = Int where 0 <= it <= 2 * max_level

pub data Move { neuron: Size, handle: Handle, depth: Depth }

pub type Tightening {
  pub readonly move: Move,

  // The voltage that the handle goes to, and the envelope that this makes.
  pub readonly level: Level,
  pub readonly envelope: Envelope,
  pub readonly spikes_removed: Int,
  pub readonly pairs_removed: Int,

  // An ambiguous spike that this envelope lets go of may then belong to another neuron, and make
  // new pairs there.
  pub readonly handed_over: Int,
  pub readonly pairs_added_elsewhere: Int,
}

// Moving the handle to the stated voltage makes this tightening's envelope, and the figures are
// what would happen if that took its place among `before`.
pub spec fn Tightening.is_exact(self, spikes: [Spike], before: [Envelope], limit: Int) -> Bool {
  neuron = @move.neuron
  if neuron >= before.size or @move.handle.sample >= before[neuron].bounds.size { return false }
  after = before.with_item_at(neuron, @envelope)

  @envelope == before[neuron].placed(@move.handle, @level)
    and @envelope.level_at(@move.handle) == @level
    and @envelope.is_inside(before[neuron])
    and @spikes_removed == spikes_losing(:neuron(neuron), spikes, before, after)
    and @handed_over == spikes_losing(:ambiguous, spikes, before, after)
    and @pairs_removed == -pairs_gained(neuron, spikes, before, after, limit)
    and @pairs_added_elsewhere == range_list(0, before.size).sum(other => {
      if other == neuron { 0 } else { pairs_gained(other, spikes, before, after, limit) }
    })
}

spec fn spikes_losing(label: Label, spikes: [Spike], before: [Envelope], after: [Envelope]) -> Int {
  spikes.count(spike => {
    label_of(before, spike.samples) == label and label_of(after, spike.samples) != label
  })
}

spec fn pairs_gained(
  neuron: Size,
  spikes: [Spike],
  before: [Envelope],
  after: [Envelope],
  limit: Int,
) -> Int {
  pairs_within(train_of(spikes, after, neuron), limit)
    - pairs_within(train_of(spikes, before, neuron), limit)
}

pub fn Tightening.new(
  recording: Recording,
  envelopes: [Envelope],
  move: Move,
  limit: Refractory,
) -> Tightening {
  require move.neuron < envelopes.size and move.handle.sample < envelopes[move.neuron].bounds.size
  claim result.move == move
  claim result.is_exact(recording.spikes, envelopes, limit)

  side = move.handle.side
  bounds = envelopes[move.neuron].bounds[move.handle.sample]
  level = bounds.moved(side, move.depth * side.inward).level(side)
  envelope = envelopes[move.neuron].placed(move.handle, level)
  var tightened = envelopes.list()
  tightened[move.neuron] = envelope
  before = Sorting(recording, envelopes)
  after = Sorting(recording, tightened)

  own = Label.neuron(move.neuron)
  var spikes_removed = 0, handed_over = 0
  for i in 0..recording.spikes.size {
    invariant spikes_removed == spikes_losing(own, recording.spikes[..i], envelopes, tightened)
    invariant handed_over == spikes_losing(:ambiguous, recording.spikes[..i], envelopes, tightened)

    if before.labels[i] == after.labels[i] { continue }
    if before.labels[i] == own { spikes_removed += 1 }
    if before.labels[i] == :ambiguous { handed_over += 1 }
  }

  var pairs_added_elsewhere = 0
  for neuron in 0..envelopes.size {
    invariant pairs_added_elsewhere == range_list(0, neuron).sum(other => {
      if other == move.neuron {
        0
      } else {
        pairs_gained(other, recording.spikes, envelopes, tightened, limit)
      }
    })

    if neuron != move.neuron {
      pairs_added_elsewhere += change_in_pairs(neuron, before, after, limit)
    }
  }

  pairs_removed = -change_in_pairs(move.neuron, before, after, limit)
  Tightening {
    move,
    level,
    envelope,
    spikes_removed,
    pairs_removed,
    handed_over,
    pairs_added_elsewhere,
  }
}

fn change_in_pairs(neuron: Size, before: Sorting, after: Sorting, limit: Refractory) -> Int {
  count_pairs(after.trains[neuron], limit) - count_pairs(before.trains[neuron], limit)
}

// Tightening does no harm that its figures leave out. Its neuron gains no spike, no other neuron
// loses one, and an unsorted spike stays unsorted.
pub proof fn has_no_other_effect(
  before: [Envelope],
  neuron: Size,
  tighter: Envelope,
  samples: [Level],
) {
  require neuron < before.size and tighter.is_inside(before[neuron])

  spec was = label_of(before, samples)
  spec now = label_of(before.with_item_at(neuron, tighter), samples)
  claim now == was
    or (was == :neuron(neuron) and now == :unsorted)
    or (was == :ambiguous and now is :neuron(other) and other != neuron)
}

// So the spikes that a neuron loses are just what its count drops by.
pub proof fn count_drops_by_those_lost(
  spikes: [Spike],
  before: [Envelope],
  neuron: Size,
  tighter: Envelope,
) {
  require neuron < before.size and tighter.is_inside(before[neuron])

  spec after = before.with_item_at(neuron, tighter)
  claim train_of(spikes, after, neuron).size
    == train_of(spikes, before, neuron).size - spikes_losing(:neuron(neuron), spikes, before, after)

  if spikes.last() is some(last) {
    count_drops_by_those_lost(spikes[..spikes.size - 1], before, neuron, tighter)
    has_no_other_effect(before, neuron, tighter, last.samples)
  }
}
