// Gives each spike exactly one label, and counts the labels.
import ./envelope { Envelope }
import ./recording { Recording, Spike }
import ./units { Level }

// A neuron is known here by its envelope's place in the list.
pub type Label = neuron(Size) | ambiguous | unsorted

pub data Tally { neurons: List<Int>, ambiguous: Int, unsorted: Int }

pub fn label_of(envelopes: [Envelope], samples: [Level]) -> Label {
  // A spike that fits two envelopes is always ambiguous, and no other spike is.
  claim (result == :ambiguous) == any second in 0..envelopes.size {
    any first in 0..second {
      envelopes[first].fits(samples) and envelopes[second].fits(samples)
    }
  }

  claim (result == :unsorted) == every envelope in envelopes { not envelope.fits(samples) }

  // No neuron is given a spike that leaves its curves, or that could be another neuron's.
  claim if result is :neuron(owner) {
    owner < envelopes.size
      and every i, envelope in envelopes { envelope.fits(samples) == (i == owner) }
  }

  var label = Label.unsorted
  for i, envelope in envelopes {
    if not envelope.fits(samples) { continue }
    if label != :unsorted { return :ambiguous }
    label = :neuron(i)
  }

  label
}

// A recording's labels, in the order of its spikes, and how many there are of each.
pub type Sorting { pub readonly labels: List<Label>, pub readonly tally: Tally }
  claim every i, count in @tally.neurons { count == @labels.count(label => label == :neuron(i)) }
  claim @tally.ambiguous == @labels.count(label => label == :ambiguous)
  claim @tally.unsorted == @labels.count(label => label == :unsorted)
  // Every spike is counted exactly once.
  claim @tally.neurons.sum() + @tally.ambiguous + @tally.unsorted == @labels.size

pub fn Sorting.new(recording: Recording, envelopes: [Envelope]) -> Sorting {
  claim result.labels == recording.spikes.map(spike => label_of(envelopes, spike.samples))
  claim result.tally.neurons.size == envelopes.size

  var labels = List<Label>()
  var tally = Tally { neurons: List.filled(envelopes.size, 0), ambiguous: 0, unsorted: 0 }
  for spike in recording.spikes {
    label = label_of(envelopes, spike.samples)
    labels.push(label)
    match label {
      :neuron(owner) => tally.neurons[owner] += 1
      :ambiguous => tally.ambiguous += 1
      :unsorted => tally.unsorted += 1
    }
  }

  Sorting { labels, tally }
}

// Where the spikes that have this label are in the recording.
pub fn Sorting.positions_of(self, wanted: Label) -> List<Size> {
  var positions = List<Size>()
  for position, label in @labels {
    if label == wanted { positions.push(position) }
  }

  positions
}
