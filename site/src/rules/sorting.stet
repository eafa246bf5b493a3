// Gives each spike exactly one label, and counts the labels.
import ./envelope { Envelope }
import ./recording { Recording, Spike }
import ./units { Level, Time }

// A neuron is known here by its envelope's place in the list.
pub type Label = neuron(Size) | ambiguous | unsorted

pub fn label_of(envelopes: [Envelope], samples: [Level]) -> Label {
  // A spike that fits two envelopes is always ambiguous, and no other spike is.
  claim (result == :ambiguous) == any second in 0..envelopes.size {
    any first in 0..second {
      envelopes[first].fits(samples) and envelopes[second].fits(samples)
    }
  }

  claim (result == :unsorted) == every envelope in envelopes { not envelope.fits(samples) }

  // No neuron is given a spike that leaves its curves, or that could be another neuron's.
  claim if result is :neuron(owner) {
    owner < envelopes.size
      and every i, envelope in envelopes { envelope.fits(samples) == (i == owner) }
  }

  var label = Label.unsorted
  for i, envelope in envelopes {
    if not envelope.fits(samples) { continue }
    if label != :unsorted { return :ambiguous }
    label = :neuron(i)
  }

  label
}

// When a neuron fired. Ambiguous spikes are in nobody's train.
pub spec fn train_of(spikes: [Spike], envelopes: [Envelope], neuron: Size) -> [Time] {
  spikes
    .filter(spike => label_of(envelopes, spike.samples) == :neuron(neuron))
    .map(spike => spike.time)
}

// `labels` has a label for each of a recording's spikes, and `trains` has each neuron's times.
pub type Sorting {
  pub readonly labels: List<Label>,
  pub readonly trains: List<List<Time>>,
  pub readonly ambiguous: Int,
  pub readonly unsorted: Int,
}
  claim every train in @trains { train.is_sorted() }
  claim every i, train in @trains { train.size == @labels.count(label => label == :neuron(i)) }
  claim @ambiguous == @labels.count(label => label == :ambiguous)
  claim @unsorted == @labels.count(label => label == :unsorted)
  // Every spike is counted exactly once.
  claim @trains.sum(train => Int(train.size)) + @ambiguous + @unsorted == @labels.size

pub fn Sorting.new(recording: Recording, envelopes: [Envelope]) -> Sorting {
  claim result.labels == recording.spikes.map(spike => label_of(envelopes, spike.samples))
  claim result.trains.size == envelopes.size
  claim every i, train in result.trains { train == train_of(recording.spikes, envelopes, i) }

  var labels = List<Label>(), ambiguous = 0, unsorted = 0
  var trains = List.filled(envelopes.size, List<Time>())
  for spike in recording.spikes {
    label = label_of(envelopes, spike.samples)
    labels.push(label)
    match label {
      :neuron(owner) => trains[owner].push(spike.time)
      :ambiguous => ambiguous += 1
      :unsorted => unsorted += 1
    }
  }

  Sorting { labels, trains, ambiguous, unsorted }
}

// Where the spikes that have this label are in the recording.
pub fn Sorting.positions_of(self, wanted: Label) -> List<Size> {
  claim result == range_list(0, @labels.size).filter(position => @labels[position] == wanted)

  var positions = List<Size>()
  for position, label in @labels {
    if label == wanted { positions.push(position) }
  }

  positions
}
