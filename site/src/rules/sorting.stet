// Gives each spike exactly one label, and counts the labels.
import ./envelope { Envelope }
import ./plan { Plan }
import ./recording { Recording, Spike }
import ./units { Time }

// A neuron is known here by its place in the plan.
pub type Label = neuron(Size) | ambiguous | unsorted

// Only the envelopes of the spike's own stretch count.
pub fn label_of(plan: Plan, spike: Spike) -> Label {
  // A spike that fits two envelopes is always ambiguous, and no other spike is.
  claim (result == :ambiguous) == any second in 0..plan.neurons.size {
    any first in 0..second { plan.holds(first, spike) and plan.holds(second, spike) }
  }

  claim (result == :unsorted) == every i in 0..plan.neurons.size { not plan.holds(i, spike) }

  // No neuron is given a spike that leaves its curves, or that could be another neuron's.
  claim if result is :neuron(owner) {
    owner < plan.neurons.size
      and every i in 0..plan.neurons.size { plan.holds(i, spike) == (i == owner) }
  }

  stretch = plan.cuts.stretch_at(spike.time)
  var label = Label.unsorted
  for i, neuron in plan.neurons {
    if not neuron.envelopes[stretch].fits(spike.samples) { continue }
    if label != :unsorted { return :ambiguous }
    label = :neuron(i)
  }

  label
}

// Making a cut changes no spike's label, since it carries over the curves at every moment.
pub proof fn cutting_changes_no_label(before: Plan, after: Plan, spike: Spike) {
  require after.carries_over(spike.time, before, spike.time)

  claim after.group_of(label_of(after, spike)) == before.group_of(label_of(before, spike))
}

// Reshaping curves in one stretch changes no label in another.
pub proof fn reshaping_stays_in_its_stretch(
  before: Plan,
  after: Plan,
  index: Size,
  stretch: Size,
  envelope: Envelope,
  spike: Spike,
) {
  require after.is_reshaped(before, index, stretch, envelope)
  require before.cuts.stretch_at(spike.time) != stretch

  claim label_of(after, spike) == label_of(before, spike)
}

// When a neuron fired. Ambiguous spikes are in nobody's train.
pub spec fn train_of(spikes: [Spike], plan: Plan, neuron: Size) -> [Time] {
  spikes.filter(spike => label_of(plan, spike) == :neuron(neuron)).map(spike => spike.time)
}

// `labels` has a label for each of a recording's spikes, and `trains` has each neuron's times.
pub type Sorting {
  pub readonly labels: List<Label>,
  pub readonly trains: List<List<Time>>,
  pub readonly ambiguous: Int,
  pub readonly unsorted: Int,
}
  claim every train in @trains { train.is_sorted() }
  claim every i, train in @trains { train.size == @labels.count(label => label == :neuron(i)) }
  claim @ambiguous == @labels.count(label => label == :ambiguous)
  claim @unsorted == @labels.count(label => label == :unsorted)
  // Every spike is counted exactly once.
  claim @trains.sum(train => Int(train.size)) + @ambiguous + @unsorted == @labels.size

pub fn Sorting.new(recording: Recording, plan: Plan) -> Sorting {
  claim result.labels == recording.spikes.map(spike => label_of(plan, spike))
  claim result.trains.size == plan.neurons.size
  claim every i, train in result.trains { train == train_of(recording.spikes, plan, i) }

  var labels = List<Label>(), ambiguous = 0, unsorted = 0
  var trains = List.filled(plan.neurons.size, List<Time>())
  for spike in recording.spikes {
    label = label_of(plan, spike)
    labels.push(label)
    match label {
      :neuron(owner) => trains[owner].push(spike.time)
      :ambiguous => ambiguous += 1
      :unsorted => unsorted += 1
    }
  }

  Sorting { labels, trains, ambiguous, unsorted }
}

// Where the spikes that have this label are in the recording.
pub fn Sorting.positions_of(self, wanted: Label) -> List<Size> {
  claim result == range_list(0, @labels.size).filter(position => @labels[position] == wanted)

  var positions = List<Size>()
  for position, label in @labels {
    if label == wanted { positions.push(position) }
  }

  positions
}
