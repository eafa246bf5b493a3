// The recording that's open, and the person's plan for it. All the figures are derived from those.
import ../rules/pairs { count_pairs }
import ../rules/plan { Group, Neuron }
import ../rules/sorting { Sorting }
import ../rules/subject { Subject, from_scene }

pub var opened = from_scene(:look_alikes)
pub var current = @opened.first_plan
pub var selected = Group.neuron(:a)

pub live sorted = Sorting(@opened.recording, @current.envelopes())
pub live pair_counts = @sorted.trains.map(train => count_pairs(train, @current.refractory))

// The selected neuron's place in the plan.
pub live index: Size? = if @selected is :neuron(letter) { @current.find(letter) } else { none }
pub live neuron: Neuron? = @index.map(it => @current.neurons[it])

pub fn select(group: Group) { @selected = group }

pub fn open(take next: Subject) {
  if next.id == @opened.id { return }
  @opened = next
  @current = @opened.first_plan
  @selected = @current.neurons.first().map(it => Group.neuron(it.letter)) else :unsorted
}
