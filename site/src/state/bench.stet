// The recording that's open, and the person's plan for it. All the figures are derived from those.
import extra/undo
import ../rules/family
import ../rules/pairs { count_pairs }
import ../rules/plan { Group, Neuron, Plan }
import ../rules/sorting { Sorting }
import ../rules/subject { Subject, from_scene }

// What's being looked at closely. A spike is known by its position in the recording.
pub type Inspected = nothing | spike(Size)

pub var opened = from_scene(:look_alikes)
pub var current = @opened.first_plan
pub var history = undo.History<Plan>.new()
pub var inspected = Inspected.nothing
var chosen = Group.neuron(:a)

pub live sorted = Sorting(@opened.recording, @current.envelopes())
pub live pair_counts = @sorted.trains.map(train => count_pairs(train, @current.refractory))

// If the chosen neuron has gone, the first group is selected in its place.
pub live selected = if @current.groups().has(@chosen) { @chosen } else { @current.groups()[0] }

// The selected neuron's place in the plan.
pub live index: Size? = if @selected is :neuron(letter) { @current.find(letter) } else { none }
pub live neuron: Neuron? = @index.map(it => @current.neurons[it])

// The positions of the selected group's spikes.
pub live members = @sorted.positions_of(match @index {
  some(it) => :neuron(it)
  none => if @selected == :ambiguous { :ambiguous } else { :unsorted }
})

pub live has_room = @current.free_letter() is not none

pub fn select(group: Group) {
  @chosen = group
  @inspected = :nothing
}

pub fn inspect(target: Inspected) { @inspected = target }

pub fn open(take next: Subject) {
  if next.id == @opened.id { return }
  @opened = next
  @current = @opened.first_plan
  @history.clear()
  select(:neuron(:a))
}

// Every edit goes through here, and is one step to undo.
fn change_to(take next: Plan) {
  if next == @current { return }
  @history.record(replace(edit @current, next))
}

pub fn step_back() { @history.undo(edit @current) }
pub fn step_forward() { @history.redo(edit @current) }

// Adds a neuron for the spikes that have this one's label and shape.
pub fn wrap_family_of(seed: Size) {
  pool = @sorted.positions_of(@sorted.labels[seed])
  var next = @current
  envelope = family.wrap(@opened.recording, family.relatives(@opened.recording, pool, seed))
  letter = next.add(envelope) else return
  change_to(next)
  select(:neuron(letter))
}

pub fn wrap_likely_family() {
  seed = family.likely_seed(@opened.recording, @sorted.positions_of(:unsorted)) else return
  wrap_family_of(seed)
}

// Draws the selected neuron's envelope afresh, around the spikes that it has now.
pub fn refit() {
  if @members.is_empty() { return }
  var next = @current
  next.set_envelope(@index else return, family.wrap(@opened.recording, @members))
  change_to(next)
}

pub fn delete_neuron() {
  :neuron(letter) = @selected else return
  var next = @current
  next.remove(letter)
  change_to(next)
}
