// The recording that's open, and the person's plan for it. All the figures are derived from those.
import extra/undo
import ../rules/envelope { Envelope }
import ../rules/handle { Handle }
import ../rules/pairs { count_pairs }
import ../rules/plan { Extent, Group, Neuron, Plan }
import ../rules/sorting { Label, Sorting }
import ../rules/subject { Subject, from_scene, scene_with }
import ../rules/units { Level, Time, max_time }
import ./plan_shelf { plan_shelf }
import ./text_shelf

// What's being looked at closely. A spike is known by its position in the recording.
pub type Inspected = nothing | spike(Size) | pair(Size, Size) | handle(Handle)

// One of the selected neuron's handles, and where it's being held.
pub data Drag { handle: Handle, level: Level }

// What the page says about the last thing that was tried, until the plan next changes.
pub type Notice = refusal(Text) | followed(done: Text, warnings: List<Text>)

pub live plans = plan_shelf(on.outside_change: adopt_saved_plan())

pub var opened = from_scene(scene_with(@plans.last_opened) else :look_alikes)

// The plan as it was before any drag that's under way.
pub var settled = @plans.plan_for(@opened)
pub var drag: Drag? = none
pub var history = undo.History<Plan>.new()
pub var inspected = Inspected.nothing
pub var notice: Notice? = none

// The group that a person last selected, which may have gone since.
var last_selected = Group.neuron(:a)

// The chosen stretch is the one that has this moment, so it outlasts any change to the cuts.
var chosen_moment: Time = -max_time
pub live stretch = @settled.cuts.stretch_at(@chosen_moment)

// The position of its first spike, and the one after its last.
live shown = @settled.cuts.positions_of(@opened.recording, @stretch)
pub live shown_from = @shown.0
pub live shown_to = @shown.1

// The switch "Move in all stretches", which isn't saved, and which only a cut recording has.
var is_moving_all = false
pub live is_cut = not @settled.cuts.times.is_empty()
pub live extent: Extent = if @is_moving_all and @is_cut { :all_stretches } else { :one_stretch }

// The plan as it would be if the handle that's held were let go.
pub live current = if @drag is some(drag) {
  with_handle_at(drag.handle, drag.level)
} else {
  @settled
}

pub live sorted = Sorting(@opened.recording, @current)
pub live pair_counts = @sorted.trains.map(train => count_pairs(train, @current.refractory))

// A neuron that has gone gives its place to the first one, or else to the unsorted spikes.
live fallback = @settled.neurons.first().map(it => Group.neuron(it.letter)) else Group.unsorted
pub live selected = if @settled.groups().has(@last_selected) { @last_selected } else { @fallback }

// The selected neuron's place in the plan.
pub live index: Size? = if @selected is :neuron(letter) { @settled.find(letter) } else { none }
pub live neuron: Neuron? = @index.map(it => @current.neurons[it])

// Its curves in the chosen stretch.
pub live curves: Envelope? = @neuron?.envelopes[@stretch]

live selected_label: Label = match @index {
  some(it) => :neuron(it)
  none => if @selected == :ambiguous { :ambiguous } else { :unsorted }
}

// The positions of the selected group's spikes, in the whole recording and in the chosen stretch.
pub live members = @sorted.positions_of(@selected_label)
pub live shown_members = shown_with(@selected_label)

pub fn shown_with(label: Label) -> List<Size> {
  @sorted.positions_of(label).filter(position => @shown_from <= position < @shown_to)
}

live sorted_before_drag = Sorting(@opened.recording, @settled)

// The spikes and the suspicious pairs that the selected neuron has gained in this drag.
pub live drag_effect: (Int, Int)? = if @drag is not none and @index is some(index) {
  before = @sorted_before_drag.trains[index]
  pairs_before = count_pairs(before, @settled.refractory)
  some((@members.size - before.size, @pair_counts[index] - pairs_before))
} else {
  none
}

pub live has_room = @settled.free_letter() is not none

// Call this whenever the handle that's held or inspected may no longer be there.
pub fn let_go() { (@drag, @inspected) = (none, :nothing) }

pub fn select(group: Group) {
  let_go()
  @last_selected = group
}

pub fn choose(wanted: Size) {
  let_go()
  @chosen_moment = @settled.cuts.times_of(@opened.recording, wanted).0
}

// A drag that's under way is abandoned, or else this would move the other stretches' curves.
pub fn toggle_extent() {
  cancel_drag()
  @is_moving_all = not @is_moving_all
}

// Two spikes on either side of a cut are both drawn in the earlier one's stretch.
pub fn show_pair(first: Size, second: Size) {
  choose(stretch_of(first))
  @inspected = :pair(first, second)
}

pub fn stretch_of(position: Size) -> Size {
  @settled.cuts.stretch_at(@opened.recording.spikes[position].time)
}

pub fn report(take said: Notice) { @notice = said }

pub fn inspect(target: Inspected) { @inspected = target }

pub fn open(take next: Subject) {
  is_new = next.id != @opened.id
  @opened = next
  if is_new {
    @settled = @plans.plan_for(@opened)
    @history.clear()
    @notice = none
    select(:neuron(:a))
    choose(0)
  }

  @plans.note_opened(@opened.id)
  text_shelf.retry()
}

// Takes up what another tab has saved. Undoing past that would erase the other tab's work.
fn adopt_saved_plan() {
  saved = @plans.plan_for(@opened)
  if saved == @settled { return }
  let_go()
  (@settled, @notice) = (saved, none)
  @history.clear()
}

// Every edit goes through here, and is one step to undo.
fn change_to(take next: Plan) {
  cancel_drag()
  if next == @settled { return }
  @history.record(replace(edit @settled, next))
  save()
}

// Makes an edit, after which what was being inspected may no longer apply.
pub fn change(make_change: fn(edit Plan)) {
  var next = @settled
  make_change(edit next)
  change_to(next)
  let_go()
}

fn save() {
  @notice = none
  @plans.keep(@opened.id, @settled)
  text_shelf.retry()
}

// During a drag, the latest thing to undo is the drag itself.
pub fn step_back() {
  before = copy @settled
  if @drag is none and @history.undo(edit @settled) { save_and_show_change(before) }
  let_go()
}

pub fn step_forward() {
  before = copy @settled
  if @history.redo(edit @settled) { save_and_show_change(before) }
  let_go()
}

fn save_and_show_change(before: Plan) {
  save()
  if @settled.changed_stretch(before) is some(changed) { choose(changed) }
}

fn with_handle_at(handle: Handle, level: Level) -> Plan {
  var next = @settled
  if @index is some(index) { next.place(index, @stretch, handle, level, extent: @extent) }
  next
}

pub fn place(handle: Handle, level: Level) { change_to(with_handle_at(handle, level)) }

pub fn begin_drag(handle: Handle) {
  level = @curves?.level_at(handle) else return
  @inspected = :handle(handle)
  @drag = Drag { handle, level }
}

pub fn drag_to(level: Level) {
  if edit @drag is some(drag) { drag.level = level }
}

pub fn end_drag() { change_to(@current) }
pub fn cancel_drag() { @drag = none }
