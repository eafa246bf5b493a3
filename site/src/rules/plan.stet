// All that a person has decided about one recording. The labels and counts follow from it.
import json { Json }
import ./cuts { Cuts, EqualCount, Refusal }
import ./envelope { Envelope }
import ./handle { Handle, Side, spread }
import ./pairs { Refractory }
import ./recording { Recording, Spike }
import ./sorting { Label }
import ./units { Level, Time, max_level }

pub type Letter = a | b | c | d | e | f | g | h

// A label as a person sees it. A neuron keeps its letter when others are deleted.
pub type Group = neuron(Letter) | ambiguous | unsorted

pub table Detail | title: Str | handles_per_curve: Size {
  coarse         | "Few"      | 6
  medium         | "Some"     | 12
  fine           | "Many"     | 24
}

// Whether a handle moves in just the stretch where it's held, or by as much in the others too.
pub type Extent = one_stretch | all_stretches

// `peak` is the sample at which the family swings furthest. It always has handles. There's an
// envelope for each stretch.
pub data Neuron is Json { key letter: Letter, peak: Size, envelopes: List<Envelope> }

pub type Plan {
  pub readonly neurons: List<Neuron>,
  pub readonly cuts: Cuts,
  pub refractory: Refractory,
}
  // No two neurons share a letter, so an exported label names just one.
  // allow(slow-guard): There are only eight letters, so a ninth neuron ends the check.
  claim every later in 0..@neurons.size {
    every earlier in 0..later { @neurons[earlier].letter != @neurons[later].letter }
  }
  claim every neuron in @neurons { neuron.envelopes.size == @cuts.stretch_count() }

pub Plan is Json {
  version = 2

  fn upgrade(take old: PlanV1) -> Plan {
    neurons =
      old.neurons.map(it => Neuron { letter: it.letter, peak: it.peak, envelopes: [it.envelope] })
    Plan { neurons, cuts: Cuts(), refractory: old.refractory }
  }
}

// A plan as it was saved before recordings could be cut.
type PlanV1 { neurons: List<NeuronV1>, refractory: Refractory }
  // allow(slow-guard): There are only eight letters, so a ninth neuron ends the check.
  claim every later in 0..@neurons.size {
    every earlier in 0..later { @neurons[earlier].letter != @neurons[later].letter }
  }

pub PlanV1 is Json

data NeuronV1 { key letter: Letter, peak: Size, envelope: Envelope }
pub NeuronV1 is Json

pub fn Letter.title(self) -> Text { "Neuron {@name.upper_ascii()}" }

pub fn Group.title(self) -> Text {
  match self {
    :neuron(letter) => letter.title()
    :ambiguous => "Ambiguous"
    :unsorted => "Unsorted"
  }
}

pub fn Neuron.handles(self, stretch: Size, detail: Detail) -> List<Handle> {
  require stretch < @envelopes.size

  spread(@envelopes[stretch].bounds.size, @peak, detail.handles_per_curve)
}

pub fn Plan.new() -> Plan { Plan { neurons: [], cuts: Cuts(), refractory: 2000 } }

// Whether a spike fits the envelope that this neuron has in the spike's own stretch.
pub fn Plan.holds(self, index: Size, spike: Spike) -> Bool {
  require index < @neurons.size

  @neurons[index].envelopes[@cuts.stretch_at(spike.time)].fits(spike.samples)
}

pub fn Plan.suits(self, recording: Recording) -> Bool {
  @neurons.all(neuron => {
    neuron.peak < recording.sample_count
      and neuron.envelopes.all(envelope => envelope.bounds.size == recording.sample_count)
  })
}

pub fn Plan.find(self, letter: Letter) -> Size? {
  claim (result is none) == every neuron in @neurons { neuron.letter != letter }
  claim if result is some(index) { index < @neurons.size and @neurons[index].letter == letter }

  try @neurons.find_where(neuron => neuron.letter == letter)
}

pub fn Plan.free_letter(self) -> Letter? { Letter.all.first_where(letter => @find(letter) is none) }

pub fn Plan.groups(self) -> List<Group> {
  @neurons.map(neuron => Group.neuron(neuron.letter)) + [Group.ambiguous, Group.unsorted]
}

pub fn Plan.group_of(self, label: Label) -> Group {
  claim (result == :ambiguous) == (label == :ambiguous)
  claim (result == :unsorted) == (label == :unsorted)
  claim if label is :neuron(index) { result == :neuron(@neurons[index].letter) }

  match label {
    :neuron(index) => :neuron(@neurons[index].letter)
    :ambiguous => :ambiguous
    :unsorted => :unsorted
  }
}

// Returns none, and adds nothing, if every letter is taken.
pub fn Plan.add(edit self, take envelope: Envelope) -> Letter? {
  spec before = old @neurons
  claim result == old @free_letter()
  claim (result is none) == every letter: Letter { before.any(neuron => neuron.letter == letter) }
  claim if result is none { @neurons == before }

  // The new neuron comes last, with these curves in every stretch. The others are as they were.
  claim if result is some(letter) {
    @neurons.size == before.size + 1
      and @neurons[..before.size] == before
      and @neurons[before.size].letter == letter
      and every own in @neurons[before.size].envelopes { own == old envelope }
  }

  claim @cuts == old @cuts and @refractory == old @refractory

  letter = try @free_letter()
  peak = envelope.bounds.find_max_by(bounds => (bounds.lower + bounds.upper).abs()) else 0
  @neurons.push(Neuron { letter, peak, envelopes: List.filled(@cuts.stretch_count(), envelope) })
  letter
}

pub fn Plan.remove(edit self, letter: Letter) {
  // Just that neuron goes, and the others keep their letters, their envelopes and their order.
  claim @neurons == (old @neurons).filter(neuron => neuron.letter != letter)
  claim @cuts == old @cuts and @refractory == old @refractory

  if @find(letter) is some(index) { @neurons.remove(index) }
}

// One neuron has this envelope in one stretch, and all else is as it was in `before`.
pub spec fn Plan.is_reshaped(
  self,
  before: Plan,
  index: Size,
  stretch: Size,
  envelope: Envelope,
) -> Bool {
  if index >= before.neurons.size or stretch >= before.cuts.stretch_count() { return false }
  envelopes = before.neurons[index].envelopes.with_item_at(stretch, envelope)

  @neurons == before.neurons.with_item_at(index, Neuron { ..before.neurons[index], envelopes })
    and @cuts == before.cuts
    and @refractory == before.refractory
}

pub fn Plan.set_envelope(edit self, index: Size, stretch: Size, envelope: Envelope) {
  require index < @neurons.size and stretch < @cuts.stretch_count()
  claim @is_reshaped(old self, index, stretch, envelope)

  @neurons[index].envelopes[stretch] = envelope
}

// Gives a neuron new curves in every stretch.
pub fn Plan.set_envelopes(edit self, index: Size, envelopes: List<Envelope>) {
  require index < @neurons.size and envelopes.size == @cuts.stretch_count()
  claim @neurons
    == (old @neurons).with_item_at(index, Neuron { ..(old @neurons)[index], envelopes })
  claim @cuts == old @cuts and @refractory == old @refractory

  @neurons[index].envelopes = envelopes
}

// This is how a handle is moved, whether it's dragged, nudged, given a voltage or suggested.
pub fn Plan.place(
  edit self,
  index: Size,
  stretch: Size,
  handle: Handle,
  level: Level,
  extent: Extent,
) {
  require index < @neurons.size and stretch < @cuts.stretch_count()
  require handle.sample < @neurons[index].envelopes[stretch].bounds.size
  claim @is_placed(old self, index, stretch, handle, level, extent)

  envelopes = @neurons[index].envelopes
  placed = envelopes[stretch].placed(handle, level)
  match extent {
    :one_stretch => @set_envelope(index, stretch, placed)
    :all_stretches => {
      distance = Int(placed.level_at(handle)) - envelopes[stretch].level_at(handle)
      @set_envelopes(index, envelopes.map(it => it.placed_by(handle, distance)))
    }
  }
}

// Only this neuron's curves may differ from those in `before`.
pub spec fn Plan.keeps_all_but(self, before: Plan, index: Size) -> Bool {
  if index >= before.neurons.size or index >= @neurons.size { return false }
  reshaped = Neuron { ..before.neurons[index], envelopes: @neurons[index].envelopes }

  @neurons == before.neurons.with_item_at(index, reshaped)
    and @cuts == before.cuts
    and @refractory == before.refractory
}

// This is `before`, once a handle in one stretch has been sent to `level`.
pub spec fn Plan.is_placed(
  self,
  before: Plan,
  index: Size,
  stretch: Size,
  handle: Handle,
  level: Level,
  extent: Extent,
) -> Bool {
  if not @keeps_all_but(before, index) or stretch >= before.cuts.stretch_count() { return false }
  held = before.neurons[index].envelopes[stretch]
  if handle.sample >= held.bounds.size { return false }
  if extent == :one_stretch {
    return @is_reshaped(before, index, stretch, held.placed(handle, level))
  }

  // Each stretch is as if its handle alone had been sent as far as the one that's held really went.
  amount = held.placed(handle, level).level_at(handle) - held.level_at(handle)
  @neurons[index].envelopes[stretch] == held.placed(handle, level)
    and every other, was in before.neurons[index].envelopes {
      handle.sample < was.bounds.size
        and @neurons[index].envelopes[other]
          == was.placed(handle, i32((was.level_at(handle) + amount).clamp(-max_level, max_level)))
    }
}

// The same neurons are in the same places, and each has at this time the curves that it had in
// `before` at that one.
pub spec fn Plan.carries_over(self, time: Int, before: Plan, source: Int) -> Bool {
  @refractory == before.refractory
    and @neurons.size == before.neurons.size
    and every i, was in before.neurons {
      @neurons[i].letter == was.letter
        and @neurons[i].peak == was.peak
        and @neurons[i].envelopes[@cuts.stretch_at(time)]
          == was.envelopes[before.cuts.stretch_at(source)]
    }
}

// Takes new cuts. Each stretch gets the curves of the one that `sources` names for it.
fn Plan.recut(self, take cuts: Cuts, sources: [Size]) -> Plan {
  require sources.size == cuts.stretch_count()

  neurons = @neurons.map(it => Neuron { ..it, envelopes: sources.map(from => it.envelopes[from]) })
  Plan { neurons, cuts, refractory: @refractory }
}

// Both sides of the cut get the curves that were there.
pub fn Plan.with_cut(self, recording: Recording, time: Int) -> Plan fails Refusal {
  claim succeeds == @cuts.allow(recording, time)
  claim if succeeds { result.cuts.is_cut_at(@cuts, time) }
  claim if succeeds {
    every moment: Int { result.carries_over(moment, self, moment) }
  }

  cuts = @cuts.with_cut(recording, time)
  divided = @cuts.stretch_at(time)
  @recut(cuts, List.filled_by(cuts.stretch_count(), i => if i <= divided { i } else { i - 1 }))
}

// It's none if the recording is too short.
pub fn Plan.with_equal_cuts(self, recording: Recording, count: EqualCount) -> Plan? {
  require @cuts.times.is_empty()
  claim result?.cuts == Cuts.equal(recording, count)
  claim if result is some(after) {
    every moment: Int { after.carries_over(moment, self, moment) }
  }

  @recut(try Cuts.equal(recording, count), List.filled(count, Size(0)))
}

// The earlier side's curves take the place of the later side's.
pub fn Plan.without_cut(self, cut: Size) -> Plan {
  require cut < @cuts.times.size
  claim result.cuts == @cuts.without(cut)
  claim every moment: Int {
    source = if @cuts.stretch_at(moment) == cut + 1 { @cuts.times[cut] - 1 } else { moment }
    result.carries_over(moment, self, source)
  }

  @recut(
    @cuts.without(cut),
    List.filled_by(@cuts.times.size, i => if i <= cut { i } else { i + 1 }),
  )
}

// A plan that was made for another reading of a text may have cuts outside this one's spikes. They
// go, with the stretches beyond them.
pub fn Plan.within(self, recording: Recording) -> Plan {
  claim result.cuts == @cuts.within(recording)
  claim every moment in recording.start()..=recording.end() {
    result.carries_over(moment, self, moment)
  }

  (cuts, first) = (@cuts.within(recording), @cuts.stretch_at(recording.start()))
  @recut(cuts, List.filled_by(cuts.stretch_count(), i => first + i))
}

// The stretch that differs from `before`, if it's just one. Where one has been cut in two, that's
// the later side.
pub fn Plan.changed_stretch(self, before: Plan) -> Size? {
  was = before.by_stretch()
  var changed = List<Size>()
  for stretch, now in @by_stretch() {
    if not was.has(now) { changed.push(stretch) }
  }

  has_new_cut = @cuts.stretch_count() == was.size + 1
  if changed.size == 1 or has_new_cut and changed.size == 2 { changed.last() } else { none }
}

// Each stretch's cuts on either side, and its curves.
fn Plan.by_stretch(self) -> List<(Time?, Time?, List<Envelope>)> {
  List.filled_by(@cuts.stretch_count(), stretch => {
    (
      @cuts.times.get(stretch - 1),
      @cuts.times.get(stretch),
      @neurons.map(it => it.envelopes[stretch]),
    )
  })
}

// Moving one of the handles on the screen never shifts another that a person has already set.
pub proof fn moves_no_other_handle(
  neuron: Neuron,
  stretch: Size,
  detail: Detail,
  handle: Handle,
  level: Level,
) {
  require stretch < neuron.envelopes.size and neuron.handles(stretch, detail).has(handle)

  spec envelope = neuron.envelopes[stretch]
  claim every other in neuron.handles(stretch, detail) {
    other == handle or envelope.placed(handle, level).level_at(other) == envelope.level_at(other)
  }
}

// However far a handle is sent, no stretch's goes further than the one that's held was seen to, or
// the opposite way. Nor does the other curve move, or anything from the next handles on.
pub proof fn does_no_unseen_harm(
  before: Plan,
  after: Plan,
  index: Size,
  stretch: Size,
  handle: Handle,
  level: Level,
  other: Size,
) {
  require after.is_placed(before, index, stretch, handle, level, :all_stretches)
  require other < before.cuts.stretch_count()

  spec (was, now) = (before.neurons[index].envelopes, after.neurons[index].envelopes)
  spec seen = now[stretch].level_at(handle) - was[stretch].level_at(handle)
  claim min(seen, 0) <= now[other].level_at(handle) - was[other].level_at(handle) <= max(seen, 0)
  claim every i, bounds in was[other].bounds {
    every side: Side {
      if side != handle.side or handle.is_far_from(i, was[other].bounds.size) {
        now[other].bounds[i].level(side) == bounds.level(side)
      }
    }
  }
}
