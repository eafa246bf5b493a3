// All that a person has decided about one recording. The labels and counts follow from it.
import json { Json }
import ./envelope { Envelope }
import ./handle { Handle, spread }
import ./pairs { Refractory }
import ./recording { Recording }
import ./sorting { Label }
import ./units { Level }

pub type Letter = a | b | c | d | e | f | g | h

// A label as a person sees it. A neuron keeps its letter when others are deleted.
pub type Group = neuron(Letter) | ambiguous | unsorted

pub table Detail | title: Str | handles_per_curve: Size {
  coarse         | "Few"      | 6
  medium         | "Some"     | 12
  fine           | "Many"     | 24
}

// `peak` is the sample at which the family swings furthest. It always has handles.
pub data Neuron is Json { key letter: Letter, peak: Size, envelope: Envelope }

pub type Plan { pub readonly neurons: List<Neuron>, pub refractory: Refractory }
  // No two neurons share a letter, so an exported label names just one.
  // allow(slow-guard): There are only eight letters, so a ninth neuron ends the check.
  claim every later in 0..@neurons.size {
    every earlier in 0..later { @neurons[earlier].letter != @neurons[later].letter }
  }

pub Plan is Json

pub fn Letter.title(self) -> Text { "Neuron {@name.upper_ascii()}" }

pub fn Group.title(self) -> Text {
  match self {
    :neuron(letter) => letter.title()
    :ambiguous => "Ambiguous"
    :unsorted => "Unsorted"
  }
}

pub fn Neuron.handles(self, detail: Detail) -> List<Handle> {
  spread(@envelope.bounds.size, @peak, detail.handles_per_curve)
}

pub fn Plan.new() -> Plan { Plan { neurons: [], refractory: 2000 } }

pub fn Plan.envelopes(self) -> List<Envelope> {
  // A label names a neuron by its place, so each envelope has to be in its own neuron's place.
  claim result.size == @neurons.size
  claim every i, neuron in @neurons { result[i] == neuron.envelope }

  @neurons.map(neuron => neuron.envelope)
}

pub fn Plan.suits(self, recording: Recording) -> Bool {
  @neurons.all(
    neuron => neuron.peak < neuron.envelope.bounds.size
      and neuron.envelope.bounds.size == recording.sample_count
  )
}

pub fn Plan.find(self, letter: Letter) -> Size? {
  claim (result is none) == every neuron in @neurons { neuron.letter != letter }
  claim if result is some(index) { index < @neurons.size and @neurons[index].letter == letter }

  try @neurons.find_where(neuron => neuron.letter == letter)
}

pub fn Plan.free_letter(self) -> Letter? { Letter.all.first_where(letter => @find(letter) is none) }

pub fn Plan.groups(self) -> List<Group> {
  @neurons.map(neuron => Group.neuron(neuron.letter)) + [Group.ambiguous, Group.unsorted]
}

pub fn Plan.group_of(self, label: Label) -> Group {
  claim (result == :ambiguous) == (label == :ambiguous)
  claim (result == :unsorted) == (label == :unsorted)
  claim if label is :neuron(index) { result == :neuron(@neurons[index].letter) }

  match label {
    :neuron(index) => :neuron(@neurons[index].letter)
    :ambiguous => :ambiguous
    :unsorted => :unsorted
  }
}

// Returns none, and adds nothing, if every letter is taken.
pub fn Plan.add(edit self, take envelope: Envelope) -> Letter? {
  spec before = old @neurons
  claim result == old @free_letter()
  claim (result is none) == every letter: Letter { before.any(neuron => neuron.letter == letter) }
  claim if result is none { @neurons == before }

  // The new neuron comes last, and the others are as they were.
  claim if result is some(letter) {
    @neurons.size == before.size + 1
      and @neurons[..before.size] == before
      and @neurons[before.size].letter == letter
      and @neurons[before.size].envelope == old envelope
  }

  claim @refractory == old @refractory

  letter = try @free_letter()
  peak = envelope.bounds.find_max_by(bounds => (bounds.lower + bounds.upper).abs()) else 0
  @neurons.push(Neuron { letter, peak, envelope })
  letter
}

pub fn Plan.remove(edit self, letter: Letter) {
  // Just that neuron goes, and the others keep their letters, their envelopes and their order.
  claim @neurons == (old @neurons).filter(neuron => neuron.letter != letter)
  claim @refractory == old @refractory

  if @find(letter) is some(index) { @neurons.remove(index) }
}

// One neuron has this envelope, and all else is as it was in `before`.
pub spec fn Plan.is_reshaped(self, before: Plan, index: Size, envelope: Envelope) -> Bool {
  index < before.neurons.size
    and @neurons == before.neurons.with_item_at(index, Neuron { ..before.neurons[index], envelope })
    and @refractory == before.refractory
}

pub fn Plan.set_envelope(edit self, index: Size, envelope: Envelope) {
  require index < @neurons.size
  claim @envelopes() == (old @envelopes()).with_item_at(index, envelope)
  claim @is_reshaped(old self, index, envelope)

  @neurons[index].envelope = envelope
}

// This is how a handle is moved by hand, whether it's dragged, nudged or given a voltage.
pub fn Plan.place(edit self, index: Size, handle: Handle, level: Level) {
  require index < @neurons.size and handle.sample < @neurons[index].envelope.bounds.size
  claim @is_reshaped(old self, index, (old @neurons)[index].envelope.placed(handle, level))

  @set_envelope(index, @neurons[index].envelope.placed(handle, level))
}

// Moving one of the handles on the screen never shifts another that a person has already set.
pub proof fn moves_no_other_handle(neuron: Neuron, detail: Detail, handle: Handle, level: Level) {
  require neuron.handles(detail).has(handle)

  claim every other in neuron.handles(detail) {
    other == handle
      or neuron.envelope.placed(handle, level).level_at(other) == neuron.envelope.level_at(other)
  }
}
