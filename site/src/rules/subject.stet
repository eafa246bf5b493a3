// A recording that can be opened on the page.
import fnv
import json { Json }
import ./family
import ./format { Format }
import ./made_up { Scene, Truth }
import ./plan { Plan }
import ./reading { Reading, Unreadable, read_recording }
import ./recording { Recording }

// `id` differs between recordings. Only a made-up one has a `truth`, and only a text's has a
// `notice`, about the lines that were skipped.
pub data Subject {
  id: Text,
  title: Text,
  recording: Recording,
  truth: Truth?,
  first_plan: Plan,
  notice: Text? = none,
}

pub fn from_scene(scene: Scene) -> Subject {
  (recording, truth) = scene.make()

  // The page opens on this scene, so it comes half sorted, with a mixture waiting to be found.
  var first_plan = Plan()
  if scene == :look_alikes {
    _ = first_plan.add(family.wrap(recording, truth.positions_of([0, 1])))
    _ = first_plan.add(family.wrap(recording, truth.positions_of([2])))
  }

  Subject { id: scene.name, title: scene.title, recording, truth, first_plan }
}

// It's none if the id is a text's.
pub fn scene_with(id: Str) -> Scene? { Scene.from_name(id) }

// A person's own text, as it was given. `kept_at` is in milliseconds from 1970.
pub data OwnText { title: Text, text: Text, format: Format, kept_at: Int = 0 }
pub OwnText is Json { is_saved = true }

// Tells a text, with its units and its rate, from any other. It's the end of the text's id, and is
// known even if the text can't be read. Plans are saved under ids, so their spelling can't change.
pub type Fingerprint { ending: Text }

pub fn OwnText.fingerprint(self) -> Fingerprint {
  Format { time_unit, voltage_unit, sample_rate } = @format
  Fingerprint { ending: " {fnv.hash_32(@text)} {time_unit.name} {voltage_unit.name} {sample_rate}" }
}

// Whether the recording that has this id was read from that text.
pub fn Fingerprint.matches(self, id: Str) -> Bool { id.ends_with(@ending) }

pub fn from_own_text(own_text: OwnText) -> Subject fails Unreadable {
  Reading { recording, layout } = read_recording(own_text.text, own_text.format)
  Subject {
    id: "{recording.spikes.size}x{recording.sample_count}{own_text.fingerprint().ending}",
    title: own_text.title,
    recording,
    truth: none,
    first_plan: Plan(),
    notice: layout.notice(),
  }
}
