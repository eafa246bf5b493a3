// A recording that can be opened on the page.
import fnv
import json { Json }
import ./family
import ./made_up { Scene, Truth }
import ./plan { Plan }
import ./reading { Format, Reading, Unreadable, read_recording }
import ./recording { Recording }

// `id` differs between recordings. Only a made-up one has a `truth`, and only a pasted one has a
// `notice`, about the lines that were skipped.
pub data Subject {
  id: Text,
  title: Text,
  recording: Recording,
  truth: Truth?,
  first_plan: Plan,
  notice: Text? = none,
}

pub fn from_scene(scene: Scene) -> Subject {
  (recording, truth) = scene.make()

  // The page opens on this scene, so it comes half sorted, with a mixture waiting to be found.
  var first_plan = Plan()
  if scene == :look_alikes {
    _ = first_plan.add(family.wrap(recording, truth.positions_of([0, 1])))
    _ = first_plan.add(family.wrap(recording, truth.positions_of([2])))
  }

  Subject { id: scene.name, title: scene.title, recording, truth, first_plan }
}

// A person's own spikes, as they were given. `kept_at` is in milliseconds from 1970.
pub data Pasted { title: Text, text: Text, format: Format, kept_at: Int = 0 }
pub Pasted is Json { is_saved = true }

// This much of an id is known even if the text can't be read.
pub fn Pasted.id_ending(self) -> Text {
  Format { time_unit, voltage_unit, sample_rate } = @format
  " {fnv.hash_32(@text)} {time_unit.name} {voltage_unit.name} {sample_rate}"
}

pub fn from_pasted(pasted: Pasted) -> Subject fails Unreadable {
  Reading { recording, layout } = read_recording(pasted.text, pasted.format)
  Subject {
    id: "{recording.spikes.size}x{recording.sample_count}{pasted.id_ending()}",
    title: pasted.title,
    recording,
    truth: none,
    first_plan: Plan(),
    notice: layout.notice(),
  }
}
