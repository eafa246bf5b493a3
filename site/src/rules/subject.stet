// A recording that can be opened on the page.
import ./family
import ./made_up { Scene, Truth }
import ./plan { Plan }
import ./recording { Recording }

// `id` differs between recordings. Only a made-up one has a `truth`.
pub data Subject { id: Text, title: Text, recording: Recording, truth: Truth?, first_plan: Plan }

pub fn from_scene(scene: Scene) -> Subject {
  (recording, truth) = scene.make()

  // The page opens on this scene, so it comes half sorted, with a mixture waiting to be found.
  var first_plan = Plan()
  if scene == :look_alikes {
    _ = first_plan.add(family.wrap(recording, truth.positions_of([0, 1])))
    _ = first_plan.add(family.wrap(recording, truth.positions_of([2])))
  }

  Subject { id: scene.name, title: scene.title, recording, truth, first_plan }
}
