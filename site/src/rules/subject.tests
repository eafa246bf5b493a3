import ./fixtures { envelopes_in, plan_of }
import ./format { Format }
import ./pairs { count_pairs }
import ./sorting { Sorting }
import ./suggest { suggest }

test "the opening scene's first suggestion parts the two cells that neuron A mixes" {
  Subject { recording, truth, first_plan, .. } = from_scene(:look_alikes)
  sources = truth?.sources else panic("the scene is made up")
  pairs = Sorting(recording, first_plan).trains.map(train => count_pairs(train, 2000))
  expect pairs[0] > 30 and pairs[1] == 0

  best = suggest(recording, first_plan, 0, 0, :medium, :one_stretch)[0]
  kept = Sorting(recording, best.after).positions_of(:neuron(0))

  // A suggestion stops at the last pair that it removes, so a few intruders that have none stay.
  percent_kept = [0, 1].map(cell => {
    100 * kept.count(position => sources[position] == cell)
      / sources.count(source => source == cell)
  })

  expect percent_kept[0] >= 95 and percent_kept[1] < 10
}

test "reaching a suggestion's voltage a microvolt at a time removes what it stated" {
  Subject { recording, first_plan, .. } = from_scene(:look_alikes)
  envelopes = envelopes_in(first_plan, 0)
  before = Sorting(recording, first_plan).trains[0]
  for offered in suggest(recording, first_plan, 0, 0, :medium, :one_stretch) {
    handle = offered.move.handle
    var nudged = envelopes[0]
    while nudged.level_at(handle) != offered.level {
      level = nudged.level_at(handle)
      nudged = nudged.placed(handle, level + (offered.level - level).clamp(-10, 10))
    }

    after = Sorting(recording, plan_of([nudged, envelopes[1]])).trains[0]
    expect before.size - after.size == offered.spikes_removed
    expect count_pairs(before, 2000) - count_pairs(after, 2000) == offered.pairs_removed
  }
}

type WholeRate = Int where 1000 <= it <= 1_000_000

test "a whole rate is in an id as it always was, so saved envelopes are still found" (
  rate: WholeRate,
) {
  own_text = OwnText { title: "", text: "", format: Format { sample_rate: F64(rate) } }
  expect own_text.fingerprint().ending.ends_with(" microvolts {rate}")
}
