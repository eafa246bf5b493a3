import random
import ./envelope { Bounds }
import ./fixtures { flat, plan_of, recording_of }

fn five_spikes() -> Recording {
  recording_of([(0, 5, 5), (10, 15, 15), (20, 25, 25), (30, 5, 25), (40, 0, 9)])
}

test "a spike goes to the one envelope that it fits" {
  sorting = Sorting(five_spikes(), plan_of([flat(0, 20), flat(10, 30)]))
  expect sorting.labels == [:neuron(0), :ambiguous, :neuron(1), :unsorted, :neuron(0)]
  expect sorting.trains == [[0, 40], [20]]
  expect (sorting.ambiguous, sorting.unsorted) == (1, 1)
  expect sorting.positions_of(:neuron(0)) == [0, 4]
}

test "a spike that fits three envelopes is still counted once" {
  sorting = Sorting(five_spikes(), plan_of([flat(0, 30), flat(0, 30), flat(0, 30)]))
  expect sorting.trains.all(train => train.is_empty())
  expect (sorting.ambiguous, sorting.unsorted) == (5, 0)
}

test "with no envelopes, every spike is unsorted" {
  expect Sorting(five_spikes(), plan_of([])).unsorted == 5
}

type Small = Int where 0 <= it <= 11
type Step = cut(Small) | uncut(Small) | reshape(Small, Small, Small) | add(Small) | delete(Small)

// The model has each neuron's lowest level at each of twelve moments, and its curves are 4 apart.
test "a plan sorts as a table of every moment's curves would" (seed: u16, steps: List<Step>) {
  var rng = random.new(seed)
  recording = recording_of(List.filled_by(20, _ => (rng.below(12), i32(rng.below(16)), i32(4))))
  (first, last) = (recording.spikes[0].time, recording.spikes[19].time)
  var plan = Plan(), cuts = Set<Int>(), model = List<List<Int>>()
  for step in [Step.add(2), Step.add(8)] + steps {
    match step {
      :cut(time) => {
        before = plan
        plan = before.with_cut(recording, time) catch _ { copy before }
        if first < time <= last { cuts.add(time) }
      }
      :uncut(time) => if plan.cuts.times.find(time) is some(cut) {
        plan = plan.without_cut(cut)
        _ = cuts.swap_remove(time)
        for edit lows in model {
          for at in time..12 {
            if cuts.has(at) { break }
            lows[at] = lows[time - 1]
          }
        }
      }
      :reshape(neuron, time, low) => if not model.is_empty() {
        plan.set_envelope(neuron % model.size, plan.cuts.stretch_at(time), band(low))
        for at in 0..12 {
          is_apart = cuts.any(cut => min(at, time) < cut <= max(at, time))
          if not is_apart { model[neuron % model.size][at] = low }
        }
      }
      :add(low) => if plan.add(band(low)) is not none { model.push(List.filled(12, low)) }
      :delete(neuron) => if neuron < model.size {
        plan.remove(plan.neurons[neuron].letter)
        model.remove(neuron)
      }
    }

    expect plan.cuts.times.map(time => Int(time)) == cuts.keys().sorted()
    expect Sorting(recording, plan).labels == recording.spikes.map(spike => {
      fitted = List
        .filled_by(model.size, i => Size(i))
        .filter(i => 0 <= spike.samples[0] - model[i][spike.time] <= 4)
      match fitted {
        [] => Label.unsorted
        [owner] => Label.neuron(owner)
        else => Label.ambiguous
      }
    })
  }
}

fn band(low: Small) -> Envelope {
  Envelope {
    bounds: [Bounds { lower: i32(low), upper: i32(low + 4) }, Bounds { lower: 0, upper: 9 }],
  }
}
