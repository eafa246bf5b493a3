import random
import ./envelope { Bounds }
import ./fixtures { flat, plan_in_stretches, plan_of, recording_of }
import ./handle { spread }
import ./recording { Spike }
import ./units { Time }

// Three small spikes, each followed at once by one that's taller at its first sample.
fn mixture() -> Recording {
  recording_of([
    (0, 5, 5), (500, 16, 5), (10_000, 6, 5), (10_900, 18, 5), (20_000, 4, 5), (21_000, 15, 5),
    (30_000, 5, 5), (40_000, 7, 5), (50_000, 3, 5), (60_000, 17, 5),
  ])
}

test "the best suggestion cuts off the intruders, and goes no further" {
  best = suggest(mixture(), plan_of([flat(0, 20)]), 0, 0, :medium, :one_stretch)[0]
  expect best.move.handle == Handle { side: :upper, sample: 0, reach: 1 }
  expect best.envelope.curve(:upper) == [14, 20]
  expect (best.spikes_removed, best.pairs_removed) == (4, 3)
}

test "a neuron with no pairs, or no spikes, gets no suggestions" {
  expect suggest(mixture(), plan_of([each(flat(0, 10), flat(50, 60))]), 0, 0, :medium, :one_stretch)
    .is_empty()
}

test "emptying a neuron is never suggested" {
  twins = recording_of([(0, 5, 5), (100, 5, 5)])
  expect suggest(twins, plan_of([flat(0, 20)]), 0, 0, :medium, :one_stretch).is_empty()
}

test "a move that does a little worse than dropping spikes at random isn't offered" {
  // Dropping two of ten spikes at random would take 38% of the pairs, and these two take 9 of 25.
  recording = recording_of([
    (0, 5, 5), (0, 5, 5), (0, 5, 5), (0, 5, 5), (0, 5, 5), (0, 5, 5), (2000, 5, 5), (3000, 5, 5),
    (1000, 15, 5), (3000, 15, 5),
  ])
  move = Move { neuron: 0, stretch: 0, handle: spread(2, 0, 2)[0], depth: 6, extent: :one_stretch }
  worse = Tightening(recording, plan_of([flat(0, 20)]), move)
  expect pairs_among(recording.spikes.map(spike => spike.time)) == 25
  expect (worse.spikes_removed, worse.pairs_removed) == (2, 9)
  offered = suggest(recording, plan_of([flat(0, 20)]), 0, 0, :medium, :one_stretch)
  expect offered.map(it => (it.spikes_removed, it.pairs_removed)) == [(8, 25)]
}

test "a move that any spikes would match isn't offered" {
  // Whichever spike of a burst of three is dropped, two of the pairs go, and one is left.
  burst = recording_of([(0, 5, 5), (500, 9, 5), (1000, 12, 5)])
  expect suggest(burst, plan_of([flat(0, 20)]), 0, 0, :medium, :one_stretch).is_empty()
}

// The rest of this file checks suggestions against a slow model. It does its own sorting, counting
// and searching, and has to stay apart from the code's, so that one slip can't change both.
fn pairs_among(times: [Int]) -> Int {
  (times.sum(a => times.count(b => (a - b).abs() < 2000)) - times.size) / 2
}

test "a suggestion removes more pairs than the average way of dropping as many spikes" (seed: u16) {
  var rng = random.new(seed)
  rows: List<(Time, Level, Level)> =
    List.filled_by(2 + rng.below(6), _ => (rng.below(8) * 1000, i32(rng.below(9)), i32(0)))
  recording = recording_of(rows)

  // The times that each way of choosing among the spikes would keep.
  var choices: List<List<Int>> = [[]]
  for spike in recording.spikes { choices += choices.map(kept => kept + [spike.time]) }

  pairs = pairs_among(recording.spikes.map(spike => spike.time))
  for offered in suggest(recording, plan_of([flat(0, 8)]), 0, 0, :medium, :one_stretch) {
    alike = choices.filter(kept => kept.size == rows.size - offered.spikes_removed)
    expect offered.pairs_removed * alike.size > alike.sum(kept => pairs - pairs_among(kept))
  }
}

// The first neuron's spikes and pairs, if it had these curves in the plan's stretches.
fn counts_with(curves: [Envelope], recording: Recording, plan: Plan) -> (Int, Int) {
  kept = recording.spikes.filter(spike => {
    stretch = plan.cuts.times.count(cut => cut <= spike.time)
    curves[stretch].fits(spike.samples)
      and not plan.neurons[1..].any(other => other.envelopes[stretch].fits(spike.samples))
  })

  (kept.size, pairs_among(kept.map(spike => spike.time)))
}

// The merit is scaled to a whole number, so nothing is rounded.
data Trial { merit: Int, depth: Int, spikes_removed: Int, pairs_removed: Int }

// Tries every depth of a handle, and returns the least of those that have the most merit. It's none
// if no depth has any.
fn best_trial(
  recording: Recording,
  plan: Plan,
  stretch: Size,
  handle: Handle,
  extent: Extent,
) -> Trial? {
  curves = plan.neurons[0].envelopes
  (spikes, pairs) = counts_with(curves, recording, plan)
  Bounds { lower, upper } = curves[stretch].bounds[handle.sample]
  var best: Trial? = none
  for depth in 0..=Int(upper - lower) {
    var tried = copy curves
    for i, was in curves {
      if i != stretch and extent == :one_stretch { continue }
      tried[i] = was.placed(handle, i32(was.level_at(handle) + depth * handle.side.inward))
    }

    (left, pairs_left) = counts_with(tried, recording, plan)
    merit = pairs * left * (left - 1) - pairs_left * spikes * (spikes - 1)
    if merit > (best?.merit else 0) {
      best = Trial {
        merit,
        depth,
        spikes_removed: spikes - left,
        pairs_removed: pairs - pairs_left,
      }
    }
  }

  best
}

// The first neuron is offered its three best handles, in order and each at its best.
fn expect_best_offered(
  recording: Recording,
  plan: Plan,
  stretch: Size,
  handles: [Handle],
  extent: Extent,
) {
  var best = Map<Handle, Trial>()
  for handle in handles {
    if best_trial(recording, plan, stretch, handle, extent) is some(trial) { best[handle] = trial }
  }

  offered = best_among(recording, plan, 0, stretch, handles, extent)
  expect Set.of(offered.map(it => it.move.handle)).size == offered.size
  expect offered.map(it => best[it.move.handle].merit)
    == best.values().map(it => it.merit).sorted().reversed().first_items(3)
  for it in offered {
    Trial { depth, spikes_removed, pairs_removed, .. } = best[it.move.handle]
    expect (Int(it.move.depth), it.spikes_removed, it.pairs_removed)
      == (depth, spikes_removed, pairs_removed)
  }
}

test "no depth of any handle has more merit than the first suggestion" (seed: u16) {
  var rng = random.new(seed)
  spikes = List.filled_by(12, i => Spike {
    number: i + 1,
    time: rng.below(12) * 1000,
    samples: List.filled_by(4, _ => i32(rng.below(9))),
  })

  plan = plan_of([flat(0, 8, sample_count: 4), flat(3, 9, sample_count: 4)])
  expect_best_offered(Recording(spikes, 30_000), plan, 0, spread(4, 1, 2), :one_stretch)
}

test "with uneven curves too, the suggestions are the three best handles at their best" (
  seed: u16,
) {
  var rng = random.new(seed)
  spikes = List.filled_by(14, i => Spike {
    number: i + 1,
    time: rng.below(24) * 500,
    samples: List.filled_by(7, _ => i32(rng.below(9))),
  })

  own = Envelope {
    bounds: List.filled_by(7, _ => Bounds {
      lower: i32(-rng.below(3)),
      upper: i32(7 + rng.below(4)),
    }),
  }

  plan = plan_of([own, flat(2, 9, sample_count: 7)])
  expect_best_offered(Recording(spikes, 30_000), plan, 0, spread(7, rng.below(7), 3), :one_stretch)
}

test "in a cut recording, they're the stretch's best handles for the whole recording" (seed: u16) {
  var rng = random.new(seed)
  rows: List<(Time, Level, Level)> =
    List.filled_by(14, _ => (rng.below(16) * 500, i32(rng.below(9)), i32(rng.below(9))))
  recording = recording_of(rows + [(0, i32(4), i32(4)), (8000, i32(4), i32(4))])
  var plan = plan_of([flat(0, 8)]).with_cut(recording, 2500).with_cut(recording, 5000)
  curves = List.filled_by(3, _ => flat(i32(rng.below(2)), i32(7 + rng.below(2))))
  for stretch, envelope in curves { plan.set_envelope(0, stretch, envelope) }
  expect_best_offered(recording, plan, rng.below(3), spread(2, 0, 2), :one_stretch)
}

test "in all stretches, they're the best of the moves that could be made by hand" (seed: u16) {
  var rng = random.new(seed)

  // The stretches are at different voltages, and their curves are different distances apart.
  curves = List.filled_by(3, third => Envelope {
    bounds: List.filled_by(5, _ => Bounds {
      lower: i32(20 * third - rng.below(4)),
      upper: i32(20 * third + 3 + rng.below(9)),
    }),
  })

  recording = Recording(
    List.filled_by(16, i => {
      time = rng.below(16) * 500
      samples: List<Level> =
        curves[min(time / 2500, 2)].bounds.map(it => i32(rng.between(it.lower, it.upper)))
      Spike { number: i + 1, time, samples }
    }),
    30_000,
  )

  (stretch, handles) = (rng.below(3), spread(5, rng.below(5), 2))
  expect_best_offered(recording, plan_in_stretches([curves]), stretch, handles, :all_stretches)
}
