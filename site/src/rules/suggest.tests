import random
import ./envelope { Bounds }
import ./fixtures { flat, plan_in_stretches, plan_of, recording_of }
import ./handle { spread }
import ./recording { Spike }
import ./units { Time }

// Three small spikes, each followed at once by one that's taller at its first sample.
fn mixture() -> Recording {
  recording_of([
    (0, 5, 5), (500, 16, 5), (10_000, 6, 5), (10_900, 18, 5), (20_000, 4, 5), (21_000, 15, 5),
    (30_000, 5, 5), (40_000, 7, 5), (50_000, 3, 5), (60_000, 17, 5),
  ])
}

test "the best suggestion cuts off the intruders, and goes no further" {
  best = suggest(mixture(), plan_of([flat(0, 20)]), 0, 0, :medium, :one_stretch)[0]
  expect best.move.handle == Handle { side: :upper, sample: 0, reach: 1 }
  expect best.envelope.curve(:upper) == [14, 20]
  expect (best.spikes_removed, best.pairs_removed) == (4, 3)
}

test "a neuron with no pairs, or no spikes, gets no suggestions" {
  expect suggest(mixture(), plan_of([each(flat(0, 10), flat(50, 60))]), 0, 0, :medium, :one_stretch)
    .is_empty()
}

test "emptying a neuron is never suggested" {
  twins = recording_of([(0, 5, 5), (100, 5, 5)])
  expect suggest(twins, plan_of([flat(0, 20)]), 0, 0, :medium, :one_stretch).is_empty()
}

test "no depth of any handle has more merit than the first suggestion" (seed: u16) {
  var rng = random.new(seed)
  spikes = List.filled_by(12, i => Spike {
    number: i + 1,
    time: rng.below(12) * 1000,
    samples: List.filled_by(4, _ => i32(rng.below(9))),
  })

  recording = Recording(spikes, 30_000)
  plan = plan_of([flat(0, 8, sample_count: 4), flat(3, 9, sample_count: 4)])
  handles = spread(4, 1, 2)
  train = Sorting(recording, plan).trains[0]
  pairs = count_pairs(train, 2000)

  var best = 0.0
  for handle in handles {
    for depth in 0..=8 {
      tried = Tightening(recording, plan, Move {
        neuron: 0,
        stretch: 0,
        handle,
        depth,
        extent: :one_stretch,
      })

      if tried.pairs_removed == 0 { continue }
      best = max(best, merit_of(tried.spikes_removed, train.size, tried.pairs_removed, pairs))
    }
  }

  merits = best_among(recording, plan, 0, 0, handles, :one_stretch)
    .map(found => merit_of(found.spikes_removed, train.size, found.pairs_removed, pairs))
  expect (merits.first() else 0.0) == best
  expect merits.all(merit => merit > 0.0)
}

test "a move that does a little worse than dropping spikes at random isn't offered" {
  // Dropping two of ten spikes at random would take 38% of the pairs, and these two take 9 of 25.
  recording = recording_of([
    (0, 5, 5), (0, 5, 5), (0, 5, 5), (0, 5, 5), (0, 5, 5), (0, 5, 5), (2000, 5, 5), (3000, 5, 5),
    (1000, 15, 5), (3000, 15, 5),
  ])
  move = Move { neuron: 0, stretch: 0, handle: spread(2, 0, 2)[0], depth: 6, extent: :one_stretch }
  worse = Tightening(recording, plan_of([flat(0, 20)]), move)
  expect count_pairs(Sorting(recording, plan_of([flat(0, 20)])).trains[0], 2000) == 25
  expect (worse.spikes_removed, worse.pairs_removed) == (2, 9)
  offered = suggest(recording, plan_of([flat(0, 20)]), 0, 0, :medium, :one_stretch)
  expect offered.map(it => (it.spikes_removed, it.pairs_removed)) == [(8, 25)]
}

// The first neuron's spikes and pairs, counted without the code that sorts and counts them.
fn plain_counts(spikes: [Spike], own: Envelope, other: Envelope) -> (Int, Int) {
  kept = spikes.filter(spike => own.fits(spike.samples) and not other.fits(spike.samples))
  pairs = kept.sum(a => kept.count(b => a.number < b.number and (a.time - b.time).abs() < 2000))
  (kept.size, pairs)
}

test "with uneven curves too, the suggestions are the three best handles at their best" (
  seed: u16,
) {
  var rng = random.new(seed)
  spikes = List.filled_by(14, i => Spike {
    number: i + 1,
    time: rng.below(24) * 500,
    samples: List.filled_by(7, _ => i32(rng.below(9))),
  })

  own = Envelope {
    bounds: List.filled_by(7, _ => Bounds {
      lower: i32(-rng.below(3)),
      upper: i32(7 + rng.below(4)),
    }),
  }

  other = flat(2, 9, sample_count: 7)
  handles = spread(7, rng.below(7), 3)
  (count, pairs) = plain_counts(spikes, own, other)

  // Each handle that's worth moving, with its least depth of most merit. The merit is scaled to a
  // whole number, so nothing is rounded.
  var best = Map<Handle, (Int, Int)>()
  for handle in handles {
    Bounds { lower, upper } = own.bounds[handle.sample]
    for depth in 0..=Int(upper - lower) {
      (left, pairs_left) =
        plain_counts(spikes, own.moved(handle, depth * handle.side.inward), other)
      merit = pairs * left * (left - 1) - pairs_left * count * (count - 1)
      if merit > (best.get(handle)?.1 else 0) { best[handle] = (depth, merit) }
    }
  }

  moves = best_among(Recording(spikes, 30_000), plan_of([own, other]), 0, 0, handles, :one_stretch)
    .map(it => it.move)
  expect Set.of(moves.map(move => move.handle)).size == moves.size
  expect moves.all(move => best.get(move.handle)?.0 == move.depth)
  expect moves.filter_map(move => best.get(move.handle)?.1)
    == best.values().map(it => it.1).sorted().reversed().first_items(3)
}

test "a move that any spikes would match isn't offered" {
  // Whichever spike of a burst of three is dropped, two of the pairs go, and one is left.
  burst = recording_of([(0, 5, 5), (500, 9, 5), (1000, 12, 5)])
  expect suggest(burst, plan_of([flat(0, 20)]), 0, 0, :medium, :one_stretch).is_empty()
}

test "a suggestion removes more pairs than the average way of dropping as many spikes" (seed: u16) {
  var rng = random.new(seed)
  rows: List<(Time, Level, Level)> =
    List.filled_by(2 + rng.below(6), _ => (rng.below(8) * 1000, i32(rng.below(9)), i32(0)))
  recording = recording_of(rows)

  // The times that each way of choosing among the spikes would keep.
  var choices: List<List<Int>> = [[]]
  for spike in recording.spikes { choices += choices.map(kept => kept + [spike.time]) }

  pairs = pairs_among(recording.spikes.map(spike => spike.time))
  for offered in suggest(recording, plan_of([flat(0, 8)]), 0, 0, :medium, :one_stretch) {
    alike = choices.filter(kept => kept.size == rows.size - offered.spikes_removed)
    expect offered.pairs_removed * alike.size > alike.sum(kept => pairs - pairs_among(kept))
  }
}

fn pairs_among(times: [Int]) -> Int {
  (times.sum(a => times.count(b => (a - b).abs() < 2000)) - times.size) / 2
}

test "in a cut recording, they're the stretch's best handles for the whole recording" (seed: u16) {
  var rng = random.new(seed)
  rows: List<(Time, Level, Level)> =
    List.filled_by(14, _ => (rng.below(16) * 500, i32(rng.below(9)), i32(rng.below(9))))
  recording = recording_of(rows + [(0, i32(4), i32(4)), (8000, i32(4), i32(4))])
  var plan = plan_of([flat(0, 8)]).with_cut(recording, 2500).with_cut(recording, 5000)
  curves = List.filled_by(3, _ => flat(i32(rng.below(2)), i32(7 + rng.below(2))))
  for stretch, envelope in curves { plan.set_envelope(0, stretch, envelope) }
  (stretch, handles) = (rng.below(3), spread(2, 0, 2))
  (count, pairs) = counts_in_thirds(recording, curves)

  // This is scaled to a whole number, and has the figures that go with it.
  var best = Map<Handle, (Int, Int, Int)>()
  for handle in handles {
    for depth in 0..=8 {
      var tried = copy curves
      tried[stretch] = curves[stretch].moved(handle, depth * handle.side.inward)
      (left, pairs_left) = counts_in_thirds(recording, tried)
      merit = pairs * left * (left - 1) - pairs_left * count * (count - 1)
      if merit > (best.get(handle)?.0 else 0) {
        best[handle] = (merit, count - left, pairs - pairs_left)
      }
    }
  }

  offered = best_among(recording, plan, 0, stretch, handles, :one_stretch)
  expect offered.map(it => best[it.move.handle].0)
    == best.values().map(it => it.0).sorted().reversed().first_items(3)
  for it in offered {
    (_, spikes_removed, pairs_removed) = best[it.move.handle]
    expect (it.spikes_removed, it.pairs_removed) == (spikes_removed, pairs_removed)
  }
}

// A lone neuron's spikes and pairs, if it has these curves with cuts at 2.5 and 5 ms.
fn counts_in_thirds(recording: Recording, curves: [Envelope]) -> (Int, Int) {
  kept = recording.spikes.filter(spike => curves[min(spike.time / 2500, 2)].fits(spike.samples))
  (kept.size, pairs_among(kept.map(spike => spike.time)))
}

test "in all stretches, they're the best of the moves that could be made by hand" (seed: u16) {
  var rng = random.new(seed)

  // The stretches are at different voltages, and their curves are different distances apart.
  curves = List.filled_by(3, third => Envelope {
    bounds: List.filled_by(5, _ => Bounds {
      lower: i32(20 * third - rng.below(4)),
      upper: i32(20 * third + 3 + rng.below(9)),
    }),
  })

  recording = Recording(
    List.filled_by(16, i => {
      time = rng.below(16) * 500
      samples: List<Level> =
        curves[min(time / 2500, 2)].bounds.map(it => i32(rng.between(it.lower, it.upper)))
      Spike { number: i + 1, time, samples }
    }),
    30_000,
  )

  (plan, stretch, handles) = (plan_in_stretches([curves]), rng.below(3), spread(5, rng.below(5), 2))
  (count, pairs) = counts_in_thirds(recording, curves)

  // Each handle's highest merit, scaled to a whole number, with the least depth and its figures.
  var best = Map<Handle, (Int, (Int, Int, Int))>()
  for handle in handles {
    Bounds { lower, upper } = curves[stretch].bounds[handle.sample]
    for depth in 0..=Int(upper - lower) {
      tried =
        curves.map(it => it.placed(handle, i32(it.level_at(handle) + depth * handle.side.inward)))
      (left, pairs_left) = counts_in_thirds(recording, tried)
      merit = pairs * left * (left - 1) - pairs_left * count * (count - 1)
      if merit > (best.get(handle)?.0 else 0) {
        best[handle] = (merit, (depth, count - left, pairs - pairs_left))
      }
    }
  }

  offered = best_among(recording, plan, 0, stretch, handles, :all_stretches)
  expect offered.map(it => best[it.move.handle].0)
    == best.values().map(it => it.0).sorted().reversed().first_items(3)
  for it in offered {
    expect (Int(it.move.depth), it.spikes_removed, it.pairs_removed) == best[it.move.handle].1
  }
}
