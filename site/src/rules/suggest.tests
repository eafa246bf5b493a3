import random
import ./fixtures { flat, recording_of }
import ./handle { spread }
import ./recording { Spike }

// Three small spikes, each followed at once by one that's taller at its first sample.
fn mixture() -> Recording {
  recording_of([
    (0, 5, 5), (500, 16, 5), (10_000, 6, 5), (10_900, 18, 5), (20_000, 4, 5), (21_000, 15, 5),
    (30_000, 5, 5), (40_000, 7, 5), (50_000, 3, 5), (60_000, 17, 5),
  ])
}

test "the best suggestion cuts off the intruders, and goes no further" {
  best = suggest(mixture(), [flat(0, 20)], 0, spread(2, 0, 2), 2000)[0]
  expect best.move.handle == Handle { side: :upper, sample: 0, reach: 1 }
  expect best.envelope.curve(:upper) == [14, 20]
  expect (best.spikes_removed, best.pairs_removed) == (4, 3)
}

test "a neuron with no pairs, or no spikes, gets no suggestions" {
  expect suggest(mixture(), [each(flat(0, 10), flat(50, 60))], 0, spread(2, 0, 2), 2000).is_empty()
}

test "emptying a neuron is never suggested" {
  twins = recording_of([(0, 5, 5), (100, 5, 5)])
  expect suggest(twins, [flat(0, 20)], 0, spread(2, 0, 2), 2000).is_empty()
}

test "no depth of any handle has more merit than the first suggestion" (seed: u16) {
  var rng = random.new(seed)
  spikes = List.filled_by(12, number => Spike {
    number,
    time: rng.below(12) * 1000,
    samples: List.filled_by(4, _ => i32(rng.below(9))),
  })

  recording = Recording(spikes, 30_000)
  envelopes = [flat(0, 8, sample_count: 4), flat(3, 9, sample_count: 4)]
  handles = spread(4, 1, 2)
  train = Sorting(recording, envelopes).trains[0]
  pairs = count_pairs(train, 2000)

  var best = 0.0
  for handle in handles {
    for depth in 0..=8 {
      tried = Tightening(recording, envelopes, Move { neuron: 0, handle, depth }, 2000)
      if tried.pairs_removed == 0 { continue }
      best = max(best, merit_of(tried.spikes_removed, train.size, tried.pairs_removed, pairs))
    }
  }

  merits = suggest(recording, envelopes, 0, handles, 2000)
    .map(found => merit_of(found.spikes_removed, train.size, found.pairs_removed, pairs))
  expect (merits.first() else 0.0) == best
  expect merits.all(merit => merit > 0.0)
}
