import random
import ./fixtures { plan_of, recording_of }
import ./made_up { Scene }
import ./recording { Spike }
import ./sorting { Sorting }

test "wrapping one likely family after another finds each cell of a clear recording" {
  (recording, truth) = Scene.clear.make()
  var envelopes = List<Envelope>()
  for _ in 0..3 {
    pool = Sorting(recording, plan_of(envelopes)).positions_of(:unsorted)
    seed = likely_seed(recording, pool) else panic("some spikes are unsorted")
    envelopes.push(wrap_like(recording, pool, seed))
  }

  sorting = Sorting(recording, plan_of(envelopes))
  for neuron in 0..3 {
    sources = sorting.positions_of(:neuron(neuron)).map(position => truth.sources[position])
    expect sources[0] is not none and sources.all(source => source == sources[0])
    expect sources.size * 100 > truth.sources.count(source => source == sources[0]) * 97
  }
}

test "a family of one spike gets an envelope a microvolt either side of it" {
  recording = recording_of([(0, 500, -500), (10, 0, 0)])
  envelope = wrap_like(recording, [0, 1], 0)
  expect envelope.curve(:upper) == [510, -490] and envelope.curve(:lower) == [490, -510]
}

expect likely_seed(recording_of([(0, 0, 0)]), []) is none

test "a spike is wrapped with its own family, however rare that is beside another" (seed: u16) {
  var rng = random.new(seed)
  (rare, common) = (1 + rng.below(30), 30 + rng.below(200))
  spikes = List.filled_by(rare + common, i => Spike {
    number: i + 1,
    time: i,
    samples: List.filled_by(16, sample => {
      trough = if i < rare { -3000 } else { -800 }
      i32(rng.between(-100, 100) + (if 4 <= sample < 8 { trough } else { 0 }))
    }),
  })

  envelope = wrap_like(Recording(spikes, 30_000), List.filled_by(spikes.size, i => Size(i)), 0)
  expect envelope.fits(spikes[0].samples)
  expect not spikes[rare..].any(spike => envelope.fits(spike.samples))
  expect 2 * spikes[..rare].count(spike => envelope.fits(spike.samples)) >= rare
}
