import ./fixtures { recording_of }
import ./made_up { Scene }
import ./sorting { Sorting }

test "wrapping one likely family after another finds each cell of a clear recording" {
  (recording, truth) = Scene.clear.make()
  var envelopes = List<Envelope>()
  for _ in 0..3 {
    pool = Sorting(recording, envelopes).positions_of(:unsorted)
    seed = likely_seed(recording, pool) else panic("some spikes are unsorted")
    envelopes.push(wrap(recording, relatives(recording, pool, seed)))
  }

  sorting = Sorting(recording, envelopes)
  for neuron in 0..3 {
    sources = sorting.positions_of(:neuron(neuron)).map(position => truth.sources[position])
    expect sources[0] is not none and sources.all(source => source == sources[0])
    expect sources.size * 100 > truth.sources.count(source => source == sources[0]) * 97
  }
}

test "a family of one spike gets an envelope a microvolt either side of it" {
  recording = recording_of([(0, 500, -500), (10, 0, 0)])
  envelope = wrap(recording, relatives(recording, [0, 1], 0))
  expect envelope.curve(:upper) == [510, -490] and envelope.curve(:lower) == [490, -510]
}

expect likely_seed(recording_of([(0, 0, 0)]), []) is none
