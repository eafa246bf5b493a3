import ./fixtures { envelopes_in, flat, plan_in_stretches, plan_of, recording_of }

const first_upper = Handle { side: :upper, sample: 0, reach: 1 }

test "a pair is removed once, whether it loses one spike or both" {
  recording = recording_of([(0, 5, 5), (100, 18, 5), (9000, 18, 5), (9100, 19, 5), (20_000, 17, 5)])
  move = Move { neuron: 0, stretch: 0, handle: first_upper, depth: 3, extent: :one_stretch }
  tightening = Tightening(recording, plan_of([flat(0, 20)]), move)
  expect tightening.envelope.curve(:upper) == [17, 20]
  expect (tightening.spikes_removed, tightening.pairs_removed) == (3, 2)
  expect (tightening.handed_over, tightening.pairs_added_elsewhere) == (0, 0)
}

test "an ambiguous spike that's let go can make a pair in another neuron" {
  recording = recording_of([(0, 25, 25), (100, 15, 15), (9000, 15, 15), (20_000, 15, 5)])
  move = Move { neuron: 0, stretch: 0, handle: first_upper, depth: 10, extent: :one_stretch }
  tightening = Tightening(recording, plan_of([flat(0, 20), flat(10, 30)]), move)
  expect (tightening.spikes_removed, tightening.pairs_removed) == (1, 0)
  expect (tightening.handed_over, tightening.pairs_added_elsewhere) == (2, 1)
}

test "a move that overshoots the other curve is still what its voltage gives by hand" {
  spikes: List<Spike> = [Spike { number: 1, time: 0, samples: [0, 5, 5] }]
  handle = Handle { side: :upper, sample: 0, reach: 2 }
  var plan = Plan()
  _ = plan.add(flat(0, 20, sample_count: 3))
  move = Move { neuron: 0, stretch: 0, handle, depth: 36, extent: :one_stretch }
  tightening = Tightening(Recording(spikes, 30_000), plan, move)

  plan.place(0, 0, handle, tightening.level, :one_stretch)
  expect envelopes_in(plan, 0) == [tightening.envelope]
  expect tightening.envelope.curve(:upper) == [0, 10, 20] and tightening.spikes_removed == 0
}

test "a move in all stretches counts what it does in each, with its own curves" {
  recording = recording_of([
    (0, 19, 5), (2400, 5, 5), (2500, 38, 25), (2600, 36, 25), (5000, 59, 55), (5100, 70, 55),
  ])
  plan = plan_in_stretches([
    [flat(0, 20), flat(20, 40), flat(50, 60)],
    [flat(90, 99), flat(90, 99), flat(55, 80)],
  ])
  move = Move { neuron: 0, stretch: 0, handle: first_upper, depth: 3, extent: :all_stretches }
  tightening = Tightening(recording, plan, move)
  expect tightening.level == 17 and tightening.envelope.curve(:upper) == [17, 20]
  expect (tightening.spikes_removed, tightening.pairs_removed) == (2, 2)
  expect (tightening.handed_over, tightening.pairs_added_elsewhere) == (1, 1)
}
