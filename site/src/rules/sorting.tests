import ./fixtures { flat, plan_of, recording_of }

fn five_spikes() -> Recording {
  recording_of([(0, 5, 5), (10, 15, 15), (20, 25, 25), (30, 5, 25), (40, 0, 9)])
}

test "a spike goes to the one envelope that it fits" {
  sorting = Sorting(five_spikes(), plan_of([flat(0, 20), flat(10, 30)]))
  expect sorting.labels == [:neuron(0), :ambiguous, :neuron(1), :unsorted, :neuron(0)]
  expect sorting.trains == [[0, 40], [20]]
  expect (sorting.ambiguous, sorting.unsorted) == (1, 1)
  expect sorting.positions_of(:neuron(0)) == [0, 4]
}

test "a spike that fits three envelopes is still counted once" {
  sorting = Sorting(five_spikes(), plan_of([flat(0, 30), flat(0, 30), flat(0, 30)]))
  expect sorting.trains.all(train => train.is_empty())
  expect (sorting.ambiguous, sorting.unsorted) == (5, 0)
}

test "with no envelopes, every spike is unsorted" {
  expect Sorting(five_spikes(), plan_of([])).unsorted == 5
}
