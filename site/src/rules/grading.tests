import ./fixtures { flat, plan_of, recording_of }

test "a cell is matched with the neuron that has the most of its spikes" {
  recording = recording_of([(0, 5, 5), (1, 25, 25), (2, 25, 25), (3, 25, 25), (4, 99, 99)])
  truth = Truth { cell_count: 2, sources: [0, 0, 0, none, 1] }
  sorted = Sorting(recording, plan_of([flat(0, 10), flat(20, 30)]))
  expect grade(truth, sorted, 0)
    == Grade { fired: 3, best: Match { neuron: 1, caught: 2, intruders: 1 } }
  expect grade(truth, sorted, 1) == Grade { fired: 1, best: none }
}

fn outcome_of(caught: Int, intruders: Int) -> Outcome {
  Grade { fired: 100, best: Match { neuron: 0, caught, intruders } }.outcome()
}

expect outcome_of(90, 10) == :found and outcome_of(90, 11) == :mixed
expect outcome_of(89, 0) == :partial and outcome_of(9, 500) == :missed
