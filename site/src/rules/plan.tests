import json
import ./fixtures { flat }

test "a neuron keeps its letter when an earlier one is deleted, and the free letter is used next" {
  var plan = Plan()
  expect plan.add(flat(0, 1)) == :a and plan.add(flat(2, 3)) == :b
  plan.remove(:a)
  expect plan.group_of(:neuron(0)).title() == "Neuron B"
  expect plan.add(flat(4, 5)) == :a
  expect plan.envelopes() == [flat(2, 3), flat(4, 5)]
}

test "a ninth neuron is refused" {
  var plan = Plan()
  for _ in 0..8 { expect plan.add(flat(0, 1)) is not none }
  expect plan.add(flat(0, 1)) is none
  expect plan.neurons.size == 8
}

test "moving or deleting the middle neuron leaves those on both sides alone" {
  var plan = Plan()
  for envelope in [flat(0, 1), flat(2, 3), flat(4, 5)] { _ = plan.add(envelope) }
  others = [plan.neurons[0], plan.neurons[2]]
  plan.place(1, Handle { side: :upper, sample: 0, reach: 1 }, 9)
  expect plan.envelopes().map(envelope => envelope.curve(:upper)) == [[1, 1], [9, 3], [5, 5]]
  plan.remove(:b)
  expect plan.neurons == others
  plan.remove(:b)
  expect plan.neurons == others
}

test "a saved plan isn't read if two neurons share a letter, or its curves cross" {
  var plan = Plan()
  for envelope in [flat(0, 1), flat(2, 3)] { _ = plan.add(envelope) }
  saved = json.encode(plan)
  expect json.try_decode<Plan>(saved) == plan
  expect json.try_decode<Plan>(saved.replace(`"b"`, `"a"`)) is none
  expect json.try_decode<Plan>(saved.replace(`"lower":2`, `"lower":4`)) is none
}
