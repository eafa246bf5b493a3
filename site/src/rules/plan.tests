import json
import ../state/shelf { Saved }
import ./fixtures { envelopes_in, flat }

test "a neuron keeps its letter when an earlier one is deleted, and the free letter is used next" {
  var plan = Plan()
  expect plan.add(flat(0, 1)) == :a and plan.add(flat(2, 3)) == :b
  plan.remove(:a)
  expect plan.group_of(:neuron(0)).title() == "Neuron B"
  expect plan.add(flat(4, 5)) == :a
  expect envelopes_in(plan, 0) == [flat(2, 3), flat(4, 5)]
}

test "a ninth neuron is refused" {
  var plan = Plan()
  for _ in 0..8 { expect plan.add(flat(0, 1)) is not none }
  expect plan.add(flat(0, 1)) is none
  expect plan.neurons.size == 8
}

test "moving or deleting the middle neuron leaves those on both sides alone" {
  var plan = Plan()
  for envelope in [flat(0, 1), flat(2, 3), flat(4, 5)] { _ = plan.add(envelope) }
  others = [plan.neurons[0], plan.neurons[2]]
  plan.place(1, 0, Handle { side: :upper, sample: 0, reach: 1 }, 9)
  expect envelopes_in(plan, 0).map(envelope => envelope.curve(:upper)) == [[1, 1], [9, 3], [5, 5]]
  plan.remove(:b)
  expect plan.neurons == others
  plan.remove(:b)
  expect plan.neurons == others
}

test "a saved plan isn't read if two neurons share a letter, or its curves cross" {
  var plan = Plan()
  for envelope in [flat(0, 1), flat(2, 3)] { _ = plan.add(envelope) }
  saved = json.encode(plan)
  expect json.try_decode<Plan>(saved) == plan
  expect json.try_decode<Plan>(saved.replace(`"b"`, `"a"`)) is none
  expect json.try_decode<Plan>(saved.replace(`"lower":2`, `"lower":4`)) is none
}

test "a plan that was saved before there were cuts is read as one stretch" {
  envelope = `{"bounds":[{"lower":2,"upper":3},{"lower":2,"upper":3}]}`
  neuron = `{"letter":"c","peak":1,"envelope":` + envelope + `}`
  saved = `{"plans":{"clear":{"refractory":1500,"neurons":[` + neuron + `]}}}`
  plan = json.decode<Saved>(saved).plans["clear"]
  expect plan.neurons == [Neuron { letter: :c, peak: 1, envelopes: [flat(2, 3)] }]
  expect plan.cuts == Cuts() and plan.refractory == 1500
}

test "a saved plan isn't read if a stretch has no curves" {
  saved = json.encode(fixtures.plan_of([flat(0, 1)]))
  expect json.try_decode<Plan>(saved.replace(`"times":[]`, `"times":[5]`)) is none
}
