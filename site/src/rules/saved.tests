import json
import ./cuts { Cuts }
import ./fixtures { flat }
import ./plan { Neuron }

test "a plan that was saved before there were cuts is read as one stretch" {
  envelope = `{"bounds":[{"lower":2,"upper":3},{"lower":2,"upper":3}]}`
  neuron = `{"letter":"c","peak":1,"envelope":` + envelope + `}`
  saved = `{"plans":{"clear":{"refractory":1500,"neurons":[` + neuron + `]}}}`
  plan = json.decode<Saved>(saved).plans["clear"]
  expect plan.neurons == [Neuron { letter: :c, peak: 1, envelopes: [flat(2, 3)] }]
  expect plan.cuts == Cuts() and plan.refractory == 1500
}
