import json
import random
import ./envelope { Bounds }
import ./fixtures { envelopes_in, flat, plan_in_stretches }

test "a neuron keeps its letter when an earlier one is deleted, and the free letter is used next" {
  var plan = Plan()
  expect plan.add(flat(0, 1)) == :a and plan.add(flat(2, 3)) == :b
  plan.remove(:a)
  expect plan.group_of(:neuron(0)).title() == "Neuron B"
  expect plan.add(flat(4, 5)) == :a
  expect envelopes_in(plan, 0) == [flat(2, 3), flat(4, 5)]
}

test "a ninth neuron is refused" {
  var plan = Plan()
  for _ in 0..8 { expect plan.add(flat(0, 1)) is not none }
  expect plan.add(flat(0, 1)) is none
  expect plan.neurons.size == 8
}

test "moving or deleting the middle neuron leaves those on both sides alone" {
  var plan = Plan()
  for envelope in [flat(0, 1), flat(2, 3), flat(4, 5)] { _ = plan.add(envelope) }
  others = [plan.neurons[0], plan.neurons[2]]
  plan.place(1, 0, Handle { side: :upper, sample: 0, reach: 1 }, 9, :one_stretch)
  expect envelopes_in(plan, 0).map(envelope => envelope.curve(:upper)) == [[1, 1], [9, 3], [5, 5]]
  plan.remove(:b)
  expect plan.neurons == others
  plan.remove(:b)
  expect plan.neurons == others
}

test "a saved plan isn't read if two neurons share a letter, or its curves cross" {
  var plan = Plan()
  for envelope in [flat(0, 1), flat(2, 3)] { _ = plan.add(envelope) }
  saved = json.encode(plan)
  expect json.try_decode<Plan>(saved) == plan
  expect json.try_decode<Plan>(saved.replace(`"b"`, `"a"`)) is none
  expect json.try_decode<Plan>(saved.replace(`"lower":2`, `"lower":4`)) is none
}

test "a saved plan isn't read if a stretch has no curves" {
  saved = json.encode(fixtures.plan_of([flat(0, 1)]))
  expect json.try_decode<Plan>(saved.replace(`"times":[]`, `"times":[5]`)) is none
}

const middle_upper = Handle { side: :upper, sample: 2, reach: 2 }

fn upper_curves(plan: Plan) -> List<List<Level>> {
  plan.neurons[0].envelopes.map(envelope => envelope.curve(:upper))
}

test "in all stretches, a handle goes as far as it did where it's held, and bends until it stops" {
  var plan = plan_in_stretches([
    [(0, 100), (500, 540), (-900, -200)].map(((lower, upper)) => {
      flat(i32(lower), i32(upper), sample_count: 5)
    }),
  ])

  plan.place(0, 0, middle_upper, -300, :all_stretches)
  expect upper_curves(plan)
    == [[100, 50, 0, 50, 100], [540, 520, 500, 520, 540], [-200, -250, -300, -250, -200]]

  // It has stopped where it's held, so it goes no further anywhere.
  stopped = copy plan
  plan.place(0, 0, middle_upper, -1, :all_stretches)
  expect plan == stopped
}

test "in all stretches, a handle stops at a volt" {
  var plan = plan_in_stretches([[flat(-max_level, -max_level), flat(0, 5)]])
  plan.place(0, 0, Handle { side: :upper, sample: 0, reach: 1 }, max_level, :all_stretches)
  expect upper_curves(plan) == [[max_level, -max_level], [max_level, 5]]
}

test "a move in all stretches is the same as making it in each by hand" (seed: u16) {
  var rng = random.new(seed)
  count = 1 + rng.below(5)
  var together = plan_in_stretches(List.filled_by(3, _ => List.filled_by(count, _ => Envelope {
    bounds: List.filled_by(9, _ => {
      lower = i32(rng.between(-90, 90))
      Bounds { lower, upper: lower + i32(rng.below(60)) }
    }),
  })))

  var by_hand = copy together
  handles = spread(9, rng.below(9), 3)
  for _ in 0..4 {
    (index, held, handle) = (rng.below(3), rng.below(count), handles[rng.below(handles.size)])
    levels = by_hand.neurons[index].envelopes.map(it => it.level_at(handle))
    level = levels[held] + i32(rng.between(-80, 80))
    together.place(index, held, handle, level, :all_stretches)

    by_hand.place(index, held, handle, level, :one_stretch)
    amount = by_hand.neurons[index].envelopes[held].level_at(handle) - levels[held]
    for other, from in levels {
      if other != held {
        by_hand.place(index, other, handle, from + amount, :one_stretch)
      }
    }

    expect together == by_hand
  }
}
