// Moves neurons' curves along with their spikes, through the stretches on one side of a chosen one.
// Where they go is tracking.stet's guess, and these rules hold whatever it guesses.
import ./envelope { Envelope, Shift }
import ./plan { Letter, Plan }
import ./recording { Recording, Spike }
import ./tracking { Tracker }

pub table Direction | step: Int {
  later             | 1
  earlier           | -1
}

// The stretches that lie in one direction from `start`, which isn't among them.
pub data Route { start: Size, direction: Direction }

pub fn Route.has(self, stretch: Int) -> Bool {
  if @direction == :later { stretch > @start } else { stretch < @start }
}

// `lost` has, for each neuron, the stretches in which too few of its spikes were found.
pub data Followed { plan: Plan, lost: List<List<Size>> }

// Off the route, the curves are as they were. On it they have the gaps of the route's start, and in
// the `lost` stretches they're those of the stretch before.
pub spec fn is_carried(after: [Envelope], before: [Envelope], route: Route, lost: [Size]) -> Bool {
  route.start < before.size and after.size == before.size and every stretch, curves in after {
    if route.has(stretch) {
      curves.has_gaps_of(before[route.start])
        and (not lost.has(stretch) or curves == after[stretch - route.direction.step])
    } else {
      curves == before[stretch] and not lost.has(stretch)
    }
  }
}

pub fn follow(recording: Recording, plan: Plan, route: Route, asked: [Letter]) -> Followed {
  require route.start < plan.cuts.stretch_count() and plan.suits(recording)
  claim result.plan.cuts == plan.cuts and result.plan.refractory == plan.refractory
  claim result.plan.neurons.size == plan.neurons.size == result.lost.size
  claim every i, was in plan.neurons {
    now = result.plan.neurons[i]
    if asked.has(was.letter) {
      now.letter == was.letter
        and now.peak == was.peak
        and is_carried(now.envelopes, was.envelopes, route, result.lost[i])
    } else {
      now == was and result.lost[i].is_empty()
    }
  }

  shifts = shifts_along(recording, plan, route)
  var moved = plan, lost = List.filled(plan.neurons.size, List<Size>())
  for i, neuron in plan.neurons {
    if not asked.has(neuron.letter) { continue }
    (envelopes, lost_in) = carry(neuron.envelopes, route, shifts[i])
    moved.set_envelopes(i, envelopes)
    lost[i] = lost_in
  }

  Followed { plan: moved, lost }
}

// For each neuron and each stretch on the route, how far it has drifted, if it was found there.
fn shifts_along(recording: Recording, plan: Plan, route: Route) -> List<List<Shift?>> {
  count = plan.cuts.stretch_count()
  var shifts: List<List<Shift?>> = List.filled(plan.neurons.size, List.filled(count, none))
  var tracker = Tracker(
    spikes_in(recording, plan, route.start),
    plan.neurons.map(neuron => neuron.envelopes[route.start]),
  )
  var stretch = route.start + route.direction.step
  while 0 <= stretch < count {
    for i, shift in tracker.advance(spikes_in(recording, plan, stretch)) {
      shifts[i][stretch] = shift
    }

    stretch += route.direction.step
  }

  shifts
}

fn spikes_in(recording: Recording, plan: Plan, stretch: Size) -> [Spike] {
  (from, to) = plan.cuts.positions_of(recording, stretch)
  recording.spikes[from..to]
}

// One neuron's curves in every stretch, and the stretches on the route that have no shift.
fn carry(before: [Envelope], route: Route, shifts: [Shift?]) -> (List<Envelope>, List<Size>) {
  require route.start < before.size and shifts.size == before.size
  claim is_carried(result.0, before, route, result.1)
  claim every at, shift in shifts { result.1.has(at) == (route.has(at) and shift is none) }

  var after = before.list(), lost = List<Size>()
  var stretch = route.start + route.direction.step
  while 0 <= stretch < before.size {
    // The stretches between the start and this one are done, and the rest are as they were.
    invariant after.size == before.size and route.has(stretch)
    invariant every at, curves in after {
      if min(route.start, stretch) < at < max(route.start, stretch) {
        curves.has_gaps_of(before[route.start])
          and lost.has(at) == (shifts[at] is none)
          and (not lost.has(at) or curves == after[at - route.direction.step])
      } else {
        curves == before[at] and not lost.has(at)
      }
    }

    if shifts[stretch] is some(shift) {
      after[stretch] = before[route.start].shifted(shift)
    } else {
      after[stretch] = copy after[stretch - route.direction.step]
      lost.push(stretch)
    }

    stretch += route.direction.step
  }

  (after, lost.sorted())
}
