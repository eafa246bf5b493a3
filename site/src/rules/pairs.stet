// A neuron needs a rest after each spike, which is its refractory period. So two of its spikes that
// are closer than that make a suspicious pair.
import ./cuts { Cuts }
import ./units { Time }

// The refractory period, in microseconds.
pub type Refractory = Int where 500 <= it <= 5000 and it % 500 == 0

// This compares every time with every earlier one, so three spikes in a burst are three pairs.
pub spec fn pairs_within(times: [Time], limit: Int) -> Int {
  last = times.last() else return 0
  rest = times[..times.size - 1]
  pairs_within(rest, limit) + rest.count(time => (last - time).abs() < limit)
}

// How many pairs of these times are less than `limit` apart.
pub fn count_pairs(times: [Time], limit: Size) -> Int {
  proved require times.is_sorted()
  claim result == pairs_within(times, limit)

  var pairs = 0, first_close = 0
  for at, time in times {
    invariant pairs == pairs_within(times[..at], limit)
    invariant every i in 0..first_close { times[at - 1] - times[i] >= limit }

    while first_close < at and time - times[first_close] >= limit { first_close += 1 }
    pairs += at - first_close

    // Of the earlier times, just those from `first_close` on are close to this one.
    spec (far, near) = (times[..first_close], times[first_close..at])
    prove far.count(other => (time - other).abs() < limit) == 0
    prove near.count(other => (time - other).abs() < limit) == near.size
    prove times[..at] == far + near
  }

  pairs
}

// The suspicious pair that comes after `previous`, as two places in `times`. After the last pair it
// starts again.
pub fn next_pair(times: [Time], limit: Size, previous: (Size, Size)?) -> (Size, Size)? {
  var from = 0
  if previous is some((first, second)) {
    if is_pair(times, first, second + 1, limit) { return (first, second + 1) }
    from = first + 1
  }

  for step in 0..times.size {
    first = (from + step) % times.size
    if is_pair(times, first, first + 1, limit) { return (first, first + 1) }
  }

  none
}

pub fn is_pair(times: [Time], first: Int, second: Int, limit: Size) -> Bool {
  second < times.size and times[second] - times[first] < limit
}

// Whether the spike at this place is one of a suspicious pair.
spec fn is_in_pair(times: [Time], at: Int, limit: Int) -> Bool {
  any other in 0..times.size { other != at and (times[other] - times[at]).abs() < limit }
}

// The stretches that have either spike of a suspicious pair, in order.
pub fn stretches_with_pairs(times: [Time], limit: Size, cuts: Cuts) -> List<Size> {
  require times.is_sorted()
  claim every stretch: Size {
    result.has(stretch) == any at, time in times {
      cuts.stretch_at(time) == stretch and is_in_pair(times, at, limit)
    }
  }

  var found = List<Size>()
  for at, time in times {
    invariant every stretch: Size {
      found.has(stretch) == any done in 0..at {
        cuts.stretch_at(times[done]) == stretch and is_in_pair(times, done, limit)
      }
    }

    if is_pair(times, at, at + 1, limit) or (at > 0 and is_pair(times, at - 1, at, limit)) {
      found.push_unique(cuts.stretch_at(time))
    }
  }

  found
}
