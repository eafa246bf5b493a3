import random
import ./fixtures { recording_of }
import ./units { Level }

fn recording_at(times: [Time]) -> Recording {
  recording_of(times.map(time => (time, Level(50), Level(-500))))
}

// What a detector reports of a hundred seconds of spikes that come at random, fifty to a second.
fn detected(dead_time: Int) -> List<Time> {
  var rng = random.new(1), times = List<Time>()
  for time in List.filled_by(5000, _ => Time(rng.below(100_000_000))).sorted() {
    if times.last() is some(last) and time - last < dead_time { continue }
    times.push(time)
  }

  times
}

test "spikes at random times never pass for one cell, whatever the dead time and the period" {
  dead_time = each(0, 700, 1450, 1950, 2000, 3000)
  limit = each(500, 1500, 2000, 5000)
  times = detected(dead_time)
  pairs = count_pairs(times, limit)
  weighed = weigh(recording_at(times), times.size, pairs, limit)
  expect weighed.verdict == if dead_time < limit { Verdict.mixed } else { Verdict.cannot_tell }

  // A count varies by about its square root.
  if weighed.by_chance is some(expected) {
    expect (F64(pairs) - expected).abs() < 3.0 * expected.sqrt()
  }
}

test "a dead time of zero hides no pairs, even if every spike is at the same moment" {
  expect weigh(recording_at([7, 7, 7]), 3, 3, 2000) == Evidence { verdict: :mixed, by_chance: 3.0 }
}
