import json
import ./fixtures { recording_of }

fn spikes_at(times: [Time]) -> Recording { recording_of(times.map(time => (time, i32(0), i32(0)))) }

test "a spike at a cut is in the later stretch, and a stretch may be empty" {
  recording = spikes_at([0, 1, 4, 5, 5, 10])
  var cuts = Cuts()
  for time in [7, 10, 5, 6] { cuts = cuts.with_cut(recording, time) }
  expect List.filled_by(5, stretch => cuts.positions_of(recording, stretch))
    == [(0, 3), (3, 5), (5, 5), (5, 5), (5, 6)]
  expect List.filled_by(5, stretch => cuts.times_of(recording, stretch))
    == [(0, 5), (5, 6), (6, 7), (7, 10), (10, 10)]
  expect cuts.without(1).times == [5, 7, 10]
}

test "a cut is refused outside the spikes, on another, or beyond 24 stretches" {
  recording = spikes_at([-10, 100])
  var cuts = Cuts()
  expect cuts.with_cut(recording, each(-10, Int.min_value())) fails Refusal.too_early
  expect cuts.with_cut(recording, each(101, Int.max_value())) fails Refusal.too_late
  for time in 0..23 { cuts = cuts.with_cut(recording, time) }
  expect cuts.with_cut(recording, 5) fails Refusal.taken
  expect cuts.with_cut(recording, 50) fails Refusal.too_many
}

test "equal cuts are rounded down, even before time zero" {
  expect Cuts.equal(spikes_at([0, 10_000_000]), 3)?.times == [3_333_333, 6_666_666]
  expect Cuts.equal(spikes_at([-10, 0]), 3)?.times == [-7, -4]
  expect Cuts.equal(spikes_at([-units.max_time, units.max_time]), 24)?.times.get(11) == 0
}

test "a recording needs a microsecond for each equal stretch" {
  expect Cuts.equal(spikes_at([5, 8]), 3)?.times == [6, 7]
  expect Cuts.equal(spikes_at([5, each(5, 7)]), 3) is none
}

test "saved cuts aren't read if they're out of order" {
  expect json.try_decode<Cuts>(`{"times":[1,2]}`)?.times == [1, 2]
  expect json.try_decode<Cuts>(each(`{"times":[2,1]}`, `{"times":[1,1]}`)) is none
}

expect name_stretches([0]) == "stretch 1" and name_stretches([8, 9]) == "stretches 9 and 10"
expect name_stretches([1, 2, 3]) == "stretches 2 to 4"
expect name_stretches([0, 1, 4, 5, 6, 23]) == "stretches 1, 2, 5 to 7 and 24"
