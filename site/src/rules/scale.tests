import ./fixtures { recording_of }
import ./units { Level, Time }

test "a spike is off the scale just when 99% of the spikes are under a third of its size" (
  odd_ones: List<(Level, Level)>,
  usual: Level,
  count: u8,
) {
  shapes = odd_ones + List.filled(1 + 2 * Int(count), (Level(0), usual))
  rows = List.filled_by(shapes.size, i => (Time(i), shapes[i].0, shapes[i].1))
  sizes = shapes.map(((first, second)) => Int(max(max(first, -first), max(second, -second))))
  expect find_off_scale(recording_of(rows))
    == sizes.map(size => 100 * sizes.count(other => 3 * other < size) >= 99 * sizes.size)
}

test "it takes a hundred spikes for one to be off the scale" {
  (count, off) = each((1, 0), (99, 0), (100, 1))
  rows = List.filled_by(count, i => (Time(i), Level(0), Level(if i == 0 { -301 } else { 100 })))
  expect find_off_scale(recording_of(rows)).count(is_off => is_off) == off
}
