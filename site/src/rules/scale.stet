// Finds the few spikes that are so large that they'd flatten all the others on a plot. This is only
// for drawing, and no label, count or suggestion depends on it.
import ./recording { Recording, Spike }

// A spike's largest voltage, ignoring the sign.
fn size_of(spike: Spike) -> Int {
  claim every level in spike.samples { -result <= level <= result }
  claim spike.samples.is_empty() or any level in spike.samples { level.abs() == result }

  spike.samples.map(level => Int(level.abs())).max() else 0
}

// The least size that at least 99% of these don't exceed.
fn usual_size(sizes: [Int]) -> Int {
  require not sizes.is_empty()
  claim 100 * sizes.count(size => size <= result) >= 99 * sizes.size
  claim 100 * sizes.count(size => size < result) < 99 * sizes.size

  sizes.sorted()[(99 * sizes.size).ceil_div(100) - 1]
}

// Whether each of the recording's spikes is more than three times the usual size.
pub fn find_off_scale(recording: Recording) -> List<Bool> {
  spec all_sizes = recording.spikes.map(spike => size_of(spike))
  claim result == all_sizes.map(size => size > 3 * usual_size(all_sizes))

  // So the plots always have room for nearly all of the spikes.
  claim 100 * result.count(is_off => is_off) <= recording.spikes.size

  sizes = recording.spikes.map(spike => size_of(spike))
  limit = 3 * usual_size(sizes)
  sizes.map(size => size > limit)
}
