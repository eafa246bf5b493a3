// Finds spikes of one shape, and draws a first envelope around them for a person to refine.
import ./envelope { Bounds, Envelope }
import ./recording { Recording }
import ./units { levels_per_microvolt, nearest_level }

// A family is found from a core of this many spikes, if the pool has plenty.
const largest_core = 24

// A relative may be this many times as far from the mean as the typical member, in squared
// distance.
const reach = 2.0

// A spike that's this many times as far isn't a noisy member, but a stranger.
const strangeness = 4.0

// A new envelope's curves are this many standard deviations from the mean.
const deviations = 3.6

const seeds_to_try = 24

// Spikes are known by their positions in the recording.
data Neighbor { position: Size, distance: F64 }

// An envelope for the spike at `seed`, and for those in `pool` that are like it.
pub fn wrap_like(recording: Recording, pool: [Size], seed: Size) -> Envelope {
  require not pool.is_empty() and seed < recording.spikes.size
  claim result.fits(recording.spikes[seed].samples)

  wrap(recording, relatives(recording, pool, seed)).widened_for(recording.spikes[seed].samples)
}

// The spikes in `pool` that have the same shape as the one at `seed`.
fn relatives(recording: Recording, pool: [Size], seed: Size) -> List<Size> {
  // A core that's larger than the seed's family drifts off to another, so then a smaller is tried.
  var size = core_size_for(pool)
  while size > 0 {
    family = grown(recording, pool, seed, size)
    typical = by_distance(recording, family, family)[family.size / 2].distance
    if by_distance(recording, [seed], family)[0].distance <= strangeness * typical { return family }
    size /= 2
  }

  [seed]
}

// First moves from the seed to the thick of a family, and then grows out to that family's edge.
fn grown(recording: Recording, pool: [Size], seed: Size, core_size: Size) -> List<Size> {
  var family: List<Size> = [seed]
  for _ in 0..3 {
    family = by_distance(recording, pool, family).first_items(core_size).map(it => it.position)
  }

  for _ in 0..8 {
    nearest = by_distance(recording, pool, family)
    furthest = reach * nearest[family.size / 2].distance
    family = nearest.filter(it => it.distance <= furthest).map(it => it.position)
  }

  family
}

// A spike from the most tightly packed part of `pool`, going by a sample of it.
pub fn likely_seed(recording: Recording, pool: [Size]) -> Size? {
  count = min(pool.size, seeds_to_try)
  seeds = List.filled_by(count, i => pool[i * pool.size / count])
  spreads = seeds.map(seed => {
    by_distance(recording, pool, [seed]).first_items(core_size_for(pool)).sum(it => it.distance)
  })

  seeds[try spreads.find_min_by(spread => spread)]
}

// An envelope that follows the mean of these spikes, and holds nearly all of them.
pub fn wrap(recording: Recording, family: [Size]) -> Envelope {
  require not family.is_empty()
  claim result.bounds.size == recording.sample_count

  mean = mean_shape(recording, family)
  variances = List.filled_by(recording.sample_count, i => {
    family.sum(position => squared(F64(recording.spikes[position].samples[i]) - mean[i]))
      / F64(family.size)
  })

  bounds = List.filled_by(recording.sample_count, i => {
    nearby = variances[max(0, i - 1)..min(variances.size, i + 2)]
    margin = deviations * (nearby.sum() / F64(nearby.size)).sqrt() + F64(levels_per_microvolt)
    Bounds { lower: nearest_level(mean[i] - margin), upper: nearest_level(mean[i] + margin) }
  })

  Envelope { bounds }
}

// A core of one has no spread to grow by, so even a small pool gives a few spikes if it can.
fn core_size_for(pool: [Size]) -> Size {
  (pool.size / 8).clamp(min(3, pool.size.ceil_div(2)), largest_core)
}

// All of `pool`, starting with the spike that's most like the mean of `around`.
fn by_distance(recording: Recording, pool: [Size], around: [Size]) -> List<Neighbor> {
  mean = mean_shape(recording, around)
  neighbors = pool.map(position => {
    var distance = 0.0
    for i, level in recording.spikes[position].samples { distance += squared(F64(level) - mean[i]) }
    Neighbor { position, distance }
  })

  neighbors.sorted_by(neighbor => neighbor.distance)
}

fn mean_shape(recording: Recording, family: [Size]) -> List<F64> {
  var sums = List.filled(recording.sample_count, 0.0)
  for position in family {
    for i, level in recording.spikes[position].samples { sums[i] += F64(level) }
  }

  sums.map(sum => sum / F64(family.size))
}

fn squared(x: F64) -> F64 { x * x }
