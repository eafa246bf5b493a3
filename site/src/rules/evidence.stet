// Weighs what a neuron's spike times say about whether it's really one cell.
import ./pairs { count_pairs, pairs_within }
import ./recording { Recording }
import ./units { Time }

// Every refractory period is a whole number of bins, so no bar is partly suspicious.
pub const bin_width = 500
pub const bin_count = 40

// With this many pairs expected by chance, finding none would be a fluke about one time in twenty.
const least_telling = 3.0

// Up to this share of the pairs that chance would give is put down to a few stray spikes.
const stray_share = 0.05

pub table Verdict | title: Str               | tone: Literal {
  cannot_tell     | "Timing can't tell"      | "muted"
  too_few         | "Too few spikes to tell" | "muted"
  clean           | "No sign of mixing"      | "success"
  strays          | "A few strays"           | "warning"
  mixed           | "Likely a mixture"       | "danger"
}

// `by_chance` counts only the pairs that the detector could have seen. It's none if it saw none.
pub data Evidence { verdict: Verdict, by_chance: F64? }

// Judges a neuron of this recording that has so many spikes, and so many pairs within `limit`.
pub fn weigh(recording: Recording, spikes: Size, pairs: Int, limit: Size) -> Evidence {
  // No neuron is passed as clean by a recording in which no suspicious pair could be found.
  claim (result.verdict == :cannot_tell) == not has_close_spikes(recording, limit)
  claim (result.by_chance is none) == (result.verdict == :cannot_tell)
  claim if has_close_spikes(recording, limit) {
    (result.verdict is :strays | :mixed) == (pairs != 0)
  }

  dead_time = recording.dead_time() else limit
  if dead_time >= limit { return Evidence { verdict: :cannot_tell, by_chance: none } }
  by_chance = pairs_by_chance(spikes, recording.duration(), limit)
    - pairs_by_chance(spikes, recording.duration(), dead_time)
  Evidence { verdict: verdict(pairs, by_chance), by_chance }
}

spec fn has_close_spikes(recording: Recording, limit: Size) -> Bool {
  any later, spike in recording.spikes {
    any earlier in 0..later { (spike.time - recording.spikes[earlier].time).abs() < limit }
  }
}

fn verdict(pairs: Int, by_chance: F64) -> Verdict {
  // A neuron that has a suspicious pair is never passed as clean, and one with none isn't accused.
  claim (result is :strays | :mixed) == (pairs != 0)

  if pairs == 0 {
    return if by_chance < least_telling { :too_few } else { :clean }
  }

  if F64(pairs) <= stray_share * by_chance { :strays } else { :mixed }
}

// How many pairs would be within `limit`, on average, if the spikes fell at random in `duration`.
pub fn pairs_by_chance(spikes: Size, duration: Int, limit: Size) -> F64 {
  if limit == 0 { return 0.0 }
  clear = if duration <= limit { 0.0 } else { 1.0 - F64(limit) / F64(duration) }
  F64(spikes) * F64(max(spikes - 1, 0)) / 2.0 * (1.0 - clear * clear)
}

// How many pairs of spikes are each distance apart, which is known as an autocorrelogram.
pub fn gap_histogram(times: [Time]) -> List<Int> {
  require times.is_sorted()
  claim result.size == bin_count
  claim every bin, pairs in result {
    pairs == pairs_within(times, (bin + 1) * bin_width) - pairs_within(times, bin * bin_width)
  }

  within = List.filled_by(bin_count + 1, edge => count_pairs(times, edge * bin_width))
  List.filled_by(bin_count, bin => within[bin + 1] - within[bin])
}

expect gap_histogram([0, 499, 999, 20_500]) == [1, 2] + List.filled(37, 0) + [1]
expect pairs_by_chance(5, 4000, 2000) == 7.5 and pairs_by_chance(3, 0, 2000) == 3.0
expect verdict(0, 2.9) == :too_few and verdict(0, 3.0) == :clean
expect verdict(5, 100.0) == :strays and verdict(6, 100.0) == :mixed
