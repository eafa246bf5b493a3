// Handles are where a person takes hold of a curve. They hold no voltages of their own, so there
// can be more or fewer of them without any change to the curve.
import ./units { Level }

pub const full_pull = 1000

// The thousandths of a handle's move that a sample follows.
pub type Pull = Int where 0 <= it <= full_pull

pub table Side | title: Str | inward: Int {
  upper        | "Upper"    | -1
  lower        | "Lower"    | 1
}

// `reach` is the number of samples from this handle to the next.
pub data Handle { side: Side, sample: Size, reach: Size } where reach >= 1

// Whether a sample is at or past the next handle on either side, if the curve has room for one.
pub spec fn Handle.is_far_from(self, sample: Int, sample_count: Int) -> Bool {
  0 <= sample <= @sample - @reach or @sample + @reach <= sample < sample_count
}

// The pull eases off to nothing at the next handle. A curve's ends follow their outermost handles.
pub fn Handle.pull_at(self, sample: Size, sample_count: Size) -> Pull {
  claim if sample == @sample { result == full_pull }
  claim if @is_far_from(sample, sample_count) { result == 0 }

  is_first = @sample < @reach
  is_last = @sample + @reach >= sample_count
  gap = (sample - @sample).abs()
  if gap == 0 or (is_first and sample < @sample) or (is_last and sample > @sample) {
    return full_pull
  }

  if gap >= @reach { return 0 }
  nearness = 1.0 - F64(gap) / F64(@reach)
  eased = nearness * nearness * (3.0 - 2.0 * nearness)
  (eased * F64(full_pull)).round().to_int_clamped(0, full_pull)
}

// How far a sample moves when its handle goes from one voltage to another. Each end is rounded, and
// not the distance between them, so that many small moves add up to one large one.
pub fn share_of_move(pull: Pull, from: Int, to: Int) -> Int {
  claim (result * full_pull - (to - from) * pull).abs() < full_pull

  (to * pull).floor_div(full_pull) - (from * pull).floor_div(full_pull)
}

// The least distance that a handle at `from` has to go inward, to move a sample more than
// `clearance`.
pub fn depth_to_pass(pull: Pull, side: Side, from: Level, clearance: u32) -> Int {
  require pull > 0
  claim share_of_move(pull, from, from + result * side.inward) * side.inward > clearance
  claim share_of_move(pull, from, from + (result - 1) * side.inward) * side.inward <= clearance

  rounded_off = (Int(from) * pull).floor_mod(full_pull)
  head_start = if side == :lower { rounded_off } else { full_pull - 1 - rounded_off }
  ((Int(clearance) + 1) * full_pull - head_start).ceil_div(pull)
}

// Spaces about `wanted` handles evenly along each curve, with one of them on the sample `peak`.
pub fn spread(sample_count: Size, peak: Size, wanted: Size) -> List<Handle> {
  require wanted >= 1
  claim every handle in result { handle.sample < sample_count }
  claim every handle in result {
    every other in result {
      other.reach == handle.reach
        and (other.sample == handle.sample or handle.is_far_from(other.sample, sample_count))
    }
  }

  reach = max(1, sample_count.ceil_div(wanted))
  var samples = List<Size>()
  for sample in peak % reach..sample_count by reach {
    invariant every earlier in samples { earlier + reach <= sample and earlier < sample_count }
    invariant every one in samples {
      every other in samples { one == other or (one - other).abs() >= reach }
    }

    samples.push(sample)
  }

  samples.map(sample => Handle { side: :upper, sample, reach })
    + samples.map(sample => Handle { side: :lower, sample, reach })
}

expect spread(12, 5, 3).map(handle => handle.sample) == [1, 5, 9, 1, 5, 9]
expect spread(2, 1, 10).map(handle => handle.sample) == [0, 1, 0, 1]

test "moving all of a curve's handles together moves all of the curve as far" {
  handles = spread(48, each(0, 14, 47), each(6, 10, 16)).filter(handle => handle.side == :upper)
  for sample in 0..48 {
    expect handles.sum(handle => Int(handle.pull_at(sample, 48))) == full_pull
  }
}

test "each curve has a handle on the peak, and every sample follows one" (size: u8, place: u8) {
  sample_count = Size(size) + 2
  peak = place % sample_count
  handles = spread(sample_count, peak, each(6, 12, 24))
  for side in Side.all {
    curve = handles.filter(handle => handle.side == side)
    expect curve.count(handle => handle.sample == peak) == 1
    for sample in 0..sample_count {
      expect curve.any(handle => handle.pull_at(sample, sample_count) >= full_pull / 2)
    }
  }
}
