// An envelope is a pair of curves, each with a voltage for every sample. Curves and spikes are both
// drawn as straight lines between samples, so a spike that fits at the samples fits all along.
import json { Json }
import ./handle { Handle, Pull, Side, share_of_move }
import ./units { Level, max_level }

// How far a handle is moved, in levels. Up is positive.
pub type Distance = Int where -2 * max_level <= it <= 2 * max_level

// How far both curves are moved at each sample, in levels.
pub type Shift = List<Int>

// The two curves at one sample. They may touch, but can't cross.
pub data Bounds is Json { lower: Level, upper: Level } where lower <= upper

pub data Envelope is Json { bounds: List<Bounds> }

pub fn Bounds.level(self, side: Side) -> Level {
  claim if side == :upper { result == @upper }
  claim if side == :lower { result == @lower }

  if side == :upper { @upper } else { @lower }
}

// Where a curve ends up if it's sent to `wanted`. It stops at the other curve, and at a volt.
pub spec fn Bounds.nearest_allowed(self, side: Side, wanted: Int) -> Int {
  match side {
    :upper => max(min(wanted, max_level), Int(@lower))
    :lower => min(max(wanted, -max_level), Int(@upper))
  }
}

pub fn Bounds.moved(self, side: Side, distance: Distance) -> Bounds {
  match side {
    :upper => Bounds { ..self, upper: i32((Int(@upper) + distance).clamp(@lower, max_level)) }
    :lower => Bounds { ..self, lower: i32((Int(@lower) + distance).clamp(-max_level, @upper)) }
  }
}

// A spike fits if it stays between the curves at every sample. Touching a curve counts as inside.
pub fn Envelope.fits(self, samples: [Level]) -> Bool {
  claim result
    == (samples.size == @bounds.size
      and every i in 0..samples.size { @bounds[i].lower <= samples[i] <= @bounds[i].upper })

  if samples.size != @bounds.size { return false }
  for i, bounds in @bounds {
    if samples[i] < bounds.lower or samples[i] > bounds.upper { return false }
  }

  true
}

pub spec fn Envelope.is_inside(self, outer: Envelope) -> Bool {
  @bounds.size == outer.bounds.size and every i, bounds in @bounds {
    outer.bounds[i].lower <= bounds.lower and bounds.upper <= outer.bounds[i].upper
  }
}

// Moves the curves out just far enough for this spike to fit.
pub fn Envelope.widened_for(self, samples: [Level]) -> Envelope {
  require samples.size == @bounds.size

  bounds = List.filled_by(@bounds.size, i => Bounds {
    lower: min(@bounds[i].lower, samples[i]),
    upper: max(@bounds[i].upper, samples[i]),
  })

  Envelope { bounds }
}

pub spec fn Envelope.has_gaps_of(self, other: Envelope) -> Bool {
  @bounds.size == other.bounds.size and every i, bounds in @bounds {
    bounds.upper - bounds.lower == other.bounds[i].upper - other.bounds[i].lower
  }
}

// Moves both curves together. If one reaches a volt, both stop.
pub fn Envelope.shifted(self, shift: Shift) -> Envelope {
  require shift.size == @bounds.size
  claim result.has_gaps_of(self)

  bounds = List.filled_by(@bounds.size, i => {
    Bounds { lower, upper } = @bounds[i]
    distance = shift[i].clamp(-max_level - Int(lower), max_level - Int(upper))
    Bounds { lower: i32(lower + distance), upper: i32(upper + distance) }
  })

  Envelope { bounds }
}

pub fn Envelope.curve(self, side: Side) -> List<Level> { @bounds.map(bounds => bounds.level(side)) }

pub fn Envelope.level_at(self, handle: Handle) -> Level {
  require handle.sample < @bounds.size

  @bounds[handle.sample].level(handle.side)
}

// Bends one curve around a handle.
pub fn Envelope.moved(self, handle: Handle, distance: Distance) -> Envelope {
  require handle.sample < @bounds.size
  claim result.bounds.size == @bounds.size
  claim every i, bounds in @bounds {
    every side: Side {
      side == handle.side or result.bounds[i].level(side) == bounds.level(side)
    }
  }

  claim if distance * handle.side.inward >= 0 { result.is_inside(self) }

  // Each sample follows by its share of the distance, and the handle's own follows all the way.
  claim every i, bounds in @bounds {
    share = share_of_move(
      handle.pull_at(i, @bounds.size),
      @level_at(handle),
      @level_at(handle) + distance,
    )
    wanted = bounds.level(handle.side) + (if i == handle.sample { distance } else { share })
    result.bounds[i].level(handle.side) == bounds.nearest_allowed(handle.side, wanted)
  }

  // What was drawn from the next handles on is kept.
  claim every i, bounds in @bounds {
    if handle.is_far_from(i, @bounds.size) { result.bounds[i] == bounds }
  }

  from = Int(@level_at(handle))
  bounds = List.filled_by(@bounds.size, i => {
    share = share_of_move(handle.pull_at(i, @bounds.size), from, from + distance)
    @bounds[i].moved(handle.side, share)
  })

  Envelope { bounds }
}

// Moves a handle to `level`, or as near as the other curve allows.
pub fn Envelope.placed(self, handle: Handle, level: Level) -> Envelope {
  require handle.sample < @bounds.size
  claim result == @moved(handle, result.level_at(handle) - @level_at(handle))
  claim result.level_at(handle) == @bounds[handle.sample].nearest_allowed(handle.side, level)

  from = Int(@level_at(handle))
  to = @bounds[handle.sample].moved(handle.side, level - from).level(handle.side)
  @moved(handle, to - from)
}

// Moves a handle by `distance`, or as much of it as the other curve allows.
pub fn Envelope.placed_by(self, handle: Handle, distance: Distance) -> Envelope {
  require handle.sample < @bounds.size
  claim result == @placed(handle, result.level_at(handle))
  claim result.level_at(handle)
    == @bounds[handle.sample].nearest_allowed(handle.side, @level_at(handle) + distance)

  @placed(handle, @bounds[handle.sample].moved(handle.side, distance).level(handle.side))
}

// A handle that stops on its way to a voltage leaves the same curves as one that goes straight
// there.
pub proof fn steps_add_up(envelope: Envelope, handle: Handle, stop: Level, goal: Level) {
  require handle.sample < envelope.bounds.size
  require min(envelope.level_at(handle), goal) <= stop <= max(envelope.level_at(handle), goal)

  claim envelope.placed(handle, stop).placed(handle, goal) == envelope.placed(handle, goal)

  // Each sample's two shares go the same way, so the other curve stops it in the same place.
  spec (from, halfway) = (envelope.level_at(handle), envelope.placed(handle, stop).level_at(handle))
  spec to = envelope.placed(handle, goal).level_at(handle)
  prove envelope.placed(handle, stop).placed(handle, goal).level_at(handle) == to
  prove every pull: Pull {
    (first, second) = (share_of_move(pull, from, halfway), share_of_move(pull, halfway, to))
    (first >= 0 and second >= 0) or (first <= 0 and second <= 0)
  }
}

// The curves depend on where a handle ends up, and not on how much further it was sent.
pub proof fn stops_with_its_handle(envelope: Envelope, handle: Handle, level: Level) {
  require handle.sample < envelope.bounds.size

  spec placed = envelope.placed(handle, level)
  claim placed == envelope.placed(handle, placed.level_at(handle))
}
