// The times at which a recording is cut into stretches. A stretch is known by its place among them,
// so cut n lies between stretches n and n + 1. A person counts them from 1.
import json { Json }
import ./recording { Recording }
import ./units { Time }

pub const max_stretches = 24

pub type EqualCount = Int where 2 <= it <= max_stretches

pub type Cuts { pub readonly times: List<Time> }
  claim @times.size < max_stretches
  // allow(slow-guard): There are at most 23 cuts.
  claim every later in 0..@times.size {
    every earlier in 0..later { @times[earlier] < @times[later] }
  }

pub Cuts is Json

// Why a cut can't be made.
pub type Refusal = too_early | too_late | taken | too_many

pub fn Cuts.new() -> Cuts { Cuts { times: [] } }

pub fn Cuts.stretch_count(self) -> Size { @times.size + 1 }

pub fn Cuts.stretch_at(self, time: Int) -> Size {
  // A spike that's exactly at a cut is in the later stretch.
  claim result <= @times.size
  claim every i, cut in @times { (cut <= time) == (i < result) }

  @times.find_where(cut => cut > time) else @times.size
}

// A stretch's first moment, and the next one's. The outer stretches end at the outer spikes.
pub fn Cuts.times_of(self, recording: Recording, stretch: Size) -> (Time, Time) {
  require stretch < @stretch_count()

  from = if stretch == 0 { recording.start() } else { @times[stretch - 1] }
  (from, @times.get(stretch) else recording.end())
}

// The position of a stretch's first spike, and the one after its last.
pub fn Cuts.positions_of(self, recording: Recording, stretch: Size) -> (Size, Size) {
  claim result.0 <= result.1 <= recording.spikes.size
  claim every position, spike in recording.spikes {
    (result.0 <= position < result.1) == (@stretch_at(spike.time) == stretch)
  }

  (
    recording.spikes.partition_point(spike => @stretch_at(spike.time) < stretch),
    recording.spikes.partition_point(spike => @stretch_at(spike.time) <= stretch),
  )
}

pub spec fn Cuts.allow(self, recording: Recording, time: Int) -> Bool {
  recording.spikes[0].time < time <= recording.spikes[recording.spikes.size - 1].time
    and not @times.any(cut => cut == time)
    and @times.size + 2 <= 24
}

// These are the cuts of `before`, and one more at this time.
pub spec fn Cuts.is_cut_at(self, before: Cuts, time: Int) -> Bool {
  at = before.stretch_at(time)
  @times.size == before.times.size + 1 and @times[at] == time and every i, cut in before.times {
    @times[if i < at { i } else { i + 1 }] == cut
  }
}

pub fn Cuts.with_cut(self, recording: Recording, time: Int) -> Cuts fails Refusal {
  claim succeeds == @allow(recording, time)
  claim if succeeds { result.is_cut_at(self, time) }

  if time <= recording.start() { fail Refusal.too_early }
  if time > recording.end() { fail Refusal.too_late }
  if @times.has(time) { fail Refusal.taken }
  if @stretch_count() == max_stretches { fail Refusal.too_many }
  var times = @times
  times.insert(@stretch_at(time), time)
  Cuts { times }
}

pub fn Cuts.without(self, cut: Size) -> Cuts {
  require cut < @times.size
  claim result.times == @times[..cut] + @times[cut + 1..]

  var times = @times
  times.remove(cut)
  Cuts { times }
}

// Leaves out the cuts that this recording would have refused as too early or too late.
pub fn Cuts.within(self, recording: Recording) -> Cuts {
  claim every cut in result.times { recording.start() < cut <= recording.end() }

  Cuts { times: @times[@stretch_at(recording.start())..@stretch_at(recording.end())].list() }
}

// Cuts from the first spike to the last, each rounded down to a microsecond. It's none if they're
// too close for that, since the first cut would fall on the first spike.
pub fn Cuts.equal(recording: Recording, count: EqualCount) -> Cuts? {
  claim (result is none) == (recording.duration() < count)
  claim if result is some(cuts) {
    cuts.stretch_count() == count and every i, cut in cuts.times {
      0 <= (i + 1) * recording.duration() - (cut - recording.start()) * count < count
        and recording.start() < cut <= recording.end()
    }
  }

  if recording.duration() < count { return none }
  Cuts {
    times: List.filled_by(
      count - 1,
      i => recording.start() + (i + 1) * recording.duration() / count,
    ),
  }
}

// Names some stretches, which are in order, as in "stretches 1, 2 and 5 to 9".
pub fn name_stretches(stretches: [Size]) -> Text {
  var runs = List<List<Int>>()
  for stretch in stretches {
    if runs.last()?.last() != Int(stretch) { runs.push([]) }
    runs[runs.size - 1].push(stretch + 1)
  }

  names = runs.flat_map(run => {
    if run.size < 3 { run.map(it => "{it}") } else { ["{run[0]} to {run[run.size - 1]}"] }
  })

  listed = match names {
    [_, _, ..] => "{names[..names.size - 1].join(", ")} and {names[names.size - 1]}"
    else => names.join("")
  }

  "{if stretches.size == 1 { "stretch" } else { "stretches" }} {listed}"
}
