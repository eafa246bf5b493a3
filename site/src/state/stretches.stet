// Making and removing cuts, following the drift across them, and what the page has to say about
// that.
import ../rules/cuts { EqualCount, Refusal, max_stretches, name_stretches }
import ../rules/following { Direction, Followed, Route }
import ../rules/plan { Letter }
import ../rules/units { short_seconds }
import ./bench

// Returns false if the cut is refused.
pub fn cut(time: Int) -> Bool {
  next = bench.settled.with_cut(bench.opened.recording, time) catch refusal {
    bench.report(:refusal("Can't cut at {short_seconds(time)} s. {reason_for(refusal)}"))
    return false
  }

  bench.change(plan => plan = next)
  true
}

fn reason_for(refusal: Refusal) -> Text {
  recording = bench.opened.recording
  match refusal {
    :too_early => "A cut has to be after the first spike, at {short_seconds(recording.start())} s."
    :too_late => "That's after the last spike, at {short_seconds(recording.end())} s."
    :taken => "There's a cut there already."
    :too_many => "There can be at most {max_stretches} stretches."
  }
}

pub fn cut_equally(count: EqualCount) {
  next = bench.settled.with_equal_cuts(bench.opened.recording, count) else return bench.report(
    :refusal(
      "The recording is too short for {count} stretches. A cut would fall on its first spike."
    )
  )

  bench.change(plan => plan = next)
  bench.choose(0)
}

pub fn remove_cut(place: Size) {
  next = bench.settled.without_cut(place)
  bench.change(plan => plan = next)
}

// The stretches that following would go through.
pub fn lying(direction: Direction) -> List<Size> {
  route = Route { start: bench.stretch, direction }
  List.filled_by(bench.settled.cuts.stretch_count(), it => Size(it)).filter(it => route.has(it))
}

// Follows just this neuron, or else all of them.
pub fn follow(only: Letter?, direction: Direction) {
  route = Route { start: bench.stretch, direction }
  asked = Letter.all.filter(letter => only is none or only == letter)
  Followed { plan: next, lost } =
    following.follow(bench.opened.recording, bench.settled, route, asked)
  bench.change(plan => plan = next)

  var warnings = List<Text>()
  for i, neuron in next.neurons {
    if lost[i].is_empty() { continue }
    warnings.push(
      "Found too few of {neuron.letter.title()}'s spikes in {name_stretches(lost[i])}, so its curves were carried on unmoved."
    )
  }

  whom = only?.title() else "all neurons"
  done = "Followed {whom} through {name_stretches(lying(direction))}. That's a guess, so check it on the timeline."
  bench.report(:followed(done: done, warnings: warnings))
}
