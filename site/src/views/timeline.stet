// Cuts through the waveforms at one handle, and lays that slice out over the whole recording. A
// mixture shows as two bands, with the suspicious pairs as rungs between them. Drift shows as a
// slope, so this is also where a stretch is chosen and a time is picked for a cut.
import ../rules/pairs { is_pair }
import ../rules/units { Seconds, levels_per_microvolt }
import ../state/axes
import ../state/bench
import ../state/stepping
import ./dots { Dots }
import ./plot { Plot }
import ./save_warning { SaveReminder }
import ./stretch_controls { StretchTools }

const microseconds_per_second = 1_000_000.0

fn across(time: Int) -> Text { axes.times.from_left(F64(time)).to_fixed(4) }

// Where each stretch begins, and where the last one ends.
live edges: List<Text> = ["0"] + bench.settled.cuts.times.map(time => across(time)) + ["1"]

fn limit_lines(neuron: Size) -> Text {
  var path = ""
  for stretch, envelope in bench.current.neurons[neuron].envelopes {
    for level in [envelope.bounds[axes.sample].upper, envelope.bounds[axes.sample].lower] {
      path.add(
        "M{@edges[stretch]} {axes.timeline.from_top(F64(level)).to_fixed(4)}H{@edges[stretch + 1]}"
      )
    }
  }

  path
}

fn pick(event: PointerEvent) {
  time = axes.times.round_value_at(event.x, event.width)
  stretch = bench.settled.cuts.stretch_at(time)
  if stretch != bench.stretch { bench.choose(stretch) }
  stretch_controls.plan_cut(Seconds.units(time))
}

fn rung(first: Size, second: Size) -> Text {
  ends =
    [dots.places[first], dots.places[second]].map(((x, y)) => "{x.to_fixed(4)} {y.to_fixed(4)}")
  "M{ends[0]}L{ends[1]}"
}

// A burst is drawn as a chain, so there are never more rungs than spikes.
fn rungs(neuron: Size) -> Text {
  var path = ""
  for at, position in bench.members {
    if is_pair(bench.sorted.trains[neuron], at, at + 1, bench.settled.refractory) {
      path.add(rung(position, bench.members[at + 1]))
    }
  }

  path
}

pub view Timeline() {
  <section class="panel timeline" aria-label="Timeline">
    <header>
      <h2>"Each spike's voltage at {bench.opened.recording.offset_text(axes.sample)}"</h2>
      <SaveReminder/>
      if bench.index is some(index) and bench.pair_counts[index] > 0 {
        <small>"Red lines join suspicious pairs"</small>
        <button class="small" on.click={stepping.show_next_pair(index)}>
          if bench.inspected is :pair(_, _) { "Next pair" } else { "Show a pair" }
        </button>
      }
    </header>
    <StretchTools/>
    <Plot
      across={axes.times.in_units_of(microseconds_per_second)}
      across_unit="s"
      up={axes.timeline.in_units_of(F64(levels_per_microvolt))}
      up_unit="µV"
      rows={5}
    >
      <CutMarks/>
      <Dots/>
      if bench.index is some(index) { <Overlay neuron={index}/> }

      // With a keyboard, the tabs and the field for a cut take the place of this.
      <div class="moments" role="presentation" on.click={pick(event)}></div>
    </Plot>
  </section>
}

view CutMarks() {
  <svg viewBox="0 0 1 1" preserveAspectRatio="none" aria-hidden="true">
    if @edges.size > 2 {
      <path class="chosen" d="M{@edges[bench.stretch]} 0V1H{@edges[bench.stretch + 1]}V0Z"/>
    }
    <path class="cuts" d={bench.settled.cuts.times.map(time => "M{across(time)} 0V1").join("")}/>
    if stretch_controls.planned_cut is some(time) {
      <path class="planned" d="M{across(time.units)} 0V1"/>
    }
  </svg>
}

view Overlay(neuron: Size) {
  <svg viewBox="0 0 1 1" preserveAspectRatio="none" aria-hidden="true">
    <path class="limits" d={limit_lines(neuron)}/>
    <path class="rungs" d={rungs(neuron)}/>
    if bench.inspected is :pair(first, second) { <path class="inspected" d={rung(first, second)}/> }
  </svg>
}
