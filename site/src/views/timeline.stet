// Cuts through the waveforms at one handle, and lays that slice out over the whole recording. A
// mixture shows as two bands, with the suspicious pairs as rungs between them. Drift shows as a
// slope, so this is also where a stretch is chosen and a time is picked for a cut.
import browser
import ../rules/pairs { is_pair, next_pair }
import ../rules/units { Seconds, levels_per_microvolt }
import ../state/axes
import ../state/bench
import ../state/coloring
import ./plot { Plot }
import ./save_warning { SaveReminder }
import ./stretches { StretchTools }

const microseconds_per_second = 1_000_000.0

// Where each spike's dot is, as shares of the plot's width and height. One that's off the scale
// stops at the edge, so that it still shows when it came.
live places = List.filled_by(axes.slice.size, position => {
  time = bench.opened.recording.spikes[position].time
  down = axes.timeline.from_top(axes.slice[position])
  (
    axes.times.from_left(F64(time)),
    if axes.is_off_scale[position] { down.clamp(0.0, 1.0) } else { down },
  )
})

fn across(time: Int) -> Text { axes.times.from_left(F64(time)).to_fixed(4) }

// Where each stretch begins, and where the last one ends.
live edges: List<Text> = ["0"] + bench.settled.cuts.times.map(time => across(time)) + ["1"]

fn limit_lines(neuron: Size) -> Text {
  var path = ""
  for stretch, envelope in bench.current.neurons[neuron].envelopes {
    for level in [envelope.bounds[axes.sample].upper, envelope.bounds[axes.sample].lower] {
      path.add(
        "M{@edges[stretch]} {axes.timeline.from_top(F64(level)).to_fixed(4)}H{@edges[stretch + 1]}"
      )
    }
  }

  path
}

fn pick(event: PointerEvent) {
  time = axes.times.round_value_at(event.x, event.width)
  stretch = bench.settled.cuts.stretch_at(time)
  if stretch != bench.stretch { bench.choose(stretch) }
  stretches.plan_cut(Seconds.units(time))
}

fn rung(first: Size, second: Size) -> Text {
  ends = [@places[first], @places[second]].map(((x, y)) => "{x.to_fixed(4)} {y.to_fixed(4)}")
  "M{ends[0]}L{ends[1]}"
}

// A burst is drawn as a chain, so there are never more rungs than spikes.
fn rungs(neuron: Size) -> Text {
  var path = ""
  for at, position in bench.members {
    if is_pair(bench.sorted.trains[neuron], at, at + 1, bench.settled.refractory) {
      path.add(rung(position, bench.members[at + 1]))
    }
  }

  path
}

fn inspected_pair() -> (Size, Size)? {
  :pair(first, second) = bench.inspected else return none
  (try bench.members.find(first), try bench.members.find(second))
}

fn show_next_pair(neuron: Size) {
  (first, second) =
    next_pair(bench.sorted.trains[neuron], bench.settled.refractory, inspected_pair()) else return
  bench.show_pair(bench.members[first], bench.members[second])
}

fn paint_dots(canvas: HTMLCanvasElement) {
  sharpness = window.device_pixel_ratio
  (width, height) = (F64(canvas.client_width) * sharpness, F64(canvas.client_height) * sharpness)
  canvas.width = width
  canvas.height = height
  pen = canvas.get_context("2d") else return
  size = sharpness * (if @places.size < 500 { 4.0 } else { 2.0 })
  colors = coloring.colors
  for (color, strength) in coloring.coats {
    pen.fill_style = color.css(opacity: if strength < 1.0 { 0.3 } else { 0.8 })
    for position, own_color in colors {
      if own_color != color { continue }
      (x, y) = @places[position]
      pen.fill_rect(x * width - size / 2.0, y * height - size / 2.0, size, size)
    }
  }
}

pub view Timeline() {
  task paint {
    restart on coloring.colors, coloring.coats, @places

    await next_draw()
    loop {
      paint_dots(document.element("canvas#dots"))
      await Window.wait_for(["resize"])
    }
  }

  <section class="panel timeline" aria-label="Timeline">
    <header>
      <h2>"Each spike's voltage at {bench.opened.recording.offset_text(axes.sample)}"</h2>
      <SaveReminder/>
      if bench.index is some(index) and bench.pair_counts[index] > 0 {
        <small>"Red lines join suspicious pairs"</small>
        <button class="small" on.click={show_next_pair(index)}>
          if bench.inspected is :pair(_, _) { "Next pair" } else { "Show a pair" }
        </button>
      }
    </header>
    <StretchTools/>
    <Plot
      across={axes.times.in_units_of(microseconds_per_second)}
      across_unit="s"
      up={axes.timeline.in_units_of(F64(levels_per_microvolt))}
      up_unit="µV"
      rows={5}
    >
      <Stretches/>
      <canvas
        id="dots"
        role="img"
        aria-label="The spikes' voltages over the whole recording"
      ></canvas>
      if bench.index is some(index) { <Overlay neuron={index}/> }

      // With a keyboard, the tabs and the field for a cut take the place of this.
      <div class="moments" role="presentation" on.click={pick(event)}></div>
    </Plot>
  </section>
}

view Stretches() {
  <svg viewBox="0 0 1 1" preserveAspectRatio="none" aria-hidden="true">
    if @edges.size > 2 {
      <path class="chosen" d="M{@edges[bench.stretch]} 0V1H{@edges[bench.stretch + 1]}V0Z"/>
    }
    <path class="cuts" d={bench.settled.cuts.times.map(time => "M{across(time)} 0V1").join("")}/>
    if stretches.planned_cut is some(time) { <path class="planned" d="M{across(time.units)} 0V1"/> }
  </svg>
}

view Overlay(neuron: Size) {
  <svg viewBox="0 0 1 1" preserveAspectRatio="none" aria-hidden="true">
    <path class="limits" d={limit_lines(neuron)}/>
    <path class="rungs" d={rungs(neuron)}/>
    if bench.inspected is :pair(first, second) { <path class="inspected" d={rung(first, second)}/> }
  </svg>
}
