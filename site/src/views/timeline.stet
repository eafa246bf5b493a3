// Cuts through the waveforms at one handle, and lays that slice out over the whole recording. A
// mixture shows as two bands, with the suspicious pairs as rungs between them.
import browser
import ../drawing/axis { Axis }
import ../rules/pairs { is_pair, next_pair }
import ../rules/units { levels_per_microvolt }
import ../state/advice
import ../state/bench
import ../state/coloring
import ../state/display
import ./plot { Plot }
import ./stretches { CutTools }

const microseconds_per_second = 1_000_000.0

live sample: Size = match bench.inspected {
  :handle(handle) => handle.sample
  else => advice.marked?.move.handle.sample else bench.neuron?.peak else @usual_peak
}

live usual_peak = bench.opened.recording.peak_sample()
live slice = bench.opened.recording.spikes.map(spike => F64(spike.samples[@sample]))

live levels = if display.is_isolated and bench.index is some(index) {
  bounds = bench.settled.neurons[index].envelopes[bench.stretch].bounds[@sample]
  Axis.around(F64(bounds.lower), F64(bounds.upper), 0.08)
} else {
  Axis.around(@slice.min() else 0.0, @slice.max() else 0.0, 0.08)
}

live times = Axis.of_times(bench.opened.recording)

// Where each spike's dot is, as shares of the plot's width and height.
live places = List.filled_by(@slice.size, position => {
  time = bench.opened.recording.spikes[position].time
  (@times.from_left(F64(time)), @levels.from_top(@slice[position]))
})

fn line_at(level: Int) -> Text { "M0 {@levels.from_top(F64(level)).to_fixed(4)}H1" }

fn rung(first: Size, second: Size) -> Text {
  ends = [@places[first], @places[second]].map(((x, y)) => "{x.to_fixed(4)} {y.to_fixed(4)}")
  "M{ends[0]}L{ends[1]}"
}

// A burst is drawn as a chain, so there are never more rungs than spikes.
fn rungs(neuron: Size) -> Text {
  var path = ""
  for at, position in bench.members {
    if is_pair(bench.sorted.trains[neuron], at, at + 1, bench.settled.refractory) {
      path.add(rung(position, bench.members[at + 1]))
    }
  }

  path
}

fn inspected_pair() -> (Size, Size)? {
  :pair(first, second) = bench.inspected else return none
  (try bench.members.find(first), try bench.members.find(second))
}

fn show_next_pair(neuron: Size) {
  (first, second) =
    next_pair(bench.sorted.trains[neuron], bench.settled.refractory, inspected_pair()) else return
  bench.show_pair(bench.members[first], bench.members[second])
}

fn paint_dots(canvas: HTMLCanvasElement) {
  sharpness = window.device_pixel_ratio
  (width, height) = (F64(canvas.client_width) * sharpness, F64(canvas.client_height) * sharpness)
  canvas.width = width
  canvas.height = height
  pen = canvas.get_context("2d") else return
  size = sharpness * (if @places.size < 500 { 4.0 } else { 2.0 })
  colors = coloring.colors
  for (color, strength) in coloring.coats {
    pen.fill_style = color.css(opacity: if strength < 1.0 { 0.3 } else { 0.8 })
    for position, own_color in colors {
      if own_color != color { continue }
      (x, y) = @places[position]
      pen.fill_rect(x * width - size / 2.0, y * height - size / 2.0, size, size)
    }
  }
}

pub view Timeline() {
  task paint {
    restart on coloring.colors, coloring.coats, @places

    await next_draw()
    loop {
      paint_dots(document.element("canvas#dots"))
      await Window.wait_for(["resize"])
    }
  }

  <section class="panel timeline" aria-label="Timeline">
    <header>
      <h2>"Each spike's voltage at {bench.opened.recording.offset_text(@sample)}"</h2>
      if bench.index is some(index) and bench.pair_counts[index] > 0 {
        <small>"Red lines join suspicious pairs"</small>
        <button class="small" on.click={show_next_pair(index)}>
          if bench.inspected is :pair(_, _) { "Next pair" } else { "Show a pair" }
        </button>
      }
    </header>
    <Plot
      across={@times.in_units_of(microseconds_per_second)}
      across_unit="s"
      up={@levels.in_units_of(F64(levels_per_microvolt))}
      up_unit="µV"
      rows={5}
    >
      <canvas
        id="dots"
        role="img"
        aria-label="The spikes' voltages over the whole recording"
      ></canvas>
      if bench.index is some(index) { <Overlay neuron={index}/> }
    </Plot>
    <CutTools/>
  </section>
}

view Overlay(neuron: Size) {
  live bounds = bench.current.neurons[neuron].envelopes[bench.stretch].bounds[@sample]

  <svg viewBox="0 0 1 1" preserveAspectRatio="none" aria-hidden="true">
    <path class="limits" d={line_at(@bounds.upper) + line_at(@bounds.lower)}/>
    <path class="rungs" d={rungs(neuron)}/>
    if bench.inspected is :pair(first, second) { <path class="inspected" d={rung(first, second)}/> }
  </svg>
}
