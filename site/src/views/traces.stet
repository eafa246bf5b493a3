// The canvas that has the chosen stretch's waveforms, each in the color of its label.
import browser
import ../drawing/phosphor { Phosphor, along }
import ../rules/plan { Group }
import ../state/axes
import ../state/bench
import ../state/coloring
import ../state/display

const spikes_per_frame = 500

// A click finds a trace that's within this share of the plot's height.
const pick_tolerance = 0.03

// The visible spike that passes nearest to a point, which is given as shares of the plot's size.
fn spike_near(from_left: F64, from_top: F64) -> Size? {
  // Leftover spikes lie among far more sorted ones, so they come first while they're selected.
  if bench.index is none and nearest_in([bench.selected], from_left, from_top) is some(found) {
    return found
  }

  nearest_in(bench.settled.groups().filter(group => display.shows(group)), from_left, from_top)
}

fn nearest_in(groups: [Group], from_left: F64, from_top: F64) -> Size? {
  var nearest: Size? = none, least_gap = pick_tolerance
  for position in bench.shown_from..bench.shown_to {
    spike = bench.opened.recording.spikes[position]
    if not groups.has(bench.current.group_of(bench.sorted.labels[position])) { continue }
    level = along(spike.samples.map(it => F64(it)), from_left)
    gap = (axes.waveforms.from_top(level) - from_top).abs()
    if gap < least_gap { (nearest, least_gap) = (position, gap) }
  }

  nearest
}

fn pick(event: PointerEvent) {
  found = spike_near(event.x / event.width, event.y / event.height)
  bench.inspect(if found is some(position) { :spike(position) } else { :nothing })
}

// This keeps what it has drawn, so give it a new key when its spikes or the axis change.
pub view Traces() {
  var screen =
    Phosphor(bench.opened.recording.spikes[bench.shown_from..bench.shown_to], axes.waveforms)

  task paint {
    restart on coloring.colors, coloring.coats

    await next_draw()
    pen = document.element("canvas#traces").get_context("2d") else return
    loop {
      (from, to) = (bench.shown_from, bench.shown_to)
      spikes = bench.opened.recording.spikes[from..to]
      is_finished = @screen.recolor(spikes, coloring.colors[from..to], spikes_per_frame)
      pen.put_image_data(
        ImageData(@screen.pixels(coloring.coats), phosphor.width, phosphor.height),
        0,
        0,
      )
      if is_finished { return }
      _ = await Window.next_frame()
    }
  }

  <canvas
    id="traces"
    width={phosphor.width}
    height={phosphor.height}
    role="img"
    aria-label="The overlaid waveforms"
  ></canvas>

  // With a keyboard, "Show a spike" takes the place of this.
  <div class="picker" role="presentation" on.click={pick(event)}></div>
}
