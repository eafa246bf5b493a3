// The canvas that has the chosen stretch's waveforms, each in the color of its label.
import browser
import ../drawing/phosphor { Phosphor }
import ../state/advice
import ../state/bench
import ../state/coloring
import ../state/display

const spikes_per_frame = 500

fn pick(event: PointerEvent) {
  found = display.spike_near(event.x / event.width, event.y / event.height)
  bench.inspect(if found is some(position) { :spike(position) } else { :nothing })
}

// This keeps what it has drawn, so give it a new key when its spikes or the axis change.
pub view Traces() {
  var screen =
    Phosphor(bench.opened.recording.spikes[bench.shown_from..bench.shown_to], display.levels)

  task paint {
    restart on coloring.colors, coloring.coats

    await next_draw()
    pen = document.element("canvas#traces").get_context("2d") else return
    loop {
      (from, to) = (bench.shown_from, bench.shown_to)
      spikes = bench.opened.recording.spikes[from..to]
      is_finished = @screen.recolor(spikes, coloring.colors[from..to], spikes_per_frame)
      pen.put_image_data(
        ImageData(@screen.pixels(coloring.coats), phosphor.width, phosphor.height),
        0,
        0,
      )
      if is_finished { return }
      _ = await Window.next_frame()
    }
  }

  <canvas
    id="traces"
    width={phosphor.width}
    height={phosphor.height}
    role="img"
    aria-label="The overlaid waveforms"
  ></canvas>

  // With a keyboard, "Show a spike" takes the place of this.
  <div class="picker" role="presentation" on.click={pick(event)}></div>
}
