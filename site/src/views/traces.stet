// The canvas that has every spike's waveform, in the color of its label.
import browser
import ../drawing/phosphor { Phosphor }
import ../state/advice
import ../state/bench
import ../state/coloring
import ../state/display

const spikes_per_frame = 500

fn pick(event: PointerEvent) {
  found = display.spike_near(event.x / event.width, event.y / event.height)
  bench.inspect(if found is some(position) { :spike(position) } else { :nothing })
}

// This keeps what it has drawn, so give it a new key when the recording or the axis changes.
pub view Traces() {
  var screen = Phosphor(bench.opened.recording, display.levels)

  task paint {
    restart on coloring.colors, coloring.coats

    await next_draw()
    pen = document.element("canvas#traces").get_context("2d") else return
    loop {
      is_finished = @screen.recolor(bench.opened.recording, coloring.colors, spikes_per_frame)
      pen.put_image_data(
        ImageData(@screen.pixels(coloring.coats), phosphor.width, phosphor.height),
        0,
        0,
      )
      if is_finished { return }
      _ = await Window.next_frame()
    }
  }

  <canvas
    id="traces"
    width={phosphor.width}
    height={phosphor.height}
    role="img"
    aria-label="The overlaid waveforms"
  ></canvas>

  // With a keyboard, "Show a spike" takes the place of this.
  <div class="picker" role="presentation" on.click={pick(event)}></div>
}
