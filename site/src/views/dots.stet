// The timeline's canvas, which has a dot for each spike in the color of its label.
import browser
import ../state/axes
import ../state/bench
import ../state/coloring

// Where each spike's dot is, as shares of the plot's width and height. One that's off the scale
// stops at the edge, so that it still shows when it came.
pub live places = List.filled_by(axes.slice.size, position => {
  time = bench.opened.recording.spikes[position].time
  down = axes.timeline.from_top(axes.slice[position])
  (
    axes.times.from_left(F64(time)),
    if axes.is_off_scale[position] { down.clamp(0.0, 1.0) } else { down },
  )
})

fn paint_dots(canvas: HTMLCanvasElement) {
  sharpness = window.device_pixel_ratio
  (width, height) = (F64(canvas.client_width) * sharpness, F64(canvas.client_height) * sharpness)
  canvas.width = width
  canvas.height = height
  pen = canvas.get_context("2d") else return
  size = sharpness * (if @places.size < 500 { 4.0 } else { 2.0 })
  colors = coloring.colors
  for (color, strength) in coloring.coats {
    pen.fill_style = color.css(opacity: if strength < 1.0 { 0.3 } else { 0.8 })
    for position, own_color in colors {
      if own_color != color { continue }
      (x, y) = @places[position]
      pen.fill_rect(x * width - size / 2.0, y * height - size / 2.0, size, size)
    }
  }
}

pub view Dots() {
  task paint {
    restart on coloring.colors, coloring.coats, @places

    await next_draw()
    loop {
      paint_dots(document.element("canvas#dots"))
      await Window.wait_for(["resize"])
    }
  }

  <canvas id="dots" role="img" aria-label="The spikes' voltages over the whole recording"></canvas>
}
