// The canvas that has every spike's waveform, in the color of its label.
import browser
import ../drawing/axis { Axis }
import ../drawing/ink { Color, color_of }
import ../drawing/phosphor { Phosphor }
import ../state/bench

const background_strength = 0.8

live colors: List<Color?> =
  bench.sorted.labels.map(label => some(color_of(bench.current.group_of(label))))

// The selected group is painted over the others, and more strongly.
fn coats() -> List<(Color, F64)> {
  others = bench.current.groups().reversed().filter(group => group != bench.selected)
  others.map(group => (color_of(group), background_strength)) + [(color_of(bench.selected), 1.0)]
}

pub view Traces(levels: Axis) {
  var screen = Phosphor(bench.opened.recording, levels)

  task paint {
    restart on @colors, bench.selected

    await next_draw()
    pen = document.element("canvas#traces").get_context("2d") else return
    @screen.recolor(bench.opened.recording, @colors)
    pen.put_image_data(ImageData(@screen.pixels(coats()), phosphor.width, phosphor.height), 0, 0)
  }

  <canvas
    id="traces"
    width={phosphor.width}
    height={phosphor.height}
    role="img"
    aria-label="The overlaid waveforms"
  ></canvas>
}
