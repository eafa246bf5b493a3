// Overlays thousands of waveforms as an oscilloscope would, brighter where more of them pass. Each
// color has a layer that counts the traces through every pixel. A drag changes the color of only a
// few spikes at a time, so only those are drawn again.
import ../rules/recording { Recording }
import ../rules/units { Level }
import ./axis { Axis }
import ./ink { Color, backdrop }

pub const width = 1000
pub const height = 480

// What one trace adds to a pixel that it covers fully.
const full_cover = 8

type Layer { color: Color, cover: List<i32>, traces: Int = 0 }

// `drawn` has the layer that each spike is in.
pub type Phosphor { axis: Axis, layers: List<Layer>, drawn: List<Size?> }

pub fn Phosphor.new(recording: Recording, axis: Axis) -> Phosphor {
  Phosphor { axis, layers: [], drawn: List.filled(recording.spikes.size, none) }
}

// Gives each spike its color, or hides it if that's none.
pub fn Phosphor.recolor(edit self, recording: Recording, colors: [Color?]) {
  for position, spike in recording.spikes {
    wanted: Size? = if colors[position] is some(color) { @layer_for(color) } else { none }
    if wanted == @drawn[position] { continue }
    if @drawn[position] is some(layer) { @layers[layer].trace(spike.samples, @axis, -1) }
    if wanted is some(layer) { @layers[layer].trace(spike.samples, @axis, 1) }
    @drawn[position] = wanted
  }
}

fn Phosphor.layer_for(edit self, color: Color) -> Size {
  if @layers.find_where(layer => layer.color == color) is some(found) { return found }
  @layers.push(Layer { color, cover: List.filled(width * height, i32(0)) })
  @layers.size - 1
}

// Adds a waveform, or takes it away if `sign` is -1.
fn Layer.trace(edit self, samples: [Level], axis: Axis, sign: i32) {
  @traces += sign
  rows = samples.map(level => axis.from_top(F64(level)) * F64(height))
  var left = rows[0]
  for column in 0..width {
    right = along(rows, F64(column + 1) / F64(width))
    top = min(left, right) - 0.5
    bottom = max(left, right) + 0.5
    for row in top.to_int_clamped(0, height)..bottom.ceil().to_int_clamped(0, height) {
      share = min(bottom, F64(row + 1)) - max(top, F64(row))
      @cover[row * width + column] += sign
        * i32((share * F64(full_cover) + 0.5).to_int_clamped(0, full_cover))
    }

    left = right
  }
}

// The value a share of the way along a line that joins these evenly spaced values.
pub fn along(values: [F64], share: F64) -> F64 {
  at = share * F64(values.size - 1)
  before = at.to_int_clamped(0, values.size - 2)
  values[before] + (values[before + 1] - values[before]) * (at - F64(before))
}

// The picture's red, green, blue and opacity bytes. `coats` has each color to show and its
// strength, from back to front.
pub fn Phosphor.pixels(self, coats: [(Color, F64)]) -> List<u8> {
  var pixels = [backdrop.red, backdrop.green, backdrop.blue, 255].repeat(width * height)
  for (color, strength) in coats {
    layer = @layers.first_where(it => it.color == color and it.traces > 0) else continue
    glow = glow_table(@drawn.size, strength)
    for pixel, cover in layer.cover {
      if cover == 0 { continue }
      opacity = glow[min(Int(cover), glow.size - 1)]
      pixels[4 * pixel] = blend(pixels[4 * pixel], color.red, opacity)
      pixels[4 * pixel + 1] = blend(pixels[4 * pixel + 1], color.green, opacity)
      pixels[4 * pixel + 2] = blend(pixels[4 * pixel + 2], color.blue, opacity)
    }
  }

  pixels
}

// The opacity for each amount of cover. It rises steeply at first, so that a lone spike shows.
fn glow_table(spike_count: Size, strength: F64) -> List<u8> {
  saturated = full_cover * (1 + spike_count / 30)
  List.filled_by(saturated + 1, cover => {
    u8((255.0 * strength * (F64(cover) / F64(saturated)).pow(0.4)).to_int_clamped(0, 255))
  })
}

fn blend(under: u8, over: u8, opacity: u8) -> u8 {
  u8((i32(under) * (255 - opacity) + i32(over) * opacity) / 255)
}
