// Overlays thousands of waveforms as an oscilloscope would, brighter where more of them pass. Each
// color has a layer that counts the traces through every pixel. A drag changes the color of only a
// few spikes at a time, so only those are drawn again.
import ../rules/recording { Spike }
import ../rules/units { Level }
import ./axis { Axis }
import ./ink { Color, backdrop }

pub const width = 1000
pub const height = 480

// A pixel's height is divided into this many steps, and a trace adds one for each that it covers.
const full_cover = 8

type Layer { color: Color, cover: List<i32>, traces: Int = 0 }

// `drawn` has the layer that each spike is in.
pub type Phosphor { axis: Axis, layers: List<Layer>, drawn: List<Size?> }

pub fn Phosphor.new(spikes: [Spike], axis: Axis) -> Phosphor {
  Phosphor { axis, layers: [], drawn: List.filled(spikes.size, none) }
}

// Gives each spike its color, or hides it if that's none. It changes no more than `most` spikes, so
// that a large recording can't freeze the page, and returns whether it has finished.
pub fn Phosphor.recolor(edit self, spikes: [Spike], colors: [Color?], most: Int) -> Bool {
  var changed = 0
  for position, spike in spikes {
    wanted: Size? = if colors[position] is some(color) { @layer_for(color) } else { none }
    if wanted == @drawn[position] { continue }
    if changed == most { return false }
    edges = column_edges(spike.samples, @axis)
    if @drawn[position] is some(layer) { @layers[layer].trace(edges, -1) }
    if wanted is some(layer) { @layers[layer].trace(edges, 1) }
    @drawn[position] = wanted
    changed += 1
  }

  true
}

fn Phosphor.layer_for(edit self, color: Color) -> Size {
  if @layers.find_where(layer => layer.color == color) is some(found) { return found }
  @layers.push(Layer { color, cover: List.filled(width * height, i32(0)) })
  @layers.size - 1
}

// How many steps from the top a waveform is, at each edge of each column of pixels.
fn column_edges(samples: [Level], axis: Axis) -> List<i32> {
  steps = samples.map(level => axis.from_top(F64(level)) * F64(height * full_cover))
  List.filled_by(width + 1, edge => {
    i32(along(steps, F64(edge) / F64(width)).to_int_clamped(-full_cover, (height + 1) * full_cover))
  })
}

// The value a share of the way along a line that joins these evenly spaced values.
pub inline fn along(values: [F64], share: F64) -> F64 {
  at = share * F64(values.size - 1)
  before = at.to_int_clamped(0, values.size - 2)
  values[before] + (values[before + 1] - values[before]) * (at - F64(before))
}

// Adds a line that's a pixel thick, or takes it away if `sign` is -1.
fn Layer.trace(edit self, edges: [i32], sign: i32) {
  @traces += sign
  for column in 0..width {
    var top = max(min(edges[column], edges[column + 1]) - full_cover / 2, 0)
    bottom = min(max(edges[column], edges[column + 1]) + full_cover / 2, height * full_cover)
    while top < bottom {
      row = top / full_cover
      next = min(bottom, (row + 1) * full_cover)
      @cover[row * width + column] += sign * (next - top)
      top = next
    }
  }
}

// The picture's red, green, blue and opacity bytes. `coats` has each color to show and its
// strength, from back to front.
pub fn Phosphor.pixels(self, coats: [(Color, F64)]) -> List<u8> {
  var pixels = blank_pixels()
  for (color, strength) in coats {
    layer = @layers.first_where(it => it.color == color and it.traces > 0) else continue
    glow = glow_table(@drawn.size, strength)
    for pixel, cover in layer.cover {
      if cover == 0 { continue }
      opacity = glow[min(Int(cover), glow.size - 1)]
      pixels[4 * pixel] = blend(pixels[4 * pixel], color.red, opacity)
      pixels[4 * pixel + 1] = blend(pixels[4 * pixel + 1], color.green, opacity)
      pixels[4 * pixel + 2] = blend(pixels[4 * pixel + 2], color.blue, opacity)
    }
  }

  pixels
}

fn blank_pixels() -> List<u8> {
  var pixels = List.filled(4 * width * height, u8(255))
  for at in 0..4 * width * height by 4 {
    (pixels[at], pixels[at + 1], pixels[at + 2]) = (backdrop.red, backdrop.green, backdrop.blue)
  }

  pixels
}

// The opacity for each amount of cover. It rises steeply at first, so that a lone spike shows.
fn glow_table(spike_count: Size, strength: F64) -> List<u8> {
  saturated = full_cover * (1 + spike_count / 30)
  List.filled_by(saturated + 1, cover => {
    u8((255.0 * strength * (F64(cover) / F64(saturated)).pow(0.4)).to_int_clamped(0, 255))
  })
}

fn blend(under: u8, over: u8, opacity: u8) -> u8 {
  u8((i32(under) * (255 - opacity) + i32(over) * opacity) / 255)
}
