import ../rules/fixtures { recording_of }
import ./ink { alarm, color_of }

// On this axis, a level of -n is n pixels from the top.
const one_to_one = Axis { low: -480.0, high: 0.0 }

fn color_at(pixels: [u8], column: Int, row: Int) -> Color {
  at = 4 * (row * width + column)
  Color { red: pixels[at], green: pixels[at + 1], blue: pixels[at + 2] }
}

test "a trace lights the pixels on its line, and no others" {
  spikes = recording_of([(0, -100, -300)]).spikes
  var phosphor = Phosphor(spikes, one_to_one)
  expect phosphor.recolor(spikes, [alarm], 3)
  pixels = phosphor.pixels([(alarm, 1.0)])
  expect color_at(pixels, 252, 150) == alarm
  expect color_at(pixels, 252, 147) == backdrop and color_at(pixels, 252, 153) == backdrop
}

test "recoloring leaves no ghost, even of a spike that runs off the picture" {
  spikes = recording_of([(0, -100, -300), (1, 900, -900), (2, -300, -100)]).spikes
  gray = color_of(:unsorted)
  var changed = Phosphor(spikes, one_to_one), fresh = Phosphor(spikes, one_to_one)
  expect changed.recolor(spikes, [alarm, gray, gray], 3)
  expect not changed.recolor(spikes, [gray, none, alarm], 2)
  expect changed.recolor(spikes, [gray, none, alarm], 2)
  expect fresh.recolor(spikes, [gray, none, alarm], 3)
  coats = [(gray, 0.5), (alarm, 1.0)]
  expect changed.pixels(coats) == fresh.pixels(coats)
}
