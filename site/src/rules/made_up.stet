// Made-up recordings to practice on. Each is the same every time, and knows which cell really fired
// each spike. Spikes that overlap in time aren't added together, as they would be on a real wire.
import random { Rng }
import ./recording { Recording, Spike }
import ./units { Level, Time, levels_per_microvolt, nearest_level }

const sample_rate = 30_000
const sample_count = 48
const trough_sample = 14
const duration_in_ms = 120_000.0
const noise_in_microvolts = 5.5

// No made-up cell fires again sooner than this.
const rest_in_ms = 3.0

pub table Scene | title: Str           | summary: Str {
  look_alikes   | "Look-alikes"        | "Four cells, two of which pass for one"
  clear         | "Three clear voices" | "An easy one, with three distinct shapes"
  drifting      | "Drifting electrode" | "One cell fades until it resembles another"
  crowded       | "Crowded"            | "A hard one, with two pairs of near twins"
}

// Voltages are in microvolts, and times in milliseconds. `lead` is a small rise before the trough,
// and `rebound` is the slower one that peaks `delay` after it. `fading` is the share of its size
// that the spike has lost by the end of the recording.
data Cell {
  hertz: F64,
  trough: F64,
  width: F64,
  rebound: F64,
  delay: F64,
  lead: F64 = 0.0,
  fading: F64 = 0.0,
}

// `sources` has the cell behind each of the recording's spikes, or none for background noise.
pub data Truth { cell_count: Size, sources: List<Size?> }

pub fn Truth.positions_of(self, cells: [Size]) -> List<Size> {
  var positions = List<Size>()
  for position, source in @sources {
    if source is some(cell) and cells.has(cell) { positions.push(position) }
  }

  positions
}

fn Scene.cells(self) -> List<Cell> {
  match self {
    :look_alikes => [
      Cell { hertz: 14.0, trough: 112.0, width: 0.10, rebound: 28.0, delay: 0.46 },
      Cell { hertz: 7.0, trough: 120.0, width: 0.10, rebound: 62.0, delay: 0.40 },
      Cell { hertz: 9.0, trough: 185.0, width: 0.13, rebound: 84.0, delay: 0.62, lead: 14.0 },
      Cell { hertz: 8.0, trough: 76.0, width: 0.06, rebound: 66.0, delay: 0.19, lead: 40.0 },
    ]
    :clear => [
      Cell { hertz: 9.0, trough: 190.0, width: 0.12, rebound: 70.0, delay: 0.55 },
      Cell { hertz: 13.0, trough: 125.0, width: 0.07, rebound: 85.0, delay: 0.22 },
      Cell { hertz: 7.0, trough: 80.0, width: 0.11, rebound: 18.0, delay: 0.5, lead: 58.0 },
    ]
    :drifting => [
      Cell { hertz: 13.0, trough: 200.0, width: 0.11, rebound: 76.0, delay: 0.5, fading: 0.42 },
      Cell { hertz: 9.0, trough: 102.0, width: 0.10, rebound: 20.0, delay: 0.42 },
      Cell { hertz: 8.0, trough: 84.0, width: 0.06, rebound: 72.0, delay: 0.2, lead: 25.0 },
    ]
    :crowded => [
      Cell { hertz: 8.0, trough: 215.0, width: 0.13, rebound: 84.0, delay: 0.6 },
      Cell { hertz: 12.0, trough: 165.0, width: 0.08, rebound: 98.0, delay: 0.27 },
      Cell { hertz: 11.0, trough: 160.0, width: 0.08, rebound: 92.0, delay: 0.28, lead: 24.0 },
      Cell { hertz: 15.0, trough: 112.0, width: 0.10, rebound: 44.0, delay: 0.38 },
      Cell { hertz: 10.0, trough: 102.0, width: 0.10, rebound: 25.0, delay: 0.42 },
      Cell { hertz: 17.0, trough: 72.0, width: 0.06, rebound: 52.0, delay: 0.19, lead: 20.0 },
    ]
  }
}

pub fn Scene.make(self) -> (Recording, Truth) {
  var rng = random.new(Int(self))
  cells = @cells()

  var events = List<(Time, Size?)>()
  for source, cell in cells {
    for time in firing_times(edit rng, cell.hertz, rest_in_ms) { events.push((time, source)) }
  }

  for time in firing_times(edit rng, 2.0, 0.0) { events.push((time, none)) }
  events.sort_by(event => event.0)

  var spikes = List<Spike>()
  for (time, source) in events {
    cell = if source is some(index) { cells[index] } else { distant_cell(edit rng) }
    spikes.push(Spike { number: spikes.size + 1, time, samples: cell.waveform(edit rng, time) })
  }

  sources = events.map(event => event.1)
  (Recording(spikes, sample_rate), Truth { cell_count: cells.size, sources })
}

// After its rest, a cell takes about as long again to recover, and then fires at random.
fn firing_times(edit rng: Rng, hertz: F64, rest: F64) -> List<Time> {
  var times = List<Time>(), now = 0.0
  loop {
    now += rest + random_wait(edit rng, rest)
    now += random_wait(edit rng, 1000.0 / hertz - 2.0 * rest)
    if now >= duration_in_ms { return times }
    times.push((now * 1000.0).round().to_int() else panic("the recording is minutes long"))
  }
}

fn random_wait(edit rng: Rng, mean: F64) -> F64 { -mean * (1.0 - rng.float()).ln() }

// Background noise comes from far-off cells, so it's small, and never has the same shape twice.
fn distant_cell(edit rng: Rng) -> Cell {
  Cell {
    hertz: 0.0,
    trough: 28.0 + 25.0 * rng.float(),
    width: 0.06 + 0.14 * rng.float(),
    rebound: 14.0 * rng.normal(),
    delay: 0.25 + 0.6 * rng.float(),
    lead: 10.0 * rng.normal(),
  }
}

fn Cell.waveform(self, edit rng: Rng, time: Time) -> List<Level> {
  size = (1.0 + 0.03 * rng.normal()) * (1.0 - @fading * F64(time) / (duration_in_ms * 1000.0))
  jitter = 0.5 * (rng.float() - 0.5)
  noise = smooth_noise(edit rng)
  List.filled_by(sample_count, sample => {
    offset = (F64(sample - trough_sample) + jitter) * 1000.0 / F64(sample_rate)
    microvolts = size * @voltage_at(offset) + noise_in_microvolts * noise[sample]
    nearest_level(microvolts * F64(levels_per_microvolt))
  })
}

fn Cell.voltage_at(self, offset: F64) -> F64 {
  @lead * bell(offset, -2.0 * @width - 0.03, 0.07)
    - @trough * bell(offset, 0.0, @width)
    + @rebound * bell(offset, @delay, 0.42 * @delay)
}

fn bell(at: F64, middle: F64, width: F64) -> F64 {
  distance = (at - middle) / width
  (-0.5 * distance * distance).exp()
}

// An amplifier filters its noise, so neighboring samples are alike. This has a deviation of 1.
fn smooth_noise(edit rng: Rng) -> List<F64> {
  white = List.filled_by(sample_count + 3, _ => rng.normal())
  List.filled_by(sample_count, i => {
    (white[i] + 2.0 * white[i + 1] + 2.0 * white[i + 2] + white[i + 3]) / 10.0.sqrt()
  })
}
