// What one electrode heard.
import ./units { Level, Time }

pub type SampleRate = F64
  where 1000.0 <= it <= 1_000_000.0, "Give a rate from 1,000 to 1,000,000 Hz."

// `number` is the spike's place in the data that it came from, counted from 1.
pub data Spike { number: Int, time: Time, samples: List<Level> }

pub type Recording {
  pub readonly spikes: List<Spike>,
  pub readonly sample_count: Size,
  pub readonly sample_rate: SampleRate,
}
  claim @spikes.size >= 1 and @sample_count >= 2
  claim every spike in @spikes { spike.samples.size == @sample_count }
  claim @spikes.is_sorted_by(spike => spike.time)
  // Each number from 1 to the count is just one spike's.
  claim @spikes.all_distinct(spike => spike.number)
  claim every spike in @spikes { 1 <= spike.number <= @spikes.size }

pub fn Recording.new(take spikes: List<Spike>, sample_rate: SampleRate) -> Recording {
  require spikes.size >= 1 and spikes[0].samples.size >= 2
  require spikes.all(spike => spike.samples.size == spikes[0].samples.size)
  proved require every i, spike in spikes { spike.number == i + 1 }
  claim is_permutation(result.spikes, spikes)

  sample_count = spikes[0].samples.size
  Recording { spikes: spikes.sorted_by(spike => spike.time), sample_count, sample_rate }
}

pub fn Recording.start(self) -> Time { @spikes[0].time }
pub fn Recording.end(self) -> Time { @spikes[@spikes.size - 1].time }

// The microseconds from the first spike to the last.
pub fn Recording.duration(self) -> Int { @end() - @start() }

// Many detectors see nothing for a while after each spike. That's taken to be the shortest gap
// between any two spikes, whatever their labels.
pub fn Recording.dead_time(self) -> Size? {
  claim (result is none) == (@spikes.size == 1)
  claim if result is some(gap) {
    every later, spike in @spikes {
      every earlier in 0..later { gap <= spike.time - @spikes[earlier].time }
    }
  }

  claim if result is some(gap) {
    any i in 1..@spikes.size { gap == @spikes[i].time - @spikes[i - 1].time }
  }

  try List.filled_by(@spikes.size - 1, i => @spikes[i + 1].time - @spikes[i].time).min()
}

// The sample at which these spikes swing furthest from zero, taken together.
pub fn Recording.peak_sample(self, positions: [Size]) -> Size {
  swings =
    List.filled_by(@sample_count, i => positions.sum(at => F64(@spikes[at].samples[i]).abs()))
  swings.find_max_by(swing => swing) else panic("a recording has samples")
}

// How many milliseconds into a waveform this sample was taken.
pub fn Recording.offset_of(self, sample: Int) -> F64 { F64(sample) * 1000.0 / @sample_rate }

// This has enough places to tell one sample from the next.
pub fn Recording.offset_text(self, sample: Int) -> Text {
  "{@offset_of(sample).to_fixed(if @sample_rate > 100_000 { 3 } else { 2 })} ms"
}

test "spikes are put in order of time, and those that tie keep their order" {
  times: List<Time> = [900, -100, 900, 400]
  spikes = List.filled_by(4, i => Spike { number: i + 1, time: times[i], samples: [0, 0] })
  recording = Recording(spikes, 20_000)
  expect recording.spikes.map(spike => spike.number) == [2, 4, 1, 3]
  expect recording.duration() == 1000 and recording.dead_time() == 0
  expect recording.offset_of(10) == 0.5
}
