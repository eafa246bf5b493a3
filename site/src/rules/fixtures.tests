// Small recordings and envelopes for the rules' tests.
import ./envelope { Bounds, Envelope }
import ./plan { Plan }
import ./recording { Recording, Spike }
import ./units { Level, Microvolts, Seconds, Time }

pub fn flat(lower: Level, upper: Level, sample_count: Size = 2) -> Envelope {
  Envelope { bounds: List.filled(sample_count, Bounds { lower, upper }) }
}

// Curves that run from −10 to 10 µV at the first sample, and between these microvolts at the
// second.
pub fn from_to(lower: Level, upper: Level) -> Envelope {
  Envelope {
    bounds: [Bounds { lower: -100, upper: 100 }, Bounds { lower: lower * 10, upper: upper * 10 }],
  }
}

// Each row has a spike's time, and its two samples.
pub fn recording_of(rows: [(Time, Level, Level)]) -> Recording {
  spikes = List.filled_by(rows.size, i => {
    (time, first, second) = rows[i]
    Spike { number: i + 1, time, samples: [first, second] }
  })

  Recording(spikes, 30_000)
}

// An uncut plan with a neuron for each envelope.
pub fn plan_of(envelopes: [Envelope]) -> Plan {
  var made = Plan()
  for envelope in envelopes { _ = made.add(envelope) }
  made
}

// A plan that's cut every `length` microseconds. Each row has a neuron's curves in each stretch.
pub fn plan_in_stretches(rows: [List<Envelope>], length: Time = 2500) -> Plan {
  var made = plan_of(rows.map(row => row[0]))
  whole = recording_of([(0, 0, 0), (rows[0].size * length, 0, 0)])
  for cut in 1..rows[0].size { made = made.with_cut(whole, cut * length) }
  for index, row in rows { made.set_envelopes(index, row) }
  made
}

pub fn envelopes_in(plan: Plan, stretch: Size) -> List<Envelope> {
  plan.neurons.map(neuron => neuron.envelopes[stretch])
}

// For each k up to 1,000 there's a large spike, and until `small_until` a small one just after it.
// Both fade by a microvolt a second.
pub fn fading_text(small_until: Int = 1001) -> Text {
  var text = ""
  for k in 0..=1000 {
    text.add("{Seconds.units(k * 100_000)},0,{Microvolts.units(k - 2000)}\n")
    if k < small_until {
      text.add("{Seconds.units(k * 100_000 + 1000)},0,{Microvolts.units(k - 1400)}\n")
    }
  }

  text
}
