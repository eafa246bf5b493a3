// Small recordings and envelopes for the rules' tests.
import ./envelope { Bounds, Envelope }
import ./units { Level }

pub fn flat(lower: Level, upper: Level, sample_count: Size = 2) -> Envelope {
  Envelope { bounds: List.filled(sample_count, Bounds { lower, upper }) }
}
