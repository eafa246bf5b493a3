// The units and the rate that a text is read with. They're saved along with the text.
import json { Json }
import ./recording { SampleRate }
import ./units { TimeUnit, VoltageUnit, levels_per_microvolt }

pub data Format {
  time_unit: TimeUnit = :seconds,
  voltage_unit: VoltageUnit = :microvolts,
  sample_rate: SampleRate = 30_000,
}

pub Format is Json {
  version = 2

  fn upgrade(take old: FormatV1) -> Format {
    Format {
      time_unit: old.time_unit,
      voltage_unit: old.voltage_unit,
      sample_rate: F64(old.sample_rate),
    }
  }
}

// A format as it was saved while rates were whole numbers.
data FormatV1 {
  time_unit: TimeUnit = :seconds,
  voltage_unit: VoltageUnit = :microvolts,
  sample_rate: WholeRate = 30_000,
}

pub FormatV1 is Json

type WholeRate = Int where 1000 <= it <= 1_000_000

pub fn Format.levels_per_unit(self) -> F64 {
  @voltage_unit.in_microvolts * F64(levels_per_microvolt)
}

pub fn Format.units_per_second(self) -> F64 {
  match @time_unit {
    :seconds => 1.0
    :milliseconds => 1000.0
    :microseconds => 1_000_000.0
    :samples => @sample_rate
  }
}

pub fn Format.microseconds_per_unit(self) -> F64 { 1_000_000.0 / @units_per_second() }
