// The color of each group of spikes, which is the same in every plot and list.
import ../rules/plan { Group }

pub data Color { red: u8, green: u8, blue: u8 }

pub const backdrop = Color { red: 7, green: 12, blue: 22 }

// Red is kept for suspicious pairs, and for the spikes that a suggestion would remove.
pub const alarm = Color { red: 255, green: 84, blue: 104 }

fn rgb(red: u8, green: u8, blue: u8) -> Color { Color { red, green, blue } }

pub table color_of(group: Group) -> Color {
  :neuron(:a) => rgb(56, 208, 255)
  :neuron(:b) => rgb(178, 140, 255)
  :neuron(:c) => rgb(110, 230, 130)
  :neuron(:d) => rgb(255, 140, 215)
  :neuron(:e) => rgb(255, 150, 80)
  :neuron(:f) => rgb(96, 140, 255)
  :neuron(:g) => rgb(40, 200, 175)
  :neuron(:h) => rgb(215, 185, 160)
  :ambiguous  => rgb(255, 220, 70)
  :unsorted   => rgb(160, 172, 192)
}

pub fn Color.css(self, opacity: F64 = 1.0) -> Text { "rgb({@red} {@green} {@blue} / {opacity})" }
