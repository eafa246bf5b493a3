// What the page shows, for the page tests to read back. Nothing here changes the page.
import test_tabs { BrowserTab, TestColor, css }

pub const upper_trough = "Upper handle at 0.03 ms"
pub const lower_trough = "Lower handle at 0.03 ms"

pub fn slider(name: Str) -> Text { css("[role=slider][aria-label='{name}']") }

pub fn tiles(tab: BrowserTab) -> List<Text> { tab.texts(css(".tile")) }

// The number on each neuron's tile, and then those of the ambiguous and the unsorted.
pub fn counts(tab: BrowserTab) -> List<Int> {
  tab.texts(css(".tile strong"))
    .map(text => text.replace(",", "").to_int() else panic("it's a count"))
}

pub fn neuron_count(tab: BrowserTab) -> Int { counts(tab).size - 2 }

// The selected neuron's upper and lower curves, as they're drawn. Each point is a sample and a
// negated level.
pub fn curves(tab: BrowserTab) -> List<Text?> {
  ["upper", "lower"].map(side => tab.attribute(css(".scope .band:not(.faint) .{side}"), "points"))
}

// The selected neuron's verdict, its count of pairs, and the small print under those.
pub fn finding(tab: BrowserTab) -> List<Text> {
  tab.texts(css(".timing :is(.badge, strong, small)"))
}

// The lines of each suggestion, one after another.
pub fn offers(tab: BrowserTab) -> List<Text> { tab.texts(css(".suggestions li :is(p, small)")) }

// What the waveforms say about the chosen stretch.
pub fn caption(tab: BrowserTab) -> Text { tab.texts(css(".stretch"))[0] }

pub fn cut_refusal(tab: BrowserTab) -> List<Text> { tab.texts(css(".timeline [role=alert]")) }

// The twelve spikes' plot runs from 75.84 µV down to −219.84 µV.
pub fn from_top(microvolts: F64) -> F64 { (75.84 - microvolts) / 295.68 }

// The color of the waveforms at a voltage of the twelve spikes' trough.
pub fn color_at_trough(tab: BrowserTab, microvolts: F64) -> TestColor {
  box = tab.bounding_box(css("#traces"))
  tab.color_at(css("#traces"), box.width / 2.0, box.height * from_top(microvolts))
}
