// Steps that the page tests share, and a recording that's small enough to work out by hand.
import fnv
import json
import test_tabs { BrowserTab, TestColor, css, open_blank_tab, open_tab }
import ./rules/envelope { Bounds, Envelope }
import ./rules/fixtures { plan_of }
import ./rules/plan { Plan }
import ./rules/reading { Format, TimeUnit }
import ./rules/subject { Pasted, from_pasted }
import ./rules/units { Level }
import ./state/shelf { Saved }

// Six shallow spikes, and three deeper ones that each come within 2 ms of a shallow one. The last
// three are deeper still, and the first of those comes 0.4 ms after one of the middle three.
pub const twelve_spikes = """
  time,first,trough,last
  0.1000,0,-100,20
  0.1005,0,-130,20
  0.2000,0,-102,20
  0.2012,0,-134,20
  0.3000,0,-98,20
  0.3019,0,-128,20
  0.4000,0,-101,20
  0.4020,0,-99,20
  0.4100,0,-103,20
  0.3023,0,-200,60
  0.6000,0,-204,60
  1.1000,0,-196,60
  """

pub fn paste_spikes(tab: BrowserTab, text: Str) {
  tab.click("Paste spikes")
  tab.paste("Spikes", text)
  tab.click("Open")
}

pub fn open_twelve_spikes() -> BrowserTab {
  tab = open_tab("/")
  paste_spikes(tab, twelve_spikes)
  tab
}

pub fn choose_recording(tab: BrowserTab, title: Str) {
  tab.click(css("#recordings"))
  tab.click(css("[role=menuitemradio]", showing: title))
}

pub fn tiles(tab: BrowserTab) -> List<Text> { tab.texts(css(".tile")) }

// The number on each neuron's tile, and then those of the ambiguous and the unsorted.
pub fn counts(tab: BrowserTab) -> List<Int> {
  tab.texts(css(".tile strong"))
    .map(text => text.replace(",", "").to_int() else panic("it's a count"))
}

// Clicks the waveforms at a point that's given as shares of the plot's width and height.
pub fn click_scope(tab: BrowserTab, across: F64, down: F64) {
  box = tab.bounding_box(css("#traces"))
  tab.point_at(css(".picker"), box.width * across, box.height * down)
  tab.pointer_down()
  tab.pointer_up()
}

// The selected neuron's upper and lower curves, as they're drawn. Each point is a sample and a
// negated level.
pub fn curves(tab: BrowserTab) -> List<Text?> {
  ["upper", "lower"].map(side => tab.attribute(css(".scope .band:not(.faint) .{side}"), "points"))
}

pub const upper_trough = "Upper handle at 0.03 ms"
pub const lower_trough = "Lower handle at 0.03 ms"

pub fn slider(name: Str) -> Text { css("[role=slider][aria-label='{name}']") }

pub fn set_handle(tab: BrowserTab, name: Str, microvolts: Str) {
  tab.focus(slider(name))
  tab.type("Handle voltage", microvolts)
  tab.press("enter")
}

// Adds a neuron that takes whichever of the twelve spikes have a trough between these voltages.
pub fn add_neuron(tab: BrowserTab, lower: Int, upper: Int) {
  tab.click("Add a neuron")
  for offset in ["0.00", "0.03", "0.07"] {
    set_handle(tab, "Upper handle at {offset} ms", "65")
    set_handle(tab, "Lower handle at {offset} ms", "{lower}")
  }

  set_handle(tab, upper_trough, "{upper}")
}

// Opens the twelve spikes with the neurons that `add_neuron` would make, in far fewer steps.
fn open_sorted(troughs: [(Level, Level)]) -> BrowserTab {
  envelopes = troughs.map(((lower, upper)) => {
    wide = Bounds { lower: lower * 10, upper: 650 }
    Envelope { bounds: [wide, Bounds { ..wide, upper: upper * 10 }, wide] }
  })

  open_with_plan(twelve_spikes, plan_of(envelopes))
}

pub fn open_with_plan(text: Str, saved: Plan) -> BrowserTab {
  id = from_pasted(Pasted { title: "", text, format: Format {} }).id
  tab = open_blank_tab()
  tab.store(:local, "sorting", json.encode(Saved { plans: Map.of([id], it => (it, saved)) }))
  tab.visit("/")
  paste_spikes(tab, text)

  // The dialog has left the pointer over a suggestion, which would preview it.
  tab.hover(css("h1"))
  tab
}

// Opens the page as an earlier version left it, with this text of two samples open as "Rat 4". Its
// one neuron, if it has one, runs from 0 to 9.9 µV and then from −60 to 0 µV.
pub fn open_saved_earlier(
  text: Str,
  spike_count: Int,
  unit: TimeUnit = :seconds,
  has_neuron: Bool = true,
) -> BrowserTab {
  id = "{spike_count}x2 {fnv.hash_32(text)} {unit.name} microvolts 30000"
  bounds = `[{"lower":0,"upper":99},{"lower":-600,"upper":0}]`
  neuron = `{"letter":"a","peak":1,"envelope":{"bounds":` + bounds + `}}`
  plans = if has_neuron {
    `{"` + id + `":{"refractory":2000,"neurons":[` + neuron + `]}}`
  } else {
    `{}`
  }

  format = `{"time_unit":"` + unit.name + `","voltage_unit":"microvolts","sample_rate":30000}`
  pasted = `{"title":"Rat 4","text":` + json.encode(Text(text)) + `,"format":` + format + `}`
  tab = open_tab("/")
  tab.store(:local, "sorting", `{"last_opened":"` + id + `","plans":` + plans + `}`)
  tab.store_file("pasted/latest", pasted.bytes)
  tab.reload()
  tab
}

// Neuron A has the nine shallower spikes, which make three suspicious pairs.
pub fn open_mixture() -> BrowserTab { open_sorted([(-140, -90)]) }

// Neuron B has the three deepest spikes, and spikes 2 and 4 fit both it and neuron A.
pub fn open_overlap() -> BrowserTab { open_sorted([(-140, -90), (-210, -129)]) }

// The twelve spikes' plot runs from 75.84 µV down to −219.84 µV.
pub fn from_top(microvolts: F64) -> F64 { (75.84 - microvolts) / 295.68 }

pub fn point_at_trough(tab: BrowserTab, microvolts: F64) {
  box = tab.bounding_box(css("#traces"))
  tab.point_at(css(".picker"), box.width / 2.0, box.height * from_top(microvolts))
}

// The color of the waveforms at a voltage of the twelve spikes' trough.
pub fn color_at_trough(tab: BrowserTab, microvolts: F64) -> TestColor {
  box = tab.bounding_box(css("#traces"))
  tab.color_at(css("#traces"), box.width / 2.0, box.height * from_top(microvolts))
}
