// How the page tests begin, mostly with recordings that are small enough to work out by hand.
import fnv
import json
import test_tabs { BrowserTab, css, open_blank_tab, open_tab }
import ../rules/envelope { Bounds, Envelope }
import ../rules/fixtures { from_to, plan_of }
import ../rules/format { Format }
import ../rules/plan { Plan }
import ../rules/saved { Saved }
import ../rules/subject { OwnText, from_own_text }
import ../rules/units { Level, TimeUnit }
import ./steps { paste_spikes }

pub fn open_text(text: Str) -> BrowserTab {
  tab = open_tab("/")
  paste_spikes(tab, text)
  tab
}

// What a text's plan is saved under, if it's opened with the usual units and rate.
pub fn id_of(text: Str) -> Text {
  from_own_text(OwnText { title: "", text, format: Format {} }).id
}

pub fn open_with_plan(text: Str, plan: Plan) -> BrowserTab {
  plans = Map.of([id_of(text)], id => (id, plan))
  tab = open_blank_tab()
  tab.store(:local, "sorting", json.encode(Saved { plans }))
  tab.visit("/")
  paste_spikes(tab, text)

  // The dialog has left the pointer over a suggestion, which would preview it.
  tab.hover(css("h1"))
  tab
}

// Opens the page as an earlier version left it, with this text of two samples open as "Rat 4". Its
// one neuron, if it has one, runs from 0 to 9.9 µV and then from −60 to 0 µV.
pub fn open_saved_earlier(
  text: Str,
  spike_count: Int,
  unit: TimeUnit = :seconds,
  has_neuron: Bool = true,
) -> BrowserTab {
  id = "{spike_count}x2 {fnv.hash_32(text)} {unit.name} microvolts 30000"
  bounds = `[{"lower":0,"upper":99},{"lower":-600,"upper":0}]`
  neuron = `{"letter":"a","peak":1,"envelope":{"bounds":` + bounds + `}}`
  plans = if has_neuron {
    `{"` + id + `":{"refractory":2000,"neurons":[` + neuron + `]}}`
  } else {
    `{}`
  }

  format = `{"time_unit":"` + unit.name + `","voltage_unit":"microvolts","sample_rate":30000}`
  own_text = `{"title":"Rat 4","text":` + json.encode(Text(text)) + `,"format":` + format + `}`
  tab = open_tab("/")
  tab.store(:local, "sorting", `{"last_opened":"` + id + `","plans":` + plans + `}`)
  tab.store_file("pasted/latest", own_text.bytes)
  tab.reload()
  tab
}

// Six shallow spikes, and three deeper ones that each come within 2 ms of a shallow one. The last
// three are deeper still, and the first of those comes 0.4 ms after one of the middle three.
pub const twelve_spikes = """
  time,first,trough,last
  0.1000,0,-100,20
  0.1005,0,-130,20
  0.2000,0,-102,20
  0.2012,0,-134,20
  0.3000,0,-98,20
  0.3019,0,-128,20
  0.4000,0,-101,20
  0.4020,0,-99,20
  0.4100,0,-103,20
  0.3023,0,-200,60
  0.6000,0,-204,60
  1.1000,0,-196,60
  """

// Opens the twelve spikes with a neuron for each range, which takes those whose trough is in it.
fn open_sorted(troughs: [(Level, Level)]) -> BrowserTab {
  envelopes = troughs.map(((lower, upper)) => {
    wide = Bounds { lower: lower * 10, upper: 650 }
    Envelope { bounds: [wide, Bounds { ..wide, upper: upper * 10 }, wide] }
  })

  open_with_plan(twelve_spikes, plan_of(envelopes))
}

// Neuron A has the nine shallower spikes, which make three suspicious pairs.
pub fn open_mixture() -> BrowserTab { open_sorted([(-140, -90)]) }

// Neuron B has the three deepest spikes, and spikes 2 and 4 fit both it and neuron A.
pub fn open_overlap() -> BrowserTab { open_sorted([(-140, -90), (-210, -129)]) }

pub const six_spikes = "0,0,-200\n0.001,0,-140\n4,0,-195\n5,0,-145\n5.001,0,-90\n10,0,-140"

pub fn open_six_spikes() -> BrowserTab {
  open_with_plan(six_spikes, plan_of([from_to(-210, -180), from_to(-150, -130)]))
}

// Neuron A has all eight. The fourth and the fifth are a suspicious pair, on either side of 5 s.
pub fn open_eight_spikes() -> BrowserTab {
  text = "0,0,-100\n1,0,-100\n2,0,-130\n4.9995,0,-100\n5.0005,0,-130\n6,0,-100\n7,0,-100\n10,0,-100"
  open_with_plan(text, plan_of([from_to(-140, -90)]))
}

// README.md's example. Spikes 2 and 5 are deeper, and each comes 1 ms after a shallow one.
pub const example_text = """
  time_s,v1,v2
  0.1,0,-100
  0.101,0,-130
  0.2,0,-100
  0.3,0,-100
  0.301,0,-130
  0.4,0,-100
  """

// Its export, once neuron A has the shallow spikes.
pub const example_csv = """
  spike,time_s,label
  1,0.100000,A
  2,0.101000,unsorted
  3,0.200000,A
  4,0.300000,A
  5,0.301000,unsorted
  6,0.400000,A

  """
