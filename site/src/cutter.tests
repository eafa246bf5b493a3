// Steps that the page tests of stretches share.
import test_tabs { BrowserTab, css }
import ./rules/fixtures { from_to, plan_of }
import ./sorter { open_with_plan }

pub const six_spikes = "0,0,-200\n0.001,0,-140\n4,0,-195\n5,0,-145\n5.001,0,-90\n10,0,-140"
pub const cut_field = "Time of the cut, in seconds"
pub const move_all = "Move in all stretches"

pub fn open_six_spikes() -> BrowserTab {
  open_with_plan(six_spikes, plan_of([from_to(-210, -180), from_to(-150, -130)]))
}

// Neuron A has all eight. The fourth and the fifth are a suspicious pair, on either side of 5 s.
pub fn open_eight_spikes() -> BrowserTab {
  text = "0,0,-100\n1,0,-100\n2,0,-130\n4.9995,0,-100\n5.0005,0,-130\n6,0,-100\n7,0,-100\n10,0,-100"
  open_with_plan(text, plan_of([from_to(-140, -90)]))
}

pub fn cut_at(tab: BrowserTab, seconds: Str) {
  tab.type(cut_field, seconds)
  tab.click("Cut")
}

pub fn cut_equally(tab: BrowserTab, count: Int) {
  tab.type("Number of equal stretches", "{count}")
  tab.click("Cut equally")
}

pub fn remove_cut(tab: BrowserTab, seconds: Str) {
  tab.click("Remove a cut")
  tab.click(css("[role=menuitem]", showing: "At {seconds} s"))
}

pub fn choose(tab: BrowserTab, number: Int) { tab.click("Stretch {number}") }

pub fn select(tab: BrowserTab, name: Str) { tab.click(css(".tile", showing: name)) }

// What the waveforms say about the chosen stretch.
pub fn caption(tab: BrowserTab) -> Text { tab.texts(css(".stretch"))[0] }

pub fn refusal(tab: BrowserTab) -> List<Text> { tab.texts(css(".timeline [role=alert]")) }

pub fn exported(tab: BrowserTab) -> Text {
  tab.click("Export")
  tab.click("Download all")
  tab.click("Close")
  tab.downloads().last()?.text() else panic("a file was downloaded")
}

pub fn labels(tab: BrowserTab) -> Text {
  exported(tab).lines()[1..].filter_map(line => line.cut_last(',').1.map(it => Text(it))).join(" ")
}
