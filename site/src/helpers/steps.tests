// What a person does on the page, for the page tests to share.
import test_tabs { BrowserTab, css }
import ./screen { from_top, slider }

pub const cut_field = "Time of the cut, in seconds"
pub const move_all = "Move in all stretches"

// The dialog remembers its units and its rate, so any that are left out stay as they were.
pub fn paste_spikes(
  tab: BrowserTab,
  text: Str,
  times: Str? = none,
  voltages: Str? = none,
  rate: Str? = none,
) {
  tab.click("Paste spikes")
  tab.paste("Spikes", text)
  if times is some(unit) { tab.type("Times are in", unit) }
  if voltages is some(unit) { tab.type("Voltages are in", unit) }
  if rate is some(entry) { tab.type("Samples a second", entry) }
  tab.click("Open")
}

pub fn choose_recording(tab: BrowserTab, title: Str) {
  tab.click(css("#recordings"))
  tab.click(css("[role=menuitemradio]", showing: title))
}

pub fn select(tab: BrowserTab, name: Str) { tab.click(css(".tile", showing: name)) }

// Clicks the waveforms at a point that's given as shares of the plot's width and height.
pub fn click_scope(tab: BrowserTab, across: F64, down: F64) {
  box = tab.bounding_box(css("#traces"))
  tab.point_at(css(".picker"), box.width * across, box.height * down)
  tab.pointer_down()
  tab.pointer_up()
}

// Moves the pointer to a voltage of the twelve spikes' trough.
pub fn point_at_trough(tab: BrowserTab, microvolts: F64) {
  box = tab.bounding_box(css("#traces"))
  tab.point_at(css(".picker"), box.width / 2.0, box.height * from_top(microvolts))
}

pub fn set_handle(tab: BrowserTab, name: Str, microvolts: Str) {
  tab.focus(slider(name))
  tab.type("Handle voltage", microvolts)
  tab.press("enter")
}

pub fn cut_at(tab: BrowserTab, seconds: Str) {
  tab.type(cut_field, seconds)
  tab.click("Cut")
}

pub fn cut_equally(tab: BrowserTab, count: Int) {
  tab.type("Number of equal stretches", "{count}")
  tab.click("Cut equally")
}

pub fn remove_cut(tab: BrowserTab, seconds: Str) {
  tab.click("Remove a cut")
  tab.click(css("[role=menuitem]", showing: "At {seconds} s"))
}

pub fn choose(tab: BrowserTab, number: Int) { tab.click("Stretch {number}") }

pub fn follow(tab: BrowserTab, choice: Str) {
  tab.click("Follow the drift")
  tab.click(css("[role=menuitem]", showing: choice))
}

// Presses a button that downloads a file, and returns the file's text.
pub fn download(tab: BrowserTab, button: Str) -> Text {
  count = tab.downloads().size
  tab.click(button)
  expect tab.downloads().size == count + 1
  tab.downloads()[count].text()
}

// The CSV, as it's downloaded.
pub fn exported(tab: BrowserTab) -> Text {
  tab.click("Export")
  text = download(tab, "Download all")
  tab.click("Close")
  text
}

// The CSV, as it's put on the clipboard.
pub fn copied(tab: BrowserTab) -> Text? {
  tab.click("Export")
  tab.click("Copy all")
  tab.click("Close")
  tab.copied()
}

// The CSV's labels, with a space between each two.
pub fn labels(tab: BrowserTab) -> Text {
  exported(tab).lines()[1..].filter_map(line => line.cut_last(',').1.map(it => Text(it))).join(" ")
}
