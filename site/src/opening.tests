import test_tabs { css, open_tab, role }
import ./helpers/screen { counts, lower_trough, slider, tiles, upper_trough }
import ./helpers/steps { choose_recording, paste_spikes }
import ./helpers/visits { open_text, twelve_spikes }

with test_tabs

test "pasted spikes start out unsorted" {
  tab = open_text(twelve_spikes)
  expect counts(tab) == [0, 12]
  expect tab.texts(css(".tile[aria-pressed=true] .name")) == ["Unsorted"]
  expect tab.is_visible("Opened 12 spikes of 3 samples.")
  expect tab.is_visible("Skipped the heading on line 1.")
}

test "a bad line is named, and neither the text nor the open recording is lost" {
  tab = open_tab("/")
  before = counts(tab)
  paste_spikes(tab, "1,20,30\n2,oops,30")
  expect tab.texts(css("dialog .alert")) == ["Line 2: “oops” isn't a number."]
  tab.press("escape")
  expect counts(tab) == before
  tab.click("Paste spikes")
  expect tab.value("Spikes") == "1,20,30\n2,oops,30"
}

test "a dropped file isn't opened until it has a sample rate" {
  tab = open_tab("/")
  tab.add_file("rat4.csv", "text/csv", twelve_spikes.bytes)
  tab.click("Paste spikes")
  tab.drop_files(css(".drop-zone"), ["rat4.csv"])
  tab.type("Samples a second", "")
  tab.click("Open")
  expect tab.is_visible(role(:dialog))
  tab.type("Samples a second", "1000")
  tab.click("Open")
  expect counts(tab) == [0, 12] and tab.is_visible("Recording: rat4.csv")
  expect tab.texts(css(".scope .across")) == ["0.0 ms", "0.5", "1.0", "1.5", "2.0"]
}

test "another made-up recording can be chosen" {
  tab = open_tab("/")
  choose_recording(tab, "Crowded")
  expect counts(tab).size == 2 and counts(tab)[1] > 8000
}

test "a second recording isn't joined to the one that was pasted before it" {
  tab = open_text("0.1,5,-50\n0.2,5,-50\n")
  paste_spikes(tab, "0.1005,5,-50\n0.3,5,-50\n0.4,5,-50\n")
  expect counts(tab) == [0, 3]
}

test "whatever the dialog was left with, pasting opens just what was pasted" {
  (earlier, way_out) =
    each(("0.1,5,-50\n", "Open"), ("0.1,5,-50\n", "Cancel"), ("0.1,oops,-50\n", "Open"))
  tab = open_text(twelve_spikes)
  tab.click("Paste spikes")
  tab.type("Spikes", earlier)
  tab.click(way_out)
  if tab.is_visible(role(:dialog)) { tab.press("escape") }

  // The earlier text is still there, for someone who only wants to correct it or its units.
  tab.click("Paste spikes")
  expect tab.value("Spikes") == earlier
  tab.paste("Spikes", "0.3,5,-50\n0.4,5,-50\n")
  tab.click("Open")
  expect counts(tab) == [0, 2]
}

test "a text is read in the chosen unit of voltage, and has other neurons in each" {
  set_time_limit(120s)
  text = "1,0.005,-0.05\n2,0.005,-0.05"
  tab = open_tab("/")
  paste_spikes(tab, text, voltages: "Millivolts")
  tab.click("Add a neuron")
  expect counts(tab) == [2, 0, 0]
  expect [upper_trough, lower_trough].map(name => tab.attribute(slider(name), "aria-valuetext"))
    == ["−49.0 µV", "−51.0 µV"]

  paste_spikes(tab, text, voltages: "Microvolts")
  expect tab.texts(css("dialog .alert")) == ["Every voltage is under 2 µV. Is their unit right?"]
  tab.click("Cancel")
  paste_spikes(tab, text, voltages: "Volts")
  expect counts(tab) == [0, 2]
  paste_spikes(tab, text, voltages: "Millivolts")
  expect tiles(tab)[0] == "Neuron A 2 0 pairs"
}
