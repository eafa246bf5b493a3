import test_tabs { BrowserTab, css, open_tab }
import ./helpers/screen { counts, curves, lower_trough, slider, tiles, upper_trough }
import ./helpers/steps { click_scope, point_at_trough, select, set_handle }
import ./helpers/visits { open_mixture, open_overlap }

with test_tabs

// Leaves the pointer down, with the lower curve between the shallow spikes and the deeper ones.
fn start_tightening(tab: BrowserTab) {
  tab.hover(slider(lower_trough))
  tab.pointer_down()
  point_at_trough(tab, -132.0)
  point_at_trough(tab, -115.0)
}

test "the counts follow a drag, which is one step to undo" {
  tab = open_mixture()
  expect tiles(tab)[0] == "Neuron A 9 3 pairs"
  start_tightening(tab)
  expect tiles(tab)[0] == "Neuron A 6 0 pairs" and tab.is_visible("−3 spikes, −3 pairs")
  tab.pointer_up()
  expect -116.0 < (tab.value("Handle voltage").to_float() else 0.0) < -114.0
  point_at_trough(tab, -180.0)
  expect counts(tab) == [6, 0, 6]
  tab.click("Undo")
  expect counts(tab) == [9, 0, 3]
}

test "Escape or Undo abandons a drag, and changes nothing else" {
  tab = open_mixture()
  before = curves(tab)
  start_tightening(tab)
  tab.press(each("escape", "ctrl+z"))
  point_at_trough(tab, -110.0)
  tab.pointer_up()
  expect curves(tab) == before
}

test "a second finger does nothing, and an interrupted touch puts the handle back" {
  tab = open_mixture()
  before = curves(tab)
  tab.finger_down(slider(lower_trough), 13.0, 13.0)
  tab.finger_move(slider(lower_trough), 13.0, -150.0)
  tab.finger_down(slider("Upper handle at 0.00 ms"), 13.0, 13.0, finger: 2)
  tab.finger_move(slider("Upper handle at 0.00 ms"), 13.0, 60.0, finger: 2)
  tab.finger_up(finger: 2)
  expect counts(tab) == [0, 0, 12] and curves(tab)[0] == before[0]
  tab.cancel_touch()
  expect curves(tab) == before
}

test "pressing a handle without moving it leaves nothing to undo" {
  tab = open_tab("/")
  tab.click(slider("Upper handle at 0.87 ms"))
  expect tab.is_disabled("Undo")
}

test "the arrow keys move a handle, and a spike that touches the curve stays in" {
  tab = open_mixture()
  tab.press_in(slider(lower_trough), "shift+up")
  expect counts(tab) == [8, 0, 4]
  tab.press("up")
  expect counts(tab) == [7, 0, 5]
  expect curves(tab) == ["0,-650 1,900 2,-650", "0,1400 1,1290 2,1400"]
}

test "a typed voltage can't cross the other curve" {
  tab = open_mixture()
  set_handle(tab, lower_trough, "500")
  expect tab.value("Handle voltage") == "-90.0"
}

test "spikes that fit two envelopes are ambiguous, and count for neither neuron" {
  tab = open_overlap()
  expect tiles(tab)
    == ["Neuron A 7 1 pair", "Neuron B 3 0 pairs", "Ambiguous 2 fit several", "Unsorted 0 fit none"]
  select(tab, "Neuron B")
  set_handle(tab, upper_trough, "-95")
  expect counts(tab) == [0, 3, 9, 0]
  click_scope(tab, 0.5, 0.71)
  expect tab.texts(css(".inspector p"))
    == ["Spike 4 at 0.201200 s: Ambiguous, as it fits Neuron A and Neuron B"]
}

test "more handles leave the curves as they were" {
  tab = open_tab("/")
  before = curves(tab)
  expect tab.count(css("[role=slider]")) == 24
  tab.type("Handles", "Many")
  expect tab.count(css("[role=slider]")) == 48 and curves(tab) == before
}
