// Two tabs share what's saved. What they do when the browser is full is in unsaved.tests.
import test_tabs { becomes_true, open_tab }
import ./helpers/screen { caption, counts, neuron_count, slider, upper_trough }
import ./helpers/steps { choose, cut_at, remove_cut }
import ./helpers/visits { open_six_spikes }

with test_tabs

test "two tabs build on each other's work, and neither can undo the other's" {
  set_time_limit(120s)
  first = open_tab("/")
  second = open_tab("/")
  first.click("Apply suggestion 1")
  second.click("Add a neuron")
  expect counts(first) == counts(second) and counts(first).size == 5 and counts(first)[0] < 2000
  expect first.is_disabled("Undo") and second.is_enabled("Undo")
}

test "one tab can remove the stretch that another is dragging in" {
  set_time_limit(120s)
  first = open_six_spikes()
  cut_at(first, "5")
  choose(first, 2)
  second = open_tab("/")
  expect becomes_true(5s, () => second.is_visible("Stretch 2"))
  first.finger_down(slider(upper_trough), 13.0, 13.0)
  first.finger_move(slider(upper_trough), 13.0, -100.0)
  remove_cut(second, "5")
  expect becomes_true(5s, () => caption(first) == "Stretch 1 of 1: 0 to 10 s, 6 spikes")
  first.finger_up()
  expect counts(first) == [2, 3, 0, 1] and counts(second) == [2, 3, 0, 1]
}

test "a save that another tab's writes over at the same moment is made again" {
  tab = open_tab("/")
  tab.click("Delete Neuron A")
  before = tab.stored(:local, "sorting") else panic("the curves were saved")
  tab.click("Add a neuron")
  after = tab.stored(:local, "sorting")

  // The other tab hadn't heard of the new neuron yet.
  tab.store(:local, "sorting", before)
  expect becomes_true(5s, () => tab.stored(:local, "sorting") == after)
  expect neuron_count(tab) == 2 and tab.is_enabled("Undo")
}
