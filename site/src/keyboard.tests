// What can be done or found out with a mouse can be with a keyboard too.
import test_tabs { css, role, wait }
import ./helpers/screen { counts, lower_trough, slider, tiles }
import ./helpers/steps { cut_field }
import ./helpers/visits { example_text, open_mixture, open_overlap, open_text }

with test_tabs

test "Enter goes from a handle to its voltage, and back" {
  tab = open_mixture()
  tab.press_in(slider(lower_trough), "enter")
  expect tab.is_focused("Handle voltage")
  tab.type("Handle voltage", "-127.9")
  tab.press("enter")
  expect counts(tab) == [6, 0, 6] and tab.is_focused(slider(lower_trough))
}

test "every handle leads to its own voltage, even after Undo has closed the field" {
  set_time_limit(120s)
  tab = open_mixture()
  for side in ["Upper", "Lower"] {
    for offset in ["0.00", "0.03", "0.07"] {
      name = "{side} handle at {offset} ms"
      tab.press_in(slider(name), "up")
      tab.press("ctrl+z")
      tab.press("enter")
      expect tab.is_focused("Handle voltage") and tab.has_text(css(".inspector label"), name)
    }
  }
}

test "every spike of the selected group can be looked at in turn, and wrapped" {
  set_time_limit(120s)
  tab = open_overlap()
  tab.press_in(css(".tile", showing: "Ambiguous"), "enter")
  tab.focus("Show a spike")
  for spike in ["2 at 0.100500", "4 at 0.201200", "2 at 0.100500"] {
    tab.press("enter")
    expect tab.texts(css(".inspector p"))
      == ["Spike {spike} s: Ambiguous, as it fits Neuron A and Neuron B"]
  }

  tab.press("shift+tab")
  expect tab.is_focused("Wrap spikes like this")
  tab.press_in(css(".tile", showing: "Unsorted"), "enter")
  expect tab.is_disabled("Show a spike")
}

test "every bar of the histogram tells its count" {
  set_time_limit(120s)
  tab = open_mixture()
  tab.press_in("Refractory period", "tab")
  for (key, tip) in [
    ("left", "0 pairs from 19.5 ms to under 20 ms"),
    ("right", "0 pairs from 0 ms to under 0.5 ms"),
    ("right", "1 pair from 0.5 ms to under 1 ms"),
    ("right", "1 pair from 1 ms to under 1.5 ms"),
    ("left", "1 pair from 0.5 ms to under 1 ms"),
  ] {
    tab.press(key)
    wait(1s)
    expect tab.texts(role(:tooltip)) == [tip]
  }

  // The bars are one stop for Tab, and not forty.
  tab.press("tab")
  expect tab.is_focused("Apply suggestion 1")
}

test "N adds a neuron, except in a field, and Ctrl+Z takes it away" {
  tab = open_text(example_text)
  tab.press_in(cut_field, "n")
  expect counts(tab) == [0, 6]
  tab.press_in("Help", "n")
  expect tiles(tab)[0] == "Neuron A 4 0 pairs"
  tab.press("ctrl+z")
  expect counts(tab) == [0, 6]
}
