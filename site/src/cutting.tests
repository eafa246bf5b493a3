import test_tabs { BrowserTab, becomes_true, css }
import ./helpers/screen {
  caption, color_at_trough, cut_refusal, from_top, lower_trough, tiles, upper_trough,
}
import ./helpers/steps {
  choose, click_scope, cut_at, cut_equally, cut_field, labels, paste_spikes, remove_cut, select,
  set_handle,
}
import ./helpers/visits { open_mixture, open_six_spikes }

with test_tabs

// Moves the selected neuron's curves up to these voltages.
fn raise_curves(tab: BrowserTab, lower: Str, upper: Str) {
  set_handle(tab, upper_trough, upper)
  set_handle(tab, lower_trough, lower)
}

test "a cut changes no label, and each stretch then has its own curves, even after a reload" {
  set_time_limit(180s)
  tab = open_six_spikes()
  expect labels(tab) == "A B A B unsorted B"
  cut_at(tab, "5")
  expect labels(tab) == "A B A B unsorted B"
  choose(tab, 2)
  expect caption(tab) == "Stretch 2 of 2: 5 to 10 s, 3 spikes"
  raise_curves(tab, "-150", "-130")
  expect labels(tab) == "A B A ambiguous unsorted ambiguous"
  select(tab, "Neuron B")
  raise_curves(tab, "-100", "-80")
  expect labels(tab) == "A B A A B A"
  tab.reload()
  expect becomes_true(5s, () => tiles(tab)
    .starts_with(["Neuron A 4 0 pairs", "Neuron B 2 0 pairs"]))
  expect labels(tab) == "A B A A B A"

  remove_cut(tab, "5")
  expect labels(tab) == "A B A B unsorted B"
  tab.click("Undo")
  expect labels(tab) == "A B A A B A"

  for time in ["6", "7", "10"] { cut_at(tab, time) }
  expect labels(tab) == "A B A A B A"
  for i, rest in [
    "0 to 5 s, 3 spikes",
    "5 to 6 s, 2 spikes",
    "6 to 7 s, 0 spikes",
    "7 to 10 s, 0 spikes",
    "10 to 10 s, 1 spike",
  ] {
    choose(tab, i + 1)
    expect caption(tab) == "Stretch {i + 1} of 5: {rest}"
  }
}

test "a refused cut says why, and changes nothing" {
  set_time_limit(120s)
  tab = open_six_spikes()
  cut_at(tab, "5")
  saved = tab.stored(:local, "sorting")
  for (time, reason) in [
    ("0", "Can't cut at 0 s. A cut has to be after the first spike, at 0 s."),
    ("5", "Can't cut at 5 s. There's a cut there already."),
    ("10.000001", "Can't cut at 10.000001 s. That's after the last spike, at 10 s."),
    ("9000000000000", "Can't cut at 9000000000000 s. That's after the last spike, at 10 s."),
    ("", "Type a time for the cut, or pick one on the timeline."),
  ] {
    cut_at(tab, time)
    expect cut_refusal(tab) == [reason] and tab.stored(:local, "sorting") == saved
  }

  tab.click("Undo")
  expect tab.is_disabled("Undo") and cut_refusal(tab).is_empty()
}

test "a typed time is taken to the microsecond, and one that's finer or isn't a time cuts nothing" {
  set_time_limit(120s)
  tab = open_six_spikes()
  for entry in ["5.0000001", "soon"] {
    cut_at(tab, entry)
    expect tab.is_disabled("Undo") and tab.value(cut_field) == entry
  }

  cut_at(tab, "5.001")
  expect caption(tab) == "Stretch 1 of 2: 0 to 5.001 s, 4 spikes"
  tab.type(cut_field, "0.000001")
  tab.press("enter")
  expect caption(tab) == "Stretch 1 of 3: 0 to 0.000001 s, 1 spike"
}

test "equal stretches are rounded down to a microsecond, and are one step to undo" {
  set_time_limit(120s)
  tab = open_six_spikes()
  cut_equally(tab, 3)
  choose(tab, 2)
  expect caption(tab) == "Stretch 2 of 3: 3.333333 to 6.666666 s, 3 spikes"
  tab.click("Undo")
  expect caption(tab) == "Stretch 1 of 1: 0 to 10 s, 6 spikes" and tab.is_disabled("Undo")

  paste_spikes(tab, "1,0,-50\n1.000002,0,-50")
  cut_equally(tab, 3)
  expect cut_refusal(tab)
    == ["The recording is too short for 3 stretches. A cut would fall on its first spike."]
  expect tab.is_disabled("Undo")
}

test "the waveforms have just the chosen stretch's spikes, to see and to click" {
  set_time_limit(120s)
  tab = open_mixture()
  cut_at(tab, "0.3")
  expect color_at_trough(tab, -134.0).b > 100 and color_at_trough(tab, -204.0).b < 30
  click_scope(tab, 0.5, from_top(-204.0))
  expect tab.count(css(".highlight")) == 0

  tab.press_in("Stretch 1", "right")
  expect caption(tab) == "Stretch 2 of 2: 0.3 to 1.1 s, 8 spikes"
  expect color_at_trough(tab, -134.0).b < 30 and color_at_trough(tab, -204.0).b > 100
  click_scope(tab, 0.5, from_top(-204.0))
  expect tab.has_text(css(".inspector"), "Spike 11 at")
  choose(tab, 1)
  expect tab.count(css(".highlight")) == 0
}
