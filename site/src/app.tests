import test_tabs { css, open_tab }
import ./helpers/screen { counts, finding, lower_trough, offers, tiles }
import ./helpers/steps { cut_equally, exported, move_all, select, set_handle }
import ./helpers/visits { example_csv, example_text, open_eight_spikes, open_overlap, open_text }
import ./rules/made_up { Scene }

with test_tabs

test "the page opens on a half-sorted recording, and its tiles add up to the whole" {
  tab = open_tab("/")
  expect tab.texts(css(".tile .name")) == ["Neuron A", "Neuron B", "Ambiguous", "Unsorted"]
  total = counts(tab).sum()
  expect tab.is_visible("{total.with_commas()} spikes, each counted once")
}

test "README.md's example runs as it's shown" {
  set_time_limit(120s)
  tab = open_text(example_text)
  tab.click("Add a neuron")
  expect tiles(tab) == ["Neuron A 4 0 pairs", "Ambiguous 0 fit several", "Unsorted 2 fit none"]

  set_handle(tab, lower_trough, "-140")
  expect tiles(tab)[0] == "Neuron A 6 2 pairs" and finding(tab)[0] == "Likely a mixture"
  expect offers(tab)[..2] == ["{lower_trough}, up to −129.9 µV", "Removes 2 spikes and 2 pairs"]

  tab.click("Apply suggestion 1")
  expect finding(tab)[0] == "Too few spikes to tell" and exported(tab) == example_csv
}

test "following the page's advice finds all four cells of the opening scene" {
  set_time_limit(120s)
  tab = open_tab("/")
  tab.click("Check the answer")
  expect tab.texts(css("dialog .badge")) == ["Mixed", "Mixed", "Found", "Missed"]
  tab.click("Close")

  tab.click("Apply suggestion 1")
  tab.click("Add a neuron")
  tab.click("Add a neuron")

  // Neuron A is still loose enough to share some spikes with its look-alike, until it's refitted.
  ambiguous = counts(tab)[4]
  select(tab, "Neuron A")
  tab.click("Refit")
  [in_a, _, _, _, still_ambiguous, _] = counts(tab) else panic("there are four neurons")
  expect still_ambiguous < ambiguous
  tab.click("Check the answer")
  expect tab.is_visible("You've found 4 of 4 cells")
  fired = Scene.look_alikes.make().1.sources.count(source => source == 0)
  expect tab.texts(css("dialog tbody tr"))[0] == "Cell 1 {fired} Neuron A {in_a} 0 Found"
}

test "Help says how to sort a drifting recording" {
  tab = open_tab("/")
  tab.click("Help")
  expect tab.is_visible("If the electrode drifts")
    and tab.has_text(css("dialog"), "Follow the drift")
  expect tab.has_text(css("dialog"), "While “{move_all}” is on")
}

test "random use causes no panic" {
  set_time_limit(180s)
  open_overlap().run_random_steps(60)
}

test "random use of a cut recording causes no panic" {
  set_time_limit(180s)
  tab = open_eight_spikes()
  cut_equally(tab, 5)
  if each(false, true) { tab.click(move_all) }
  tab.run_random_steps(60)
}
