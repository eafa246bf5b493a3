import test_tabs { css, open_tab }
import ./helpers/screen { counts }
import ./helpers/steps { click_scope, select }
import ./helpers/visits { open_overlap }
import ./rules/made_up { Scene }

with test_tabs

test "the page opens on a half-sorted recording, and its tiles add up to the whole" {
  tab = open_tab("/")
  expect tab.texts(css(".tile .name")) == ["Neuron A", "Neuron B", "Ambiguous", "Unsorted"]
  total = counts(tab).sum()
  expect tab.is_visible("{total.with_commas()} spikes, each counted once")
}

test "following the page's advice finds all four cells of the opening scene" {
  set_time_limit(120s)
  tab = open_tab("/")
  tab.click("Check the answer")
  expect tab.texts(css("dialog .badge")) == ["Mixed", "Mixed", "Found", "Missed"]
  tab.click("Close")

  tab.click("Apply suggestion 1")
  tab.click("Add a neuron")
  tab.click("Add a neuron")

  // Neuron A is still loose enough to share some spikes with its look-alike, until it's refitted.
  ambiguous = counts(tab)[4]
  select(tab, "Neuron A")
  tab.click("Refit")
  [in_a, _, _, _, still_ambiguous, _] = counts(tab) else panic("there are four neurons")
  expect still_ambiguous < ambiguous
  tab.click("Check the answer")
  expect tab.is_visible("You've found 4 of 4 cells")
  fired = Scene.look_alikes.make().1.sources.count(source => source == 0)
  expect tab.texts(css("dialog tbody tr"))[0] == "Cell 1 {fired} Neuron A {in_a} 0 Found"
}

test "hiding the rest leaves just the selected neuron's spikes and curves" {
  tab = open_overlap()
  expect tab.count(css(".scope .band")) == 2
  tab.press("h")
  expect tab.is_checked("Hide the rest") and tab.count(css(".scope .band")) == 1
  expect counts(tab) == [7, 3, 2, 0]

  // The plot now runs from 100 µV down to −160 µV, so ambiguous spike 4 would pass just here.
  click_scope(tab, 0.25, 0.6423)
  expect tab.texts(css(".inspector p")) == ["Spike 6 at 0.301900 s: Neuron A"]
}

test "the page and its help fit a phone" {
  tab = open_tab("/")
  tab.resize(360, 740)
  expect not tab.overflows_horizontally(css("html"))
  tab.click("Help")
  expect not tab.overflows_horizontally(css("dialog"))
}

test "random use causes no panic" {
  set_time_limit(180s)
  open_overlap().run_random_steps(60)
}
