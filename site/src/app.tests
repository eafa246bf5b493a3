import test_tabs { css, open_tab }
import ./rules/made_up { Scene }
import ./sorter { counts }

with test_tabs

test "the page opens on a half-sorted recording, and its tiles add up to the whole" {
  tab = open_tab("/")
  expect tab.texts(css(".tile .name")) == ["Neuron A", "Neuron B", "Ambiguous", "Unsorted"]
  total = counts(tab).sum()
  expect tab.is_visible("{total.with_commas()} spikes, each counted once")
}

test "following the page's advice finds all four cells of the opening scene" {
  tab = open_tab("/")
  tab.click("Check the answer")
  expect tab.texts(css("dialog .badge")) == ["Mixed", "Mixed", "Found", "Missed"]
  tab.click("Close")

  tab.click("Apply suggestion 1")
  tab.click("Add a neuron")
  tab.click("Add a neuron")

  // Neuron A is still loose enough to share some spikes with its look-alike, until it's refitted.
  ambiguous = counts(tab)[4]
  tab.click(css(".tile", showing: "Neuron A"))
  tab.click("Refit")
  [in_a, _, _, _, still_ambiguous, _] = counts(tab) else panic("there are four neurons")
  expect still_ambiguous < ambiguous
  tab.click("Check the answer")
  expect tab.is_visible("You've found 4 of 4 cells")
  fired = Scene.look_alikes.make().1.sources.count(source => source == 0)
  expect tab.texts(css("dialog tbody tr"))[0] == "Cell 1 {fired} Neuron A {in_a} 0 Found"
}
