import test_tabs { css, open_tab }

with test_tabs

test "the page opens on a half-sorted recording, and its tiles add up to the whole" {
  tab = open_tab("/")
  expect tab.texts(css(".tile .name")) == ["Neuron A", "Neuron B", "Ambiguous", "Unsorted"]
  total = tab.texts(css(".tile strong"))
    .sum(text => text.replace(",", "").to_int() else panic("it's a count"))
  expect tab.is_visible("{total.with_commas()} spikes, each counted once")
}
