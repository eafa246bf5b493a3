import test_tabs { BrowserTab, css, open_tab }
import ./helpers/screen { finding, lower_trough, tiles }
import ./helpers/steps { exported, select, set_handle }
import ./helpers/visits { open_mixture, open_text }

with test_tabs

// Reads the first bars from their heights, on an axis that ends at 4.4 pairs.
fn bars(tab: BrowserTab, count: Int) -> List<F64> {
  full = tab.bounding_box(css(".bars")).height
  List.filled_by(count, bin => {
    bar = css(".bars div:nth-child({bin + 1}) span")
    if tab.is_visible(bar) { (4.4 * tab.bounding_box(bar).height / full).round() } else { 0.0 }
  })
}

test "the red bars are the suspicious pairs, at any refractory period" {
  tab = open_mixture()
  expect finding(tab)[..2] == ["Likely a mixture", "3 suspicious pairs"]
  expect bars(tab, 6) == [0.0, 1.0, 1.0, 1.0, 1.0, 0.0] and tab.count(css(".suspicious")) == 4

  // Nine spikes make 36 pairs, and in one second each has a chance of 0.004.
  expect tab.has_text(css(".timing small"), "about 0.1.")

  tab.type("Refractory period", "2.5 ms")
  expect finding(tab)[1] == "4 suspicious pairs" and tab.count(css(".suspicious")) == 5
  tab.click("Undo")
  set_handle(tab, lower_trough, "-110")
  expect finding(tab)[..2] == ["Too few spikes to tell", "0 suspicious pairs"]
}

test "the timing is that of the selected neuron" {
  tab = open_tab("/")
  expect finding(tab)[0] == "Likely a mixture"
  select(tab, "Neuron B")
  expect finding(tab)[..2] == ["No sign of mixing", "0 suspicious pairs"]
  select(tab, "Unsorted")
  expect finding(tab).is_empty() and tab.is_visible("Unsorted spikes")
}

test "each suspicious pair can be looked at in turn" {
  tab = open_mixture()
  tab.click("Show a pair")
  expect tab.has_text(css(".inspector"), "Spikes 1 and 2 came 0.5 ms apart, at 0.100000 s.")
  expect tab.count(css(".highlight")) == 2
  expect tab.attribute(css(".highlight:last-child"), "points") == "0,0 1,1300 2,-200"
  for gap in ["1.2", "1.9", "0.5"] {
    tab.click("Next pair")
    expect tab.is_visible("{gap} ms apart")
  }
}

test "two spikes from 1970 that are just 2 ms apart aren't a pair" {
  tab = open_text("1700000000.000033333,5,-50\n1700000000.002033333,5,-50")
  tab.click("Add a neuron")
  expect tiles(tab)[0] == "Neuron A 2 0 pairs" and tab.is_visible("Timing can't tell")
  expect exported(tab) == "spike,time_s,label\n1,1700000000.000033,A\n2,1700000000.002033,A\n"
}
