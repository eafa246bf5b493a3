import test_tabs { BrowserTab, css, open_tab }
import ./helpers/screen { finding, lower_trough, slider }
import ./helpers/steps { select, set_handle }
import ./helpers/visits { open_mixture }

with test_tabs

// Reads the first bars from their heights, on an axis that ends at 4.4 pairs.
fn bars(tab: BrowserTab, count: Int) -> List<F64> {
  full = tab.bounding_box(css(".bars")).height
  List.filled_by(count, bin => {
    bar = css(".bars div:nth-child({bin + 1}) span")
    if tab.is_visible(bar) { (4.4 * tab.bounding_box(bar).height / full).round() } else { 0.0 }
  })
}

test "the red bars are the suspicious pairs, at any refractory period" {
  tab = open_mixture()
  expect finding(tab)[..2] == ["Likely a mixture", "3 suspicious pairs"]
  expect bars(tab, 6) == [0.0, 1.0, 1.0, 1.0, 1.0, 0.0] and tab.count(css(".suspicious")) == 4

  // Nine spikes make 36 pairs, and in one second each has a chance of 0.004.
  expect tab.has_text(css(".timing small"), "about 0.1.")

  tab.type("Refractory period", "2.5 ms")
  expect finding(tab)[1] == "4 suspicious pairs" and tab.count(css(".suspicious")) == 5
  tab.click("Undo")
  set_handle(tab, lower_trough, "-110")
  expect finding(tab)[..2] == ["Too few spikes to tell", "0 suspicious pairs"]
}

test "the timing is that of the selected neuron" {
  tab = open_tab("/")
  expect finding(tab)[0] == "Likely a mixture"
  select(tab, "Neuron B")
  expect finding(tab)[..2] == ["No sign of mixing", "0 suspicious pairs"]
  select(tab, "Unsorted")
  expect finding(tab).is_empty() and tab.is_visible("Unsorted spikes")
}

test "each suspicious pair can be looked at in turn" {
  tab = open_mixture()
  tab.click("Show a pair")
  expect tab.has_text(css(".inspector"), "Spikes 1 and 2 came 0.5 ms apart, at 0.100000 s.")
  expect tab.count(css(".highlight")) == 2
  expect tab.attribute(css(".highlight:last-child"), "points") == "0,0 1,1300 2,-200"
  for gap in ["1.2", "1.9", "0.5"] {
    tab.click("Next pair")
    expect tab.is_visible("{gap} ms apart")
  }
}

test "the timeline has each spike's dot, and a rung for each pair" {
  tab = open_mixture()
  expect tab.is_visible("Each spike's voltage at 0.03 ms")

  // It runs from 0.09 s to 1.11 s, and from −89.52 µV down to −212.48 µV.
  expect tab.attribute(css(".rungs"), "d")
    == "M0.0098 0.0852L0.0103 0.3292M0.1078 0.1015L0.1090 0.3617M0.2059 0.0690L0.2077 0.3129"
  box = tab.bounding_box(css("#dots"))
  expect tab.color_at(css("#dots"), 0.5 * box.width, 0.931 * box.height).a > 0
  expect tab.color_at(css("#dots"), 0.5 * box.width, 0.5 * box.height).a == 0
  own = tab.color_at(css("#dots"), 0.3137 * box.width, 0.1096 * box.height)
  expect own.b > 2 * own.r
}

test "with the rest hidden, the dots follow the timeline's axis when a handle moves it" {
  tab = open_mixture()
  tab.press("h")
  set_handle(tab, lower_trough, "-190")

  // It now runs from −82 µV down to −198 µV, and spike 4 is at 0.2012 s and −134 µV.
  box = tab.bounding_box(css("#dots"))
  expect tab.color_at(css("#dots"), 0.109 * box.width, 0.4483 * box.height).a > 0
}

// Whether there's a dot at both ends of every rung. The rungs are markup, so they're never stale.
fn are_rungs_on_dots(tab: BrowserTab) -> Bool {
  path = tab.attribute(css(".rungs"), "d") else panic("rungs have a path")
  shares = path.replace("M", " ").replace("L", " ").words().list().filter_map(it => it.to_float())
  box = tab.bounding_box(css("#dots"))
  not shares.is_empty() and shares.chunks(2).all(end => {
    tab.color_at(css("#dots"), end[0] * box.width, end[1] * box.height).a > 0
  })
}

test "the timeline's dots keep up with every change that leaves the labels alone" {
  set_time_limit(120s)
  tab = open_mixture()
  tab.press("h")
  expect are_rungs_on_dots(tab)
  tab.press_in(slider(lower_trough), "shift+down")
  expect are_rungs_on_dots(tab)
  tab.click("Undo")
  expect are_rungs_on_dots(tab)
  tab.focus(slider("Upper handle at 0.07 ms"))
  expect are_rungs_on_dots(tab)
  tab.click("Refit")
  expect are_rungs_on_dots(tab)
  tab.resize(700, 900)
  expect are_rungs_on_dots(tab)
}
