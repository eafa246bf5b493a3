// What the waveforms and the timeline draw, and where.
import test_tabs { BrowserTab, css }
import ./helpers/screen { counts, from_top, lower_trough, slider }
import ./helpers/steps { click_scope, set_handle }
import ./helpers/visits { open_mixture, open_overlap }

with test_tabs

// How far down the waveforms the middle of an element is, as a share of their height.
fn depth_of(tab: BrowserTab, target: Str) -> F64 {
  (area, box) = (tab.bounding_box(css("#traces")), tab.bounding_box(target))
  (box.y + box.height / 2.0 - area.y) / area.height
}

test "handles, labels and the timeline's limits are drawn at their voltages" {
  tab = open_overlap()
  expect (depth_of(tab, slider(lower_trough)) - from_top(-140.0)).abs() < 0.005
  expect (depth_of(tab, css(".scope .up span", text: "−200")) - from_top(-200.0)).abs() < 0.005

  // The timeline runs from −89.52 µV down to −212.48 µV, and the curves are at −90 and −140.
  expect tab.attribute(css(".limits"), "d") == "M0 0.0039H1M0 0.4105H1"
}

test "the bar under the tiles is shared out by the counts" {
  tab = open_overlap()
  whole = tab.bounding_box(css(".shares")).width
  expect tab.bounding_boxes(css(".shares span"))[..3].map(box => (12.0 * box.width / whole).round())
    == [7.0, 3.0, 2.0]
}

test "hiding the rest leaves just the selected neuron's spikes and curves" {
  tab = open_overlap()
  expect tab.count(css(".scope .band")) == 2
  tab.press("h")
  expect tab.is_checked("Hide the rest") and tab.count(css(".scope .band")) == 1
  expect counts(tab) == [7, 3, 2, 0]

  // The plot now runs from 100 µV down to −160 µV, so ambiguous spike 4 would pass just here.
  click_scope(tab, 0.25, 0.6423)
  expect tab.texts(css(".inspector p")) == ["Spike 6 at 0.301900 s: Neuron A"]
}

test "the timeline has each spike's dot, and a rung for each pair" {
  tab = open_mixture()
  expect tab.is_visible("Each spike's voltage at 0.03 ms")

  // It runs from 0.09 s to 1.11 s, and from −89.52 µV down to −212.48 µV.
  expect tab.attribute(css(".rungs"), "d")
    == "M0.0098 0.0852L0.0103 0.3292M0.1078 0.1015L0.1090 0.3617M0.2059 0.0690L0.2077 0.3129"
  box = tab.bounding_box(css("#dots"))
  expect tab.color_at(css("#dots"), 0.5 * box.width, 0.931 * box.height).a > 0
  expect tab.color_at(css("#dots"), 0.5 * box.width, 0.5 * box.height).a == 0
  own = tab.color_at(css("#dots"), 0.3137 * box.width, 0.1096 * box.height)
  expect own.b > 2 * own.r
}

test "with the rest hidden, the dots follow the timeline's axis when a handle moves it" {
  tab = open_mixture()
  tab.press("h")
  set_handle(tab, lower_trough, "-190")

  // It now runs from −82 µV down to −198 µV, and spike 4 is at 0.2012 s and −134 µV.
  box = tab.bounding_box(css("#dots"))
  expect tab.color_at(css("#dots"), 0.109 * box.width, 0.4483 * box.height).a > 0
}

// Whether there's a dot at both ends of every rung. The rungs are markup, so they're never stale.
fn are_rungs_on_dots(tab: BrowserTab) -> Bool {
  path = tab.attribute(css(".rungs"), "d") else panic("rungs have a path")
  shares = path.replace("M", " ").replace("L", " ").words().list().filter_map(it => it.to_float())
  box = tab.bounding_box(css("#dots"))
  not shares.is_empty() and shares.chunks(2).all(end => {
    tab.color_at(css("#dots"), end[0] * box.width, end[1] * box.height).a > 0
  })
}

test "the timeline's dots keep up with every change that leaves the labels alone" {
  set_time_limit(120s)
  tab = open_mixture()
  tab.press("h")
  expect are_rungs_on_dots(tab)
  tab.press_in(slider(lower_trough), "shift+down")
  expect are_rungs_on_dots(tab)
  tab.click("Undo")
  expect are_rungs_on_dots(tab)
  tab.focus(slider("Upper handle at 0.07 ms"))
  expect are_rungs_on_dots(tab)
  tab.click("Refit")
  expect are_rungs_on_dots(tab)
  tab.resize(700, 900)
  expect are_rungs_on_dots(tab)
}
