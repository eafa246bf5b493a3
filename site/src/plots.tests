import test_tabs { BrowserTab, css }
import ./sorter { from_top, lower_trough, open_overlap, slider }

with test_tabs

// How far down the waveforms the middle of an element is, as a share of their height.
fn depth_of(tab: BrowserTab, target: Str) -> F64 {
  (area, box) = (tab.bounding_box(css("#traces")), tab.bounding_box(target))
  (box.y + box.height / 2.0 - area.y) / area.height
}

test "handles, labels and the timeline's limits are drawn at their voltages" {
  tab = open_overlap()
  expect (depth_of(tab, slider(lower_trough)) - from_top(-140.0)).abs() < 0.005
  expect (depth_of(tab, css(".scope .up span", text: "−200")) - from_top(-200.0)).abs() < 0.005

  // The timeline runs from −89.52 µV down to −212.48 µV, and the curves are at −90 and −140.
  expect tab.attribute(css(".limits"), "d") == "M0 0.0039H1M0 0.4105H1"
}

test "the bar under the tiles is shared out by the counts" {
  tab = open_overlap()
  whole = tab.bounding_box(css(".shares")).width
  expect tab.bounding_boxes(css(".shares span"))[..3].map(box => (12.0 * box.width / whole).round())
    == [7.0, 3.0, 2.0]
}
