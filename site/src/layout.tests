// Nothing overlaps or leaves its panel, even on a phone.
import test_tabs { BrowserTab, css, open_tab, wait }
import ./helpers/screen { caption }
import ./helpers/steps { choose_recording, cut_at, cut_equally, exported, move_all, paste_spikes }
import ./helpers/visits { open_text }
import ./rules/units { Seconds }

with test_tabs

test "the page and its help fit a phone" {
  tab = open_tab("/")
  tab.resize(360, 740)
  expect not tab.overflows_horizontally(css("html"))
  tab.click("Help")
  expect not tab.overflows_horizontally(css("dialog"))
}

// The labels of this panel's plot that overlap another, or that leave the panel.
fn misplaced_labels(tab: BrowserTab, panel: Str) -> List<Text> {
  misplaced(tab, panel, ".across, .up span, .unit")
}

fn misplaced(tab: BrowserTab, panel: Str, parts: Str) -> List<Text> {
  labels = css("{panel} :is({parts})")
  (frame, boxes, words) =
    (tab.bounding_box(css(panel)), tab.bounding_boxes(labels), tab.texts(labels))
  var found = List<Text>()
  for i, box in boxes {
    is_inside = frame.x <= box.x
      and box.x + box.width <= frame.x + frame.width
      and frame.y <= box.y
      and box.y + box.height <= frame.y + frame.height
    if not is_inside or boxes.count(other => other.overlaps(box)) > 1 { found.push(words[i]) }
  }

  found
}

test "on a phone, the timeline's labels can be read when times are counted from 1970" {
  set_time_limit(120s)
  lines = List.filled_by(601, i => "{Seconds.units(1_700_000_000_000_000 + i * 100_000)},5,-50")
  tab = open_text(lines.join("\n"))
  tab.resize(390, 800)
  expect misplaced_labels(tab, ".timeline") == []
  expect tab.count(css(".timeline .across")) >= 2

  expect exported(tab).lines()[1] == "1,1700000000.000000,unsorted"
}

test "every plot's labels can be read, at any width and for numbers of any length" {
  set_time_limit(180s)
  tab = open_tab("/")
  for text in [
    "3600.001,5,-100\n3600.009,5,-100",
    "1799398606,5,-50",
    "0,5,-50\n1700000000,5,-50",
    "-4000000000,5,-999999\n-3999999999.2,5,-999998",
    "0,900000,-900000\n86400,5,-50",
  ] {
    paste_spikes(tab, text)
    tab.click("Add a neuron")
    for width in [360, 700, 1280] {
      tab.resize(width, 900)
      for panel in [".timeline", ".scope", ".timing"] {
        expect misplaced_labels(tab, panel) == []
        expect tab.is_visible(css("{panel} .across"))
      }
    }
  }
}

test "on a phone, each of 24 stretches can be tapped, and nothing overlaps or leaves its panel" {
  set_time_limit(180s)
  start = each(0, 1_700_000_000_000_001)
  lines = List.filled_by(50, i => "{Seconds.units(start + i / 2 * 1_000_003)},5,{-50 - i % 2}")
  tab = open_text(lines.join("\n"))
  tab.click("Add a neuron")
  cut_equally(tab, 24)
  tab.resize(390, 800)
  wait(10s)
  for number in 1..=24 {
    tab.tap("Stretch {number}")
    expect caption(tab).starts_with("Stretch {number} of 24")
  }

  cut_at(tab, "0")
  for panel in [".timeline", ".scope", ".suggestions"] {
    parts = "h2, p, small, button, label, .across, .up span, .unit"
    expect misplaced(tab, panel, parts) == []
  }

  expect not tab.overflows_horizontally(css("html"))
}

test "on a phone, the switch for all stretches takes a tap or a key, and nothing is in its way" {
  set_time_limit(180s)
  tab = open_tab("/")
  choose_recording(tab, "Drifting electrode")
  cut_equally(tab, 24)
  tab.click("Add a neuron")
  tab.resize(390, 800)
  tab.press_in("Hide the rest", "shift+tab")
  expect tab.is_focused(move_all)
  for is_on in [true, false] {
    tab.press("space")
    expect tab.is_checked(move_all) == is_on
  }

  tab.tap(move_all)
  expect tab.is_checked(move_all)
  for panel in [".timeline", ".scope", ".suggestions"] {
    expect misplaced(tab, panel, "h2, p, small, button, label, .across, .up span, .unit") == []
  }

  expect not tab.overflows_horizontally(css("html"))
}
