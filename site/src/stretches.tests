// What works on the chosen stretch alone, and what still covers the whole recording.
import test_tabs { BrowserTab, css }
import ./helpers/screen { caption, counts, curves, lower_trough, slider, tiles, upper_trough }
import ./helpers/steps { choose, cut_at, cut_field, labels, select, set_handle }
import ./helpers/visits { open_eight_spikes, open_six_spikes, open_text }

with test_tabs

test "Refit and Show a spike keep to the chosen stretch" {
  set_time_limit(120s)
  tab = open_six_spikes()
  for time in ["5", "6", "7"] { cut_at(tab, time) }
  select(tab, "Neuron B")
  before = curves(tab)
  choose(tab, 2)
  tab.focus("Show a spike")
  for _ in 0..2 {
    tab.press("enter")
    expect tab.texts(css(".inspector p")) == ["Spike 4 at 5.000000 s: Neuron B"]
  }

  tab.click("Refit")
  expect curves(tab) == ["0,-10 1,1440", "0,10 1,1460"] and labels(tab) == "A B A B unsorted B"
  for number in [1, 4, 3] {
    choose(tab, number)
    expect curves(tab) == before
  }

  // Stretch 3 is empty.
  expect tab.is_disabled("Refit") and tab.is_disabled("Show a spike")
  expect tab.is_disabled("Add a neuron") and counts(tab) == [2, 3, 0, 1]
}

test "a new neuron is learned from the chosen stretch, and is added to or deleted from them all" {
  set_time_limit(120s)
  tab = open_text("1,0,-98\n2,0,-102\n3,0,-100\n4,0,-99\n5,0,-101\n6,0,-100\n7,0,-100")
  cut_at(tab, "6")
  choose(tab, 2)
  if each(true, false) {
    tab.click("Add a neuron")
  } else {
    tab.click("Show a spike")
    tab.click("Wrap spikes like this")
  }

  expect labels(tab) == "unsorted unsorted A A A A A"
  choose(tab, 1)
  expect curves(tab) == ["0,-10 1,990", "0,10 1,1010"]
  tab.click("Delete Neuron A")
  expect counts(tab) == [0, 7]
}

test "a pair across a cut counts, and is drawn whole in its earlier spike's stretch" {
  set_time_limit(120s)
  tab = open_eight_spikes()
  timing = tab.texts(css(".timing"))
  cut_at(tab, "5")
  expect tiles(tab)[0] == "Neuron A 8 1 pair" and tab.texts(css(".timing")) == timing

  // Stretch 1's curves are tightened until the later spike is well outside them.
  set_handle(tab, lower_trough, "-105")
  choose(tab, 2)
  tab.click("Hide the rest")
  tab.click("Show a pair")
  expect caption(tab).starts_with("Stretch 1 of 2") and tab.count(css(".highlight")) == 2
  expect tab.attribute(css(".highlight:last-child"), "points") == "0,0 1,1300"
  (area, line) = (tab.bounding_box(css("#traces")), tab.bounding_box(css(".highlight:last-child")))
  expect line.y + line.height <= area.y + area.height
}

test "choosing another stretch abandons a drag" {
  tab = open_eight_spikes()
  cut_at(tab, "5")
  tab.finger_down(slider(upper_trough), 13.0, 13.0)
  tab.finger_move(slider(upper_trough), 13.0, 60.0)
  expect counts(tab) == [5, 0, 3]
  tab.press_in("Stretch 1", "right")
  tab.finger_up()
  expect counts(tab) == [8, 0, 0]
}

test "the timeline has the cuts, the chosen stretch, and the two limits in every stretch" {
  set_time_limit(120s)
  tab = open_six_spikes()
  cut_at(tab, "5")
  choose(tab, 2)
  set_handle(tab, upper_trough, "40")

  // It runs from −0.1 to 10.1 s, and has grown to take in the limits at 40 and −210 µV.
  expect tab.attribute(css(".cuts"), "d") == "M0.5000 0V1"
  expect tab.attribute(css(".timeline .chosen"), "d") == "M0.5000 0V1H1V0Z"
  expect tab.attribute(css(".limits"), "d")
    == "M0 0.8276H0.5000M0 0.9310H0.5000M0.5000 0.0690H1M0.5000 0.9310H1"
  expect tab.bounding_box(css("#dots")).height >= 160.0
}

test "a click or a tap on the timeline chooses a stretch, and picks a time to cut" {
  set_time_limit(120s)
  tab = open_six_spikes()
  cut_at(tab, "5")
  (x, y) = (tab.bounding_box(css("#dots")).width * 7.6 / 10.2, 50.0)
  if each(true, false) {
    tab.point_at(css(".moments"), x, y)
    tab.pointer_down()
    tab.pointer_up()
  } else {
    tab.finger_down(css(".moments"), x, y)
    tab.finger_up()
  }

  // A pixel is about 0.013 s.
  picked = tab.value(cut_field).to_float() else panic("a time was picked")
  expect (picked - 7.5).abs() < 0.015 and tab.count(css(".planned")) == 1
  expect caption(tab) == "Stretch 2 of 2: 5 to 10 s, 3 spikes"
  tab.click("Cut")
  expect caption(tab) == "Stretch 2 of 3: 5 to {picked} s, 2 spikes"
  expect tab.count(css(".planned")) == 0
}

fn chosen_stretch(tab: BrowserTab) -> Text { caption(tab).cut(':').0 }

test "Undo and Redo show the stretch that they change, if it's just one" {
  set_time_limit(120s)
  tab = open_six_spikes()
  cut_at(tab, "2")
  cut_at(tab, "5")
  choose(tab, 2)
  set_handle(tab, upper_trough, "-190")
  tab.click("Delete Neuron A")
  for (start, button, shown) in [
    (3, "Undo", "3 of 3"),
    (3, "Undo", "2 of 3"),
    (1, "Undo", "2 of 2"),
    (1, "Redo", "3 of 3"),
    (1, "Redo", "2 of 3"),
    (1, "Redo", "1 of 3"),
  ] {
    choose(tab, start)
    tab.click(button)
    expect chosen_stretch(tab) == "Stretch {shown}"
  }
}
