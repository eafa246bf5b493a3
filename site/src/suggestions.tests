import test_tabs { css, open_tab }
import ./helpers/screen {
  color_at_trough, counts, curves, lower_trough, offers, slider, tiles, upper_trough,
}
import ./helpers/steps { choose, cut_at, labels, move_all, remove_cut, select, set_handle }
import ./helpers/visits { open_eight_spikes, open_mixture, open_overlap }

with test_tabs

fn numbers_in(text: Str) -> List<Int> {
  text.replace(",", "").words().list().filter_map(word => word.to_int())
}

test "a suggestion marks its handle and its curve, and does just what it says" {
  tab = open_mixture()
  expect offers(tab) == [
    "{lower_trough}, up to −127.9 µV",
    "Removes 3 spikes and 3 pairs",
    "{upper_trough}, down to −102.1 µV",
    "Removes 5 spikes and 3 pairs",
  ]
  expect tab.name_of(css(".handle.suggested")) == lower_trough
  proposed = tab.attribute(css(".proposed"), "points")

  tab.click("Apply suggestion 1")
  expect tiles(tab)[0] == "Neuron A 6 0 pairs"
  expect curves(tab)[1] == proposed and proposed == "0,1400 1,1279 2,1400"
  expect tab.is_visible("Nothing. Neuron A has no suspicious pairs.")
  tab.click("Undo")
  expect offers(tab)[1] == "Removes 3 spikes and 3 pairs"
}

test "a suggestion says what it would hand to other neurons" {
  tab = open_overlap()
  select(tab, "Neuron B")
  expect tab.has_text(css(".suggestions"), "It shares 2 ambiguous spikes.")
  select(tab, "Neuron A")
  expect offers(tab)[3..]
    == ["Removes 1 spike and 1 pair", "Other neurons gain 2 ambiguous spikes and 0 pairs"]
  tab.click("Apply suggestion 2")
  expect counts(tab) == [6, 5, 0, 1]
}

test "pointing at a suggestion paints just its spikes red, and changes no count" {
  tab = open_mixture()
  before = [-134.0, -98.0, -204.0].map(voltage => color_at_trough(tab, voltage))
  expect before[0].b > 2 * before[0].r and before[2].b < 2 * before[2].r
  tab.hover(css(".suggestions li:first-child"))
  during = [-134.0, -98.0, -204.0].map(voltage => color_at_trough(tab, voltage))
  expect during[0].r > during[0].b and during[1..] == before[1..]
  expect counts(tab) == [9, 0, 3]
  tab.hover(css("h1"))
  expect color_at_trough(tab, -134.0) == before[0]
}

test "among thousands of spikes, even a double click removes exactly what was stated" {
  rank = each(0, 2)
  tab = open_tab("/")
  before = numbers_in(tiles(tab)[0])
  stated = numbers_in(tab.texts(css(".effect"))[rank])
  tab.double_click("Apply suggestion {rank + 1}")
  expect numbers_in(tiles(tab)[0]) == [before[0] - stated[0], before[1] - stated[1]]
}

test "a half-typed voltage that changes the suggestions stops the one that was read from applying" {
  tab = open_mixture()
  tab.focus(slider(lower_trough))
  tab.type("Handle voltage", "-132")
  tab.hover("Apply suggestion 1")
  tab.pointer_down()
  tab.pointer_up()
  expect counts(tab) == [8, 0, 4] and offers(tab)[1] == "Removes 2 spikes and 2 pairs"
}

test "a suggestion owns up to the pair that it would make in another neuron" {
  tab = open_overlap()
  select(tab, "Neuron B")
  set_handle(tab, upper_trough, "-127")
  select(tab, "Neuron A")
  tab.type("Refractory period", "2.5 ms")
  expect offers(tab)[3..]
    == ["Removes 3 spikes and 1 pair", "Other neurons gain 3 ambiguous spikes and 1 pair"]
  tab.click("Apply suggestion 2")
  expect tiles(tab)[..2] == ["Neuron A 3 0 pairs", "Neuron B 6 1 pair"]
}

test "typing a suggestion's voltage into the handle that it names does just what Apply does" {
  set_time_limit(120s)
  (detail, rank) = each(("Few", 0), ("Some", 1), ("Many", 2))
  tab = open_tab("/")
  tab.type("Handles", detail)
  before = numbers_in(tiles(tab)[0])
  stated = numbers_in(tab.texts(css(".effect"))[rank])
  offer = tab.texts(css(".suggestions li .muted"))[rank]
  (handle, _) = offer.cut(',')
  (_, some(voltage)) = offer.cut_text(" to ") else panic("a suggestion names a voltage")

  set_handle(tab, handle, voltage.trim_suffix(" µV"))
  expect numbers_in(tiles(tab)[0]) == [before[0] - stated[0], before[1] - stated[1]]
  by_hand = curves(tab)
  tab.click("Undo")
  tab.click("Apply suggestion {rank + 1}")
  expect curves(tab) == by_hand
}

test "a voltage can be copied from a suggestion, minus sign and all" {
  tab = open_mixture()
  set_handle(tab, lower_trough, "−127.9")
  expect curves(tab)[1] == "0,1400 1,1279 2,1400"
}

test "a suggestion tightens the chosen stretch, and its figures are for the whole recording" {
  set_time_limit(120s)
  tab = open_eight_spikes()
  expect offers(tab)[..2] == ["{lower_trough}, up to −129.9 µV", "Removes 2 spikes and 1 pair"]
  cut_at(tab, "5")
  expect tiles(tab)[0] == "Neuron A 8 1 pair"
  expect offers(tab)[..2]
    == ["{upper_trough} in stretch 1, down to −100.1 µV", "Removes 3 spikes and 1 pair"]
  choose(tab, 2)
  expect offers(tab)[..2]
    == ["{lower_trough} in stretch 2, up to −129.9 µV", "Removes 1 spike and 1 pair"]
  tab.click("Apply suggestion 1")
  expect labels(tab) == "A A A A unsorted A A A"

  tab.click("Undo")
  cut_at(tab, "7")
  choose(tab, 3)
  expect tab.texts(css(".suggestions p"))
    == ["Nothing in stretch 3. Neuron A's suspicious pair is in stretches 1 and 2."]
}

const and_elsewhere = "and by as much in every other stretch"

test "with the switch on, a suggestion counts, paints and tightens all stretches" {
  set_time_limit(120s)
  tab = open_eight_spikes()
  cut_at(tab, "5")
  choose(tab, 2)
  expect offers(tab)[1] == "Removes 1 spike and 1 pair"
  tab.click(move_all)
  expect offers(tab)[..2] == [
    "{lower_trough} in stretch 2, up to −129.9 µV, {and_elsewhere}",
    "Removes 2 spikes and 1 pair",
  ]

  // The timeline runs from −86 µV down to −144 µV, and spike 3 is at 2 s and −130 µV.
  box = tab.bounding_box(css("#dots"))
  (x, y) = (box.width * 2.1 / 10.2, box.height * 44.0 / 58.0)
  before = tab.color_at(css("#dots"), x, y)
  tab.hover(css(".suggestions li:first-child"))
  during = tab.color_at(css("#dots"), x, y)
  expect before.b > before.r and during.r > during.b

  tab.click("Apply suggestion 1")
  expect tiles(tab)[0] == "Neuron A 6 0 pairs" and labels(tab) == "A A unsorted A unsorted A A A"
  tab.click("Undo")
  expect counts(tab) == [8, 0, 0]
}

test "with the switch on, a suggestion can remove another stretch's pair, if its handle has room" {
  set_time_limit(120s)
  tab = open_eight_spikes()
  for time in ["5", "7"] { cut_at(tab, time) }
  choose(tab, 3)
  tab.click(move_all)
  expect offers(tab)[..2] == [
    "{lower_trough} in stretch 3, up to −129.9 µV, {and_elsewhere}",
    "Removes 2 spikes and 1 pair",
  ]

  // Refit leaves this stretch's curves 2 µV apart, and the pair is 10 µV inside the others'.
  tab.click("Refit")
  expect tab.texts(css(".suggestions p")) == [
    "No one handle in stretch 3, moved in all stretches, removes these pairs better than dropping spikes at random would. Neuron A's suspicious pair is in stretches 1 and 2.",
  ]
}

test "a suggestion names no other stretch once the last cut has gone" {
  set_time_limit(120s)
  tab = open_eight_spikes()
  uncut = offers(tab)
  cut_at(tab, "5")
  tab.click(move_all)
  remove_cut(tab, "5")
  expect offers(tab) == uncut
}
