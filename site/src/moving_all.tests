// The switch that moves a handle in all stretches at once.
import test_tabs { BrowserTab, becomes_true, css }
import ./helpers/screen { counts, curves, lower_trough, slider, upper_trough }
import ./helpers/steps { choose, cut_at, labels, move_all, remove_cut, select, set_handle }
import ./helpers/visits { open_six_spikes, open_with_plan, six_spikes }
import ./rules/envelope { Envelope }
import ./rules/fixtures { from_to, plan_in_stretches }

with test_tabs

// The six spikes are cut at 5 s, and the switch is on.
fn open_followed() -> BrowserTab {
  rows: List<List<Envelope>> = [
    [from_to(-210, -180), from_to(-150, -130)],
    [from_to(-150, -130), from_to(-100, -80)],
  ]
  tab = open_with_plan(six_spikes, plan_in_stretches(rows, length: 5_000_000))
  tab.click(move_all)
  tab
}

// Whether the selected neuron is drawn between these microvolts in each stretch. This leaves
// stretch 1 chosen.
fn runs(tab: BrowserTab, expected: [(Int, Int)]) -> Bool {
  var drawn = List<List<Text?>>()
  for number in reverse 1..=expected.size {
    choose(tab, number)
    drawn.insert(0, curves(tab))
  }

  drawn == expected.map(((lower, upper)) => {
    [some("0,-100 1,{-10 * upper}"), some("0,100 1,{-10 * lower}")].list()
  })
}

test "a typed voltage moves the neuron in both stretches, is one step to undo, and is saved" {
  set_time_limit(120s)
  tab = open_followed()
  expect labels(tab) == "A B A A B A" and tab.is_checked(move_all) and tab.is_disabled("Undo")
  set_handle(tab, upper_trough, "-192")
  expect runs(tab, [(-210, -192), (-150, -142)]) and labels(tab) == "A B A A B unsorted"
  select(tab, "Neuron B")
  expect runs(tab, [(-150, -130), (-100, -80)])

  select(tab, "Neuron A")
  tab.click("Undo")
  expect runs(tab, [(-210, -180), (-150, -130)])
  expect tab.is_checked(move_all) and tab.is_disabled("Undo")
  tab.click("Redo")
  tab.reload()
  expect becomes_true(5s, () => tab.is_visible(move_all))
  expect labels(tab) == "A B A A B unsorted" and not tab.is_checked(move_all)
}

test "a handle stops at another stretch's curve, and comes back the whole way from there" {
  set_time_limit(120s)
  tab = open_followed()
  set_handle(tab, upper_trough, "-205")
  expect runs(tab, [(-210, -205), (-150, -150)])
  expect labels(tab) == "unsorted B unsorted unsorted B unsorted"
  set_handle(tab, upper_trough, "-180")
  expect runs(tab, [(-210, -180), (-150, -125)]) and labels(tab) == "A B A A B A"
}

test "the others move by as much as the chosen stretch's handle really went" {
  set_time_limit(120s)
  tab = open_followed()
  choose(tab, 2)
  set_handle(tab, upper_trough, "-170")
  expect runs(tab, [(-210, -200), (-150, -150)])
  expect labels(tab) == "A B unsorted unsorted B unsorted"
}

test "each press of an arrow key moves both stretches, and is a step to undo" {
  set_time_limit(120s)
  tab = open_followed()
  select(tab, "Neuron B")
  for _ in 0..5 { tab.press_in(slider(lower_trough), "shift+down") }
  expect runs(tab, [(-200, -130), (-150, -80)])
  expect labels(tab) == "ambiguous B ambiguous ambiguous B ambiguous"
  tab.click("Undo")
  expect labels(tab) == "A B A A B ambiguous"
}

// Leaves the pointer down, with neuron A's upper handle on its lower curve.
fn drag_shut(tab: BrowserTab) {
  tab.hover(slider(upper_trough))
  tab.pointer_down()
  area = tab.bounding_box(css("#traces"))
  tab.point_at(css(".picker"), area.width - 20.0, area.height - 1.0)
}

test "the counts and the timeline follow a drag in both stretches, and Escape puts both back" {
  set_time_limit(120s)
  tab = open_followed()
  before = tab.attribute(css(".limits"), "d")
  drag_shut(tab)
  expect counts(tab) == [0, 2, 0, 4] and tab.is_visible("−4 spikes, +0 pairs")

  // The timeline runs from −80.4 µV down to −219.6 µV, and the curves meet at −210 and −150.
  expect tab.attribute(css(".limits"), "d")
    == "M0 0.9310H0.5000M0 0.9310H0.5000M0.5000 0.5000H1M0.5000 0.5000H1"
  tab.press("escape")
  tab.pointer_up()
  expect tab.attribute(css(".limits"), "d") == before and tab.is_disabled("Undo")
  expect runs(tab, [(-210, -180), (-150, -130)])
}

test "a drag is one move from where it began, wherever it has been on the way" {
  set_time_limit(120s)
  tab = open_followed()
  (area, start) = (tab.bounding_box(css("#traces")), tab.bounding_box(slider(upper_trough)))
  drag_shut(tab)
  tab.point_at(css(".picker"), area.width - 20.0, start.y + 13.0 - area.y - 30.0)
  tab.pointer_up()
  level = tab.value("Handle voltage").to_float() else panic("it's a voltage")
  choose(tab, 2)
  tab.focus(slider(upper_trough))
  expect level > -170.0 and tab.value("Handle voltage") == (level + 50.0).to_fixed(1)
  tab.click("Undo")
  expect runs(tab, [(-210, -180), (-150, -130)]) and tab.is_disabled("Undo")
}

test "Refit keeps to its stretch, as a handle does with the switch off, which goes with the cut" {
  set_time_limit(120s)
  tab = open_followed()
  before = curves(tab)
  tab.click("Refit")
  expect curves(tab) != before
  choose(tab, 2)
  expect curves(tab) == ["0,-100 1,1300", "0,100 1,1500"]

  tab.click("Undo")
  tab.click(move_all)
  expect tab.is_enabled("Redo") and tab.is_disabled("Undo")
  set_handle(tab, upper_trough, "-192")
  expect runs(tab, [(-210, -192), (-150, -130)])
  remove_cut(tab, "5")
  expect not tab.is_visible(move_all)
}

test "an empty stretch moves too, and so does one that's cut while the switch is hidden" {
  set_time_limit(120s)
  tab = open_followed()
  remove_cut(tab, "5")
  for time in ["6", "7"] { cut_at(tab, time) }
  expect tab.is_checked(move_all)
  set_handle(tab, lower_trough, "-215")
  expect runs(tab, [(-215, -180), (-215, -180), (-215, -180)])
}

test "turning the switch on or off during a drag abandons it" {
  set_time_limit(120s)
  tab = open_followed()
  if each(true, false) { tab.click(move_all) }
  drag_shut(tab)
  expect counts(tab)[0] < 4
  tab.press_in(move_all, "space")
  tab.pointer_up()
  expect runs(tab, [(-210, -180), (-150, -130)]) and tab.is_disabled("Undo")
}

test "the keyboard still works after Undo has taken away the switch that had the focus" {
  set_time_limit(120s)
  tab = open_six_spikes()
  cut_at(tab, "5")
  tab.press_in(move_all, "ctrl+z")
  expect not tab.is_visible(move_all)
  tab.press("ctrl+shift+z")
  expect tab.is_visible(move_all)
}
