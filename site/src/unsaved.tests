// Every change is either saved, or the page says that something isn't.
import json
import random
import test_tabs { BrowserTab, becomes_true, css, open_tab, wait }
import ./helpers/screen { caption, counts, neuron_count }
import ./helpers/steps { choose_recording, cut_equally, paste_spikes }
import ./helpers/visits { id_of, twelve_spikes }
import ./rules/saved { Saved }
import ./rules/subject { OwnText }

with test_tabs

const warning = "Your changes couldn't be saved on this device."

fn is_warning(tab: BrowserTab) -> Bool { tab.screen().contains(warning) }

// Any toasts are left to go by themselves first.
fn dismiss_all(tab: BrowserTab) {
  wait(15s)
  if tab.is_visible("Dismiss") { tab.click("Dismiss") }
}

// "Look-alikes" is saved in 24 stretches. "Three clear voices" is open, with a neuron that's saved
// and 8 stretches that aren't.
fn open_full_browser() -> BrowserTab {
  tab = open_tab("/")
  cut_equally(tab, 24)
  choose_recording(tab, "Three clear voices")
  tab.click("Add a neuron")
  expect not is_warning(tab)

  // This leaves Chromium room for about 2,000 more characters.
  saved = tab.stored(:local, "sorting") else panic("the curves were saved")
  tab.store(:local, "filler", "x".repeat(5 * 1024 * 1024 - saved.size - 2000))
  cut_equally(tab, 8)
  expect is_warning(tab) and tab.stored(:local, "sorting") == saved
  tab
}

fn make_room(tab: BrowserTab) {
  choose_recording(tab, "Look-alikes")
  tab.click("Delete Neuron A")
  wait(1s)
  tab.click("Delete Neuron B")
}

test "sorting goes on when the browser's storage is full" {
  tab = open_tab("/")
  tab.set_storage_full(true)
  tab.click("Delete Neuron A")
  expect counts(tab).size == 3
}

test "a full browser drops no curves and says so, and deleting a neuron elsewhere makes room" {
  set_time_limit(120s)
  tab = open_full_browser()
  choose_recording(tab, "Look-alikes")
  tab.click("Delete Neuron A")
  expect not is_warning(tab)
  choose_recording(tab, "Three clear voices")
  tab.reload()
  expect caption(tab).starts_with("Stretch 1 of 8")
}

test "the warning lasts for as long as anything is unsaved, and then it's all saved" {
  set_time_limit(180s)
  tab = open_full_browser()
  dismiss_all(tab)
  wait(1m)
  choose_recording(tab, "Crowded")
  for _ in 0..3 {
    tab.click("Add a neuron")
    expect is_warning(tab)
  }

  make_room(tab)
  expect not is_warning(tab)
  tab.reload()
  choose_recording(tab, "Crowded")
  expect neuron_count(tab) == 3
  choose_recording(tab, "Three clear voices")
  expect caption(tab).starts_with("Stretch 1 of 8")
}

test "the warning covers no plot or control, and is repeated down the page" {
  set_time_limit(120s)
  tab = open_tab("/")
  tab.set_storage_full(true)
  cut_equally(tab, 8)
  for (width, height) in [(1440, 900), (390, 844)] {
    tab.resize(width, height)
    warnings = tab.bounding_boxes(css("[role=alert]", showing: warning))
      + tab.bounding_boxes(css(".panel .reminder"))
    expect warnings.size == 4
    for box in tab.bounding_boxes(css(".plot, button, input, select, [role=slider]")) {
      expect not warnings.any(it => it.overlaps(box))
    }

    expect not tab.overflows_horizontally(css("html"))
  }
}

test "a text that couldn't be saved is, with the first change once there's room" {
  tab = open_tab("/")
  tab.set_storage_full(true)
  paste_spikes(tab, twelve_spikes)
  expect becomes_true(5s, () => is_warning(tab))
  tab.set_storage_full(false)
  tab.click("Add a neuron")
  expect becomes_true(5s, () => not is_warning(tab))
  before = counts(tab)
  tab.reload()
  expect becomes_true(5s, () => counts(tab) == before)
}

test "choosing a recording in a second tab doesn't stop the first from saving" {
  set_time_limit(180s)
  first = open_full_browser()
  choose_recording(open_tab("/"), "Crowded")
  make_room(first)
  expect not is_warning(first)
  first.reload()
  expect first.is_visible("Recording: Look-alikes") and neuron_count(first) == 0
  choose_recording(first, "Three clear voices")
  expect caption(first).starts_with("Stretch 1 of 8")
}

test "room that a second tab makes lets the first save, and both tabs' changes are kept" {
  set_time_limit(180s)
  first = open_full_browser()
  second = open_tab("/")
  make_room(second)
  first.click("Add a neuron")
  expect not is_warning(first) and not is_warning(second)

  fresh = open_tab("/")
  expect fresh.is_visible("Recording: Look-alikes") and neuron_count(fresh) == 0
  choose_recording(fresh, "Three clear voices")
  expect neuron_count(fresh) == 2 and caption(fresh).starts_with("Stretch 1 of 8")
}

test "a second tab's later change to a recording replaces one that's waiting" {
  set_time_limit(180s)
  first = open_full_browser()
  second = open_tab("/")
  second.click("Delete Neuron A")
  expect becomes_true(5s, () => neuron_count(first) == 0 and not is_warning(first))
  expect neuron_count(second) == 0 and not is_warning(second) and first.is_disabled("Undo")
}

const texts: List<Text> = ["1,5,-50\n2,5,-60", "1,5,-70\n2,5,-80"]

// The refractory period stands for a recording's curves, since it's saved with them.
fn saved_period(tab: BrowserTab, id: Str) -> Int? {
  try json.decode<Saved>(try tab.stored(:local, "sorting")).plans.get(id)?.refractory
}

fn saved_text(tab: BrowserTab) -> Text? {
  json.decode<OwnText>((try tab.stored_file("pasted/latest")).body).text
}

// Each of the texts has a neuron, and the last of them is open.
fn open_texts() -> BrowserTab {
  tab = open_tab("/")
  for text in texts {
    paste_spikes(tab, text)
    tab.click("Add a neuron")
  }

  tab
}

// Returns the new period, which isn't the one that was there.
fn change_period(tab: BrowserTab, edit rng: random.Rng) -> Int {
  was = tab.value("Refractory period").to_int() else panic("it's a period")
  period = 500 * ((was / 500 + rng.below(9)) % 10 + 1)
  tab.type("Refractory period", "{F64(period) / 1000.0} ms")
  period
}

type Step = change | paste | fill_or_empty | dismiss

test "whatever is done, all of it is saved or the page warns, and a change with room saves it all" {
  set_time_limit(180s)
  var rng = random.new(each(1, 2, 3))
  tab = open_texts()
  var periods = Map<Text, Int>(), text = texts[1], is_full = false
  for _ in 0..30 {
    step = Step.all[rng.below(Step.all.size)]
    match step {
      :change => periods[id_of(text)] = change_period(tab, edit rng)
      :paste => {
        text = texts[rng.below(2)]
        paste_spikes(tab, text)
      }
      :fill_or_empty => {
        is_full = not is_full
        tab.set_storage_full(is_full)
      }
      :dismiss => dismiss_all(tab)
    }

    wait(1s)
    is_saved =
      saved_text(tab) == text and periods.all((id, period) => saved_period(tab, id) == period)
    expect is_saved or is_warning(tab)
    if step is :change | :paste and not is_full { expect is_saved and not is_warning(tab) }
  }
}

// The latest change to something, and the tab that made it.
data Latest<T> { value: T, author: Size }

test "with two tabs, the latest change to each thing is saved or its own tab warns" {
  set_time_limit(180s)
  var rng = random.new(each(1, 2, 3))
  tabs = [open_texts(), open_tab("/")]
  expect becomes_true(5s, () => tabs[1].is_visible("Refractory period"))
  var periods = Map<Text, Latest<Int>>(), kept = Latest { value: texts[1], author: 0 }
  var opened = [texts[1], texts[1]], is_full = false
  for _ in 0..30 {
    author = Size(rng.below(2))
    step = [Step.change, :change, :paste, :fill_or_empty][rng.below(4)]
    if step == :change {
      value = change_period(tabs[author], edit rng)
      periods[id_of(opened[author])] = Latest { value, author }
    } else if step == :paste {
      kept = Latest { value: texts[rng.below(2)], author }
      opened[author] = kept.value
      paste_spikes(tabs[author], kept.value)
    } else {
      is_full = not is_full
      tabs[0].set_storage_full(is_full)
    }

    wait(1s)
    for i, tab in tabs {
      is_saved = (kept.author != i or saved_text(tab) == kept.value)
        and periods.all((id, it) => it.author != i or saved_period(tab, id) == it.value)
      expect is_saved or is_warning(tab)
      if i == author and step != :fill_or_empty and not is_full { expect is_saved }
    }
  }
}

test "if both tabs' changes are waiting, the later one wins, whichever is saved first" {
  set_time_limit(120s)
  (first, second) = (open_tab("/"), open_tab("/"))
  first.set_storage_full(true)
  for (tab, period) in each(
    [(first, "1 ms"), (second, "3 ms")],
    [(second, "1 ms"), (first, "3 ms")],
  ) {
    tab.type("Refractory period", period)
    wait(1s)
  }

  first.set_storage_full(false)
  choose_recording(first, "Crowded")
  expect becomes_true(5s, () => not is_warning(first) and not is_warning(second))
  expect saved_period(first, "look_alikes") == 3000 and second.value("Refractory period") == "3000"
}

test "a waiting text doesn't replace another tab's later one, and its tab says so" {
  set_time_limit(120s)
  (first, second) = (open_tab("/"), open_tab("/"))
  first.set_storage_full(true)
  paste_spikes(first, texts[0])
  wait(1s)
  first.set_storage_full(false)
  paste_spikes(second, texts[1])
  first.click("Add a neuron")
  expect becomes_true(
    5s,
    () => first.screen().contains("{warning} Another tab has saved a later text"),
  )
  expect saved_text(first) == texts[1] and saved_period(first, id_of(texts[0])) == 2000

  paste_spikes(first, texts[0])
  expect becomes_true(5s, () => not is_warning(first) and saved_text(first) == texts[0])
}

test "a waiting change doesn't erase what a newer version has saved" {
  tab = open_tab("/")
  tab.set_storage_full(true)
  tab.click("Delete Neuron A")
  tab.set_storage_full(false)
  newer = `{"last_opened":"clear","notes":"Rat 4"}`
  tab.store(:local, "sorting", newer)
  tab.click("Add a neuron")
  expect is_warning(tab) and tab.stored(:local, "sorting") == newer
}
