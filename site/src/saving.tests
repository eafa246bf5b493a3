import test_tabs { BrowserTab, becomes_true, css, open_blank_tab, open_tab, wait }
import ./helpers/screen { caption, counts, curves, cut_refusal, slider, upper_trough }
import ./helpers/steps {
  choose, choose_recording, cut_at, cut_equally, exported, labels, paste_spikes, remove_cut,
  set_handle,
}
import ./helpers/visits {
  open_saved_earlier, open_six_spikes, open_text, open_with_plan, six_spikes, twelve_spikes,
}
import ./rules/fixtures { from_to, plan_of, recording_of }

with test_tabs

// Adds a neuron that takes whichever of the twelve spikes have a trough between these voltages.
fn add_neuron(tab: BrowserTab, lower: Int, upper: Int) {
  tab.click("Add a neuron")
  for offset in ["0.00", "0.03", "0.07"] {
    set_handle(tab, "Upper handle at {offset} ms", "65")
    set_handle(tab, "Lower handle at {offset} ms", "{lower}")
  }

  set_handle(tab, upper_trough, "{upper}")
}

test "pasted spikes and their envelopes outlast a reload, and a look at another recording" {
  set_time_limit(120s)
  tab = open_text(twelve_spikes)
  add_neuron(tab, -140, -90)
  before = curves(tab)
  tab.reload()
  expect becomes_true(5s, () => counts(tab) == [9, 0, 3])
  choose_recording(tab, "Three clear voices")
  expect counts(tab).size == 2
  choose_recording(tab, "Pasted spikes")
  expect curves(tab) == before
}

test "what's undone stays undone after a reload" {
  tab = open_tab("/")
  tab.click("Delete Neuron A")
  tab.click("Undo")
  tab.reload()
  expect counts(tab).size == 4
}

test "Undo can't bring one recording's envelopes into another" {
  tab = open_tab("/")
  tab.click("Delete Neuron A")
  choose_recording(tab, "Three clear voices")
  expect tab.is_disabled("Undo")
  tab.reload()
  expect tab.is_visible("Recording: Three clear voices")
}

test "two tabs build on each other's work, and neither can undo the other's" {
  set_time_limit(120s)
  first = open_tab("/")
  second = open_tab("/")
  first.click("Apply suggestion 1")
  second.click("Add a neuron")
  expect counts(first) == counts(second) and counts(first).size == 5 and counts(first)[0] < 2000
  expect first.is_disabled("Undo") and second.is_enabled("Undo")
}

test "sorting goes on when the browser's storage is full" {
  tab = open_tab("/")
  tab.set_storage_full(true)
  tab.click("Delete Neuron A")
  expect counts(tab).size == 3
}

test "a full browser drops no curves and says so, and deleting a neuron elsewhere makes room" {
  set_time_limit(120s)
  notice = "Your changes couldn't be saved on this device."
  tab = open_tab("/")
  cut_equally(tab, 24)
  choose_recording(tab, "Three clear voices")
  tab.click("Add a neuron")

  // This leaves Chromium room for about 2,000 more characters.
  saved = tab.stored(:local, "sorting") else panic("the curves were saved")
  tab.store(:local, "filler", "x".repeat(5 * 1024 * 1024 - saved.size - 2000))
  cut_equally(tab, 8)
  expect tab.screen().contains(notice) and tab.stored(:local, "sorting") == saved

  choose_recording(tab, "Look-alikes")
  tab.click("Delete Neuron A")
  expect not tab.screen().contains(notice)
  choose_recording(tab, "Three clear voices")
  tab.reload()
  expect caption(tab).starts_with("Stretch 1 of 8")
}

test "a saved plan that doesn't suit its recording is passed over" {
  tab = open_blank_tab()
  neuron = `{"letter":"a","peak":0,"envelope":{"bounds":[{"lower":0,"upper":1}]}}`
  tab.store(
    :local,
    "sorting",
    `{"plans":{"look_alikes":{"refractory":2000,"neurons":[` + neuron + `]}}}`,
  )
  tab.visit("/")
  expect tab.count(css(".tile .shape")) == 2
}

// Opens the page with a saved text that it now refuses, and that has one neuron.
fn open_with_refused_text() -> BrowserTab {
  tab = open_saved_earlier("0,1,2\n0.1,5,-50\n0.2,5,-90", 3)
  expect becomes_true(
    5s,
    () => tab.screen().contains("couldn't be read. Line 1: is this a heading?"),
  )
  tab
}

const corrected_text = "time,1,2\n0.1,5,-50\n0.2,5,-90"

test "if a saved text is now refused, its envelopes can go to the corrected one" {
  set_time_limit(120s)
  tab = open_with_refused_text()
  expect tab.screen().contains("Open the corrected text next to keep your envelopes.")

  paste_spikes(tab, corrected_text)
  tab.click("Use them")
  expect counts(tab) == [1, 0, 1]
  tab.reload()
  expect becomes_true(5s, () => counts(tab) == [1, 0, 1])
}

test "they still can on a later visit, after a look at a made-up recording" {
  set_time_limit(120s)
  tab = open_with_refused_text()
  choose_recording(tab, "Three clear voices")
  tab.reload()
  paste_spikes(tab, corrected_text)
  tab.click("Use them")
  expect counts(tab) == [1, 0, 1]
}

test "what's kept decides where envelopes go, and not the tab or the visit" {
  set_time_limit(120s)
  first = open_with_refused_text()
  choose_recording(first, "Three clear voices")

  // The second tab never tried to read the refused text, and the first never saw it corrected.
  second = open_tab("/")
  paste_spikes(second, corrected_text)
  second.click("Use them")
  expect becomes_true(5s, () => counts(second) == [1, 0, 1])
  wait(1s)
  paste_spikes(first, "0.7,5,-50\n0.8,5,-90")
  expect counts(first) == [0, 2]
}

test "a text that can still be read keeps its envelopes to itself" {
  set_time_limit(120s)
  tab = open_text(twelve_spikes)
  tab.click("Add a neuron")
  before = curves(tab)
  paste_spikes(tab, "0.1,0,-100,20\n0.2,0,-102,20")
  expect counts(tab) == [0, 2]
  paste_spikes(tab, twelve_spikes)
  expect curves(tab) == before
}

test "what was saved before there were cuts is one stretch, and exports the same when it's 24" {
  set_time_limit(120s)
  tab = open_saved_earlier("0,5,-50\n1,5,-90\n12,5,-60\n24,-5,-10", 4)
  expect becomes_true(5s, () => counts(tab) == [2, 0, 2])
  expect caption(tab) == "Stretch 1 of 1: 0 to 24 s, 4 spikes"
  text =
    "spike,time_s,label\n1,0.000000,A\n2,1.000000,unsorted\n3,12.000000,A\n4,24.000000,unsorted\n"
  expect exported(tab) == text
  cut_equally(tab, 24)
  expect exported(tab) == text
  cut_at(tab, "0.5")
  expect cut_refusal(tab) == ["Can't cut at 0.5 s. There can be at most 24 stretches."]
  expect tab.count(css("[role=tab]")) == 24
}

test "saved cuts that lie outside the spikes are dropped, and every spike keeps its curves" {
  longer = recording_of([(-9_000_000, 0, 0), (99_000_000, 0, 0)])
  var saved = plan_of([from_to(0, 1)])
  for time in [-1, 0, 5_000_000, 10_000_001] { saved = saved.with_cut(longer, time) }
  saved.set_envelope(0, 2, from_to(-210, -180))
  saved.set_envelope(0, 3, from_to(-150, -130))
  tab = open_with_plan(six_spikes, saved)
  expect caption(tab) == "Stretch 1 of 2: 0 to 5 s, 3 spikes"
  expect labels(tab) == "A unsorted A A unsorted A"
}

test "one tab can remove the stretch that another is dragging in" {
  set_time_limit(120s)
  first = open_six_spikes()
  cut_at(first, "5")
  choose(first, 2)
  second = open_tab("/")
  expect becomes_true(5s, () => second.is_visible("Stretch 2"))
  first.finger_down(slider(upper_trough), 13.0, 13.0)
  first.finger_move(slider(upper_trough), 13.0, -100.0)
  remove_cut(second, "5")
  expect becomes_true(5s, () => caption(first) == "Stretch 1 of 1: 0 to 10 s, 6 spikes")
  first.finger_up()
  expect counts(first) == [2, 3, 0, 1] and counts(second) == [2, 3, 0, 1]
}
