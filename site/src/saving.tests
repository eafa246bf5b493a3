// What outlasts a reload, including what earlier versions saved.
import test_tabs { BrowserTab, becomes_true, css, open_blank_tab, open_tab }
import ./helpers/screen { caption, counts, curves, cut_refusal, neuron_count, tiles, upper_trough }
import ./helpers/steps { choose_recording, cut_at, cut_equally, exported, labels, set_handle }
import ./helpers/visits { open_saved_earlier, open_text, open_with_plan, six_spikes, twelve_spikes }
import ./rules/fixtures { from_to, plan_of, recording_of }

with test_tabs

// Adds a neuron that takes whichever of the twelve spikes have a trough between these voltages.
fn add_neuron(tab: BrowserTab, lower: Int, upper: Int) {
  tab.click("Add a neuron")
  for offset in ["0.00", "0.03", "0.07"] {
    set_handle(tab, "Upper handle at {offset} ms", "65")
    set_handle(tab, "Lower handle at {offset} ms", "{lower}")
  }

  set_handle(tab, upper_trough, "{upper}")
}

test "pasted spikes and their envelopes outlast a reload, and a look at another recording" {
  set_time_limit(120s)
  tab = open_text(twelve_spikes)
  add_neuron(tab, -140, -90)
  before = curves(tab)
  tab.reload()
  expect becomes_true(5s, () => counts(tab) == [9, 0, 3])
  choose_recording(tab, "Three clear voices")
  expect counts(tab).size == 2
  choose_recording(tab, "Pasted spikes")
  expect curves(tab) == before
}

test "what's undone stays undone after a reload" {
  tab = open_tab("/")
  tab.click("Delete Neuron A")
  tab.click("Undo")
  tab.reload()
  expect counts(tab).size == 4
}

test "each recording keeps its own refractory period, and the order of its neurons" {
  set_time_limit(120s)
  tab = open_tab("/")
  tab.type("Refractory period", "3 ms")
  expect tiles(tab)[0] == "Neuron A 2,504 71 pairs"
  choose_recording(tab, "Three clear voices")
  tab.click("Add a neuron")
  expect tab.value("Refractory period") == "2000"
  tab.reload()
  choose_recording(tab, "Look-alikes")
  expect tab.value("Refractory period") == "3000"

  tab.click("Delete Neuron A")
  tab.click("Add a neuron")
  expect tab.texts(css(".tile .name"))[..2] == ["Neuron B", "Neuron A"]
  tab.reload()
  expect tab.texts(css(".tile .name"))[..2] == ["Neuron B", "Neuron A"]
}

test "Undo can't bring one recording's envelopes into another" {
  tab = open_tab("/")
  tab.click("Delete Neuron A")
  choose_recording(tab, "Three clear voices")
  expect tab.is_disabled("Undo")
  tab.reload()
  expect tab.is_visible("Recording: Three clear voices")
}

test "a saved plan that doesn't suit its recording is passed over" {
  tab = open_blank_tab()
  neuron = `{"letter":"a","peak":0,"envelope":{"bounds":[{"lower":0,"upper":1}]}}`
  tab.store(
    :local,
    "sorting",
    `{"plans":{"look_alikes":{"refractory":2000,"neurons":[` + neuron + `]}}}`,
  )
  tab.visit("/")
  expect tab.count(css(".tile .shape")) == 2
}

test "what was saved before there were cuts is one stretch, and exports the same when it's 24" {
  set_time_limit(120s)
  tab = open_saved_earlier("0,5,-50\n1,5,-90\n12,5,-60\n24,-5,-10", 4)
  expect becomes_true(5s, () => counts(tab) == [2, 0, 2])
  expect caption(tab) == "Stretch 1 of 1: 0 to 24 s, 4 spikes"
  text =
    "spike,time_s,label\n1,0.000000,A\n2,1.000000,unsorted\n3,12.000000,A\n4,24.000000,unsorted\n"
  expect exported(tab) == text
  cut_equally(tab, 24)
  expect exported(tab) == text
  cut_at(tab, "0.5")
  expect cut_refusal(tab) == ["Can't cut at 0.5 s. There can be at most 24 stretches."]
  expect tab.count(css("[role=tab]")) == 24
}

test "saved cuts that lie outside the spikes are dropped, and every spike keeps its curves" {
  longer = recording_of([(-9_000_000, 0, 0), (99_000_000, 0, 0)])
  var saved = plan_of([from_to(0, 1)])
  for time in [-1, 0, 5_000_000, 10_000_001] { saved = saved.with_cut(longer, time) }
  saved.set_envelope(0, 2, from_to(-210, -180))
  saved.set_envelope(0, 3, from_to(-150, -130))
  tab = open_with_plan(six_spikes, saved)
  expect caption(tab) == "Stretch 1 of 2: 0 to 5 s, 3 spikes"
  expect labels(tab) == "A unsorted A A unsorted A"
}

test "curves that were saved don't come back once the site's data is cleared" {
  tab = open_tab("/")
  tab.click("Delete Neuron A")
  tab.store(:local, "sorting", none)
  expect becomes_true(5s, () => neuron_count(tab) == 2)
  expect tab.stored(:local, "sorting") is none
}
