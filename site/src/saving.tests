import test_tabs { becomes_true, css, open_blank_tab, open_tab }
import ./sorter { add_neuron, choose_recording, counts, curves, open_twelve_spikes }

with test_tabs

test "pasted spikes and their envelopes outlast a reload, and a look at another recording" {
  tab = open_twelve_spikes()
  add_neuron(tab, -140, -90)
  before = curves(tab)
  tab.reload()
  expect becomes_true(5s, () => counts(tab) == [9, 0, 3])
  choose_recording(tab, "Three clear voices")
  expect counts(tab).size == 2
  choose_recording(tab, "Pasted spikes")
  expect curves(tab) == before
}

test "what's undone stays undone after a reload" {
  tab = open_tab("/")
  tab.click("Delete Neuron A")
  tab.click("Undo")
  tab.reload()
  expect counts(tab).size == 4
}

test "Undo can't bring one recording's envelopes into another" {
  tab = open_tab("/")
  tab.click("Delete Neuron A")
  choose_recording(tab, "Three clear voices")
  expect tab.is_disabled("Undo")
  tab.reload()
  expect tab.is_visible("Recording: Three clear voices")
}

test "two tabs build on each other's work, and neither can undo the other's" {
  first = open_tab("/")
  second = open_tab("/")
  first.click("Apply suggestion 1")
  second.click("Add a neuron")
  expect counts(first) == counts(second) and counts(first).size == 5 and counts(first)[0] < 2000
  expect first.is_disabled("Undo") and second.is_enabled("Undo")
}

test "sorting goes on when the browser's storage is full" {
  tab = open_tab("/")
  tab.set_storage_full(true)
  tab.click("Delete Neuron A")
  expect counts(tab).size == 3
}

test "a saved plan that doesn't suit its recording is passed over" {
  tab = open_blank_tab()
  neuron = `{"letter":"a","peak":0,"envelope":{"bounds":[{"lower":0,"upper":1}]}}`
  tab.store(
    :local,
    "sorting",
    `{"plans":{"look_alikes":{"refractory":2000,"neurons":[` + neuron + `]}}}`,
  )
  tab.visit("/")
  expect tab.count(css(".tile .shape")) == 2
}
