// A text that an earlier version saved may be refused now. Only its owner can give it up.
import json
import test_tabs { BrowserTab, becomes_true, css, open_tab, wait }
import ./helpers/screen { counts, curves }
import ./helpers/steps { choose_recording, download, paste_spikes }
import ./helpers/visits { open_saved_earlier, open_text, twelve_spikes }
import ./rules/format { Format }
import ./rules/subject { OwnText }

with test_tabs

const rat_4 = "# time_ms,v1,v2\n100,5,-50\n101,5,-50"
const unrelated = "7,5,-40\n8,5,-90"
const old_curves: List<Text?> = ["0,-99 1,0", "0,0 1,600"]

// Opens the page with a kept text that it refuses for this fault in its first line.
fn open_refused(
  text: Str = rat_4,
  fault: Str = "“time_ms” says",
  spike_count: Int = 2,
  has_neuron: Bool = true,
) -> BrowserTab {
  tab = open_saved_earlier(text, spike_count, has_neuron: has_neuron)
  expect becomes_true(5s, () => tab.screen().contains("couldn't be read. Line 1: {fault}"))
  tab
}

fn question(tab: BrowserTab) -> List<Text> { tab.texts(css(".question h2")) }

fn answer(tab: BrowserTab, choice: Str) { tab.click(css(".question button", text: choice)) }

fn download_from_menu(tab: BrowserTab) -> Text {
  tab.click(css("#recordings"))
  download(tab, "Download its text")
}

test "a refused text can be downloaded, and its envelopes wait for the corrected one" {
  set_time_limit(120s)
  tab = open_refused()
  paste_spikes(tab, unrelated)
  expect question(tab) == ["Use the envelopes of “Rat 4”?"]
  answer(tab, "Cancel")
  tab.reload()

  downloaded = download_from_menu(tab)
  expect downloaded == rat_4
  paste_spikes(tab, downloaded, times: "Milliseconds")
  expect question(tab) == ["Use the envelopes of “Rat 4”?"]
  answer(tab, "Use them")
  expect counts(tab) == [2, 0, 0] and curves(tab) == old_curves
}

test "an unrelated text opens with no neurons once the envelopes are given up" {
  set_time_limit(120s)
  tab = open_refused()
  paste_spikes(tab, unrelated)
  expect question(tab) == ["Use the envelopes of “Rat 4”?"]
  answer(tab, "Give them up")
  expect counts(tab) == [0, 2]
  tab.reload()
  expect becomes_true(5s, () => counts(tab) == [0, 2])
}

test "whatever is opened next, nothing that's kept changes without an answer" {
  set_time_limit(120s)
  (has_neuron, next, choices) = each(
    (true, unrelated, "Cancel | Give them up | Use them"),
    (true, "7,5,-40,9\n8,5,-90,9", "Cancel | Give them up"),
    (false, unrelated, "Cancel | Give it up"),
  )
  tab = open_refused(has_neuron: has_neuron)
  before = (tab.stored(:local, "sorting"), tab.stored_file("pasted/latest"), counts(tab))
  paste_spikes(tab, next)
  wait(1s)
  expect (tab.stored(:local, "sorting"), tab.stored_file("pasted/latest"), counts(tab)) == before
  expect tab.texts(css(".question footer button")).join(" | ") == choices

  tab.press("escape")
  wait(1s)
  expect question(tab).is_empty() and tab.value("Spikes") == next
  expect (tab.stored(:local, "sorting"), tab.stored_file("pasted/latest"), counts(tab)) == before

  tab.click("Open")
  answer(tab, if has_neuron { "Give them up" } else { "Give it up" })
  expect counts(tab) == [0, 2]
}

test "a refused text downloads exactly as it was given, from the question or on a later visit" {
  set_time_limit(120s)
  given = "# time_ms\tv1 (µV)\t\"v2\"\r\n\r\n 100\t5.00\t-50\t\r101\t5\t-5e1\n\n"
  tab = open_refused(text: given)
  paste_spikes(tab, unrelated)
  answer(tab, "Download the saved text")
  expect tab.downloads().map(file => file.text()) == [given]
  answer(tab, "Cancel")
  tab.click("Cancel")
  choose_recording(tab, "Three clear voices")
  tab.reload()
  expect download_from_menu(tab) == given
}

test "a text's own envelopes are only replaced after a warning, and Undo brings them back" {
  set_time_limit(120s)
  tab = open_refused()
  paste_spikes(tab, unrelated)
  answer(tab, "Give them up")
  tab.click("Add a neuron")
  own_curves = curves(tab)
  expect own_curves != old_curves

  // A tab that still has the earlier version keeps Rat 4 again.
  own_text = OwnText { title: "Rat 4", text: rat_4, format: Format {} }
  tab.store_file("pasted/latest", json.encode(own_text).bytes)
  wait(1s)
  paste_spikes(tab, unrelated)
  expect tab.has_text(css(".question"), "They would replace those that the new text already has.")
  answer(tab, "Use them")
  expect curves(tab) == old_curves
  tab.click("Undo")
  expect curves(tab) == own_curves
}

test "two tabs can be asked at once, and one's answer doesn't take the envelopes from the other" {
  set_time_limit(120s)
  first = open_refused()
  second = open_tab("/")
  paste_spikes(first, unrelated)
  paste_spikes(second, "0.100,5,-50\n0.101,5,-50")
  answer(first, "Give them up")
  answer(second, "Use them")
  wait(1s)
  expect counts(first) == [0, 2] and curves(second) == old_curves
}

// An earlier version took this text's first line for a third spike.
fn open_numbered() -> BrowserTab {
  open_refused(text: "0,1,2\n0.1,5,-50\n0.2,5,-90", fault: "is this a heading?", spike_count: 3)
}

const corrected_text = "time,1,2\n0.1,5,-50\n0.2,5,-90"

test "if a saved text is now refused, its envelopes can go to the corrected one" {
  set_time_limit(120s)
  tab = open_numbered()
  expect tab.screen().contains("Open the corrected text next to keep your envelopes.")

  paste_spikes(tab, corrected_text)
  answer(tab, "Use them")
  expect counts(tab) == [1, 0, 1]
  tab.reload()
  expect becomes_true(5s, () => counts(tab) == [1, 0, 1])
}

test "they still can on a later visit, after a look at a made-up recording" {
  set_time_limit(120s)
  tab = open_numbered()
  choose_recording(tab, "Three clear voices")
  tab.reload()
  paste_spikes(tab, corrected_text)
  answer(tab, "Use them")
  expect counts(tab) == [1, 0, 1]
}

test "what's kept decides where envelopes go, and not the tab or the visit" {
  set_time_limit(120s)
  first = open_numbered()
  choose_recording(first, "Three clear voices")

  // The second tab never tried to read the refused text, and the first never saw it corrected.
  second = open_tab("/")
  paste_spikes(second, corrected_text)
  answer(second, "Use them")
  expect becomes_true(5s, () => counts(second) == [1, 0, 1])
  wait(1s)
  paste_spikes(first, "0.7,5,-50\n0.8,5,-90")
  expect counts(first) == [0, 2]
}

test "a text that can still be read keeps its envelopes to itself" {
  set_time_limit(120s)
  tab = open_text(twelve_spikes)
  tab.click("Add a neuron")
  before = curves(tab)
  paste_spikes(tab, "0.1,0,-100,20\n0.2,0,-102,20")
  expect counts(tab) == [0, 2]
  paste_spikes(tab, twelve_spikes)
  expect curves(tab) == before
}
