// Every change is either saved, or the page says that something isn't.
import test_tabs { BrowserTab, open_tab, wait }
import ./cutter { caption, cut_equally }
import ./sorter { choose_recording, counts }

with test_tabs

const warning = "Your changes couldn't be saved on this device."

fn is_warning(tab: BrowserTab) -> Bool { tab.screen().contains(warning) }

fn neuron_count(tab: BrowserTab) -> Int { counts(tab).size - 2 }

// Any toasts are left to go by themselves first.
fn dismiss_all(tab: BrowserTab) {
  wait(15s)
  if tab.is_visible("Dismiss") { tab.click("Dismiss") }
}

// "Look-alikes" is saved in 24 stretches. "Three clear voices" is open, with a neuron that's saved
// and 8 stretches that aren't.
fn open_full_browser() -> BrowserTab {
  tab = open_tab("/")
  cut_equally(tab, 24)
  choose_recording(tab, "Three clear voices")
  tab.click("Add a neuron")
  expect not is_warning(tab)

  // This leaves Chromium room for about 2,000 more characters.
  saved = tab.stored(:local, "sorting") else panic("the curves were saved")
  tab.store(:local, "filler", "x".repeat(5 * 1024 * 1024 - saved.size - 2000))
  cut_equally(tab, 8)
  expect is_warning(tab)
  tab
}

fn make_room(tab: BrowserTab) {
  choose_recording(tab, "Look-alikes")
  tab.click("Delete Neuron A")
  wait(1s)
  tab.click("Delete Neuron B")
}

test "the warning lasts for as long as anything is unsaved, and then it's all saved" {
  set_time_limit(180s)
  tab = open_full_browser()
  dismiss_all(tab)
  wait(1m)
  choose_recording(tab, "Crowded")
  for _ in 0..3 {
    tab.click("Add a neuron")
    expect is_warning(tab)
  }

  make_room(tab)
  expect not is_warning(tab)
  tab.reload()
  choose_recording(tab, "Crowded")
  expect neuron_count(tab) == 3
  choose_recording(tab, "Three clear voices")
  expect caption(tab).starts_with("Stretch 1 of 8")
}
