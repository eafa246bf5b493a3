import test_tabs { BrowserTab, css, open_tab }
import ./helpers/screen { caption, counts, curves, tiles }
import ./helpers/steps { choose, choose_recording, cut_equally, follow, labels, select }
import ./helpers/visits { open_with_plan }
import ./rules/envelope { Envelope }
import ./rules/fixtures { fading_text, from_to, plan_of }

with test_tabs

fn open_fading(envelopes: [Envelope], small_until: Int = 1001) -> BrowserTab {
  open_with_plan(fading_text(small_until: small_until), plan_of(envelopes))
}

fn warnings(tab: BrowserTab) -> List<Text> { tab.texts(css(".report .warning")) }

// A neuron's curves as they're drawn in each of ten stretches. This leaves the last one chosen.
fn all_curves(tab: BrowserTab, name: Str) -> List<List<Text?>> {
  select(tab, name)
  List.filled_by(10, i => {
    choose(tab, i + 1)
    curves(tab)
  })
}

// How many levels apart two drawn curves are at each sample.
fn gaps(drawn: [Text?]) -> List<Int> {
  [upper, lower] = drawn.map(points => {
    (points else panic("it's drawn")).words().list().filter_map(it => it.cut(',').1?.to_int())
  }) else panic("there are two curves")

  List.filled_by(upper.size, i => lower[i] - upper[i])
}

test "following all the neurons later keeps their spikes and their gaps, and is one step to undo" {
  set_time_limit(180s)
  tab = open_fading([from_to(-210, -180), from_to(-150, -120)])
  expect counts(tab) == [201, 502, 0, 1299]
  cut_equally(tab, 10)
  follow(tab, "All neurons, later")
  expect tiles(tab)[..2] == ["Neuron A 1,001 0 pairs", "Neuron B 1,001 0 pairs"]
  expect labels(tab) == "A B ".repeat(1001).trim() and warnings(tab).is_empty()
  expect tab.has_text(css(".report"), "Followed all neurons through stretches 2 to 10.")
  for name in ["Neuron A", "Neuron B"] {
    expect all_curves(tab, name).map(drawn => gaps(drawn)) == List.filled(10, [200, 300].list())
  }

  tab.click("Undo")
  expect counts(tab) == [201, 502, 0, 1299] and caption(tab).starts_with("Stretch 10 of 10")
  expect not tab.has_text(css(".timeline"), "Followed")
}

test "following one neuron earlier leaves the others alone, and the chosen stretch too" {
  set_time_limit(180s)
  tab = open_fading([from_to(-120, -90), from_to(-60, -30)])
  cut_equally(tab, 10)
  choose(tab, 10)
  follow(tab, "Neuron A, earlier")
  expect curves(tab) == ["0,-100 1,900", "0,100 1,1200"]
  expect all_curves(tab, "Neuron B").all(drawn => drawn == ["0,-100 1,300", "0,100 1,600"])
  follow(tab, "Neuron B, earlier")
  expect labels(tab) == "A B ".repeat(1001).trim()
}

test "where a neuron has fallen silent, its curves are carried on, and the page says so" {
  set_time_limit(180s)
  tab = open_fading([from_to(-210, -180), from_to(-150, -120)], small_until: 800)
  cut_equally(tab, 10)
  follow(tab, "All neurons, later")
  expect counts(tab) == [1001, 800, 0, 0]
  drawn = all_curves(tab, "Neuron B")
  expect drawn[8] == drawn[7] and drawn[9] == drawn[7] and drawn[6] != drawn[7]
  expect warnings(tab) == [
    "Found too few of Neuron B's spikes in stretches 9 and 10, so its curves were carried on unmoved.",
  ]
}

test "uncut, the drifting electrode sorts as it did before there were stretches" {
  set_time_limit(120s)
  tab = open_tab("/")
  choose_recording(tab, "Drifting electrode")
  for _ in 0..3 { tab.click("Add a neuron") }
  tab.click("Check the answer")
  row = tab.texts(css("dialog tbody tr"))[0]
  expect row.starts_with("Cell 1 1548 ")
    and row.contains(" 1327 ")
    and row.ends_with("Partly found")
}

test "following finds all three cells of the drifting electrode" {
  set_time_limit(180s)
  tab = open_tab("/")
  choose_recording(tab, "Drifting electrode")
  cut_equally(tab, 8)
  choose(tab, 1)
  expect tab.is_disabled("Follow the drift")
  for _ in 0..3 { tab.click("Add a neuron") }
  tab.click("Follow the drift")
  expect tab.is_disabled(css("[role=menuitem]", showing: "All neurons, earlier"))
  tab.press("escape")
  follow(tab, "All neurons, later")
  tab.click("Check the answer")
  expect tab.texts(css("dialog .badge")) == ["Found", "Found", "Found"]
}
