import test_tabs { css, open_tab }
import ./helpers/screen { counts, from_top, tiles }
import ./helpers/steps { click_scope, select }
import ./helpers/visits { open_overlap, open_text, twelve_spikes }

with test_tabs

test "adding a neuron wraps the family that was left, and can be undone and redone" {
  tab = open_tab("/")
  before = counts(tab)
  expect tab.is_disabled("Undo")
  tab.click("Add a neuron")
  after = counts(tab)
  expect after[..2] == before[..2] and after[2] > 900 and after.sum() == before.sum()
  expect tab.texts(css(".tile[aria-pressed=true] .name")) == ["Neuron C"]
  tab.click("Undo")
  expect counts(tab) == before
  tab.click("Redo")
  expect counts(tab) == after
}

test "a click finds the trace under it, and a click on nothing lets it go" {
  tab = open_text(twelve_spikes)

  // The plot runs from 75.84 µV down to −219.84 µV, so this is −204 µV.
  click_scope(tab, 0.5, 0.9464)
  expect tab.texts(css(".inspector p")) == ["Spike 11 at 0.600000 s: Unsorted"]
  expect tab.attribute(css(".highlight"), "points") == "0,0 1,2040 2,-600"
  click_scope(tab, 0.5, 0.1)
  expect tab.count(css(".highlight")) == 0
}

test "while the ambiguous spikes are selected, a click prefers them to a nearer trace" {
  tab = open_overlap()
  select(tab, "Ambiguous")
  click_scope(tab, 0.5, from_top(-128.0))
  expect tab.has_text(css(".inspector"), "Spike 2 at")
}

test "wrapping a clicked spike takes in its whole family, and no other" {
  tab = open_text(twelve_spikes)
  click_scope(tab, 0.5, 0.9464)
  tab.click("Wrap spikes like this")
  expect tiles(tab) == ["Neuron A 3 0 pairs", "Ambiguous 0 fit several", "Unsorted 9 fit none"]
}

test "a double click on Delete removes one neuron, whose spikes become unsorted" {
  tab = open_tab("/")
  [a, b, _, unsorted] = counts(tab) else panic("there are two neurons")
  tab.double_click("Delete Neuron A")
  expect counts(tab) == [b, 0, unsorted + a]
  expect tab.texts(css(".tile[aria-pressed=true] .name")) == ["Neuron B"]
}

test "there's no adding a ninth neuron" {
  tab = open_tab("/")
  for _ in 0..6 {
    click_scope(tab, 0.25, 0.8)
    tab.click("Wrap spikes like this")
  }

  click_scope(tab, 0.25, 0.8)
  expect tab.is_disabled("Add a neuron") and tab.is_disabled("Wrap spikes like this")
}

test "wrapping a spike of a rare family doesn't take a common one in its place" {
  lines =
    List.filled_by(206, i => "{i}.5,{i % 3},{(if i < 6 { -300 } else { -80 }) - i % 7},{i % 5}")
  tab = open_text(lines.join("\n"))

  // The plot runs from 22.54 µV down to −323.54 µV, so this is −303 µV.
  click_scope(tab, 0.5, 0.9406)
  tab.click("Wrap spikes like this")
  expect counts(tab) == [6, 0, 200]
}
