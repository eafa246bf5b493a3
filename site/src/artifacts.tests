// A few huge spikes mustn't squeeze all the others into a few pixels.
import random
import test_tabs { BrowserTab, css, open_tab }
import ./helpers/screen { caption, counts, lower_trough, tiles }
import ./helpers/steps { choose, cut_at, exported, paste_spikes, select, set_handle }
import ./helpers/visits { open_with_plan }
import ./rules/fixtures { from_to, plan_of }

with test_tabs

// Spikes of −200 and −120 µV take turns, one a second until 199 s.
fn usual_lines(from: Int = 1) -> Text {
  List
    .filled_by(200 - from, i => "{from + i},0,{if (from + i) % 2 == 1 { -200 } else { -120 }}")
    .join("\n")
}

// Neuron A has the spikes of −200 µV.
fn open_with_a(text: Str) -> BrowserTab { open_with_plan(text, plan_of([from_to(-210, -190)])) }

// All that tells the two voltage axes apart from others.
fn axes(tab: BrowserTab) -> List<Text> {
  var found = tab.texts(css(":is(.scope, .timeline) .up span, .timeline h2"))
  for (part, attribute) in [(".scope .area > svg", "viewBox"), (".limits", "d")] {
    if tab.count(css(part)) > 0 { found.push(tab.attribute(css(part), attribute) else "") }
  }

  found
}

fn off_scale_note(tab: BrowserTab) -> List<Text> { tab.texts(css(".off-scale")) }

fn is_inside_plot(tab: BrowserTab, target: Str) -> Bool {
  area = tab.bounding_box(css("#traces"))
  tab.bounding_boxes(target)
    .all(box => area.y <= box.y and box.y + box.height <= area.y + area.height)
}

test "an artifact sets neither axis, but is counted, shown whole and wrapped like any other" {
  set_time_limit(120s)
  alone = axes(open_with_a(usual_lines()))
  tab = open_with_a("0,0,-5000\n{usual_lines()}")
  expect axes(tab) == alone
  expect off_scale_note(tab) == ["1 spike is off the scale"]
  expect counts(tab) == [100, 0, 100] and exported(tab).lines()[1] == "1,0.000000,unsorted"

  select(tab, "Unsorted")
  tab.click("Show a spike")
  expect tab.texts(css(".inspector p")) == ["Spike 1 at 0.000000 s: Unsorted"]
  expect is_inside_plot(tab, css(".highlight"))
  tab.click("Wrap spikes like this")
  expect counts(tab) == [100, 1, 0, 99]
  expect tab.count(css(".handle")) == 4 and is_inside_plot(tab, css(".handle"))
  select(tab, "Neuron A")
  expect axes(tab) == alone
}

// The lowest and the highest of the waveforms' labels.
fn labeled_range(tab: BrowserTab) -> (Text, Text) {
  shown = tab.texts(css(".scope .up span"))
  (shown[0], shown[shown.size - 1])
}

test "the waveforms make room for a pair's artifact, even if it's in the next stretch" {
  set_time_limit(120s)
  tab = open_with_a("99.001,0,-5000\n{usual_lines()}")
  cut_at(tab, "99.001")
  choose(tab, 2)
  set_handle(tab, lower_trough, "-5010")
  expect tiles(tab)[0] == "Neuron A 101 1 pair"
  choose(tab, 1)
  expect labeled_range(tab) == ("−200", "0")

  tab.click("Show a pair")
  expect tab.has_text(css(".inspector"), "Spikes 100 and 1 came 1 ms apart")
  expect caption(tab).starts_with("Stretch 1 of 2") and labeled_range(tab) == ("−5000", "0")
  select(tab, "Neuron A")
  expect labeled_range(tab) == ("−200", "0")
}

test "the page counts the spikes that are more than three times the usual size" {
  set_time_limit(120s)
  tab = open_tab("/")
  for (first_lines, note) in [
    ("0,0,-600", ""),
    ("0,0,-600.1", "1 spike is off the scale"),
    ("0,0,600.1", "1 spike is off the scale"),
    ("0,0,-5000\n1,0,-5000", "2 spikes are off the scale"),
    ("0,0,-5000\n1,0,-5000\n2,0,-5000", ""),
  ] {
    paste_spikes(tab, "{first_lines}\n{usual_lines(from: first_lines.lines().size)}")
    expect off_scale_note(tab).join("") == note
  }
}

// Both plots' axes with A selected, with the unsorted spikes selected, and with the rest hidden.
fn axes_in_each_view(text: Str) -> List<List<Text>> {
  tab = open_with_a(text)
  with_a = axes(tab)
  select(tab, "Unsorted")
  unsorted = axes(tab)
  tab.click("Hide the rest")
  [with_a, unsorted, axes(tab)]
}

test "no axis depends on the artifacts, whatever their size, sign, sample and time" {
  set_time_limit(180s)
  var rng = random.new(each(1, 2, 3))
  usual = List.filled_by(300, i => "{i},{rng.between(-12, 12)},{rng.between(-220, -100)}")
  var lines = copy usual
  for _ in 0..=rng.below(3) {
    voltage = [700, 5000, 900_000][rng.below(3)] * [-1, 1][rng.below(2)]
    samples = ["{voltage},-150", "0,{voltage}", "{voltage},{-voltage / 2}"][rng.below(3)]
    lines.insert(rng.below(300), "{rng.below(299)}.5,{samples}")
  }

  expect axes_in_each_view(lines.join("\n")) == axes_in_each_view(usual.join("\n"))
}

test "a spike has the same label, pairs and suggestion, on the scale or off it" {
  set_time_limit(120s)
  (voltage, notes) = each((-600, 0), (-601, 1))
  tab = open_with_plan("1.001,0,{voltage}\n{usual_lines()}", plan_of([from_to(-700, -190)]))
  expect off_scale_note(tab).size == notes and is_inside_plot(tab, css(".scope .band"))
  expect tiles(tab)[0] == "Neuron A 101 1 pair" and counts(tab) == [101, 0, 99]
  expect tab.texts(css(".effect")) == ["Removes 1 spike and 1 pair"]
  expect exported(tab).contains("\n1,1.001000,A\n")
}

test "an artifact is drawn as far as each plot's edge" {
  tab = open_with_a("100.5,0,-5000\n{usual_lines()}")
  select(tab, "Unsorted")

  // The waveforms end at −212 µV, which it passes 4.24% of the way along.
  traces = tab.bounding_box(css("#traces"))
  trace_at = traces.width * 0.0424
  expect tab.color_at(css("#traces"), trace_at, traces.height - 2.0)
    != tab.color_at(css("#traces"), 2.0 * trace_at, traces.height - 2.0)

  // It came just after the middle of the recording.
  dots = tab.bounding_box(css("#dots"))
  dot_at = dots.width * (0.5 + 0.5 / (198.0 * 1.02))
  expect tab.color_at(css("#dots"), dot_at, dots.height - 1.0)
    != tab.color_at(css("#dots"), dot_at + 10.0, dots.height - 1.0)
}
