// A detector that sees nothing for a while after each spike hides the pairs that show a mixture.
import test_tabs { BrowserTab, css, open_tab }
import ./helpers/screen { counts, finding }
import ./helpers/steps { paste_spikes }
import ./helpers/visits { open_text }
import ./rules/units { Seconds }

with test_tabs

// Wraps 1,001 spikes that come every 10 ms from 0 to 10 s, along with these lines.
fn open_steady(more_lines: [Text]) -> BrowserTab {
  steady = List.filled_by(1001, i => "{Seconds.units(i * 10_000)},5,-50")
  tab = open_text((steady + more_lines).join("\n"))
  tab.click("Add a neuron")
  tab
}

fn about(figure: Str, dead_time: Str) -> Text {
  "One cell can't fire twice that fast. As many spikes at random times would make about {figure}. {dead_time_of(dead_time)}"
}

fn dead_time_of(gap: Str) -> Text {
  "The dead time is taken to be {gap}, the recording's shortest gap."
}

const no_close_spikes =
  "No two spikes of the whole recording are less than 2 ms apart, so no pair could be found."

test "timing can't tell if no two spikes of the recording are close" {
  set_time_limit(120s)
  tab = open_steady([])
  expect counts(tab) == [1001, 0, 0]
  expect finding(tab)
    == ["Timing can't tell", "0 suspicious pairs", "{no_close_spikes} {dead_time_of("10 ms")}"]
}

test "chance counts only the pairs that the dead time lets through" {
  set_time_limit(120s)
  tab = open_steady(List.filled_by(6, i => "0.0{i}15,5,-50"))
  expect counts(tab) == [1007, 0, 0]
  expect finding(tab) == ["Likely a mixture", "6 suspicious pairs", about("51", "1.5 ms")]
  tab.type("Refractory period", "1.5 ms")
  expect finding(tab)[..2] == ["Timing can't tell", "0 suspicious pairs"]
  tab.type("Refractory period", "3 ms")
  expect finding(tab) == ["A few strays", "6 suspicious pairs", about("152", "1.5 ms")]
}

test "a spike that's in no neuron counts toward the dead time" {
  set_time_limit(120s)
  tab = open_steady(["0.0015,200,300"])
  expect counts(tab) == [1001, 0, 1]
  expect finding(tab) == ["No sign of mixing", "0 suspicious pairs", about("50", "1.5 ms")]
}

test "a recording of one spike has no dead time to show" {
  tab = open_text("0.1,5,-50")
  tab.click("Add a neuron")
  expect finding(tab) == ["Timing can't tell", "0 suspicious pairs", no_close_spikes]
}

test "the histogram's random line starts at the dead time, if that's on the plot" {
  set_time_limit(120s)
  tab = open_tab("/")
  for (second_time, start) in [("0.0015", 0.075), ("0.0199", 0.995)] {
    paste_spikes(tab, "0,5,-50\n{second_time},5,-50\n1,5,-50")
    tab.click("Add a neuron")
    [plot, line, word] = [".bars", ".chance", ".chance span"].map(it => tab.bounding_box(css(it)))
      else panic("there are three")
    expect line.x.is_near(plot.x + start * plot.width, 0.5)
    expect (line.x + line.width).is_near(plot.x + plot.width, 0.5)
    expect word.x + word.width <= plot.x + plot.width
  }

  paste_spikes(tab, "0,5,-50\n0.02,5,-50\n1,5,-50")
  tab.click("Add a neuron")
  expect tab.is_visible(css(".bars")) and tab.count(css(".chance")) == 0
}
