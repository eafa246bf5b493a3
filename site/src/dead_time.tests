// A detector that sees nothing for a while after each spike hides the pairs that show a mixture.
import test_tabs { BrowserTab, css, open_tab }
import ./rules/units { Seconds }
import ./sorter { counts, paste_spikes }

with test_tabs

// Wraps 1,001 spikes that come every 10 ms from 0 to 10 s, along with these lines.
fn open_steady(more_lines: [Text]) -> BrowserTab {
  steady = List.filled_by(1001, i => "{Seconds.units(i * 10_000)},5,-50")
  tab = open_tab("/")
  paste_spikes(tab, (steady + more_lines).join("\n"))
  tab.click("Add a neuron")
  tab
}

fn finding(tab: BrowserTab) -> List<Text> { tab.texts(css(".timing :is(.badge, strong, small)")) }

fn about(figure: Str, dead_time: Str) -> Text {
  "One cell can't fire twice that fast. As many spikes at random times would make about {figure}, given a dead time of {dead_time}, the recording's shortest gap."
}

fn no_close_spikes(period: Str) -> Text {
  "No two spikes of the whole recording are less than {period} apart, so no pair could be found."
}

test "timing can't tell if no two spikes of the recording are close" {
  set_time_limit(120s)
  tab = open_steady([])
  expect counts(tab) == [1001, 0, 0]
  expect finding(tab) == [
    "Timing can't tell",
    "0 suspicious pairs",
    "{no_close_spikes("2 ms")} Its shortest gap, which is taken as the dead time, is 10 ms.",
  ]
}

test "chance counts only the pairs that the dead time lets through" {
  set_time_limit(120s)
  tab = open_steady(List.filled_by(6, i => "0.0{i}15,5,-50"))
  expect counts(tab) == [1007, 0, 0]
  expect finding(tab) == ["Likely a mixture", "6 suspicious pairs", about("51", "1.5 ms")]
  tab.type("Refractory period", "1.5 ms")
  expect finding(tab)[..2] == ["Timing can't tell", "0 suspicious pairs"]
  tab.type("Refractory period", "3 ms")
  expect finding(tab) == ["A few strays", "6 suspicious pairs", about("152", "1.5 ms")]
}

test "a spike that's in no neuron counts toward the dead time" {
  set_time_limit(120s)
  tab = open_steady(["0.0015,200,300"])
  expect counts(tab) == [1001, 0, 1]
  expect finding(tab) == ["No sign of mixing", "0 suspicious pairs", about("50", "1.5 ms")]
}
