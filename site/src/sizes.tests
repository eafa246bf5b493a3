import random
import test_tabs { css }
import ./helpers/screen { counts, tiles }
import ./helpers/steps { cut_equally, exported, follow, move_all }
import ./helpers/visits { open_text }

with test_tabs

// Every tenth spike is deeper at one sample, and comes a millisecond after the one before it.
fn many_spikes(count: Int) -> Text {
  var rng = random.new(1), text = ""
  for spike in 0..count {
    is_intruder = spike % 10 == 9
    text.add("{spike * 10 - (if is_intruder { 9 } else { 0 })}e-3")
    for sample in 0..32 {
      text.add(",{if is_intruder and sample == 9 { -13 } else { rng.between(-10, 10) }}")
    }

    text.add("\n")
  }

  text
}

test "twenty thousand spikes can be pasted, sorted and exported" {
  set_time_limit(180s)
  tab = open_text(many_spikes(20_000))
  tab.click("Add a neuron")
  expect tiles(tab)[0] == "Neuron A 20,000 2,000 pairs"
  expect tab.texts(css(".effect"))[0] == "Removes 2,000 spikes and 2,000 pairs"
  tab.click("Apply suggestion 1")
  expect counts(tab) == [18_000, 0, 2000]
  expect exported(tab).lines().count(line => line.ends_with(",A")) == 18_000
}

test "twenty thousand spikes can be cut into 24 stretches and followed" {
  set_time_limit(180s)
  tab = open_text(many_spikes(20_000))
  cut_equally(tab, 24)
  tab.click("Add a neuron")
  follow(tab, "All neurons, later")
  expect tab.has_text(css(".report"), "through stretches 2 to 24")
  expect tiles(tab)[0] == "Neuron A 20,000 2,000 pairs"
}

test "twenty thousand spikes in 24 stretches can be tightened in all of them at once" {
  set_time_limit(180s)
  tab = open_text(many_spikes(20_000))
  tab.click("Add a neuron")
  cut_equally(tab, 24)
  tab.click(move_all)
  expect tab.texts(css(".effect"))[0] == "Removes 2,000 spikes and 2,000 pairs"
  tab.click("Apply suggestion 1")
  expect counts(tab) == [18_000, 0, 2000]
}

test "one spike, or thousands at the same moment, can be wrapped" {
  count = each(1, 3000)
  tab = open_text("1799398606,5,-50\n".repeat(count))
  tab.click("Add a neuron")
  expect tiles(tab)[0]
    == "Neuron A {count.with_commas()} {(count * (count - 1) / 2).with_commas()} pairs"
}
