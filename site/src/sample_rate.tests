// A rig's sample rate needn't be a whole number.
import test_tabs { BrowserTab, becomes_true, open_tab, role }
import ./helpers/screen { counts }
import ./helpers/steps { copied, paste_spikes }
import ./helpers/visits { open_saved_earlier }

with test_tabs

const two_spikes = "25,5,-50\n87890625,5,-50"

fn paste_samples(tab: BrowserTab, rate: Str) {
  paste_spikes(tab, two_spikes, times: "Samples", rate: rate)
}

test "a rate with decimals is used as it's given, also after a reload" {
  set_time_limit(120s)
  tab = open_tab("/")
  paste_samples(tab, "24414.0625")
  expect counts(tab) == [0, 2]
  expected = "spike,time_s,label\n1,0.001024,unsorted\n2,3600.000000,unsorted\n"
  expect copied(tab) == expected
  tab.reload()
  expect becomes_true(5s, () => counts(tab) == [0, 2])
  expect copied(tab) == expected
}

test "a rate has to be from 1,000 to 1,000,000" {
  set_time_limit(120s)
  tab = open_tab("/")
  for rate in ["999.9", "1000000.1", "-30000", "NaN"] {
    paste_samples(tab, rate)
    expect tab.is_visible(role(:dialog))
    tab.click("Cancel")
  }

  paste_samples(tab, "1000000.0")
  expect counts(tab) == [0, 2]
}

test "a text that was sorted when rates were whole has its envelopes, however its rate is written" {
  set_time_limit(120s)
  tab = open_saved_earlier(two_spikes, 2, unit: :samples)
  expect becomes_true(5s, () => counts(tab) == [2, 0, 0])

  for rate in ["30000.0", "030000.000", "30,000", "30,000.00"] {
    paste_samples(tab, "30001")
    expect counts(tab) == [0, 2]
    paste_samples(tab, rate)
    expect counts(tab) == [2, 0, 0]
  }
}
