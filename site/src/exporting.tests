import test_tabs { css }
import ./helpers/screen { slider, upper_trough }
import ./helpers/steps { copied, download, exported }
import ./helpers/visits { example_csv, example_text, open_overlap, open_text }

with test_tabs

test "the file, the clipboard and the table have every spike once, in order of time" {
  tab = open_overlap()
  tab.press_in(slider(upper_trough), "shift+down")
  expected = """
    spike,time_s,label
    1,0.100000,A
    2,0.100500,ambiguous
    3,0.200000,A
    4,0.201200,ambiguous
    5,0.300000,unsorted
    6,0.301900,A
    10,0.302300,B
    7,0.400000,A
    8,0.402000,unsorted
    9,0.410000,A
    11,0.600000,B
    12,1.100000,B

    """
  expect exported(tab) == expected and copied(tab) == expected
  tab.click("Export")
  expect tab.texts(css("dialog tbody tr"))[5..7] == ["A 6 0.301900", "B 10 0.302300"]
}

test "a neuron is exported under its own letter after an earlier one is deleted" {
  tab = open_overlap()
  tab.click("Delete Neuron A")
  expect exported(tab).lines()[1..3] == ["1,0.100000,unsorted", "2,0.100500,B"]
}

test "filtering the table leaves the file and the clipboard whole" {
  tab = open_text(example_text)
  tab.click("Add a neuron")
  tab.click("Export")
  tab.click(css("dialog .end button", showing: "Label"))
  tab.click(css("dialog label", showing: "unsorted"))
  tab.press("escape")
  expect tab.texts(css("dialog tbody tr")) == ["unsorted 2 0.101000", "unsorted 5 0.301000"]
  expect download(tab, "Download all") == example_csv
  tab.click("Copy all")
  expect tab.copied() == example_csv
}
