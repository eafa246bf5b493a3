fn rows(text: Str, format: Format = Format {}) -> List<(Int, Time, List<Level>)> {
  read_recording(text, format).spikes.map(spike => (spike.number, spike.time, spike.samples))
}

fn refusal(text: Str) -> Text {
  _ = read_recording(text, Format {}) catch e { return e.reason }
  "accepted"
}

test "cells may be parted by commas, tabs, semicolons or spaces" {
  text = each(
    "0.5, -1.26, 30",
    "0.5\t-1.26\t30\t",
    "0.5;-1.26;30\r\n",
    " 5e-1  -1.26 +30",
    `"0.5","-1.26","30"`,
  )
  expect rows(text) == [(1, 500_000, [-13, 300])]
}

test "a heading, comments and blank lines are skipped, and spikes keep their numbers" {
  expect rows("# Rat 4\ntime,0,1\n\n2,10,20\n-1,30,40\n")
    == [(2, -1_000_000, [300, 400]), (1, 2_000_000, [100, 200])]
}

test "other units are converted" {
  expect rows("1.5,0.1,-0.05", format: Format {
    time_unit: :milliseconds,
    voltage_unit: :millivolts,
  }) == [(1, 1500, [1000, -500])]

  expect rows("50,1e-4,0", format: Format {
    time_unit: :samples,
    voltage_unit: :volts,
    sample_rate: 25_000,
  }) == [(1, 2000, [1000, 0])]

  expect rows("77,5,5", format: Format { time_unit: :microseconds })[0].1 == 77
  expect rows("1799398606.000001,5,5")[0].1 == 1_799_398_606_000_001
}

test "a bad line refuses the whole text, and is named" {
  expect refusal("1,2,3\n\n2,x,3") == "Line 3: “x” isn't a number."
  expect refusal("1,2,3\ntime,2,3") == "Line 2: “time” isn't a number."
  expect refusal("NaN,2,3\n1,2,3") == "Line 1: “NaN” isn't a number."
  expect refusal("1,5\t2,5\t3,5") == "Line 1: “1,5” isn't a number."
  expect refusal("1,,3") == "Line 1: a cell is empty."
  expect refusal("1,2,3\n2,2,3,4") == "Line 2: it has 3 voltages, but the first spike has 2."
  expect refusal(each("1,2", ",")) == "Line 1: a spike needs a time and at least two voltages."
  expect refusal("1e30,2,3") == "Line 1: “1e30” is too large to be a time."
  expect refusal("1,2,1000001") == "Line 1: “1000001” is more than a volt."
}

expect rows("1 5 5\r2 5 5\r\n3 5 5\n").size == 3
expect refusal(each("", "time,a,b")) == "There are no spikes here yet."
expect refusal("1,0.0001,-0.0002") == "Every voltage is under 2 µV. Is their unit right?"

test "no text causes a panic" (pieces: List<u8>) {
  alphabet = ["1", "25", ",", ",", "\n", "\t", " ", "-", "e", "\"", "#", "µ", "."]
  _ = refusal(pieces.map(piece => "{alphabet[piece % 13]}").join(""))
}
