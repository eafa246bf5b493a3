import ./reading_helpers { notice, refusal, rows }
import ./units { Microvolts, Seconds, Time }

test "cells may be parted by commas, tabs, semicolons or spaces" {
  text = each(
    "0.5, -1.26, 30",
    "0.5\t-1.26\t30\t",
    "0.5;-1.26;30\r\n",
    " 5e-1  -1.26 +30",
    `"0.5","-1.26","30"`,
  )
  expect rows(text) == [(1, 500_000, [-13, 300])]
}

test "a heading, comments and blank lines are skipped, and spikes keep their numbers" {
  expect rows("# Rat 4\ntime,0,1\n\n2,10,20\n-1,30,40\n")
    == [(2, -1_000_000, [300, 400]), (1, 2_000_000, [100, 200])]
}

test "other units are converted" {
  expect rows("1.5,0.1,-0.05", format: Format {
    time_unit: :milliseconds,
    voltage_unit: :millivolts,
  }) == [(1, 1500, [1000, -500])]

  expect rows("50,1e-4,0", format: Format {
    time_unit: :samples,
    voltage_unit: :volts,
    sample_rate: 25_000,
  }) == [(1, 2000, [1000, 0])]

  expect rows("77,5,5", format: Format { time_unit: :microseconds })[0].1 == 77
  expect rows("1799398606.000001,5,5")[0].1 == 1_799_398_606_000_001
}

test "a bad line refuses the whole text, and is named" {
  expect refusal("1,2,3\n\n2,x,3") == "Line 3: “x” isn't a number."
  expect refusal("1,2,3\ntime,2,3") == "Line 2: “time” isn't a number."
  expect refusal("NaN,2,3\n1,2,3") == "Line 1: “NaN” isn't a number."
  expect refusal("1,5\t2,5\t3,5") == "Line 1: “1,5” isn't a number."
  expect refusal("1,,3") == "Line 1: a cell is empty."
  expect refusal("1,2,3\n2,2,3,4") == "Line 2: it has 3 voltages, but the first spike has 2."
  expect refusal(each("1,2", ",")) == "Line 1: a spike needs a time and at least two voltages."
  expect refusal("1e30,2,3") == "Line 1: “1e30” is too large to be a time."
  expect refusal("1,2,1000001") == "Line 1: “1000001” is more than a volt."
}

const comment_advice = "If the line isn't a spike, a space after the # makes it a comment."

test "a text that has several faults is refused for one at a time, in a set order" {
  expect refusal("time_ms,a,b\n1,0.5,0.5\n#x,#x,#x\n2,x,0.5") == "Line 4: “x” isn't a number."
  expect refusal("time_ms,a,b\n1,0.5,0.5\n#x,#x,#x\n2,0.5,0.5")
    == "Line 3: “#x” isn't a number. {comment_advice}"
  expect refusal("time_ms,a,b\n1,0.5,0.5\n2,0.5,0.5")
    .starts_with("Line 1: “time_ms” says that the times are in milliseconds.")
  expect refusal("time_s,a,b\n1,0.5,0.5\n2,0.5,0.5")
    == "Every voltage is under 2 µV. Is their unit right?"
}

test "a line that has several faults is refused for the first" {
  expect refusal("1e30,x,5") == "Line 1: “1e30” is too large to be a time."
  expect refusal("1,1e300,x") == "Line 1: “1e300” is more than a volt."
}

fn not_a_number(cell: Str) -> Text {
  if cell.starts_with("#") {
    "“{cell}” isn't a number. {comment_advice}"
  } else {
    "“{cell}” isn't a number."
  }
}

test "a spike whose time is damaged isn't taken for a heading or a comment" {
  time = each("O.1", "None", "l2.5", "x", "#N/A", "#DIV/0!", "#WERT!", "#####", "#0.1")
  line = [time, "5", "-50"].join(each(",", "\t", ";", " "))
  expect refusal("{line}\n0.2,5,-50") == "Line 1: {not_a_number(time)}"
  expect refusal("0.2,5,-50\n{line}\n0.3,5,-50") == "Line 2: {not_a_number(time)}"
}

test "nor is one that has lost some voltages as well" {
  line =
    each("None,None,None", "#N/A,#N/A,#N/A", "#N/A,5,#N/A", "O.1,5,-5O", "#NV,5,#NV", "None,0,1")
  expect refusal("{line}\n0.2,5,-50") == "Line 1: {not_a_number(line.cut(',').0)}"
}

test "nor is one that has lost every number" {
  expect refusal("0.1,5,-50\n#####,#####,#####\n0.3,5,-50")
    == "Line 2: “#####” isn't a number. {comment_advice}"
  expect refusal("0.1 5 -50\n#NV 5 #NV\n0.3 5 -50")
    == "Line 2: “#NV” isn't a number. {comment_advice}"

  remarks = "##########\n#fs=30000\n# Rat 4, time of day 10:00\n# time_s,v1,v2"
  expect rows("{remarks}\n0.1,5,-50\n# 0.2,5,-50\n0.3,5,-50")
    == [(1, 100_000, [50, -500]), (2, 300_000, [50, -500])]
}

test "wherever such a line is, it's refused, and a space after its # makes it a comment" {
  (margin, rest) =
    (each("", "  "), each("####,#####,#####", "NV;#NV;#NV;", "Rat four today", "\t\t\t"))
  (line, commented) = ("{margin}#{rest}", "{margin}# {rest}")
  at = each(0..4)
  var lines: List<Text> = ["time,a,b", "0.1,5,-50", "0.3,5,-50"]
  lines.insert(at, line)
  expect refusal(lines.join("\n")).starts_with("Line {at + 1}: ")
  expect refusal(lines.join("\n")).ends_with(comment_advice)
  lines[at] = commented
  expect rows(lines.join("\n")).map(row => row.0) == [1, 2]
}

// This is a limit that README.md gives.
expect notice("O.1 5 -5O\n0.2 5 -50") == "Skipped the heading on line 1."

test "the usual comments are skipped too" {
  comment = each("#", "#Rat 4", "#Rat 4 day 2", " # 0.1,5,-50", "#time,0,1", "#t,0,1", "######")
  expect rows("0.2,5,-50\n{comment}") == [(1, 200_000, [50, -500])]
  expect notice("0.2,5,-50\n{comment}") == "Skipped 1 comment on line 2."
}

expect notice("\n0.2,5,-50\n\n") is none

expect notice("# a\ntime,a,b\n0.2,5,-50\n# b")
  == "Skipped the heading on line 2 and 2 comments from line 1."

expect rows("1 5 5\r2 5 5\r\n3 5 5\n").size == 3
expect refusal(each("", "time,a,b")) == "There are no spikes here yet."
expect refusal("1,0.0001,-0.0002") == "Every voltage is under 2 µV. Is their unit right?"

test "no text causes a panic" (pieces: List<u8>) {
  alphabet = ["1", "25", ",", ",", "\n", "\t", " ", "-", "e", "\"", "#", "µ", "."]
  _ = refusal(pieces.map(piece => "{alphabet[piece % 13]}").join(""))
}

table Separator | text: Str {
  comma         | ","
  padded        | " , "
  tab           | "\t"
  semicolon     | ";"
  spaces        | "  "
}

table Ending | text: Str {
  unix       | "\n"
  windows    | "\r\n"
  old_mac    | "\r"
  blank_line | "\n \n"
  comment    | "\n# 0.1,5,-50\n"
}

data Line { time: Time, samples: [Level; 2], separator: Separator, ending: Ending }

test "any spikes that are written out are accepted, and read back as they were" (
  given: List<Line>,
  has_heading: Bool,
) {
  var text = "{if has_heading { "time,0,1\n" } else { "" }}0.5,5,-50\n"
  var expected: List<(Int, Time, List<Level>)> = [(1, 500_000, [50, -500])]
  for line in given {
    cells = ["{Seconds.units(line.time)}"] + line.samples.map(level => "{Microvolts.units(level)}")
    text.add("{cells.join(line.separator.text)}{line.ending.text}")
    expected.push((expected.size + 1, line.time, line.samples.list()))
  }

  expect rows(text) == expected.sorted_by(row => row.1)
}
