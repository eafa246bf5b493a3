import unicode
import ./format { Format }
import ./reading { Unreadable, read_recording }
import ./reading_helpers { notice, refusal, rows }
import ./units { seconds }

test "the usual headings are skipped, and a notice says so" {
  heading = each(
    "time,a,b",
    "V1 V2 V3",
    "Time (s),-0.5,0.5",
    "spike_time;0;1",
    "t_s,1,2",
    "t 0 1",
    "Spike times from rat 4",
    "time,waveform",
  )
  expect rows("{heading}\n0.2,5,-50") == [(1, 200_000, [50, -500])]
  expect notice("\n{heading}\n0.2,5,-50") == "Skipped the heading on line 2."
}

test "a first line that only numbers the columns is refused, until it's clear what it is" {
  expect refusal("# Rat 4\n{each("0,1,2", "1\t2\t3", `"0","1","2"`)}\n0.2,5,-50")
    == "Line 2: is this a heading? If so, delete it or change its first cell to “time”. If it's a spike, add “.0” to its time."
  expect rows("time,1,2\n0.2,5,-50") == [(1, 200_000, [50, -500])]
  expect rows("0.0,1,2\n0.2,5,-50") == [(1, 0, [10, 20]), (2, 200_000, [50, -500])]
  expect rows("0.2,5,-50\n1,2,3").size == 2
}

test "a heading that says the times are elsewhere, or in another unit, refuses the text" {
  expect refusal("spike,time_s,a,b\n1,0.1000,5,-50\n2,0.1005,5,-50")
    == "Line 1: “time_s” looks like the time, but the first column is read as that. Put it first, or delete this heading."
  expect refusal("time\ta\tb\n1\t0.1000\t5\t-50")
    == "Line 1: it names 3 columns, but the spikes have 4. If they begin with a row number, delete that. If not, delete this heading."
  expect refusal("time_ms,a,b\n100.0,5,-50\n100.5,5,-50")
    == "Line 1: “time_ms” says that the times are in milliseconds. Choose that unit, or delete this heading."
}

test "so does such a heading in a comment, as NumPy writes it" {
  numbered = "spike,time_ms,v1,v2\n1,100.0,5,-50\n2,101.0,5,-50"
  expect refusal(numbered).starts_with("Line 1: “time_ms” looks like the time")
  expect refusal("# {numbered}") == refusal(numbered)

  in_milliseconds = "# time_ms v1 v2\n100 5 -50\n101 5 -50"
  expect refusal(in_milliseconds).starts_with("Line 1: “time_ms” says that the times are in")
  expect rows(in_milliseconds, format: Format { time_unit: :milliseconds }).map(row => row.1)
    == [100_000, 101_000]
}

test "no other comment is checked" {
  expect rows(
    each(
      "# time_ms,a,b\ntime_s,a,b\n0.2,5,-50",
      "time_s,a,b\n# time_ms,a,b\n0.2,5,-50",
      "0.2,5,-50\n# time_ms,a,b",
      "# time_ms,a\n0.2,5,-50",
      "# spike,time_ms,a,b\n0.2,5,-50",
    )
  ) == [(1, 200_000, [50, -500])]
}

test "a text with a heading is accepted just when its times would be read rightly" {
  (name, written_in, time) = each(
    ("time_s", TimeUnit.seconds, "0.2"),
    ("Time(sec)", TimeUnit.seconds, "0.2"),
    ("t_ms", TimeUnit.milliseconds, "200"),
    ("Timestamp[µs]", TimeUnit.microseconds, "200000"),
    ("spike_time_us", TimeUnit.microseconds, "200000"),
    ("sample", TimeUnit.samples, "6000"),
  )
  time_unit = TimeUnit.all[each(0..4)]
  (names_before, cells_before) = each(
    ("", ""),
    ("spike,", "7,"),
    ("Channel,Unit,", "1,0,"),
    ("", "7,"),
    ("# ", ""),
    ("#", ""),
    ("# spike,", "7,"),
    ("# Rat 4\n# a,b,c\n\n  # ", ""),
    ("# a,b,c,d,e\n# Channel,Unit,", "1,0,"),
  )
  voltages = each("a,b", "sample_1,sample_2", "time0,time1")
  text =
    "{names_before}{name},{voltages}\n{cells_before}{time},5,-50".replace(",", each(",", "\t", " "))

  if time_unit == written_in and cells_before.is_empty() {
    expect rows(text, format: Format { time_unit }) == [(1, 200_000, [50, -500])]
  } else {
    expect read_recording(text, Format { time_unit }) fails Unreadable { .. }
  }
}

const two_spikes = "100,5,-50\n101,5,-50"

test "a name may give a unit without naming the time, and then numbers can't head the voltages" {
  format = Format { time_unit: :milliseconds }
  for heading in ["t_ms,0,1", "ms,0,1", "t.ms,v1,v2", "msec,v1,v2"] {
    expect seconds(rows("{heading}\n{two_spikes}", format: format)[0].1) == "0.100000"
  }

  for name in ["t.ms", "msec"] {
    expect refusal("{name},0,1\n{two_spikes}", format: format) == "Line 1: “{name}” isn't a number."
  }
}

test "a title whose first word names the time is taken for a heading, unless it's a comment" {
  expect refusal("Sample rate 30000 Hz\n{two_spikes}") == says("Sample", "samples") + choose_it
  expect rows("{each("# Sample rate 30000 Hz", "Rat 4 at 30000 Hz")}\n{two_spikes}").size == 2
}

// The times as they're exported, or else why the text is refused.
fn outcome(heading: Str, time_unit: TimeUnit, separator: Str = ",") -> Text {
  text = "{heading}\n" + "100000,5,-50\n100500,5,-50".replace(",", separator)
  reading = read_recording(text, Format { time_unit }) catch e { return e.reason }
  reading.recording.spikes.map(spike => seconds(spike.time)).join(" ")
}

fn says(name: Str, unit: Str) -> Text { "Line 1: “{name}” says that the times are in {unit}. " }

const choose_it = "Choose that unit, or delete this heading."

const convert_them =
  "That unit can't be chosen, so convert them to seconds, and change this heading."

test "either mu names microseconds" {
  name = each("Time (\u{3bc}s)", "Time (\u{b5}s)")
  expect outcome("{name},v1,v2", :seconds) == says(name, "microseconds") + choose_it
  expect outcome("{name},v1,v2", :microseconds) == "0.100000 0.100500"
}

test "milliseconds are found however they're set off" {
  name = each(
    "time.ms",
    "Time..ms.",
    "timeMs",
    "time_mS",
    "time/ms",
    "time-ms",
    "time_msecs",
    "time_millisecond",
    "spike_ms",
  )
  expect outcome("{name},v1,v2", :seconds) == says(name, "milliseconds") + choose_it
  expect outcome("{name},v1,v2", :milliseconds) == "100.000000 100.500000"
}

test "a unit that can't be chosen has to be converted" {
  (name, unit) =
    each(("time_ns", "nanoseconds"), ("time_min", "minutes"), ("Time (min)", "minutes"))
  expect outcome("{name},v1,v2", TimeUnit.all[each(0..4)]) == says(name, unit) + convert_them
}

test "a name that only ends in a unit's letters gives none" {
  name = each("times", "timestamps", "TIMESTAMPS", "items", "time_bins", "Zeit")
  time_unit = TimeUnit.all[each(0..4)]
  expect outcome("{name},v1,v2", time_unit) == outcome("", time_unit)
}

test "between spaces, a word in brackets belongs to the name before it" {
  (margin, name) = each(("", "Time (ms)"), ("", "Time [ms]"), ("# ", "Time (ms)"))
  heading = "{margin}{name} v1 v2"
  expect outcome(heading, :seconds, separator: " ") == says(name, "milliseconds") + choose_it
  expect outcome(heading, :milliseconds, separator: " ") == "100.000000 100.500000"
}

expect outcome(each("Time (s) v1 v2", "Recorded for 30 min"), :seconds, separator: " ")
  == "100000.000000 100500.000000"

// Every unit that a heading can give, with all its spellings.
const spellings: List<(Text, Text)> = [
  ("seconds", "s sec secs second seconds"),
  ("milliseconds", "ms msec msecs millisecond milliseconds"),
  (
    "microseconds",
    "us usec usecs \u{b5}s \u{b5}sec \u{b5}secs \u{3bc}s \u{3bc}sec \u{3bc}secs microsecond microseconds",
  ),
  ("samples", "sample samples"),
  ("nanoseconds", "ns nsec nsecs nanosecond nanoseconds"),
  ("minutes", "min mins minute minutes"),
  ("hours", "hour hours"),
]

table Stem | text: Str {
  time     | "time"
  short    | "t"
  spike    | "spike"
  foreign  | "Durée"
  other    | "ms_since_onset"
}

// What comes before a unit and after it. A capital needs nothing before it.
table Joint | before: Str | after: Str {
  capital   | ""          | ""
  under     | "_"         | ""
  dots      | ".."        | "."
  slash     | "/"         | ""
  dash      | "–"         | ""
  colon     | ":"         | ":"
  tight     | "("         | ")"
  round     | " ("        | ")"
  square    | "  ["       | "]:"
  curly     | " \{"       | "\}"
  angled    | " <"        | ">"
  padded    | " ( "       | " )"
  space     | " in "      | ""
}

data Name { stem: Stem, joint: Joint, capitals: u16 }

fn Name.ending_in(self, word: Str) -> Text {
  var text = "{@stem.text}{@joint.before}"
  for i, letter in word.char_list() {
    is_capital = (@capitals >> i) & 1 == 1 or i == 0 and @joint == :capital
    text.push_char(if is_capital { unicode.upper_char(letter) } else { letter })
  }

  text + @joint.after
}

test "a name that ends in a unit opens with just that one, however it's written" (
  name: Name,
  time_unit: TimeUnit,
  is_comment: Bool,
) {
  separator = each(",", "\t", ";", " ")

  // Between spaces, only a word in brackets is part of the name before it.
  if separator == " " and name.joint == :space { return }
  for (unit, words) in spellings {
    for word in words.words() {
      heading = "{if is_comment { "# " } else { "" }}{name.ending_in(word)}{separator}a{separator}b"
      found = outcome(heading, time_unit, separator: separator)
      if unit == time_unit.name {
        expect found == outcome("", time_unit)
      } else {
        advice = if TimeUnit.from_name(unit) is none { convert_them } else { choose_it }
        expect found.ends_with("says that the times are in {unit}. {advice}")
      }
    }
  }
}

test "a unit that isn't set off, or isn't at the end, is no unit" (
  stem: Stem,
  time_unit: TimeUnit,
) {
  for (_, words) in spellings {
    for word in words.words() {
      for name in [
        "{stem.text}x{word}",
        "{stem.text}X{unicode.upper(word)}",
        "{stem.text}_{word}_x",
      ] {
        expect outcome("{name},a,b", time_unit) == outcome("", time_unit)
      }
    }
  }
}

test "a title is skipped, whatever unit it mentions" (time_unit: TimeUnit) {
  title = each(
    "Recorded for 30 min",
    "Recorded for an hour, rat 4",
    "Recorded for 30 min,,",
    "Spike times for 30 min, rat 4",
    "Minutes of recording from rat 4",
    "Session (30 min) rat 4",
    "rat4_30_min",
  )
  expect outcome("{each("", "# ")}{title}", time_unit, separator: each(",", " "))
    == outcome("", time_unit)
}

test "a title that has cells is still refused if they seem to put the time elsewhere" {
  expect outcome("Rat four today, time of day", :seconds)
    .starts_with("Line 1: “time of day” looks like the time")
  expect refusal("Spike times for 30 min,rat,four\n1,0.1,5,-50")
    .starts_with("Line 1: it names 3 columns, but the spikes have 4.")
}

test "a heading that has one name for all the voltages still gives a unit" {
  heading = each(
    "time_ms,waveform",
    "Onset (ms),waveform",
    "Spike time in ms,waveform",
    "Time from 0 (ms),waveform",
    "Time (ms) waveform",
  )
  expect outcome(heading, :seconds).ends_with("in milliseconds. {choose_it}")
}
