// What a column's name says: whether it's the time's, and which unit it ends in.
//
// The two lists of words here overlap, and aren't to be made one. A first cell that names the time
// lets a line of numbers be skipped, so a wrong word there could lose a spike, and that list is
// short. A unit can only refuse a text, while a missed one spoils every time, so that list is long.
// That's why "msec" gives a unit, but "msec,0,1" isn't taken for a heading as "ms,0,1" is.
import unicode
import ./units { TimeUnit }

const short_names_for_time: List<Text> = [
  "t", "ts", "s", "sec", "secs", "seconds", "ms", "us", "sample", "samples",
]

const word_breaks = ascii_set(" _([")

// Whether a name has "time" in it, or its first word is one of the short names.
pub fn names_time(cell: Str) -> Bool {
  name = cell.trim_prefix("#").lower_ascii()
  name.contains("time") or short_names_for_time.has(name.cut_in(word_breaks).0)
}

// A unit that a heading can give. Only some of them can be chosen.
pub type Stated = choice(TimeUnit) | other(Text)

// The word's case has been folded, which turns the micro sign into the Greek letter.
table unit_called(word: Str) -> Stated? {
  "s" or "sec" or "secs" or "second" or "seconds" => :choice(:seconds)
  "ms" or "msec" or "msecs" or "millisecond" or "milliseconds" => :choice(:milliseconds)
  "us" or "usec" or "usecs" or "microsecond" or "microseconds" => :choice(:microseconds)
  "\u{3bc}s" or "\u{3bc}sec" or "\u{3bc}secs" => :choice(:microseconds)
  "sample" or "samples"                       => :choice(:samples)
  "ns" or "nsec" or "nsecs" or "nanosecond" or "nanoseconds" => :other("nanoseconds")
  "min" or "mins" or "minute" or "minutes"    => :other("minutes")
  "hour" or "hours"                           => :other("hours")
  else                                        => none
}

// The unit that a name such as "t_ms", "timeMs" or "Time (s)" ends with. The longest one counts, so
// "time_mS" isn't in seconds.
pub fn unit_in(name: Str) -> Stated? {
  words = unicode.split_where(name, letter => not unicode.is_word_char(letter))
  letters = (try words.last_where(word => not word.is_empty())).char_list()
  for at, letter in letters {
    if at > 0 and not (unicode.is_lower(letters[at - 1]) and unicode.is_upper(letter)) { continue }
    ending = letters[at..].map(it => "{unicode.fold_char(it)}").join("")
    if unit_called(ending) is some(unit) { return unit }
  }

  none
}
