// Checks a heading against the way that the lines below it are read. A wrong column or unit gives
// times that look plausible, and that hide every suspicious pair.
import unicode
import ./lines { Layout, cells_of, names_time, separator_of }
import ./units { TimeUnit }

// A unit that a heading can give. Only some of them can be chosen.
type Stated = choice(TimeUnit) | other(Text)

// The word's case has been folded, which turns the micro sign into the Greek letter.
table unit_called(word: Str) -> Stated? {
  "s" or "sec" or "secs" or "second" or "seconds" => :choice(:seconds)
  "ms" or "msec" or "msecs" or "millisecond" or "milliseconds" => :choice(:milliseconds)
  "us" or "usec" or "usecs" or "microsecond" or "microseconds" => :choice(:microseconds)
  "\u{3bc}s" or "\u{3bc}sec" or "\u{3bc}secs" => :choice(:microseconds)
  "sample" or "samples"                       => :choice(:samples)
  "ns" or "nsec" or "nsecs" or "nanosecond" or "nanoseconds" => :other("nanoseconds")
  "min" or "mins" or "minute" or "minutes"    => :other("minutes")
  "hour" or "hours"                           => :other("hours")
  else                                        => none
}

const opening_brackets = ascii_set("([\{<")
const closing_brackets = ascii_set(")]\}>")

// The place and the words of each line that may head the columns. NumPy writes its heading as a
// comment, so where there's no other, that's any comment above the spikes that's as wide as they
// are.
pub fn headings_in(rows: [Str], layout: Layout, column_count: Int) -> List<(Size, Str)> {
  if layout.heading is some(at) { return [(at, rows[at])] }
  layout.comments
    .filter(at => at < layout.spikes[0])
    .map(at => (at, rows[at].trim().trim_prefix("#")))
    .filter(((_, words)) => names_in(words).size == column_count)
}

// Why the spikes can't be read as this heading describes them, if they can't.
pub fn objection_to(heading: Str, column_count: Int, chosen: TimeUnit) -> Text? {
  names = names_in(heading)
  first = try names.first()
  is_lined_up = names.size == column_count

  if not names_time(first) {
    // Words that don't line up with the columns are only a title.
    if separator_of(heading) is none and not is_lined_up { return none }

    // A name with a number in it, such as "sample_1" or "time0", is a voltage's.
    if names.first_where(name => names_time(name) and not has_digit(name)) is some(rival) {
      return "“{rival}” looks like the time, but the first column is read as that. Put it first, or delete this heading."
    }
  } else if names.size >= 3 and names.size + 1 == column_count {
    // R writes a row number before each row, and gives that column no name.
    return "it names {names.size} columns, but the spikes have {column_count}. If they begin with a row number, delete that. If not, delete this heading."
  }

  if not is_lined_up and reads_as_title(first) { return none }
  match try unit_in(first) {
    :choice(unit) if unit == chosen => none
    :choice(unit) =>
      "“{first}” says that the times are in {unit.name}. Choose that unit, or delete this heading."
    :other(unit) => "“{first}” says that the times are in {unit}. That unit can't be chosen, so convert them to seconds, and change this heading."
  }
}

fn has_digit(name: Str) -> Bool { name.bytes.any(it => it.is_digit()) }

// A title may have commas too. Then it begins with several words that don't name the time, or that
// end in an amount, as "Spike times for 30 min, rat 4" does.
fn reads_as_title(first: Str) -> Bool {
  words = names_between_spaces(first)
  words.size > 1 and (not names_time(first) or has_digit(words[words.size - 2]))
}

fn names_in(heading: Str) -> List<Text> {
  if separator_of(heading) is none { return names_between_spaces(heading) }
  cells_of(heading).map(cell => Text(cell))
}

// A word in brackets belongs to the name before it.
fn names_between_spaces(line: Str) -> List<Text> {
  words = line.words().list()
  var names = List<Text>(), at = 0
  while at < words.size {
    count = bracketed_count(words[at..])
    if count > 0 and not names.is_empty() {
      names[names.size - 1].add(" {words[at..at + count].join(" ")}")
      at += count
    } else {
      names.push(words[at])
      at += 1
    }
  }

  names
}

// How many of these, from the first, make up one word in brackets. For "( ms )", that's 3.
fn bracketed_count(words: [Str]) -> Size {
  if not opening_brackets.has(words[0][0]) { return 0 }
  last = words.first_items(3).find_where(word => word.bytes.find_in(closing_brackets) is not none)
    else return 0
  inside = words[..=last].count(word => word.char_list().any(unicode.is_word_char))
  if inside == 1 { last + 1 } else { 0 }
}

// The unit that a name such as "t_ms", "timeMs" or "Time (s)" ends with. The longest one counts, so
// "time_mS" isn't in seconds.
fn unit_in(name: Str) -> Stated? {
  words = unicode.split_where(name, letter => not unicode.is_word_char(letter))
  letters = (try words.last_where(word => not word.is_empty())).char_list()
  for at, letter in letters {
    if at > 0 and not (unicode.is_lower(letters[at - 1]) and unicode.is_upper(letter)) { continue }
    ending = letters[at..].map(it => "{unicode.fold_char(it)}").join("")
    if unit_called(ending) is some(unit) { return unit }
  }

  none
}
