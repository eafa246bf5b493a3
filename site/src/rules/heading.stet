// Checks a heading against the way that the lines below it are read. A wrong column or unit gives
// times that look plausible, and that hide every suspicious pair.
import unicode
import ./column_names { names_time, unit_in }
import ./lines { Layout, cells_of, separator_of }
import ./units { TimeUnit }

const opening_brackets = ascii_set("([\{<")
const closing_brackets = ascii_set(")]\}>")

// The place and the words of each line that may head the columns. NumPy writes its heading as a
// comment, so where there's no other, that's any comment above the spikes that's as wide as they
// are.
pub fn headings_in(rows: [Str], layout: Layout, column_count: Int) -> List<(Size, Str)> {
  if layout.heading is some(at) { return [(at, rows[at])] }
  layout.comments
    .filter(at => at < layout.spikes[0])
    .map(at => (at, rows[at].trim().trim_prefix("#")))
    .filter(((_, words)) => names_in(words).size == column_count)
}

// Why the spikes can't be read as this heading describes them, if they can't.
pub fn objection_to(heading: Str, column_count: Int, time_unit: TimeUnit) -> Text? {
  names = names_in(heading)
  first = try names.first()
  match kind_of(heading, names, column_count) {
    :title => none
    :title_in_cells => misplaced_time(names, column_count)
    :column_names => misplaced_time(names, column_count) else try wrong_unit(first, time_unit)
  }
}

// A title gives no unit. If it has cells, they may still show that the time isn't the first column.
type Kind = column_names | title | title_in_cells

// Only a line with more or fewer names than there are columns can be a title.
fn kind_of(heading: Str, names: [Text], column_count: Int) -> Kind {
  if names.size == column_count { return :column_names }
  if separator_of(heading) is none and not names_time(names[0]) { return :title }

  // A title may have commas too. Then it begins with several words that don't name the time, or
  // that end in an amount, as "Spike times for 30 min, rat 4" does.
  words = names_between_spaces(names[0])
  is_phrase = words.size > 1 and (not names_time(names[0]) or has_digit(words[words.size - 2]))
  if is_phrase { :title_in_cells } else { :column_names }
}

fn misplaced_time(names: [Text], column_count: Int) -> Text? {
  if not names_time(names[0]) {
    // A name with a number in it, such as "sample_1" or "time0", is a voltage's.
    rival = try names.first_where(name => names_time(name) and not has_digit(name))
    return "“{rival}” looks like the time, but the first column is read as that. Put it first, or delete this heading."
  }

  // R writes a row number before each row, and gives that column no name.
  if names.size >= 3 and names.size + 1 == column_count {
    return "it names {names.size} columns, but the spikes have {column_count}. If they begin with a row number, delete that. If not, delete this heading."
  }

  none
}

fn wrong_unit(name: Str, time_unit: TimeUnit) -> Text? {
  match try unit_in(name) {
    :choice(unit) if unit == time_unit => none
    :choice(unit) =>
      "“{name}” says that the times are in {unit.name}. Choose that unit, or delete this heading."
    :other(unit) => "“{name}” says that the times are in {unit}. That unit can't be chosen, so convert them to seconds, and change this heading."
  }
}

fn has_digit(name: Str) -> Bool { name.bytes.any(it => it.is_digit()) }

fn names_in(heading: Str) -> List<Text> {
  if separator_of(heading) is none { return names_between_spaces(heading) }
  cells_of(heading).map(cell => Text(cell))
}

// A word in brackets belongs to the name before it.
fn names_between_spaces(line: Str) -> List<Text> {
  words = line.words().list()
  var names = List<Text>(), at = 0
  while at < words.size {
    count = bracketed_count(words[at..])
    if count > 0 and not names.is_empty() {
      names[names.size - 1].add(" {words[at..at + count].join(" ")}")
      at += count
    } else {
      names.push(words[at])
      at += 1
    }
  }

  names
}

// How many of these, from the first, make up one word in brackets. For "( ms )", that's 3.
fn bracketed_count(words: [Str]) -> Size {
  if not opening_brackets.has(words[0][0]) { return 0 }
  last = words.first_items(3).find_where(word => word.bytes.find_in(closing_brackets) is not none)
    else return 0
  inside = words[..=last].count(word => word.char_list().any(unicode.is_word_char))
  if inside == 1 { last + 1 } else { 0 }
}
