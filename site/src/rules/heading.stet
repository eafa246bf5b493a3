// Checks a heading against the way that the lines below it are read. A wrong column or unit gives
// times that look plausible, and that hide every suspicious pair.
import ./lines { Layout, cells_of, names_time, separator_of }
import ./reading { TimeUnit }

table unit_called(word: Str) -> TimeUnit? {
  "s" or "sec" or "secs" or "seconds"      => :seconds
  "ms" or "msec" or "milliseconds"         => :milliseconds
  "us" or "µs" or "usec" or "microseconds" => :microseconds
  "sample" or "samples"                    => :samples
  else                                     => none
}

// The place and the words of each line that may head the columns. NumPy writes its heading as a
// comment, so where there's no other, that's any comment above the spikes that's as wide as they
// are.
pub fn headings_in(rows: [Str], layout: Layout, column_count: Int) -> List<(Size, Str)> {
  if layout.heading is some(at) { return [(at, rows[at])] }
  layout.comments
    .filter(at => at < layout.spikes[0])
    .map(at => (at, rows[at].trim().trim_prefix("#")))
    .filter(((_, words)) => cells_of(words).size == column_count)
}

// Why the spikes can't be read as this heading describes them, if they can't.
pub fn objection_to(heading: Str, column_count: Int, chosen: TimeUnit) -> Text? {
  names = cells_of(heading)
  first = try names.first()

  if not names_time(first) {
    // Words that don't line up with the columns are only a title.
    if separator_of(heading) is none and names.size != column_count { return none }

    // A name with a number in it, such as "sample_1" or "time0", is a voltage's.
    rival =
      try names.first_where(name => names_time(name) and not name.bytes.any(it => it.is_digit()))
    return "“{rival}” looks like the time, but the first column is read as that. Put it first, or delete this heading."
  }

  // R writes a row number before each row, and gives that column no name.
  if names.size >= 3 and names.size + 1 == column_count {
    return "it names {names.size} columns, but the spikes have {column_count}. If they begin with a row number, delete that. If not, delete this heading."
  }

  stated = try unit_in(first)
  if stated == chosen { return none }
  "“{first}” says that the times are in {stated.name}. Choose that unit, or delete this heading."
}

// The unit that a name such as "t_ms" or "Time (s)" ends with.
fn unit_in(name: Str) -> TimeUnit? {
  spaced = name.lower_ascii().replace("_", " ").replace("(", " ").replace("[", " ")
  unit_called(try spaced.trim_suffix(")").trim_suffix("]").words().list().last())
}
