// Decides which lines of a text stand for spikes. A line that's in doubt does, so that it's either
// read or refused, and isn't lost.
import ./column_names { names_time }

// What spreadsheets and scripts write where they have no number.
const missing_values: List<Text> = [
  "nan", "nat", "na", "n/a", "inf", "infinity", "null", "none", "missing",
  "#n/a", "#value!", "#div/0!", "#ref!", "#name?", "#num!", "#null!",
]

// Commas come last, so that a decimal comma in a row of tabs isn't taken for two cells.
pub fn separator_of(line: Str) -> Ascii? {
  separators: [Ascii] = ['\t', ';', ',']
  separators.first_where(it => line.has(it))
}

pub fn cells_of(line: Str) -> List<Str> {
  separator = separator_of(line) else return line.words().list()
  var cells = line.split(separator).list().map(cell => unquoted(cell.trim()))
  if cells[cells.size - 1].is_empty() { cells.pop() }
  cells
}

fn unquoted(cell: Str) -> Str { cell.strip_prefix("\"")?.strip_suffix("\"") else cell }

pub fn is_number(cell: Str) -> Bool { cell.to_float() is not none }

// Whether this could be the line of a spike whose time is missing or mistyped. Voltages' columns
// are often headed by numbers, but then the first cell has to say that it's the time.
fn may_be_damaged_spike(line: Str) -> Bool {
  cells = cells_of(line)
  first = cells.first() else return false
  if missing_values.has(first.lower_ascii()) { return true }
  if cells.size < 3 or names_time(first) { return false }

  // Spaces also part the words of a remark, which may well mention a number.
  if separator_of(line) is none { cells[1..].all(is_number) } else { cells[1..].any(is_number) }
}

fn is_comment(line: Str) -> Bool {
  line.trim().starts_with("# ") or (line.trim().starts_with("#") and not may_be_damaged_spike(line))
}

// Whether a line that passes for a comment could be a spike's that has lost every number, as when
// a spreadsheet writes "#####" in each cell. Only the width of the spikes' lines can tell.
pub fn may_hide_spike(comment: Str, column_count: Int) -> Bool {
  cells = cells_of(comment)
  first = cells.first() else return false
  cells.size == column_count
    and not comment.trim_start().starts_with("# ")
    and not names_time(first)
}

fn is_heading(line: Str) -> Bool {
  cells_of(line).first()?.get(0) is some('a'..='z' | 'A'..='Z') and not may_be_damaged_spike(line)
}

// Whether a line reads 0, 1, 2 or 1, 2, 3, and so on, as a heading of column numbers does.
pub fn counts_columns(line: Str) -> Bool {
  cells = cells_of(line)
  start = if cells.first() == "0" { 0 } else { 1 }
  for i, cell in cells {
    if cell != "{start + i}" { return false }
  }

  true
}

// Where each kind of line is among a text's lines. The rest are blank.
pub data Layout { spikes: List<Size> = [], comments: List<Size> = [], heading: Size? = none }

spec fn is_remark(line: Str) -> Bool { line.is_blank() or is_comment(line) }

// Only the first line that isn't blank or a comment can be a heading.
spec fn has_heading_at(lines: [Str], at: Int) -> Bool {
  0 <= at < lines.size
    and not is_remark(lines[at])
    and is_heading(lines[at])
    and every earlier in 0..at { is_remark(lines[earlier]) }
}

// These are places among `count` lines, in order and with no repeats.
spec fn are_places(places: [Size], count: Int) -> Bool {
  every later, place in places {
    place < count and every earlier in 0..later { places[earlier] < place }
  }
}

// Each line that isn't blank is listed just once, as a comment, as the heading or as a spike's.
pub spec fn Layout.describes(self, lines: [Str]) -> Bool {
  are_places(@spikes, lines.size)
    and are_places(@comments, lines.size)
    and every at, line in lines {
      @comments.has(at) == (not line.is_blank() and is_comment(line))
        and (@heading == at) == has_heading_at(lines, at)
        and @spikes.has(at) == not (is_remark(line) or @heading == at)
    }
}

pub fn layout_of(lines: [Str]) -> Layout {
  claim result.describes(lines)

  var layout = Layout {}
  for at, line in lines {
    invariant are_places(layout.spikes, at) and are_places(layout.comments, at)
    invariant if layout.heading is some(place) { place < at }
    invariant (layout.spikes.is_empty() and layout.heading is none)
      == every i in 0..at { is_remark(lines[i]) }
    invariant every i in 0..at {
      layout.comments.has(i) == (not lines[i].is_blank() and is_comment(lines[i]))
    }

    invariant every i in 0..at { (layout.heading == i) == has_heading_at(lines, i) }
    invariant every i in 0..at {
      layout.spikes.has(i) == not (is_remark(lines[i]) or layout.heading == i)
    }

    if line.is_blank() { continue }
    if is_comment(line) {
      layout.comments.push(at)
    } else if layout.spikes.is_empty() and layout.heading is none and is_heading(line) {
      layout.heading = at
    } else {
      layout.spikes.push(at)
    }
  }

  layout
}

// Whatever stands in place of its time, a line of voltages is never skipped, unless it's plainly
// commented out or it calls its first column the time.
pub proof fn keeps_lines_of_voltages(layout: Layout, lines: [Str], at: Size) {
  require layout.describes(lines) and at < lines.size and not lines[at].is_blank()

  spec cells = cells_of(lines[at])
  claim if cells.size >= 3 and cells[1..].all(is_number) {
    layout.spikes.has(at) or lines[at].trim().starts_with("# ") or names_time(cells[0])
  }

  prove if cells.size >= 3 and cells[1..].all(is_number) { is_number(cells[1..][0]) }
}

// Tells a person which lines weren't taken for spikes, if there were any but blank ones.
pub fn Layout.notice(self) -> Text? {
  var parts = List<Text>()
  if @heading is some(at) { parts.push("the heading on line {at + 1}") }
  if @comments.first() is some(at) {
    place = if @comments.size == 1 { "on" } else { "from" }
    parts.push("{@comments.size.with_noun("comment", "comments")} {place} line {at + 1}")
  }

  if parts.is_empty() { none } else { "Skipped {parts.join(" and ")}." }
}
