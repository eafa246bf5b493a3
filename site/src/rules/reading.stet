// Reads a recording from text that has a line for each spike: its time, and then its voltages. One
// bad line refuses the whole text, since skipping it would leave a spike uncounted.
import ./format { Format }
import ./heading { headings_in, objection_to }
import ./lines { Layout, cells_of, counts_columns, layout_of, may_hide_spike, names_time }
import ./recording { Recording, Spike }
import ./units { Level, levels_per_microvolt }
import ./written_time { is_time, time_in }

pub data Unreadable { reason: Text }

// No amplifier hears spikes this small, so their unit is wrong, and rounding would flatten them.
const faintest_peak = 2 * levels_per_microvolt

pub data Reading { recording: Recording, layout: Layout }

// There are as many spikes as spikes' lines, and spike n has the time and voltages of the nth.
pub spec fn Reading.is_of(self, rows: [Str], format: Format) -> Bool {
  @layout.describes(rows)
    and @recording.spikes.size == @layout.spikes.size
    and every spike in @recording.spikes {
      has_values(spike, cells_of(rows[@layout.spikes[spike.number - 1]]), format)
    }
}

// However damaged it is, a line that's as wide as a spike's isn't skipped, unless it's the heading,
// it's plainly commented out, or it calls its first column the time.
spec fn Reading.skips_no_spike(self, rows: [Str]) -> Bool {
  every at, row in rows {
    if not row.is_blank() and cells_of(row).size == 1 + @recording.sample_count {
      @layout.spikes.has(at)
        or @layout.heading == at
        or row.trim_start().starts_with("# ")
        or names_time(cells_of(row)[0])
    }
  }
}

spec fn has_values(spike: Spike, cells: [Str], format: Format) -> Bool {
  cells.size == 1 + spike.samples.size
    and is_time(cells[0], format, spike.time)
    and every i, level in spike.samples { is_scaled(cells[i + 1], format.levels_per_unit(), level) }
}

spec fn is_scaled(cell: Str, factor: F64, value: Int) -> Bool {
  cell.to_float() is some(number) and (number * factor).round().to_int() == value
}

pub fn read_recording(text: Str, format: Format) -> Reading fails Unreadable {
  claim if succeeds { result.is_of(with_plain_breaks(text).lines(), format) }
  claim if succeeds { result.skips_no_spike(with_plain_breaks(text).lines()) }

  read_lines(with_plain_breaks(text).lines(), format)
}

fn with_plain_breaks(text: Str) -> Text { text.replace("\r\n", "\n").replace("\r", "\n") }

fn read_lines(rows: [Str], format: Format) -> Reading fails Unreadable {
  claim if succeeds { result.is_of(rows, format) }
  claim if succeeds { result.skips_no_spike(rows) }

  layout = layout_of(rows)
  var spikes = List<Spike>()
  for done, at in layout.spikes {
    invariant spikes.size == done
    invariant every i, spike in spikes {
      spike.number == i + 1 and has_values(spike, cells_of(rows[layout.spikes[i]]), format)
    }

    spike = read_spike(cells_of(rows[at]), done + 1, format) catch e { fail bad_spike(rows, at, e) }

    if spikes.first() is some(first) and first.samples.size != spike.samples.size {
      fail bad_line(
        at,
        "it has {spike.samples.size} voltages, but the first spike has {first.samples.size}.",
      )
    }

    spikes.push(spike)
  }

  top = layout.spikes.first() else fail Unreadable { reason: "There are no spikes here yet." }
  column_count = cells_of(rows[top]).size
  if layout.comments.first_where(at => may_hide_spike(rows[at], column_count)) is some(at) {
    fail bad_spike(rows, at, bad_cell(cells_of(rows[at])[0], "isn't a number"))
  }

  if counts_columns(rows[top]) {
    fail bad_line(
      top,
      "is this a heading? If so, delete it or change its first cell to “time”. If it's a spike, add “.0” to its time.",
    )
  }

  for (at, heading) in headings_in(rows, layout, column_count) {
    if objection_to(heading, column_count, format.time_unit) is some(objection) {
      fail bad_line(at, objection)
    }
  }

  if spikes.all(spike => spike.samples.all(level => level.abs() < faintest_peak)) {
    fail Unreadable { reason: "Every voltage is under 2 µV. Is their unit right?" }
  }

  Reading { recording: Recording(spikes, format.sample_rate), layout }
}

fn read_spike(cells: [Str], number: Int, format: Format) -> Spike fails Unreadable {
  claim if succeeds {
    result.number == number and has_values(result, cells, format)
  }

  if cells.size < 3 {
    fail Unreadable { reason: "a spike needs a time and at least two voltages." }
  }

  _ = number_in(cells[0])  // This says what's wrong with a cell that isn't a number.
  time = time_in(cells[0], format) else fail bad_cell(cells[0], "is too large to be a time")
  factor = format.levels_per_unit()
  samples = cells[1..].map(cell => {
    Level.of(scaled(cell, factor)) else fail bad_cell(cell, "is more than a volt")
  })

  Spike { number, time, samples }
}

// A cell's number times `factor`, rounded. An Int's limits are beyond any level.
fn scaled(cell: Str, factor: F64) -> Int fails Unreadable {
  (number_in(cell) * factor).round().to_int() else Int.max_value()
}

fn number_in(cell: Str) -> F64 fails Unreadable {
  if cell.is_empty() { fail Unreadable { reason: "a cell is empty." } }
  cell.to_float() else fail bad_cell(cell, "isn't a number")
}

fn bad_cell(cell: Str, fault: Str) -> Unreadable {
  Unreadable { reason: "“{cell.first_bytes(24)}” {fault}." }
}

fn bad_spike(rows: [Str], at: Size, fault: Unreadable) -> Unreadable {
  if not rows[at].trim().starts_with("#") { return bad_line(at, fault.reason) }
  bad_line(at, "{fault.reason} If the line isn't a spike, a space after the # makes it a comment.")
}

fn bad_line(at: Size, fault: Str) -> Unreadable { Unreadable { reason: "Line {at + 1}: {fault}" } }
