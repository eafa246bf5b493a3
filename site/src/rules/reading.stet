// Reads a recording from text that has a line for each spike: its time, and then its voltages. One
// bad line refuses the whole text, since skipping it would leave a spike uncounted.
import ./column_names { names_time }
import ./format { Format }
import ./heading { headings_in, objection_to }
import ./lines { Layout, cells_of, counts_columns, is_number, layout_of, may_hide_spike }
import ./recording { Recording, Spike }
import ./units { Level, TimeUnit, levels_per_microvolt }
import ./written_time { is_time, time_in }

pub data Unreadable { reason: Text }

// No amplifier hears spikes this small, so their unit is wrong, and rounding would flatten them.
const faintest_peak = 2 * levels_per_microvolt

pub data Reading { recording: Recording, layout: Layout }

// There are as many spikes as spikes' lines, and spike n has the time and voltages of the nth.
pub spec fn Reading.is_of(self, rows: [Str], format: Format) -> Bool {
  @layout.describes(rows)
    and @recording.spikes.size == @layout.spikes.size
    and every spike in @recording.spikes {
      has_values(spike, cells_of(rows[@layout.spikes[spike.number - 1]]), format)
    }
}

// However damaged it is, a line that's as wide as a spike's isn't skipped, unless it's the heading,
// it's plainly commented out, or it calls its first column the time.
spec fn Reading.skips_no_spike(self, rows: [Str]) -> Bool {
  every at, row in rows {
    if not row.is_blank() and cells_of(row).size == 1 + @recording.sample_count {
      @layout.spikes.has(at)
        or @layout.heading == at
        or row.trim_start().starts_with("# ")
        or names_time(cells_of(row)[0])
    }
  }
}

spec fn has_values(spike: Spike, cells: [Str], format: Format) -> Bool {
  cells.size == 1 + spike.samples.size
    and is_time(cells[0], format, spike.time)
    and every i, level in spike.samples { is_scaled(cells[i + 1], format.levels_per_unit(), level) }
}

spec fn is_scaled(cell: Str, factor: F64, value: Int) -> Bool {
  cell.to_float() is some(number) and (number * factor).round().to_int() == value
}

pub fn read_recording(text: Str, format: Format) -> Reading fails Unreadable {
  claim if succeeds { result.is_of(with_plain_breaks(text).lines(), format) }
  claim if succeeds { result.skips_no_spike(with_plain_breaks(text).lines()) }

  read_lines(with_plain_breaks(text).lines(), format)
}

fn with_plain_breaks(text: Str) -> Text { text.replace("\r\n", "\n").replace("\r", "\n") }

fn read_lines(rows: [Str], format: Format) -> Reading fails Unreadable {
  claim if succeeds { result.is_of(rows, format) }
  claim if succeeds { result.skips_no_spike(rows) }

  // A text is refused for the first fault that's found, so a person meets them in this order.
  layout = layout_of(rows)
  spikes = read_spikes(rows, layout.spikes, format)
  column_count = 1 + spikes[0].samples.size
  check_comments(rows, layout.comments, column_count)
  check_first_spike(rows, layout.spikes[0])
  check_headings(rows, layout, column_count, format.time_unit)
  check_voltage_unit(spikes)

  Reading { recording: Recording(spikes, format.sample_rate), layout }
}

// Reads the lines at these places. There has to be one, and they all have to be as wide.
fn read_spikes(rows: [Str], places: [Size], format: Format) -> List<Spike> fails Unreadable {
  claim if succeeds {
    result.size == places.size >= 1 and every i, spike in result {
      spike.number == i + 1
        and spike.samples.size == result[0].samples.size
        and has_values(spike, cells_of(rows[places[i]]), format)
    }
  }

  if places.is_empty() { fail Unreadable { reason: "There are no spikes here yet." } }

  var spikes = List<Spike>()
  for done, at in places {
    invariant spikes.size == done
    invariant every i, spike in spikes {
      spike.number == i + 1 and has_values(spike, cells_of(rows[places[i]]), format)
    }

    spike = read_spike(cells_of(rows[at]), done + 1, format) catch e { fail bad_spike(rows, at, e) }

    if spikes.first() is some(first) and first.samples.size != spike.samples.size {
      fail bad_line(
        at,
        "it has {spike.samples.size} voltages, but the first spike has {first.samples.size}.",
      )
    }

    spikes.push(spike)
  }

  spikes
}

fn read_spike(cells: [Str], number: Int, format: Format) -> Spike fails Unreadable {
  claim if succeeds {
    result.number == number and has_values(result, cells, format)
  }

  if cells.size < 3 {
    fail Unreadable { reason: "a spike needs a time and at least two voltages." }
  }

  time = time_in(cells[0], format) else fail bad_value(cells[0], "is too large to be a time")
  factor = format.levels_per_unit()
  samples = cells[1..].map(cell => {
    level_in(cell, factor) else fail bad_value(cell, "is more than a volt")
  })

  Spike { number, time, samples }
}

// It's none if the cell isn't a number, or is too large.
fn level_in(cell: Str, levels_per_unit: F64) -> Level? {
  number = try cell.to_float()
  Level.of(try (number * levels_per_unit).round().to_int())
}

// What passes for a comment may be a spike that has lost every number.
fn check_comments(rows: [Str], places: [Size], column_count: Int) fails Unreadable {
  at = places.first_where(it => may_hide_spike(rows[it], column_count)) else return
  fail bad_spike(rows, at, bad_cell(cells_of(rows[at])[0], "isn't a number"))
}

// What passes for the first spike may be a heading that only numbers the columns.
fn check_first_spike(rows: [Str], at: Size) fails Unreadable {
  if not counts_columns(rows[at]) { return }
  fail bad_line(
    at,
    "is this a heading? If so, delete it or change its first cell to “time”. If it's a spike, add “.0” to its time.",
  )
}

fn check_headings(rows: [Str], layout: Layout, column_count: Int, time_unit: TimeUnit)
    fails Unreadable {
  for (at, heading) in headings_in(rows, layout, column_count) {
    if objection_to(heading, column_count, time_unit) is some(objection) {
      fail bad_line(at, objection)
    }
  }
}

fn check_voltage_unit(spikes: [Spike]) fails Unreadable {
  if spikes.all(spike => spike.samples.all(level => level.abs() < faintest_peak)) {
    fail Unreadable { reason: "Every voltage is under 2 µV. Is their unit right?" }
  }
}

// Says why a cell gave no time or voltage. If it's a number, it can only have been too large.
fn bad_value(cell: Str, too_large: Str) -> Unreadable {
  if cell.is_empty() { return Unreadable { reason: "a cell is empty." } }
  bad_cell(cell, if is_number(cell) { too_large } else { "isn't a number" })
}

fn bad_cell(cell: Str, fault: Str) -> Unreadable {
  Unreadable { reason: "“{cell.first_bytes(24)}” {fault}." }
}

fn bad_spike(rows: [Str], at: Size, fault: Unreadable) -> Unreadable {
  if not rows[at].trim().starts_with("#") { return bad_line(at, fault.reason) }
  bad_line(at, "{fault.reason} If the line isn't a spike, a space after the # makes it a comment.")
}

fn bad_line(at: Size, fault: Str) -> Unreadable { Unreadable { reason: "Line {at + 1}: {fault}" } }
