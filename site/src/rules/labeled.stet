// The labeled spike times that leave the page.
import csv
import ./plan { Group, Plan }
import ./recording { Recording }
import ./sorting { label_of }
import ./units { Time, seconds }

pub data Labeled { number: Int, time: Time, group: Group }

pub fn label_all(recording: Recording, plan: Plan) -> List<Labeled> {
  // Every spike is there once, with the label that it was counted under.
  claim result.size == recording.spikes.size
  claim every i, spike in recording.spikes {
    result[i].number == spike.number
      and result[i].time == spike.time
      and result[i].group == plan.group_of(label_of(plan, spike))
  }

  recording.spikes.map(spike => Labeled {
    number: spike.number,
    time: spike.time,
    group: plan.group_of(label_of(plan, spike)),
  })
}

pub fn label_text(group: Group) -> Text {
  match group {
    :neuron(letter) => letter.name.upper_ascii()
    :ambiguous => "ambiguous"
    :unsorted => "unsorted"
  }
}

// A label in the file can't be taken for another.
pub proof fn labels_differ(one: Group, other: Group) {
  claim (label_text(one) == label_text(other)) == (one == other)
}

// A row's cells read back as this spike's number, time and label.
spec fn is_row_of(cells: [[u8]], number: Int, time: Time, group: Group) -> Bool {
  cells.size == 3
    and parsed_int(cells[0]) == number
    and cells[1] == seconds(time)
    and cells[2] == label_text(group)
}

pub fn to_csv(recording: Recording, plan: Plan) -> Text {
  // A program that reads the file finds a heading, and then just one row for each spike.
  spec rows = csv.table_of(result, ',')
  claim rows.size == 1 + recording.spikes.size
  claim every i, spike in recording.spikes {
    group = plan.group_of(label_of(plan, spike))
    is_row_of(rows[i + 1], spike.number, spike.time, group)
  }

  heading: List<Text> = ["spike", "time_s", "label"]
  written([heading] + label_all(recording, plan).map(row_of))
}

fn row_of(spike: Labeled) -> List<Text> {
  ["{spike.number}", seconds(spike.time), label_text(spike.group)]
}

fn written(rows: [List<Text>]) -> Text {
  proved require every row in rows { row.size == 3 }
  spec found = csv.table_of(result, ',')
  claim found.size == rows.size
  claim every i, row in rows {
    found[i].size == 3 and every j in 0..3 { found[i][j] == row[j] }
  }

  var writer = csv.Writer.for_programs(',', line_ending: :lf)
  for done, row in rows {
    // What's been written so far reads back as the rows that are done.
    invariant csv.is_written_table(writer.pending_text(), rows[..done], ',', false)

    spec before = writer.pending_text()
    writer.write_row(row)
    proof csv.written_table_grows(writer.pending_text(), before, rows, done, writer)
  }

  proof csv.written_table_reads_back(writer.pending_text(), rows, ',', false)
  writer.take_text()
}
