// The labeled spike times that leave the page.
import csv
import ./plan { Group, Plan }
import ./recording { Recording }
import ./sorting { label_of }
import ./units { Time, seconds }

pub data Labeled { number: Int, time: Time, group: Group }

pub fn label_all(recording: Recording, chosen: Plan) -> List<Labeled> {
  // Every spike is there once, with the label that it was counted under.
  claim result.size == recording.spikes.size
  claim every i, spike in recording.spikes {
    result[i].number == spike.number
      and result[i].time == spike.time
      and result[i].group == chosen.group_of(label_of(chosen.envelopes(), spike.samples))
  }

  envelopes = chosen.envelopes()
  recording.spikes.map(spike => Labeled {
    number: spike.number,
    time: spike.time,
    group: chosen.group_of(label_of(envelopes, spike.samples)),
  })
}

pub fn label_text(group: Group) -> Text {
  match group {
    :neuron(letter) => letter.name.upper_ascii()
    :ambiguous => "ambiguous"
    :unsorted => "unsorted"
  }
}

pub fn to_csv(spikes: [Labeled]) -> Text {
  var writer = csv.Writer.for_programs(',', line_ending: :lf)
  writer.write_row(["spike", "time_s", "label"])
  for spike in spikes {
    writer.write_row(["{spike.number}", seconds(spike.time), label_text(spike.group)])
  }

  writer.take_text()
}
