// Compares a sorting of a made-up recording with what really happened.
import ./made_up { Truth }
import ./sorting { Sorting }

// The neuron that has the most of a cell's spikes. It has `caught` of those, and `intruders`
// others.
pub data Match { neuron: Size, caught: Int, intruders: Int }

// `best` is none if no neuron has any of the cell's spikes.
pub data Grade { fired: Int, best: Match? }

pub fn grade(truth: Truth, sorted: Sorting, cell: Size) -> Grade {
  positions = truth.positions_of([cell])
  matches = List.filled_by(sorted.trains.size, neuron => {
    caught = positions.count(position => sorted.labels[position] == :neuron(neuron))
    Match { neuron, caught, intruders: sorted.trains[neuron].size - caught }
  })

  Grade { fired: positions.size, best: matches.filter(it => it.caught > 0).max_by(it => it.caught) }
}

pub table Outcome | title: Str     | tone: Literal {
  found           | "Found"        | "success"
  partial         | "Partly found" | "warning"
  mixed           | "Mixed"        | "danger"
  missed          | "Missed"       | "muted"
}

// A cell is found once a neuron has nine in ten of its spikes, and nine in ten of the neuron's
// spikes are the cell's.
pub fn Grade.outcome(self) -> Outcome {
  Match { caught, intruders, .. } = @best else return :missed
  if 10 * caught < @fired { return :missed }
  if caught < 9 * intruders { return :mixed }
  if 10 * caught < 9 * @fired { :partial } else { :found }
}
