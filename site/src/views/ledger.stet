// Accounts for every spike, with a tile for each neuron, and one each for the ambiguous and the
// unsorted. Pressing a tile selects its group.
import icons { Icon }
import ../drawing/axis { Axis }
import ../rules/plan { Group }
import ../state/bench
import ../state/edits
import ./plot { Band, Inked, Waveforms }

// The share of its span that a tile's picture has to spare, above and below the curves.
const spare_around_shape = 0.04

fn count_of(group: Group) -> Int {
  match group {
    :neuron(letter) =>
      bench.current.find(letter).map(index => Int(bench.sorted.trains[index].size)) else 0
    :ambiguous => bench.sorted.ambiguous
    :unsorted => bench.sorted.unsorted
  }
}

pub view Ledger() {
  <section class="ledger" aria-label="Neurons">
    <div class="tiles">
      for index, neuron in bench.current.neurons {
        envelope = neuron.envelopes[bench.stretch]
        pairs = bench.pair_counts[index]
        <Tile group={:neuron(neuron.letter)}>
          <span class="shape">
            <Waveforms
              sample_count={envelope.bounds.size}
              levels={Axis.of_envelope(envelope, spare_around_shape)}
            >
              <Band envelope={envelope} group={:neuron(neuron.letter)}/>
            </Waveforms>
          </span>
          <small class.alarm={pairs > 0}>{pairs.with_noun("pair", "pairs")}</small>
        </Tile>
      }
      <button
        class="ghost add"
        data-tip="Wrap a family of this stretch's unsorted spikes. There can be eight neurons."
        disabled={not bench.has_room or bench.shown_with(:unsorted).is_empty()}
        on.click={edits.wrap_likely_family()}
      >
        <Icon name={icons.plus}/>"Add a neuron"
      </button>
      <span class="gap"></span>
      <Tile group={:ambiguous}><small>"fit several"</small></Tile>
      <Tile group={:unsorted}><small>"fit none"</small></Tile>
    </div>
    <div class="total">
      <div class="shares" aria-hidden="true">
        for group in bench.current.groups() key group.title() {
          <Inked group={group}><span style.flex-grow={count_of(group)}></span></Inked>
        }
      </div>
      <small>
        "{bench.opened.recording.spikes.size.with_noun("spike", "spikes")}, each counted once"
      </small>
    </div>
  </section>
}

view Tile(group: Group, children: view()) {
  <Inked group={group}>
    <button
      class="plain tile"
      aria-pressed={bench.selected == group}
      on.click={bench.select(group)}
    >
      <span class="name">{group.title()}</span>
      " "
      <strong>{count_of(group).with_commas()}</strong>
      " "
      children()
    </button>
  </Inked>
}
