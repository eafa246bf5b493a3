// The selected neuron's suspicious pairs, among the gaps between all of its spikes.
import ../drawing/axis { Axis }
import ../rules/evidence { bin_count, bin_width, gap_histogram, pairs_by_chance, weigh }
import ../rules/units { milliseconds }
import ../state/bench
import ../state/edits
import ./plot { Plot }

live limit = bench.settled.refractory
live dead_time = bench.opened.recording.dead_time()

pub view Timing(index: Size) {
  live pairs = bench.pair_counts[index]
  live weighed = weigh(bench.opened.recording, bench.members.size, @pairs, @limit)

  <section class="panel timing" aria-label="Timing">
    <header>
      <h2>"Is {bench.selected.title()} one cell?"</h2>
      <span class="badge {@weighed.verdict.tone}">{@weighed.verdict.title}</span>
    </header>
    <div class="finding">
      <strong class.alarm={@pairs > 0}>
        {@pairs.with_noun("suspicious pair", "suspicious pairs")}
      </strong>
      <label>
        "under"
        <select
          aria-label="Refractory period"
          value={@limit}
          on.change={edits.set_refractory(value)}
        >
          for choice in 500..=5000 by 500 { <option value={choice}>{milliseconds(choice)}</option> }
        </select>
      </label>
    </div>
    <small>
      if @weighed.by_chance is some(expected) {
        "One cell can't fire twice that fast. As many spikes at random times would make about "
        "{expected.to_fixed(if expected < 10.0 { 1 } else { 0 })}."
      } else {
        "No two spikes of the whole recording are less than {milliseconds(@limit)} apart, so no "
        "pair could be found."
      }
      if @dead_time is some(gap) {
        " The dead time is taken to be {milliseconds(gap)}, the recording's shortest gap."
      }
    </small>
    <Histogram counts={gap_histogram(bench.sorted.trains[index])}/>
  </section>
}

view Histogram(counts: List<Int>) {
  // Tab stops at just this bar, and the arrow keys go to the others.
  var visited = 0
  live gaps = Axis { low: 0.0, high: F64(bin_count * bin_width) }
  live chance = pairs_by_chance(bench.members.size, bench.opened.recording.duration(), bin_width)
  live chance_start = @gaps.from_left(F64(@dead_time else 0))
  live heights = Axis { low: 0.0, high: 1.1 * max(F64(max(counts.max() else 0, 4)), @chance) }

  <Plot
    across={@gaps.in_units_of(1000.0)}
    across_unit="ms apart"
    up={@heights}
    up_unit="pairs"
    rows={4}
  >
    <div class="refractory" style.width="{100.0 * @gaps.from_left(F64(@limit))}%"></div>
    <div class="bars" role="group" aria-label="How many pairs of spikes are each distance apart">
      for bin, count in counts key bin {
        from = bin * bin_width
        summary = "{count.with_noun("pair", "pairs")} from {milliseconds(from)} to under {milliseconds(from + bin_width)}"
        <div
          id="bar-{bin}"
          class.suspicious={from < @limit}
          role="img"
          aria-label={summary}
          data-tip={summary}
          tabindex={if bin == @visited { 0 } else { -1 }}
          on.focus={@visited = bin}
          on.keydown.left.prevent={Window.focus("bar-{(bin - 1).floor_mod(bin_count)}")}
          on.keydown.right.prevent={Window.focus("bar-{(bin + 1) % bin_count}")}
        >
          <span style.height="{100.0 * F64(count) / @heights.high}%"></span>
        </div>
      }
    </div>
    if @chance_start < 1.0 {
      <div
        class="chance"
        style.left="{100.0 * @chance_start}%"
        style.top="{100.0 * @heights.from_top(@chance)}%"
      >
        <span>"random"</span>
      </div>
    }
  </Plot>
}

// This takes the timing's place while the ambiguous or the unsorted spikes are selected.
pub view Leftovers() {
  <section class="panel leftovers">
    <header><h2>"{bench.selected.title()} spikes"</h2></header>
    if bench.selected == :ambiguous {
      <p>"These stay between the curves of two or more neurons, so none of them gets the spike."</p>
      <p class="muted">
        "Click a yellow trace to see which envelopes it fits. Then pull one of them clear of it, at any one handle."
      </p>
    } else {
      <p>"These don't stay between any neuron's curves."</p>
      <p class="muted">
        "A bright gray bundle is probably a neuron. Click it, or press “Add a neuron”, and its timing will show here. Scattered traces are noise, and can stay unsorted."
      </p>
    }
  </section>
}
