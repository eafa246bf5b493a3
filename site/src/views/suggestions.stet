// The handles that are most worth tightening, and exactly what each move would do.
import ../rules/cuts { name_stretches }
import ../rules/pairs { stretches_with_pairs }
import ../rules/tightening { Move, Tightening }
import ../rules/units { microvolts }
import ../state/advice
import ../state/bench
import ./handles { name_of }
import ./save_warning { SaveReminder }

// An uncut recording's one stretch needs no naming.
fn in_stretch(stretch: Size) -> Text {
  if bench.is_cut { " in {name_stretches([stretch])}" } else { "" }
}

// A suggestion that changes gets a new button, so a press that began on the old one does nothing.
fn key_of(suggestion: Tightening) -> Text {
  Move { neuron, stretch, handle, depth, extent } = suggestion.move
  "{neuron} {stretch} {extent.name} {name_of(handle)} {depth} {suggestion.spikes_removed} {suggestion.pairs_removed}"
}

pub view Suggestions(index: Size) {
  <section class="panel suggestions" aria-label="Suggestions" tabindex="-1">
    <header>
      <h2>"What to tighten"</h2>
      <SaveReminder/>
      if not advice.suggestions.is_empty() {
        <small>"Point at one to see its spikes in red"</small>
      }
    </header>
    if not advice.suggestions.is_empty() {
      <ol class.waiting={bench.drag is not none}>
        for rank, suggestion in advice.suggestions key key_of(suggestion) {
          <Suggestion suggestion={suggestion} rank={rank}/>
        }
      </ol>
    } else if bench.drag is not none {
      <p class="muted">"Suggestions are worked out when you let go."</p>
    } else if bench.pair_counts[index] == 0 {
      <p>"Nothing. {bench.selected.title()} has no suspicious pairs."</p>
      <NextSteps index={index}/>
    } else {
      <NoSuggestion index={index}/>
    }
  </section>
}

// Says why there's nothing to offer for a neuron that has suspicious pairs.
view NoSuggestion(index: Size) {
  live places =
    stretches_with_pairs(bench.sorted.trains[index], bench.settled.refractory, bench.settled.cuts)
  live pairs_are = if bench.pair_counts[index] == 1 { "pair is" } else { "pairs are" }
  live moved = if bench.extent == :all_stretches { ", moved in all stretches," } else { "" }

  <p class="muted">
    if @places.has(bench.stretch) or bench.extent == :all_stretches {
      "No one handle{in_stretch(bench.stretch)}{@moved} removes these pairs better than dropping spikes at random would."
    } else {
      "Nothing{in_stretch(bench.stretch)}."
    }
    if @places != [bench.stretch] {
      " {bench.selected.title()}'s suspicious {@pairs_are} in {name_stretches(@places)}."
    }
  </p>
}

view Suggestion(suggestion: Tightening, rank: Int) {
  live handle = suggestion.move.handle
  live direction = if @handle.side == :upper { "down" } else { "up" }

  <li
    on.pointerenter={advice.preview(suggestion.move)}
    on.pointerleave={advice.preview(none)}
    on.focusin={advice.preview(suggestion.move)}
    on.focusout={advice.preview(none)}
  >
    <p class="muted">
      "{name_of(@handle)}{in_stretch(suggestion.move.stretch)}, {@direction} to "
      <span class="voltage">{microvolts(suggestion.level)}</span>
      if suggestion.move.extent == :all_stretches { ", and by as much in every other stretch" }
    </p>
    <p class="effect">
      "Removes "
      <strong>{suggestion.spikes_removed.with_noun("spike", "spikes")}</strong>
      " and "
      <strong class="alarm">{suggestion.pairs_removed.with_noun("pair", "pairs")}</strong>
    </p>
    if suggestion.handed_over > 0 {
      <small>
        "Other neurons gain {suggestion.handed_over.with_noun("ambiguous spike", "ambiguous spikes")} "
        "and {suggestion.pairs_added_elsewhere.with_noun("pair", "pairs")}"
      </small>
    }
    // The second click of a double click would apply a suggestion that nobody has read.
    <button
      class="small"
      class.primary={rank == 0}
      aria-label="Apply suggestion {rank + 1}"
      disabled={bench.drag is not none}
      on.click={if event.click_count < 2 { advice.apply(suggestion) }}
    >
      "Apply"
    </button>
  </li>
}

// Says what's left to do once a neuron has no suspicious pairs.
view NextSteps(index: Size) {
  live shared = bench.sorted.positions_of(:ambiguous)
    .count(position => bench.current.holds(index, bench.opened.recording.spikes[position]))

  <ul>
    if @shared > 0 {
      <li>
        "It shares {@shared.with_noun("ambiguous spike", "ambiguous spikes")}. Refit the looser of "
        "the neurons that overlap, or pull their curves apart."
      </li>
    }
    if bench.sorted.unsorted > 0 and bench.has_room {
      <li>"If a gray bundle stands out among the unsorted spikes, add a neuron for it."</li>
    }
    <li>"When every family has its curves, export the labeled times."</li>
  </ul>
}
