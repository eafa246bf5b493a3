// The controls that choose a stretch, make and remove cuts, and follow the drift.
import icons { Icon }
import widgets/menus
import widgets/tabs
import ../rules/cuts { EqualCount, max_stretches }
import ../rules/following { Direction }
import ../rules/plan { Letter }
import ../rules/units { Seconds, short_seconds }
import ../state/bench
import ../state/stretches

live stretch_count = bench.settled.cuts.stretch_count()

// Where the next cut would go.
pub var planned_cut: Seconds? = none

pub fn plan_cut(time: Seconds) { @planned_cut = time }

fn make_cut() {
  time = @planned_cut
    else return bench.report(:refusal("Type a time for the cut, or pick one on the timeline."))

  if stretches.cut(time.units) { @planned_cut = none }
}

// The waveforms are these tabs' panel.
pub view StretchTabs() {
  live times = bench.settled.cuts.times_of(bench.opened.recording, bench.stretch)

  <div class="chooser">
    <tabs.Tabs
      id="stretches"
      aria-label="Stretches"
      items={List.filled_by(@stretch_count, stretch => Size(stretch))}
      selected={bench.stretch}
      on.select={bench.choose(value)}
    >
      view label(stretch) { <span class="sr-only">"Stretch "</span>"{stretch + 1}" }
    </tabs.Tabs>
    <small class="stretch">
      "Stretch {bench.stretch + 1} of {@stretch_count}: "
      "{short_seconds(@times.0)} to {short_seconds(@times.1)} s, "
      {(bench.shown_to - bench.shown_from).with_noun("spike", "spikes")}
    </small>
  </div>
}

pub view StretchTools() {
  // This takes the focus when the control that had it goes.
  <div class="tools" tabindex="-1">
    <form on.submit={make_cut()}>
      <label>
        "Cut at"
        <input
          aria-label="Time of the cut, in seconds"
          placeholder="type, or pick below"
          value={edit @planned_cut}
        />
        "s"
      </label>
      <button class="small"><Icon name={icons.scissors}/>"Cut"</button>
    </form>
    if @stretch_count == 1 { <EqualCuts/> } else { <RemoveCut/><Follow/> }
  </div>
  if bench.notice is some(:refusal(reason)) { <p class="alert danger" role="alert">{reason}</p> }
  <div class="report" role="status">
    if bench.notice is some(:followed(done, warnings)) {
      <small>{done}</small>
      for warning in warnings { <p class="alert warning">{warning}</p> }
    }
  </div>
}

view EqualCuts() {
  var count: EqualCount = 8

  <form on.submit={stretches.cut_equally(@count)}>
    <label>
      "or into"
      <select aria-label="Number of equal stretches" value={edit @count}>
        for choice in 2..=max_stretches { <option value={choice}>"{choice}"</option> }
      </select>
      "stretches"
    </label>
    <button class="small">"Cut equally"</button>
  </form>
}

view RemoveCut() {
  <menus.Menu class="small">
    view label() { "Remove a cut"<Icon name={icons.chevron_down}/> }
    for place, time in bench.settled.cuts.times key time {
      <menus.MenuItem on.click={stretches.remove_cut(place)}>
        "At {short_seconds(time)} s "<small>"keeps stretch {place + 1}'s curves"</small>
      </menus.MenuItem>
    }
  </menus.Menu>
}

view Follow() {
  <menus.Menu class="small" disabled={bench.settled.neurons.is_empty()}>
    view label() {
      <Icon name={icons.route}/>"Follow the drift"<Icon name={icons.chevron_down}/>
    }
    <FollowItems only={none}/>
    if bench.neuron is some(neuron) { <FollowItems only={neuron.letter}/> }
  </menus.Menu>
}

view FollowItems(only: Letter?) {
  for direction in Direction.all {
    <menus.MenuItem
      disabled={stretches.lying(direction).is_empty()}
      on.click={stretches.follow(only, direction)}
    >
      "{only?.title() else "All neurons"}, {direction.name} "
      <small>"from stretch {bench.stretch + 1}"</small>
    </menus.MenuItem>
  }
}
