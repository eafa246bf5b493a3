// How the waveforms are shown. Nothing here changes a label.
import ../rules/plan { Detail, Group }
import ./bench

// While this is on, only the selected group's spikes show, and its envelope fills the plot.
pub var is_isolated = false
pub var detail = Detail.medium

pub fn toggle_isolation() {
  bench.cancel_drag()
  @is_isolated = not @is_isolated
}

pub fn set_detail(wanted: Detail) {
  bench.let_go()
  @detail = wanted
}

pub fn shows(group: Group) -> Bool { not @is_isolated or group == bench.selected }
