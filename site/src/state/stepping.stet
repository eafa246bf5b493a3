// Shows the selected group's spikes, or its suspicious pairs, one after another.
import ../rules/pairs { next_pair }
import ./bench

// This keeps to the chosen stretch, and after the last spike starts again.
pub fn show_next_spike() {
  shown = if bench.inspected is :spike(position) { Int(position) } else { -1 }
  next =
    bench.shown_members.first_where(it => it > shown) else bench.shown_members.first() else return
  bench.inspect(:spike(next))
}

// This goes through the whole recording, and after the last pair starts again.
pub fn show_next_pair(neuron: Size) {
  (first, second) =
    next_pair(bench.sorted.trains[neuron], bench.settled.refractory, inspected_pair()) else return
  bench.show_pair(bench.members[first], bench.members[second])
}

fn inspected_pair() -> (Size, Size)? {
  :pair(first, second) = bench.inspected else return none
  (try bench.members.find(first), try bench.members.find(second))
}
