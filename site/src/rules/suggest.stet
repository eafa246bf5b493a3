// Looks for the handles that are most worth tightening. This only chooses the moves, and
// tightening.stet works out the figures that go with them.
import ./envelope { Envelope }
import ./handle { Handle, Pull, depth_to_pass }
import ./marks { Marks }
import ./pairs { count_pairs }
import ./plan { Detail, Extent, Plan }
import ./recording { Recording }
import ./sorting { Sorting, train_of }
import ./tightening { Depth, Move, Tightening, count_drops_by_those_lost }
import ./units { Level }

const max_suggestions = 3

// One of a neuron's spikes. The members from `close_from` up to `close_to`, which include this one,
// are within the refractory period of it, whatever their stretch. `index` is its own place.
data Member { index: Size, position: Size, stretch: Size, close_from: Int, close_to: Int }

data Candidate { handle: Handle, depth: Depth, merit: F64 }

// What every handle is tried against. `envelopes` are one neuron's, and a handle is held in
// `stretch`. `members` are those in the stretches that it moves in, and the two counts are the
// whole neuron's.
data Search {
  recording: read Recording,
  envelopes: [Envelope],
  stretch: Size,
  members: List<Member>,
  spikes: Size,
  pairs: Int,
}

// The best few tightenings of one neuron, with the best one first. Each is for a different one of
// the handles that it has at this detail, and is judged by what it does to the whole recording.
pub fn suggest(
  recording: Recording,
  plan: Plan,
  neuron: Size,
  stretch: Size,
  detail: Detail,
  extent: Extent,
) -> List<Tightening> {
  require neuron < plan.neurons.size and stretch < plan.cuts.stretch_count()
  claim result.size <= 3
  claim every suggestion in result {
    suggestion.move.neuron == neuron
      and suggestion.move.stretch == stretch
      and suggestion.move.extent == extent
      and plan.neurons[neuron].handles(stretch, detail).has(suggestion.move.handle)
      and suggestion.is_exact(recording.spikes, plan)
      and is_useful(suggestion, recording, plan)
  }

  handles = plan.neurons[neuron].handles(stretch, detail)
  best_among(recording, plan, neuron, stretch, handles, extent)
}

// It removes a pair, and leaves its neuron a spike.
pub spec fn is_useful(suggestion: Tightening, recording: Recording, plan: Plan) -> Bool {
  suggestion.pairs_removed >= 1
    and suggestion.spikes_removed < train_of(recording.spikes, plan, suggestion.move.neuron).size
}

// This takes any handles, so that tests can have ones that reach far along a short curve.
fn best_among(
  recording: Recording,
  plan: Plan,
  neuron: Size,
  stretch: Size,
  handles: [Handle],
  extent: Extent,
) -> List<Tightening> {
  sorting = Sorting(recording, plan)
  spikes = sorting.trains[neuron].size
  pairs = count_pairs(sorting.trains[neuron], plan.refractory)
  if pairs == 0 { return [] }

  envelopes = plan.neurons[neuron].envelopes
  members = members_of(sorting, neuron, plan)
    .filter(it => extent == :all_stretches or it.stretch == stretch)
  search = Search { recording, envelopes, stretch, members, spikes, pairs }
  candidates =
    handles.filter_map(handle => search.best_depth(handle)).sorted_by(candidate => -candidate.merit)

  var suggestions = List<Tightening>()
  for candidate in candidates.first_items(max_suggestions) {
    move = Move { neuron, stretch, handle: candidate.handle, depth: candidate.depth, extent }
    tightening = Tightening(recording, plan, move)

    // The search isn't proved, so the exact figures have the last word.
    if tightening.pairs_removed > 0 and tightening.spikes_removed < spikes {
      suggestions.push(tightening)
    }
  }

  suggestions
}

// Dropping spikes at random would remove pairs too. A move's merit is the share of the pairs that
// it removes beyond that, which is highest when it cuts off just the intruding family.
fn merit_of(spikes_removed: Int, spikes: Int, pairs_removed: Int, pairs: Int) -> F64 {
  (all, kept) = (ways_to_pair(spikes), ways_to_pair(spikes - spikes_removed))

  // Dividing last keeps a move that just ties with chance from being rounded up to beat it.
  (F64(pairs) * kept - F64(pairs - pairs_removed) * all) / (F64(pairs) * all)
}

fn ways_to_pair(spikes: Int) -> F64 { F64(spikes) * F64(spikes - 1) / 2.0 }

fn members_of(sorting: Sorting, neuron: Size, plan: Plan) -> List<Member> {
  limit = plan.refractory
  times = sorting.trains[neuron]
  positions = sorting.positions_of(:neuron(neuron))
  List.filled_by(times.size, i => Member {
    index: i,
    position: positions[i],
    stretch: plan.cuts.stretch_at(times[i]),
    close_from: times.partition_point(time => times[i] - time >= limit),
    close_to: times.partition_point(time => time - times[i] < limit),
  })
}

// Pushes one handle inward, past one spike after another, and stops where the merit is highest.
fn Search.best_depth(self, handle: Handle) -> Candidate? {
  claim if result is some(found) { found.handle == handle }

  exits = @exits_in_order(handle)
  var best: Candidate? = none
  var gone = Marks(@spikes), pairs_removed = 0
  for done, (depth, member) in exits {
    Member { index, close_from, close_to, .. } = @members[member]
    gone.mark(index)
    pairs_removed += close_to - close_from - gone.count_between(close_from, close_to)

    // Spikes that leave at the same depth leave together.
    if exits.get(done + 1) is some((next_depth, _)) and next_depth == depth { continue }
    merit = merit_of(done + 1, @spikes, pairs_removed, @pairs)
    if merit > (best?.merit else 0.0) { best = Candidate { handle, depth, merit } }
  }

  best
}

// The members that a handle can push out, each with the depth at which it leaves. The handle goes
// no deeper anywhere than it can where it's held.
fn Search.exits_in_order(self, handle: Handle) -> List<(Depth, Size)> {
  sample_count = @envelopes[@stretch].bounds.size
  held = @envelopes[@stretch].bounds[handle.sample]
  var pulls = List<(Size, Pull)>()
  for sample in 0..sample_count {
    pull = handle.pull_at(sample, sample_count)
    if pull > 0 { pulls.push((sample, pull)) }
  }

  var exits = List<(Depth, Size)>()
  for index, member in @members {
    samples = @recording.spikes[member.position].samples
    depth = exit_depth(@envelopes[member.stretch], handle, pulls, samples) else continue
    if depth <= held.upper - held.lower { exits.push((depth, index)) }
  }

  exits.sorted_by(exit => exit.0)
}

// The least depth at which the curve crosses this spike. It's none if the handle would meet the
// other curve first.
fn exit_depth(
  envelope: Envelope,
  handle: Handle,
  pulls: [(Size, Pull)],
  samples: [Level],
) -> Depth? {
  widest = Int(envelope.bounds[handle.sample].upper) - envelope.bounds[handle.sample].lower
  from = envelope.level_at(handle)
  var least = widest + 1
  for (sample, pull) in pulls {
    bounds = envelope.bounds[sample]
    clearance = (Int(bounds.level(handle.side)) - samples[sample]).abs()

    // A curve stops at the other one, so it can't cross a sample that lies on that.
    if clearance == bounds.upper - bounds.lower { continue }
    least = min(least, depth_to_pass(pull, handle.side, from, u32(clearance)))
  }

  if least <= widest { least } else { none }
}

// This is only here to be proved. Whichever suggestion a person follows by hand, the neuron's two
// counts drop by just what it stated, there are fewer pairs, and some spikes are left.
pub fn keeps_its_word(
  recording: Recording,
  plan: Plan,
  index: Size,
  stretch: Size,
  detail: Detail,
  extent: Extent,
  rank: Size,
) -> Bool {
  require index < plan.neurons.size and stretch < plan.cuts.stretch_count()
  claim result

  offered = suggest(recording, plan, index, stretch, detail, extent)
  suggestion = offered.get(rank) else return true
  var followed = copy plan
  followed.place(index, stretch, suggestion.move.handle, suggestion.level, extent)

  before = Sorting(recording, plan).trains[index]
  after = Sorting(recording, followed).trains[index]
  pairs_before = count_pairs(before, plan.refractory)
  pairs_after = count_pairs(after, followed.refractory)

  prove followed == suggestion.after
  proof count_drops_by_those_lost(recording.spikes, plan, followed, index)
  before.size - after.size == suggestion.spikes_removed
    and pairs_before - pairs_after == suggestion.pairs_removed
    and pairs_after < pairs_before
    and not after.is_empty()
}
