// Guesses where each neuron's spikes have drifted to, from one stretch to the next. This only
// proposes the shifts, and following.stet moves the curves.
import ./envelope { Envelope, Shift }
import ./recording { Spike }

// It takes this many spikes to tell where a neuron is.
const fewest_spikes = 5

// A neuron that has less than this share of the spikes between its curves to itself is probably
// seeing only the edge of another.
const least_share = 0.25

// A median of this many spikes is as good as one of all of them.
const most_spikes_to_measure = 400

const most_rounds = 16

// `home` is a neuron's envelope in the stretch that it's followed from, and `usual` is its typical
// spike there. `curves` is `home`, moved by `shift`.
data Track { home: Envelope, usual: List<Int>, shift: Shift, curves: Envelope, is_lost: Bool }

// All the neurons are tracked together, so that none takes another's spikes for its own.
pub type Tracker { tracks: List<Track> }

pub fn Tracker.new(spikes: [Spike], envelopes: [Envelope]) -> Tracker {
  var tracks = envelopes.map(home => Track {
    home,
    usual: home.bounds.map(bounds => (Int(bounds.lower) + bounds.upper) / 2),
    shift: List.filled(home.bounds.size, 0),
    curves: home,
    is_lost: false,
  })

  // With too few spikes to begin with, the line midway between the curves stands in for them.
  for i, found in typical_spikes(spikes, tracks) {
    tracks[i].is_lost = found is none
    if found is some(typical) { tracks[i].usual = typical }
  }

  Tracker { tracks }
}

// Goes on to the next stretch. Returns how far each neuron now is from where it began, or none if
// too few of its spikes were found.
pub fn Tracker.advance(edit self, spikes: [Spike]) -> List<Shift?> {
  carried = copy @tracks

  // The curves may hold just one edge of a family at first, and take in more each time they move.
  for _ in 0..most_rounds {
    found = typical_spikes(spikes, @tracks)
    next = List.filled_by(carried.size, i => carried[i].moved_to(found[i]))
    if next == @tracks { break }
    @tracks = next
  }

  @tracks.map(track => if track.is_lost { none } else { some(track.shift) })
}

fn Track.moved_to(self, found: List<Int>?) -> Track {
  typical = found else return Track { ..self, is_lost: true }
  shift = List.filled_by(typical.size, sample => typical[sample] - @usual[sample])
  Track { ..self, shift, curves: @home.shifted(shift), is_lost: false }
}

// For each neuron, the median of the spikes that are its alone, if there are enough of them. A mean
// would slide toward the look-alikes that a tightened curve keeps out.
fn typical_spikes(spikes: [Spike], tracks: [Track]) -> List<List<Int>?> {
  var own = List.filled(tracks.size, List<Size>()), held = List.filled(tracks.size, 0)
  for position, spike in spikes {
    var fitted = List<Size>()
    for i, track in tracks {
      if track.curves.fits(spike.samples) { fitted.push(i) }
    }

    for i in fitted { held[i] += 1 }

    // A lost neuron's curves may lie in another's path, so they give way.
    if fitted.any(i => not tracks[i].is_lost) { fitted.retain(i => not tracks[i].is_lost) }
    if fitted is [owner] { own[owner].push(position) }
  }

  List.filled_by(tracks.size, i => {
    is_enough = own[i].size >= fewest_spikes and F64(own[i].size) >= least_share * F64(held[i])
    if is_enough { some(median_spike(spikes, own[i])) } else { none }
  })
}

fn median_spike(spikes: [Spike], positions: [Size]) -> List<Int> {
  count = min(positions.size, most_spikes_to_measure)
  measured = List.filled_by(count, i => positions[i * positions.size / count])
  List.filled_by(spikes[0].samples.size, sample => {
    Int(measured.map(position => spikes[position].samples[sample]).sorted()[count / 2])
  })
}
