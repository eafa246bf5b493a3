import random
import ./cuts { EqualCount }
import ./envelope { Bounds }
import ./family
import ./fixtures { fading_text, flat, from_to, plan_of, recording_of }
import ./format { Format }
import ./grading { grade }
import ./made_up { Truth }
import ./reading { read_recording }
import ./sorting { Sorting }
import ./subject { Subject, from_scene }
import ./suggest { suggest }
import ./units { Level, Time, max_level, nearest_level }

const from_first = Route { start: 0, direction: :later }

fn in_equal_parts(recording: Recording, uncut: Plan, count: EqualCount) -> Plan {
  uncut.with_equal_cuts(recording, count) else panic("the recording is long enough")
}

fn fading(small_until: Int, envelopes: [Envelope]) -> (Recording, Plan) {
  recording = read_recording(fading_text(small_until: small_until), Format {}).recording
  (recording, in_equal_parts(recording, plan_of(envelopes), 10))
}

// The middle spike of each tenth of the fading text is this many levels above the first tenth's.
// The large spike at 10 s comes just before the first cut, and the small one just after it.
const large_rises = [0, 101, 201, 301, 401, 501, 601, 701, 801, 901]
const small_rises = [0, 100, 200, 300, 400, 500, 600, 700, 800, 900]

fn raised(envelope: Envelope, rises: [Int]) -> List<Envelope> {
  [first, second] = envelope.bounds else panic("there are two samples")
  rises.map(rise => Envelope {
    bounds: [first, Bounds { lower: second.lower + i32(rise), upper: second.upper + i32(rise) }],
  })
}

test "the curves move as far as the spikes do, and keep their gaps" {
  (recording, unmoved) = fading(1001, [from_to(-210, -180), from_to(-150, -120)])
  Followed { plan, lost } = follow(recording, unmoved, from_first, Letter.all)
  expect plan.neurons.map(it => it.envelopes)
    == [raised(from_to(-210, -180), large_rises), raised(from_to(-150, -120), small_rises)]
  expect lost == [[], []]
}

test "a neuron is followed straight through the curves of one that wasn't asked for" {
  (recording, unmoved) = fading(1001, [from_to(-210, -180), from_to(-150, -120)])
  plan = follow(recording, unmoved, from_first, [:a]).plan
  expect plan.neurons[0].envelopes == raised(from_to(-210, -180), large_rises)
  expect plan.neurons[1] == unmoved.neurons[1]
}

test "a neuron that falls silent doesn't take up with another that drifts through its curves" {
  (recording, unmoved) = fading(300, [from_to(-210, -180), from_to(-150, -120)])
  Followed { plan, lost } = follow(recording, unmoved, from_first, Letter.all[each(0, 1)..])
  expect plan.neurons[1].envelopes[2..] == List.filled(8, from_to(-130, -100))
  expect lost == [[], [3, 4, 5, 6, 7, 8, 9]]
}

// Stretch n has `count` spikes at this level, and begins at n ms.
fn in_steps(steps: [(Int, Level)], envelope: Envelope) -> (Recording, Plan) {
  var rows: List<(Time, Level, Level)> = [(0, 0, 0), (steps.size * 1000, 0, 0)]
  for n, (count, level) in steps { rows += List.filled(count, (n * 1000, level, level)) }
  recording = recording_of(rows)
  (recording, in_equal_parts(recording, plan_of([envelope]), steps.size))
}

test "four spikes are too few and five are enough, and a lost neuron can be found again" {
  (recording, unmoved) = in_steps([(5, 160), (4, 150), (0, 0), (5, 130), (5, 110)], flat(100, 150))
  Followed { plan, lost } =
    follow(recording, unmoved, Route { start: 4, direction: :earlier }, [:a])
  expect plan.neurons[0].envelopes
    == [flat(150, 200)] + List.filled(3, flat(120, 170)) + [flat(100, 150)]
  expect lost == [[1, 2]]
}

test "with too few spikes to start from, the curves are centered on those that are found" {
  (recording, unmoved) = in_steps([(1, 101), (5, 140)], flat(100, 150))
  expect follow(recording, unmoved, from_first, [:a]).plan.neurons[0].envelopes[1] == flat(115, 165)
}

test "curves that reach a volt stop there together" {
  top = i32(max_level)
  (recording, unmoved) = in_steps([(5, top - 90), (5, top - 10)], flat(top - 100, top - 5))
  expect follow(recording, unmoved, from_first, [:a]).plan.neurons[0].envelopes[1]
    == flat(top - 95, top)
}

test "two noisy cells that both fade by 45% are kept apart" (seed: u8) {
  var rng = random.new(seed), spikes = List<Spike>(), sources = List<Size?>()
  for i in 0..1600 {
    size = [2000.0, 1300.0][i % 2] * (1.0 - 0.45 * F64(i) / 1600.0) * (1.0 + 0.03 * rng.normal())
    samples =
      [0.0, -0.6, -1.0, -0.5, 0.3, 0.4].map(it => nearest_level(size * it + 55.0 * rng.normal()))
    spikes.push(Spike { number: i + 1, time: i * 50_000, samples })
    sources.push(i % 2)
  }

  (recording, truth) = (Recording(spikes, 30_000), Truth { cell_count: 2, sources })
  envelopes = [0, 1].map(cell => family.wrap(recording, truth.positions_of([cell])[..100]))
  unmoved = in_equal_parts(recording, plan_of(envelopes), 8)
  sorted = Sorting(recording, follow(recording, unmoved, from_first, Letter.all).plan)
  for cell in 0..2 {
    graded = grade(truth, sorted, cell)
    expect graded.outcome() == :found and graded.best?.neuron == cell
  }
}

test "where nothing drifts, following doesn't let back in the look-alike that was tightened out" {
  Subject { recording, truth, first_plan, .. } = from_scene(:look_alikes)
  known = truth else panic("the scene is made up")
  tight = suggest(recording, first_plan, 0, 0, :medium, :one_stretch)[0].after
  followed = follow(recording, in_equal_parts(recording, tight, 8), from_first, Letter.all).plan
  [before, after] = [tight, followed].filter_map(
    it => grade(known, Sorting(recording, it), 0).best
  ) else {
    panic("the cell has a neuron")
  }

  expect after.caught >= before.caught - 10 and after.intruders <= before.intruders + 10
}
