import ./pairs { count_pairs }

test "a scene has thousands of spikes, and only mixing its cells makes suspicious pairs" {
  (recording, truth) = each(Scene.look_alikes, Scene.clear, Scene.drifting, Scene.crowded).make()
  spikes = recording.spikes
  expect spikes.size > 3000 and truth.sources.size == spikes.size
  expect count_pairs(spikes.map(spike => spike.time), 2000) > 100

  for cell in 0..truth.cell_count {
    times = spikes.filter(spike => truth.sources[spike.number - 1] == cell).map(spike => spike.time)
    expect times.size > 500 and count_pairs(times, 3000) == 0
  }
}
