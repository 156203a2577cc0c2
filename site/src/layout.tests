pub fn some_network(level: Level, seed: Int) -> Network {
  var rng = random.new(seed)
  loop {
    if lay_network(level, edit rng) is some(network) { return network }
  }
}

test "a network has its level's valves and houses, a loop, and no loose ends" (
  level: Level,
  seed: Int,
) {
  network = some_network(level, seed)
  valves = network.pipes.filter_map(pipe => pipe.valve)
  expect valves == List.filled_by(level.valves, valve => valve)
  expect Set.of(network.houses).size == level.houses

  ends = Set.of(network.pipes.flat_map(pipe => [pipe.from, pipe.to]))
  expect network.pipes.size >= ends.size  // Without a loop, there would be fewer.
  for end in ends {
    expect network.flow([]).has_water(end)
    expect network.houses.has(end) or pipes_at(end, network.pipes) > 1
  }
}

test "with every valve closed, every house is dry" (level: Level, seed: Int) {
  network = some_network(level, seed)
  flow = network.flow(List.filled_by(level.valves, valve => valve))
  expect not network.houses.any(house => flow.has_water(house))
}
