import ./network { ring }

test "a note's ways are sets of valves" {
  closures = survey(ring(), 3)
  expect closures.size == 4 + 6 + 4
  expect ways_to_explain(Note { handles: [0, 1], dry: [4], wet: [1] }, closures) == [[1, 2], [1, 3]]
}

test "two valves with no house between them are twins" {
  expect not has_twin_valves(ring(), survey(ring(), 2))

  for house in ring().houses {
    network = Network { ..ring(), houses: ring().houses.filter(other => other != house) }
    expect has_twin_valves(network, survey(network, 2))
  }
}

test "the valves of a loop are twins if notes close only one at a time" {
  expect has_twin_valves(ring(), survey(ring(), 1))
}
