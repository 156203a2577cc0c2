import ./network { Junction }

// A slow model of the water, which shares no code with `Network.flow`. It walks out from the house.
fn reaches_reservoir(network: Network, closed: [Valve], house: Junction) -> Bool {
  var seen = Set.of([house]), frontier: List<Junction> = [house]
  while frontier.pop() is some(here) {
    for pipe in network.pipes {
      if closed.any(valve => pipe.valve == valve) { continue }
      there = if pipe.from == here {
        pipe.to
      } else if pipe.to == here {
        pipe.from
      } else {
        continue
      }

      if not seen.has(there) { frontier.push(there) }
      seen.add(there)
    }
  }

  seen.has(network.reservoir)
}

// Counts the wirings that begin with `start` and make every note true, by trying them all.
fn count_answers(puzzle: Puzzle, start: [Valve]) -> Int {
  for note in puzzle.notes {
    if note.handles.max() != start.size - 1 { continue }
    closed = note.handles.map(handle => start[handle])
    if note.dry.any(house => reaches_reservoir(puzzle.network, closed, house)) { return 0 }
    if not note.wet.all(house => reaches_reservoir(puzzle.network, closed, house)) { return 0 }
  }

  if start.size == puzzle.size() { return 1 }
  unused = List.filled_by(puzzle.size(), valve => valve).filter(valve => not start.has(valve))
  unused.sum(valve => count_answers(puzzle, start + [valve]))
}

test "trying every wiring finds just one answer" {
  set_time_limit(2m)
  puzzle = set_puzzle(each(Level.hamlet, Level.village, Level.town, Level.city), each(1..=3))
  expect count_answers(puzzle, []) == 1
  expect count_answers(puzzle, puzzle.wiring) == 1
}

test "every number has a puzzle, whose notes suit its level" {
  set_time_limit(2m)
  level = each(Level.hamlet, Level.village, Level.town, Level.city)
  puzzle = set_puzzle(level, each(1..=25))
  style = note_style(level)
  closures = survey(puzzle.network, style.most_handles)
  expect puzzle.size() == level.valves and not has_twin_valves(puzzle.network, closures)

  for note in puzzle.notes {
    expect note.handles.size <= style.most_handles and not note.dry.is_empty()
    expect style.fewest_ways <= count_ways(note, closures) <= style.most_ways
    expect (note.dry + note.wet).all(house => puzzle.network.houses.has(house))
  }
}
