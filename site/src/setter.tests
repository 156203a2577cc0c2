import ./network { Junction }

// A slow model of the water, which shares no code with `Network.flow`. It walks out from the house.
pub fn reaches_reservoir(network: Network, closed: [Valve], house: Junction) -> Bool {
  var seen = Set.of([house]), frontier: List<Junction> = [house]
  while frontier.pop() is some(here) {
    for pipe in network.pipes {
      if closed.any(valve => pipe.valve == valve) { continue }
      there = if pipe.from == here {
        pipe.to
      } else if pipe.to == here {
        pipe.from
      } else {
        continue
      }

      if not seen.has(there) { frontier.push(there) }
      seen.add(there)
    }
  }

  seen.has(network.reservoir)
}

// Counts the wirings that begin with `start` and make every note true, by trying them all.
fn count_answers(puzzle: Puzzle, start: [Valve]) -> Int {
  for note in puzzle.notes {
    if note.handles.max() != start.size - 1 { continue }
    closed = note.handles.map(handle => start[handle])
    if note.dry.any(house => reaches_reservoir(puzzle.network, closed, house)) { return 0 }
    if not note.wet.all(house => reaches_reservoir(puzzle.network, closed, house)) { return 0 }
  }

  if start.size == puzzle.size() { return 1 }
  unused = List.filled_by(puzzle.size(), valve => valve).filter(valve => not start.has(valve))
  unused.sum(valve => count_answers(puzzle, start + [valve]))
}

test "trying every wiring finds just one answer" {
  set_time_limit(2m)
  puzzle = set_puzzle(each(Level.hamlet, Level.village, Level.town, Level.city), each(1..=3))
  expect count_answers(puzzle, []) == 1
  expect count_answers(puzzle, puzzle.wiring) == 1
}

test "a puzzle's notes suit its level" {
  set_time_limit(2m)
  level = each(Level.hamlet, Level.village, Level.town, Level.city)
  puzzle = set_puzzle(level, each(1..=25))
  style = note_style(level)
  closures = survey(puzzle.network, style.most_handles)
  expect puzzle.size() == level.valves and not has_twin_valves(puzzle.network, closures)

  for at, note in puzzle.notes {
    expect puzzle.ways(at) == ways_to_explain(note, closures)
    expect note.handles.size <= style.most_handles and not note.dry.is_empty()
    expect style.fewest_ways <= puzzle.ways(at).size <= style.most_ways
    expect (note.dry + note.wet).all(house => puzzle.network.houses.has(house))
  }
}

// A link or a saved sheet holds only a level and a number. If this fails, they've changed meaning.
test "a number still gives the puzzle that it always did" {
  expect set_puzzle(:hamlet, 1).wiring == [2, 0, 1, 3]
  expect set_puzzle(:village, 9).wiring == [2, 3, 1, 5, 4, 0]
  expect set_puzzle(:town, 9).wiring == [6, 0, 7, 1, 3, 2, 5, 4]

  city = set_puzzle(:city, 9)
  expect city.wiring == [7, 8, 1, 9, 5, 4, 0, 3, 2, 6]
  expect city.notes.map(note => note.handles)
    == [[6, 7], [4, 8], [0, 1, 6], [4, 5, 6], [2, 4, 5], [1, 7, 9]]
}
