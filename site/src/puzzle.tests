import ./network { Pipe, ring }
import ./sheet { cell }

// On the ring, only valves 1 and 2 explain the first note, and only 0 and 2 explain the second.
const ring_wiring: List<Valve> = [1, 2, 0, 3]
const first = Note { handles: [0, 1], dry: [4], wet: [1, 3] }

pub fn ring_puzzle() -> Puzzle {
  notes = [first, Note { handles: [1, 2], dry: [1, 4], wet: [3] }]
  Puzzle.checked(ring(), notes, ring_wiring, 3) else panic("the ring's notes settle it")
}

test "only the whole wiring solves a puzzle" {
  puzzle = ring_puzzle()
  var sheet = Sheet(4)
  for handle, valve in ring_wiring {
    expect not puzzle.is_solved_by(sheet)
    sheet.mark(cell(handle, valve), :tick)
  }

  expect puzzle.is_solved_by(sheet)
}

test "notes that leave two answers are refused" {
  // Valves 0 and 1 would explain this too.
  vague = Note { handles: [1, 2], dry: [1], wet: [3] }
  expect Puzzle.checked(ring(), [first, vague], ring_wiring, 3) is none
}

test "a note that's false is refused" {
  expect Puzzle.checked(ring(), ring_puzzle().notes, [2, 1, 0, 3], 3) is none
}

test "a note that names the untouched handle is refused" {
  touching = Note { handles: [2, 3], dry: [1, 3, 4], wet: [] }
  for untouched in 0..4 {
    expect Puzzle.checked(ring(), ring_puzzle().notes + [touching], ring_wiring, untouched) is none
  }
}

test "a note about a junction that has no house is refused" {
  network = Network { ..ring(), houses: each([1, 3], [1, 4]) }
  expect Puzzle.checked(network, ring_puzzle().notes, ring_wiring, 3) is none
}

// The notes would settle either of these, since neither closes valve 3.
test "a valve that's on no pipe, or on two, is refused" {
  var network = ring()
  if each(true, false) { network.pipes[4].valve = none } else { network.pipes[0].valve = 3 }
  expect Puzzle.checked(network, ring_puzzle().notes, ring_wiring, 3) is none
}

test "a valve that has no handle is refused" {
  var network = ring()
  network.pipes[0].valve = each(-1, 4)
  expect Puzzle.checked(network, ring_puzzle().notes, ring_wiring, 3) is none
}

test "a house that's dry with every valve open is refused" {
  network = Network { ..ring(), junction_count: 6, houses: ring().houses + [5] }
  expect Puzzle.checked(network, ring_puzzle().notes, ring_wiring, 3) is none
}

test "a network that has no loop is refused" {
  pipes = [Pipe { from: 0, to: 1, valve: 0 }, Pipe { from: 0, to: 2, valve: 1 }]
  fork = Network { junction_count: 3, valve_count: 2, reservoir: 0, houses: [1, 2], pipes }
  expect Puzzle.checked(fork, [Note { handles: [0], dry: [1], wet: [] }], [0, 1], 1) is none
}
