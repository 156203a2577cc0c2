// A slow model of the water, the notes and a puzzle's answers. It must share no code with the rules
// that it checks, or one slip would change both.
import ../network { Junction, Network, Valve }
import ../note { Note }

// It walks out from the house, where `Network.flow` spreads out from the reservoir.
pub fn reaches_reservoir(network: Network, closed: [Valve], house: Junction) -> Bool {
  var seen = Set.of([house]), frontier: List<Junction> = [house]
  while frontier.pop() is some(here) {
    for pipe in network.pipes {
      if closed.any(valve => pipe.valve == valve) { continue }
      there = if pipe.from == here {
        pipe.to
      } else if pipe.to == here {
        pipe.from
      } else {
        continue
      }

      if not seen.has(there) { frontier.push(there) }
      seen.add(there)
    }
  }

  seen.has(network.reservoir)
}

pub fn explains_slowly(note: Note, network: Network, closed: [Valve]) -> Bool {
  not note.dry.any(house => reaches_reservoir(network, closed, house))
    and note.wet.all(house => reaches_reservoir(network, closed, house))
}

// The wirings that begin with `start` and make every note true, found by trying them all.
pub fn answers(network: Network, notes: [Note], start: [Valve]) -> List<List<Valve>> {
  for note in notes {
    if note.handles.max() != start.size - 1 { continue }
    if not explains_slowly(note, network, note.handles.map(handle => start[handle])) { return [] }
  }

  if start.size == network.valve_count { return [start] }
  unused = List.filled_by(network.valve_count, valve => valve).filter(valve => not start.has(valve))
  unused.flat_map(valve => answers(network, notes, start + [valve]))
}
