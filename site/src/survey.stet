// What every closure that a note could record would do to a network.
import ./network { Flow, Network, Valve }
import ./note { Note, arrangements }

pub data Closure { valves: List<Valve>, flow: Flow }

// Every set of from 1 to `most` valves, each in ascending order.
pub fn survey(network: Network, most: Size) -> List<Closure> {
  var closures = List<Closure>()
  for size in 1..=most {
    for valves in arrangements(network.valve_count, size) {
      if valves == valves.sorted() {
        closures.push(Closure { valves, flow: network.flow(valves) })
      }
    }
  }

  closures
}

pub fn ways_to_explain(note: Note, closures: [Closure]) -> List<List<Valve>> {
  closures.filter_map(closure => {
    if closure.valves.size != note.handles.size or not note.agrees_with(closure.flow) {
      return none
    }

    closure.valves
  })
}

// Two valves are twins if no house could ever tell which of them had been closed, as when they're
// in a row with no house between them.
pub fn has_twin_valves(network: Network, closures: [Closure]) -> Bool {
  any a in 0..network.valve_count {
    any b in 0..a {
      closures.all(closure => is_alike_swapped(network, closure, a, b))
    }
  }
}

fn is_alike_swapped(network: Network, closure: Closure, a: Valve, b: Valve) -> Bool {
  if not closure.valves.has(a) or closure.valves.has(b) { return true }
  swapped = network.flow(closure.valves.map(valve => if valve == a { b } else { valve }))
  network.houses.all(house => swapped.has_water(house) == closure.flow.has_water(house))
}
